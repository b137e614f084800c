# Reviews
The owner has settled questions 1 to 8 below. README.md and NOTES.md say what holds today.

## 2027-01-07, at bb61062
**No bug was found.** This was tried on the built server:

- 2,500 random rides over three connections, against a separate model in exact fractions. They mixed
  minimums, nights, calibrations, pauses, extras, sent and driven pulses, and refused requests. All
  84,328 replies that were compared agreed to the letter.
- Odd and extreme numbers, rates, dates, night hours and spacing, lines at the size limit, half a
  line, a line sent a byte at a time, and a bad line among good ones.
- Both limits on time, met partway through a line and by a drive, and a restart.
- Fourteen clients at once that rerouted, polled and were refused. No second or meter was lost.
- 20,000 receipts with 100 extras each, 500,000 polls and 10,000 day-long routes, all in under 4 MB.
  While one client sent 400 rides of 30 days, another waited 3 ms at most.
- Clients that are slow, are silent or never read. `slow/long_silence.py` was answered in 0.049 s.

### For the owner to decide
Each follows the written rules, and could still hurt a user. The fares are on README.md's tariff, by
day.

1. **Should a drive below 200 km/h ever be implausible?** After `CALIBRATION 500` and `HIRE`,
   `DRIVE pace=3600 199x3600` ends with `fare=2908` and `implausible_seconds=2300`. At a calibration
   of 3,600, it's `fare=8060` and none. A second that gets the carried pulse looks faster than 200.
   It begins at 195 km/h with a calibration of 500, at 198 with 637, and at 199 with 1,000. README.md
   warned only of exactly 200.

The rest were already known, and the ticket for drives left them as they are. They still happen:

2. **A coarse wheel makes a crawl dearer.** An hour's drive at 9 km/h costs 460 rupees at a
   calibration of 3,600, and 514 at 500.
3. **A client that closes without reading loses pulses, with no warning.** Of 3,600 lines of
   `PULSES 40`, 819 were counted.
4. **A request that's sent again counts again.** `EXTRA toll 60` twice adds 120. A second `END` ends
   the ride that someone else has hired since, which now costs the whole minimum.

## 2027-01-07, at 9fb9c49
**No bug was found.** This looked where the review above didn't, on the built server:

- 600 rides that were hired and ended partway through a repeating drive, with odd calibrations and
  minimums, some across the start or end of a night. Each fare and distance agreed with a separate
  model, and a tariff that was loaded afterward didn't affect them.
- A drive that ran for a real hour at pace 3,600, and one that was rerouted a million times. Both
  kept time with a stopwatch. A silent connection was closed after 3,600.1 real seconds.
- 150,000 generated rates and 100,000 dates, against separate parsers, with no disagreement. Nights
  of one minute, and of all but one.
- Commands as a connection's first line, split at every byte, or made to resemble HTTP. A stream
  that was always in the middle of a line for 75 s. A line that was finished while the server was
  suspended for 35 s.
- A million lines whose replies went unread for 45 s, and 20,000 good lines ahead of a fatal one.
  Every good line was counted and answered. So were a million polls, with SIGTERM among them.
- A connection's limits on memory and processor time: 20,000 long routes of various shapes, 900
  sent at once, 105,000 long receipts among routes, and a minute of unbroken work. 20,000
  connections that were closed or reset left nothing behind.
- Odd command lines, IPv6, other time zones, a second server on the same port, and a full server
  whose clients never speak.

### For the owner to decide
Each follows README.md or NOTES.md, and could still hurt a user. The fares are on README.md's tariff,
by day. The four questions above are still open.

5. **Should a second in which the speed changes be split between the two speeds?** The ticket for
   drives says that a speed slider loses no distance, but the last speed gets the whole second. After
   `HIRE` and `DRIVE repeat 90`, send `DRIVE repeat 0` at 0.85 s and `DRIVE repeat 90` at 1.1 s, and
   so on each second. In ten seconds the slider covers 190 m, and the receipt has no distance, with
   `fare=101`. With the speeds swapped, it covers 60 m, and the receipt has 250 m, with `fare=110`.
   That timing is the worst kind: one change affects just one second.
6. **Should a ride be reachable after the next `HIRE`?** One client ends ride 1, and another hires.
   The first one's late `EXTRA toll 60` gets `OK` and is charged to ride 2. Its `RECEIPT` shows ride
   2, and ride 1's is gone for good.
7. **Should an empty line close the connection?** Replaying `PULSES 90x60`, an empty line,
   `PULSES 90x60` and `END` gives `ERR unknown_command` at the empty line. The ride stays open at
   `fare=160`, where the whole file would end it at 220.
8. **Should a line that takes 30 seconds get an error?** A pulse source whose output is buffered
   sends blocks that can end in the middle of a line. After 4,096 bytes of `PULSES 40` lines, 409
   were counted, and 30 s later the connection was closed with no reason given. At a line a second,
   the next block would have been nearly seven minutes away.
