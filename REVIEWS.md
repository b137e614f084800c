# Reviews

## 2027-01-07, at bb61062
**No bug was found.** This was tried on the built server:

- 2,500 random rides over three connections, against a separate model in exact fractions. They mixed
  minimums, nights, calibrations, pauses, extras, sent and driven pulses, and refused requests. All
  84,328 replies that were compared agreed to the letter.
- Odd and extreme numbers, rates, dates, night hours and spacing, lines at the size limit, half a
  line, a line sent a byte at a time, and a bad line among good ones.
- Both limits on time, met partway through a line and by a drive, and a restart.
- Fourteen clients at once that rerouted, polled and were refused. No second or meter was lost.
- 20,000 receipts with 100 extras each, 500,000 polls and 10,000 day-long routes, all in under 4 MB.
  While one client sent 400 rides of 30 days, another waited 3 ms at most.
- Clients that are slow, are silent or never read. `slow/long_silence.py` was answered in 0.049 s.

### For the owner to decide
Each follows the written rules, and could still hurt a user. The fares are on README.md's tariff, by
day.

1. **Should a drive below 200 km/h ever be implausible?** After `CALIBRATION 500` and `HIRE`,
   `DRIVE pace=3600 199x3600` ends with `fare=2908` and `implausible_seconds=2300`. At a calibration
   of 3,600, it's `fare=8060` and none. A second that gets the carried pulse looks faster than 200.
   It begins at 195 km/h with a calibration of 500, at 198 with 637, and at 199 with 1,000. README.md
   warned only of exactly 200.

The rest were already known, and the ticket for drives left them as they are. They still happen:

2. **A coarse wheel makes a crawl dearer.** An hour's drive at 9 km/h costs 460 rupees at a
   calibration of 3,600, and 514 at 500.
3. **A client that closes without reading loses pulses, with no warning.** Of 3,600 lines of
   `PULSES 40`, 819 were counted.
4. **A request that's sent again counts again.** `EXTRA toll 60` twice adds 120. A second `END` ends
   the ride that someone else has hired since, which now costs the whole minimum.
