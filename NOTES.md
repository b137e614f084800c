# Notes

## Open questions
SPEC.md is a short brief. These are the choices that its owner might want otherwise.

- **Should speed be averaged over several seconds?** It isn't, so a coarse wheel blurs the changeover.
  On README.md's tariff, an hour at a steady 9 km/h costs 460 rupees at 3,600 pulses per kilometer,
  496 at 1,000 and 514 at 500. Averaging would narrow that, but notice each stop and start late.
- **Does the meter follow real time?** No. Its clock moves only with the pulse stream, so a ride can
  be replayed exactly, and a night ride takes no time to try. A standing taxi is a stream of zeros.
- **Is there one meter, or one for each developer?** One for each server, shared by all connections,
  so that one program can play the wheel while the app polls. It has no sign-in and saves nothing.
  Commands don't name their ride, so a late `END` or `EXTRA` applies to the next one, and anyone's
  `HIRE` replaces a receipt that the app hasn't fetched yet.
- **What does a paused ride cost?** Nothing, even if the taxi moves. Waiting that the passenger
  should pay for needs no pause, since it's slow traffic.
- **Which pulses are implausible, and who pays for them?** Those of a second that would be faster
  than 200 km/h. That second is free and is reported, and the ride goes on. A sudden change of speed
  isn't suspect, so that a developer needn't simulate acceleration. A count over 2^56, such as the
  largest 64-bit number, isn't reported as implausible: its whole line is refused as `bad_argument`.
- **What is a whole-number item?** Whole rupees, rounded down, in the passenger's favor.
- **Should a passenger be able to work out a distance item from the receipt?** They can come out a
  rupee short at ordinary rates, since the price comes from the pulses and not from the rounded
  meters: 19.17 m at 52.50 shows as `meters=19` and costs 1 rupee, though 19 m would cost 0.
- **Must the source of pulses read its replies?** Yes. If it closes without reading, the connection
  is reset and the lines not yet run are lost, with no warning: of 3,600 lines, 819 were counted.
  For a source that can only write, the protocol would need pulses that get no reply.
- **Is the tariff an official one?** No tariff is built in. The one in README.md is made up.
- **Should a rate be written as strictly as a whole number?** It isn't: `+40` and `1e2` are rates,
  though `CALIBRATION +900` is refused. Each is read at its exact value, and refusing them could
  break an app that sends them. `parse_rate` is the place to narrow it.

## What must always hold
1. I never pay for both time and distance for the same moment: it's time in slow traffic, and
   distance otherwise.
2. The items on my receipt are whole rupees, and they add up to my fare.
3. My fare is the same however often the app asked for it, and however the pulses were split
   into lines.
4. Nobody can change the tariff, the wheel calibration or the clock while my ride is open.
5. I pay nothing for implausible pulses or for a pause, and my fare is final once my ride has ended.
6. I pay night rates only for the part of my ride that was at night.
7. Rounding never costs me anything, and the fare on the meter never goes down during a ride.
8. A request that's refused changes nothing.

## Other rules
- A ride stays open when the app disconnects, and any connection can end it.
- A connection that is silent for an hour, or takes 30 seconds over one line, is closed with no reply.
- A client that leaves its replies unread is held up once they fill the network's buffers, and is
  cut off a minute later.
- Commands are in capitals. An empty line is an unknown command, and an unfinished one isn't run.
- Any number of spaces and tabs may surround a word. A line that isn't UTF-8 is an unknown command.
- A connection that begins as HTTP or TLS does is closed with no reply.
- When the server is full, a new client may take the place of one that has never sent anything.
- The flag fall and the changeover speed are the same by day and by night.
- A night's two times must differ. For one set of rates around the clock, leave the night out.
- A receipt leaves out a distance or time item that no second was charged to, and keeps one that
  comes to 0 rupees. Extras come last, in the order they were added, and can't be removed.
- A receipt's meters are the distance that was charged for, rounded down. They leave out slow
  traffic and pauses.
- The clock can be set to any time from 1970 on, even an earlier one than it shows.
- Ride numbers start again at 1 when the server restarts.
