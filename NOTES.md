# Notes

## Open questions
None.

## What must always hold
1. I never pay for both time and distance for the same moment: it's time in slow traffic, and
   distance otherwise.
2. The items on my receipt are whole rupees, and they add up to my fare.
3. My fare is the same however often the app asked for it, and however the pulses were split
   into lines.
4. Nobody can change the tariff, the wheel calibration or the clock while my ride is open.
5. I pay nothing for implausible pulses or for a pause, and my fare is final once my ride has ended.
6. I pay night rates only for the part of my ride that was at night.
7. Rounding never costs me anything, and the fare on the meter never goes down during a ride.
8. A request that's refused changes nothing.
9. A drive charges me exactly what the same pulses would by `PULSES`, at any pace, however often
   anyone asks.
10. No second of a drive is lost, counted twice or counted early, even around a refused request.
11. During a drive, nothing else moves the clock or changes the calibration.
12. I never pay less than the minimum plus my extras.
13. Once my ride has reached the minimum by itself, the minimum costs me nothing.
14. A command that names its ride never changes another ride.
15. A drive that never goes over 200 km/h has no implausible second, at any calibration.
16. However often a drive's speed changes, the seconds that it counts lose no distance and make none
    up.

## Other rules
- A ride stays open when the app disconnects, and any connection can end it.
- `ride=N` takes any whole number, so 0 or a huge one gets `wrong_ride`, and not `bad_argument`.
- A client that leaves its replies unread is held up once they fill the network's buffers, and is
  cut off a minute later.
- Commands are in capitals, and an unfinished line isn't run.
- A blank line starts the silent hour again. Like any line, it has 30 seconds and 4,096 bytes.
- Any number of spaces and tabs may surround a word. A line that isn't UTF-8 is an unknown command.
- A connection that begins as HTTP or TLS does is closed with no reply.
- When the server is full, a new client may take the place of one that has never sent anything.
- A sudden change of speed isn't implausible, so a developer needn't simulate acceleration.
- No tariff is built in. The one in README.md is made up.
- The flag fall and the changeover speed are the same by day and by night.
- A night's two times must differ. For one set of rates around the clock, leave the night out.
- A receipt leaves out a distance or time item that no second was charged to, and keeps one that
  comes to 0 rupees. Extras come last, in the order they were added, and can't be removed.
- A ride has reached the minimum when its flag fall and its rounded items for distance and time come
  to at least that much. Parts of a rupee don't count toward it.
- A receipt's meters are the distance that was charged for, rounded down. They leave out slow
  traffic and pauses.
- A distance is priced by its pulses, and not by the rounded meters: 19.17 m at 52.50 shows as
  `meters=19` and costs 1 rupee, though 19 m would cost 0.
- The clock can be set to any time from 1970 on, even an earlier one than it shows.
- Ride numbers start again at 1 when the server restarts, so `ride=N` can't tell a ride from one
  that had the same number before.
- A drive needn't go on while the computer is asleep.
- A drive's second is counted whole, as the ride stands when it falls due. So a pause that begins
  and ends within one second frees nothing.
- The unfinished part of a second that carries over to a new route is a part of the meter's second.
  What's left of it passes at the new pace, and is all that the route's first second lasts.
- If a drive's second would pass both the clock's end and a ride's 30 days, the drive stops as
  `clock_at_end`, which is the reason that `PULSES` would give.
- During a drive, `PULSES` gets `driving` even if it would pass one of those limits too.
