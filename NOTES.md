# Notes

## Open questions
None.

## What must always hold
1. I never pay for both time and distance for the same moment: it's time in slow traffic, and
   distance otherwise.
2. The items on my receipt are whole rupees, and they add up to my fare.
3. The same pulses cost me the same, however they were split into lines, whether they were sent or
   driven, at any pace, and however often anyone asks.
4. Nobody can change the tariff, the wheel calibration or the clock while my ride is open. During a
   drive, nothing else moves the clock or changes the calibration.
5. I pay nothing for implausible pulses or for a pause, and my fare is final once my ride has ended.
6. I pay night rates only for the part of my ride that was at night.
7. Rounding never costs me anything, and the fare on the meter never goes down during a ride.
8. I never pay less than the minimum plus my extras, and once my ride has reached the minimum by
   itself, the minimum costs me nothing.
9. A request that's refused changes nothing.
10. A command that names its ride never changes another ride.
11. No second of a drive is lost, counted twice or counted early, even around a refused request, and
    those that it counts lose no distance and make none up, however often its speed changes.
12. A drive that never goes over 200 km/h has no implausible second, at any calibration.

## Other rules
### Connections
- A ride stays open when the app disconnects, and any connection can end it.
- A client that leaves its replies unread is held up once they fill the network's buffers, and is
  cut off a minute later.
- A blank line starts the silent hour again, and an unfinished line isn't run.
- A connection that begins as HTTP or TLS does is closed with no reply.
- When the server is full, a new client may take the place of one that has never sent anything.

### Requests
- Commands are in capitals, and any number of spaces and tabs may surround a word. A line that isn't
  UTF-8 is an unknown command.
- `ride=N` takes any whole number, so 0 or a huge one gets `wrong_ride`, and not `bad_argument`.
- Ride numbers start again at 1 when the server restarts, so `ride=N` can't tell a ride from one
  that had the same number before.
- The clock can be set to any time from 1970 on, even an earlier one than it shows.

### Tariffs and receipts
- No tariff is built in. The one in README.md is made up.
- The flag fall and the changeover speed are the same by day and by night.
- A night's two times must differ. For one set of rates around the clock, leave the night out.
- An extra can't be removed.
- A receipt leaves out a distance or time item that no second was charged to, and keeps one that
  comes to 0 rupees.
- A receipt's meters are the distance that was charged for, so they leave out slow traffic and
  pauses. They're rounded down, and the price isn't worked out from them: 19.17 m at 52.50 shows as
  `meters=19` and costs 1 rupee, though 19 m would cost 0.

### Drives
- A drive needn't go on while the computer is asleep.
- A drive's second is counted whole, as the ride stands when it falls due. So a pause that begins
  and ends within one second frees nothing.
- When a new route takes over an unfinished second, what's left of it passes at the new pace, and is
  all that the route's first second lasts.
- A second that would pass both the clock's end and a ride's 30 days gives `clock_at_end`, whether
  it's sent or driven. During a drive, `PULSES` gets `driving` ahead of either.
