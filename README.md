# Simulated taxi meter
This is a TCP server that plays a taxi meter, so that you can develop a driver app without driving around town. You load a tariff, and then send the meter wheel pulses or give it a route to drive. Your app hires, pauses and ends rides, adds extras, polls the fare and reads the receipt.

Build the server and start it:

    stet build
    tmp/main --listen 127.0.0.1:9000

Each server is one meter, which all its connections share. It has no sign-in, so to reach it from a phone, listen only on a network that you trust. It saves nothing, so to get a new meter, stop it with Ctrl-C and start it again.

To try the examples, connect from another terminal with a line client, such as `nc 127.0.0.1 9000`. Send the lines that are marked `>`, without that mark. **Each of the three examples needs a new server,** since the clock and the ride numbers carry on from one ride to the next.

## A ride
`PULSES 40x180` is 180 seconds with 40 pulses in each. Until you change the calibration, the number of pulses in a second is the speed in km/h. This ride begins five minutes before the night rates do.

    > TARIFF flag_fall=100 slow_kmh=10 per_km=40 per_minute=6 night=22:00-06:00 night_per_km=52.50 night_per_minute=9
    OK
    > CLOCK 2027-01-07T21:55
    OK
    > HIRE
    OK ride=1
    > PULSES 40x180 0x120
    OK implausible_seconds=0
    > FARE
    OK status=hired ride=1 fare=192 seconds=300 implausible_seconds=0
    > CALIBRATION 3000
    ERR ride_open
    > PULSES 60x180 900 950
    OK implausible_seconds=2
    > EXTRA toll 60
    OK
    > END
    OK status=ended ride=1 fare=409 seconds=482 implausible_seconds=2
    > RECEIPT
    OK items=5 status=ended ride=1 fare=409 seconds=482 implausible_seconds=2 paused_seconds=0 started=2027-01-07T21:55:00
    item=flag_fall rupees=100
    item=day_distance meters=2000 per_km=40.00 rupees=80
    item=day_time seconds=120 per_minute=6.00 rupees=12
    item=night_distance meters=3000 per_km=52.50 rupees=157
    item=extra name=toll rupees=60

## A drive
To watch a fare tick in real time, give the meter a route to drive. This one has eight minutes of driving, which pass in eight seconds. Start a new server, and send:

    > TARIFF flag_fall=100 slow_kmh=10 per_km=40 per_minute=6
    OK
    > HIRE
    OK ride=1
    > DRIVE pace=60 40x180 0x120 60x180
    OK

Meanwhile, `FARE` shows the fare rising, and `DRIVE` alone gives a reply such as `OK status=driving kmh=40 pace=60 seconds=12`. Wait for at least eight seconds, and then send:

    > DRIVE
    OK status=finished seconds=480
    > END
    OK status=ended ride=1 fare=312 seconds=480 implausible_seconds=0

A leg such as `40x180` is 180 seconds at 40 km/h, and `40` is one second. Speeds are whole numbers from 0 to 1,000, and a route lasts a day at most. The pace is how many of the meter's seconds pass in each real one. It's from 1 to 3,600, and is 1 if you leave it out.

With `repeat`, as in `DRIVE repeat 40x180 0x120`, the route starts over each time it ends. You can then disconnect, and take one ride after another with the app alone. `PARK` stops the drive.

- **Time.** Second k falls due k ÷ pace real seconds after the start, whatever happens to the computer's date. Every request finds the seconds that are due counted, and no others.
- **Pulses.** Each second adds km/h × calibration ÷ 3,600 pulses. The whole ones are judged like any others, and the fraction carries to the next second. So a leg at 900 km/h is implausible, and one at 200 or below never is.
- **Changing speed.** A new `DRIVE` replaces the route, the pace and the repeating. It takes over the unfinished second and pulse, so a speed slider loses no time or distance. Each speed counts for the share of the meter's second that it lasted, and that second's whole pulses are judged together. A stop drops the unfinished second and pulse.
- **Asking.** `kmh` is the latest route's speed for the second under way, and `seconds` counts from that route.
- **Stopping.** The status is then `parked`, `finished`, `ride_too_long` or `clock_at_end`. The last two mean that a second fell due that would have taken a ride past 30 days or the clock past the year 9999, and it wasn't counted. An open ride stays open.

## How it charges
**Time passes only with the pulses,** which come from a drive or else from `PULSES`. That gives the wheel's count for each second, so a standing taxi sends zeros.

Each second of a ride is treated by the first row that fits it:

| The second | It's charged |
|-|-|
| has more pulses than 200 km/h gives, rounded up to a whole pulse | nothing, and is reported as implausible |
| is paused | nothing |
| is slower than `slow_kmh` | by time |
| any other | by distance |

A second's speed comes from its own pulses alone. So with a low calibration, a steady speed near `slow_kmh` is charged partly by time and partly by distance. A low calibration also lets a speed just over 200 km/h pass: at 500, a second may have 28 pulses, which is 201.6 km/h.

Night rates apply from the night's first time up to, but not including, its second. Distance and time, by day and by night, are four items. Each is worked out from the whole ride's exact count, and rounded down to whole rupees. The fare is those and the flag fall, or the tariff's `minimum` if that's more, plus the extras.

**The minimum** applies from `HIRE` on, by day and by night, and extras never count toward it. While a ride is short of it, the receipt has one more item for the difference, just before the extras. To see it, start a new server, and send:

    > TARIFF flag_fall=100 slow_kmh=10 per_km=40 per_minute=6 minimum=150
    OK
    > HIRE
    OK ride=1
    > PULSES 90x20
    OK implausible_seconds=0
    > EXTRA toll 60
    OK
    > RECEIPT
    OK items=4 status=hired ride=1 fare=210 seconds=20 implausible_seconds=0 paused_seconds=0 started=2027-01-01T12:00:00
    item=flag_fall rupees=100
    item=day_distance meters=500 per_km=40.00 rupees=20
    item=minimum_top_up rupees=30
    item=extra name=toll rupees=60

The top-up shrinks as the ride goes on, and is left out once the ride has reached the minimum by itself.

## The protocol
A request is a line of words, ended by LF or CR LF. Its reply is one line, `OK …` or `ERR reason`, except that a receipt's first line is followed by `items` more. A refused request changes nothing. A line that's empty, or has only spaces and tabs, is skipped and gets no reply.

| Request | What it does |
|-|-|
| `TARIFF field=value …` | Loads a whole tariff. It needs `flag_fall`, `slow_kmh`, `per_km` and `per_minute`. For night rates, add `night`, `night_per_km` and `night_per_minute`. For a minimum fare, add `minimum`, which is 0 if it's left out. |
| `CALIBRATION n` | Sets the pulses per kilometer, from 500 to 1,000,000. It starts at 3,600. |
| `CLOCK 2027-01-07T21:55:00` | Sets the local time. The seconds are optional. It starts at noon on 2027-01-01. |
| `TARIFF`, `CALIBRATION`, `CLOCK` | Shows that setting. A tariff's `minimum` comes last, unless it's 0. |
| `PULSES run …` | Lets up to a day pass, in a ride or not. `40` is a second with 40 pulses, and `40x60` is 60 such seconds. A count over 2^56 is refused. The reply counts this line's implausible seconds. |
| `DRIVE [pace=N] [repeat] leg …` | Starts a drive, or replaces its route. It needs no tariff or ride. |
| `DRIVE` | Shows the drive, or else how the last one stopped. A new server is `parked`. |
| `PARK` | Stops the drive, if there is one, and replies as `DRIVE` alone does. |
| `HIRE` | Opens a ride, and gives its number. |
| `PAUSE [ride=N]`, `RESUME [ride=N]` | Stops or restarts the charging. Either can be repeated. |
| `EXTRA name rupees [ride=N]` | Adds an item to the open ride. A name has up to 64 ASCII letters, digits, `-` and `_`. |
| `END [ride=N]` | Ends the ride, and replies as `FARE` does. |
| `FARE` | Shows the open ride, or else the last one. Its status is `hired`, `paused` or `ended`. Before the first ride, the reply is just `OK status=vacant`. |
| `RECEIPT` | Itemizes the same ride. It's available until the next `HIRE`. |

The flag fall, the minimum and extras are whole rupees, and rates may have paisa. Each is from 0 to 100,000. `slow_kmh` is a whole number from 1 to 200.

A whole number is written in digits alone, so `+900` and `9e2` are refused. A rate is a decimal number, which may also have a sign, an exponent of up to three digits, and a point with digits on only one side: `40`, `42.75`, `40.`, `.5`, `+40`, `-0` and `1e2` are all rates. It has to come to whole paisa and is never rounded, so `40.500` is accepted and `40.125` is refused.

**Read every reply before you close the connection,** even to `PULSES`. Otherwise lines that you've sent may never be run, and the fare comes out too low. So to replay a file, use a client that reads, and not `cat ride.txt > /dev/tcp/…`.

**Name the ride,** as in `END ride=1`, with the number that `HIRE` gave. Without that word, `PAUSE`, `RESUME`, `EXTRA` and `END` act on whichever ride is open, so one that's late or sent again can reach the next passenger.

If a reply is lost, ask for `RECEIPT` or `CLOCK` before you send `EXTRA` or `PULSES` again, or they may count twice.

| Reason | Meaning |
|-|-|
| `bad_argument` | An argument is missing, left over, malformed or out of range. |
| `no_tariff` | No tariff has been loaded. |
| `no_ride` | No ride is open, or for `RECEIPT`, there has never been one. |
| `wrong_ride` | The command names a ride, and another one is open. `bad_argument` and `no_ride` come first, and `too_many_extras` after. |
| `ride_open` | A setting or `HIRE` has to wait until the ride has ended. |
| `driving` | `PULSES`, or setting the clock or the calibration, has to wait until the drive has stopped. `bad_argument` and `ride_open` come first. |
| `ride_too_long` | The pulses would take the ride past 30 days. |
| `too_many_extras` | The ride already has 100. |
| `clock_at_end` | The pulses would take the clock past the year 9999. |
| `unknown_command` | The line isn't a command. The connection is then closed. |
| `line_too_long` | The line has over 4,096 bytes. The connection is then closed. |
| `timed_out` | A line has taken 30 seconds, and isn't run, or the client has been silent for an hour. The connection is then closed. |
| `server_full` | There's no room for the connection, which is closed. |

## What's proved
The meter's three promises are proved, for every tariff and every ride:

1. **No moment is charged for both time and distance.** The claim is on `Ride.count_run`, in src/ride.stet.
2. **A receipt's items are whole rupees and add up to the fare, however often the app polled.** The sum is claimed by `items`, in src/receipt.stet. `FARE` and `RECEIPT` get a meter that they can only read, and a drive comes to the same however often it's asked about.
3. **The tariff and the calibration can't change while a ride is open,** and the clock can't be set. The claim is on `run`, in src/commands.stet.

All the proofs are about the meter's numbers and the receipt's list of items. Reading a request, keeping its changes in the server and printing its reply are only tested. Within that limit, the following are proved too.

**Fares.** Each second is counted as the table under "How it charges" says, toward the night's items in the tariff's night hours and toward the day's outside them. Each of those four items is at its own period's rate, is never more than its exact price, and is less than a rupee below it. The fare is those and the flag fall, or the minimum if that's more, plus the extras, and no sum of money overflows. The same seconds of pulses leave the same meter however they're split into runs and lines, as long as each line is accepted.

**Rides.** A ride starts at the flag fall, or at the minimum if that's more. Its fare never goes down, and once it has reached the minimum by itself, it never falls short again. `PAUSE`, `RESUME` and `END` leave the fare alone, and an extra adds exactly its amount, under its own name. An ended ride doesn't change until the next `HIRE` replaces it.

**Receipts.** No item is negative, and a distance or time item has the ride's own meters or seconds and the tariff's rate. The flag fall comes first, and the extras come last, in order. There's a top-up exactly when the ride is short of the minimum. It's for the difference, and comes just before the extras.

**Commands.** A *command* is a well-formed request to change something, and not one that only asks, such as `FARE`. A refused one changes nothing, except that undoing the earlier runs of a line of `PULSES` is only tested. One that names its ride never changes another. Each is refused exactly when this table says, and it changes a setting, the drive, a ride's status or its extras only if its row says so.

| Command | It's refused when | It may change |
|-|-|-|
| `TARIFF` | a ride is open | the tariff |
| `CALIBRATION` | a ride is open, or a drive is going on | the calibration |
| `CLOCK` | a ride is open, or a drive is going on | the clock |
| `PULSES` | a drive is going on, or it would pass the clock's end or a ride's 30 days | the clock, and the open ride's counts |
| `HIRE` | a ride is open, or there's no tariff | the ride, for a new one |
| `PAUSE`, `RESUME`, `END` | no ride is open, or it names another | the ride's status |
| `EXTRA` | no ride is open, it names another, or the ride has 100 | the ride's extras |
| `DRIVE`, `PARK` | never | the drive, and nothing of the ride |

**Drives.** Before each request, the meter *catches up*: it counts the seconds of a drive that have fallen due. That the server always does this, and with the right time, is only tested. The rest is proved:

- Catching up counts all the seconds that are due, and no others, and with no drive it changes nothing. Doing it any number of times leaves the same meter as doing it once, at the last of those times.
- A drive stops by itself only at the end of a route that doesn't repeat, at a ride's 30 days or at the clock's end. It counts every second up to there, and its status says which it was.
- At any pace, a drive gives the pulses that are described under "A drive", and leaves the same ride and clock as they would by `PULSES`. If its routes have no speed over 200 km/h, it has no implausible second, at any calibration.
- The pulses and the carried fraction come to exactly the distance driven, however often the route changes. A new route takes over exactly the unfinished second and pulse, and any other drive starts with neither.

## What's only tested
- **Reading requests and printing replies** are tested with examples. That covers how numbers may be written, the limit of a day for a line of pulses or a route, turning legs into seconds, which reason a refusal gives, the count in the reply to `PULSES`, and refusing to show a tariff or a receipt before there is one. Generated rides are also compared with a plain model, reply by reply, both directly and through the server.
- **A ride that has reached the minimum** is tested to get, to the letter, the fare and receipt that it would with no minimum.
- **The server** is tested to keep an accepted command's changes, and to drop the whole of a line of pulses that's refused partway.
- **A drive's timing** is tested through the server: it catches up before every request, even one that's then refused, and the computer's date plays no part. Without a server, generated drives are compared with a plain model that ticks each millisecond, and generated changes of speed with an odometer.
- **A request after a long silence** is tested to be answered within a second. The most work is a whole ride of 30 days, which `slow/long_silence.py` tries in 12 minutes.
- **Connections** are tested with blank, overlong and unfinished lines, the silent hour, the 30 seconds for a line, the reply to both, a full server, many lines sent at once, clients that act at the same time, and shutting down.

That a ride's number stays within 2^56, and that a drive has caught up before its route is replaced, are checked at run time.

To check the proofs, run `stet prove`. To run the tests, run `stet test --scripts`.
