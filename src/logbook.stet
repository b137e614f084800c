// README.md's rules for drives, written out for the claims to use. None of this is built, and it
// mustn't share a drive's own helpers, or one slip would change both.
import ./drive { Drive, Motion, Route }
import ./meter { Meter }
import ./ride { Ride }
import ./tally

// ## Time

// How far into its route a drive is by then, in millionths of the meter's seconds.
pub spec fn micros_driven(current: Drive, at: MonotonicTime) -> Int {
  current.head_start + (at - current.started).micros() * current.route.pace
}

// How many seconds have fallen due by then. A route that doesn't repeat has no more after its last.
pub spec fn seconds_due(current: Drive, at: MonotonicTime) -> Int {
  due = micros_driven(current, at).floor_div(1_000_000)
  if current.route.repeats { due } else { min(due, current.route.speeds.value.size) }
}

// ## Pulses

// The speed of the second that begins after this many.
pub spec fn kmh_after(route: Route, seconds: Int) -> Int {
  claim 0 <= result <= 1_000

  route.speeds.value[seconds.floor_mod(route.speeds.value.size)]
}

// The distance of a route's first seconds, in 3,600ths of a kilometer.
pub spec fn distance(route: Route, seconds: Int) -> Int {
  if seconds <= 0 { 0 } else { distance(route, seconds - 1) + kmh_after(route, seconds - 1) }
}

// The distance of the second that begins after this many, once that much of it has passed. It's in
// km/h times microseconds. Earlier routes drove the start of the first second.
pub spec fn distance_within(current: Drive, seconds: Int, micros: Int) -> Int {
  kmh = kmh_after(current.route, seconds)
  if seconds == 0 {
    current.head_distance + kmh * (micros - current.head_start)
  } else {
    kmh * micros
  }
}

// A pulse has this many parts, so that a microsecond at any speed gives a whole number of them.
const parts = 3_600_000_000

// The parts of a pulse that are left over after this many more seconds.
pub spec fn carry(current: Drive, calibration: Int, seconds: Int) -> Int {
  claim 0 <= result < parts

  if seconds <= 0 { return current.pulse_parts }
  last = distance_within(current, current.seconds + seconds - 1, 1_000_000)
  (carry(current, calibration, seconds - 1) + last * calibration).floor_mod(parts)
}

// The whole pulses in each of a drive's next seconds.
pub spec fn stream(current: Drive, calibration: Int, seconds: Int) -> [Int] {
  claim result.size == max(seconds, 0)

  if seconds <= 0 { return [] }
  last = distance_within(current, current.seconds + seconds - 1, 1_000_000)
  pulses = (carry(current, calibration, seconds - 1) + last * calibration).floor_div(parts)
  stream(current, calibration, seconds - 1) + [pulses]
}

// Returns whether `after` is `before` with this many more seconds counted.
pub spec fn has_moved_on(before: Drive, calibration: Int, seconds: Int, after: Drive) -> Bool {
  after.route == before.route
    and after.started == before.started
    and after.head_start == before.head_start
    and after.head_distance == before.head_distance
    and after.seconds == before.seconds + seconds
    and after.pulse_parts == carry(before, calibration, seconds)
}

// What an odometer shows after this many of a route's microseconds, in km/h times microseconds.
spec fn odometer(route: Route, micros: Int) -> Int {
  seconds = micros.floor_div(1_000_000)
  distance(route, seconds) * 1_000_000 + kmh_after(route, seconds) * micros.floor_mod(1_000_000)
}

// The distance from the start of a drive's first second: what it took over, and what its own route
// has added. `micros` is either 0 or at least the head start.
spec fn driven(current: Drive, micros: Int) -> Int {
  if micros <= 0 { return 0 }
  current.head_distance
    + odometer(current.route, micros)
    - odometer(current.route, current.head_start)
}

// The distance of this many more seconds.
spec fn driven_in(current: Drive, seconds: Int) -> Int {
  driven(current, (current.seconds + seconds) * 1_000_000)
    - driven(current, current.seconds * 1_000_000)
}

// No distance is lost or made up: the pulses and the carry come to just what the speeds say.
pub proof fn distance_is_kept(current: Drive, calibration: Int, seconds: Int) {
  require seconds >= 0

  claim stream(current, calibration, seconds).sum() * parts + carry(current, calibration, seconds)
    == current.pulse_parts + driven_in(current, seconds) * calibration

  if seconds > 0 { distance_is_kept(current, calibration, seconds - 1) }
}

// ## Starting

// Returns whether `after` is a drive that begins this route then. If it replaces a drive, it takes
// over the unfinished second and pulse, and otherwise it has neither.
pub spec fn has_started(before: Motion, route: Route, at: MonotonicTime, after: Motion) -> Bool {
  :driving(begun) = after else return false
  begun.route == route and begun.started == at and begun.seconds == 0 and match before {
    :driving(replaced) => begun.head_start == micros_driven(replaced, at).floor_mod(1_000_000)
      and begun.head_distance == distance_within(replaced, replaced.seconds, begun.head_start)
      and begun.pulse_parts == replaced.pulse_parts
    :stopped(_, _) => begun.head_start == 0 and begun.head_distance == 0 and begun.pulse_parts == 0
  }
}

// A new route loses no time. Once the meter has caught up, the seconds that the old route counted
// and the new one's head start come to all the time that was driven.
pub proof fn rerouting_keeps_time(
  start: Meter,
  at: MonotonicTime,
  caught_up: Meter,
  route: Route,
  after: Motion,
) {
  require has_caught_up(start, at, caught_up), has_started(caught_up.motion, route, at, after)

  claim if start.motion is :driving(first) and first.seconds <= seconds_due(first, at) {
    if caught_up.motion is :driving(replaced) and after is :driving(begun) {
      replaced.seconds * 1_000_000 + micros_driven(begun, at) == micros_driven(first, at)
    }
  }
}

// A new route loses no distance and makes none up. The pulses that the old route gave and all that
// the new one takes over come to what the old one took over and drove. So this holds for any number
// of changes, and `distance_is_kept` covers the last route.
pub proof fn rerouting_keeps_distance(
  start: Meter,
  at: MonotonicTime,
  caught_up: Meter,
  route: Route,
  after: Motion,
) {
  require has_caught_up(start, at, caught_up), has_started(caught_up.motion, route, at, after)

  spec calibration = start.calibration
  claim if start.motion is :driving(first) and first.seconds == 0 and first.started <= at {
    if caught_up.motion is :driving(replaced) and after is :driving(begun) {
      stream(first, calibration, replaced.seconds).sum() * parts
          + begun.pulse_parts
          + begun.head_distance * calibration
        == first.pulse_parts + driven(first, micros_driven(first, at)) * calibration
    }
  }

  if start.motion is :driving(first) and caught_up.motion is :driving(replaced) {
    distance_is_kept(first, calibration, replaced.seconds - first.seconds)
  }
}

// ## Catching up

// Returns whether `after` is `before` with all the seconds that are due counted, and no others.
pub spec fn has_caught_up(before: Meter, at: MonotonicTime, after: Meter) -> Bool {
  :driving(current) = before.motion else return after == before
  owed = max(seconds_due(current, at) - current.seconds, 0)
  counted = min(owed, seconds_left(before))
  total = current.seconds + counted
  tally.has_passed(before, stream(current, before.calibration, counted), after)
    and match after.motion {
      :driving(later) => counted == owed
        and (current.route.repeats or total < current.route.speeds.value.size)
        and has_moved_on(current, before.calibration, counted, later)
      :stopped(reason, seconds) => seconds == total and match reason {
        :parked => false
        :finished => not current.route.repeats and total == current.route.speeds.value.size
        :clock_at_end => counted < owed and after.now == 253_402_300_799
        :ride_too_long => counted < owed and after.now < 253_402_300_799
      }
    }
}

// The clock ends with the year 9999, and an open ride lasts for 30 days at most.
pub spec fn seconds_left(meter: Meter) -> Int {
  on_clock = 253_402_300_799 - meter.now
  if meter.ride is some(open) and open.status is not :ended {
    min(on_clock, 30 * 86_400 - open.seconds)
  } else {
    on_clock
  }
}

// ## However often anyone asks
// By the first lemma, catching up any number of times does what catching up once at the end does.
// By the second, that decides the whole meter.

pub proof fn catch_ups_join(
  start: Meter,
  earlier: MonotonicTime,
  middle: Meter,
  later: MonotonicTime,
  end: Meter,
) {
  require earlier <= later, has_caught_up(start, earlier, middle), has_caught_up(middle, later, end)

  claim has_caught_up(start, later, end)

  if start.motion is :driving(first) and middle.motion is :driving(second) {
    calibration = start.calibration
    (done, more) = (middle.now - start.now, end.now - middle.now)
    streams_join(first, calibration, done, second, more)
    tally.lines_join(
      start,
      stream(first, calibration, done),
      middle,
      stream(second, calibration, more),
      end,
    )
  }
}

pub proof fn time_decides_the_meter(start: Meter, at: MonotonicTime, one: Meter, other: Meter) {
  require has_caught_up(start, at, one), has_caught_up(start, at, other)

  claim one == other
}

proof fn streams_join(start: Drive, calibration: Int, done: Int, middle: Drive, more: Int) {
  require done >= 0, more >= 0, has_moved_on(start, calibration, done, middle)

  claim carry(middle, calibration, more) == carry(start, calibration, done + more)
  claim stream(start, calibration, done) + stream(middle, calibration, more)
    == stream(start, calibration, done + more)

  if more > 0 { streams_join(start, calibration, done, middle, more - 1) }
}

// ## Plausible drives

pub spec fn keeps_to_200(current: Drive) -> Bool {
  every kmh in current.route.speeds.value { kmh <= 200 }
    and current.head_distance <= 200 * current.head_start
}

// A drive that never goes over 200 km/h has no implausible second, at any calibration.
pub proof fn plausible_drive_is_believed(start: Meter, at: MonotonicTime, end: Meter) {
  require has_caught_up(start, at, end), start.motion is :driving(current) and keeps_to_200(current)

  claim end.ride?.implausible_seconds == start.ride?.implausible_seconds

  if start.motion is :driving(first) and start.ride is some(open) {
    seconds_are_plausible(open, first, end.now - start.now)
  }
}

// That covers a drive with any number of routes, as long as none of them goes over 200 km/h.
pub proof fn rerouting_keeps_to_200(
  start: Meter,
  at: MonotonicTime,
  caught_up: Meter,
  route: Route,
  after: Motion,
) {
  require has_caught_up(start, at, caught_up), has_started(caught_up.motion, route, at, after)
  require every kmh in route.speeds.value { kmh <= 200 }
  require if start.motion is :driving(first) { keeps_to_200(first) and first.started <= at }

  claim after is :driving(begun) and keeps_to_200(begun)
}

proof fn seconds_are_plausible(open: Ride, current: Drive, seconds: Int) {
  require keeps_to_200(current)

  claim tally.after_stream(open, stream(current, open.calibration, seconds)).implausible_seconds
    == open.implausible_seconds

  if seconds > 0 { seconds_are_plausible(open, current, seconds - 1) }
}

// ## Skipping

pub proof fn carry_follows_distance(current: Drive, calibration: Int, seconds: Int) {
  require seconds >= 0

  claim carry(current, calibration, seconds)
    == (current.pulse_parts + driven_in(current, seconds) * calibration).floor_mod(parts)

  if seconds > 0 { carry_follows_distance(current, calibration, seconds - 1) }
}

pub proof fn laps_are_alike(route: Route, from: Int, laps: Int) {
  require from >= 0, laps >= 0

  claim distance(route, from + laps * route.speeds.value.size)
    == distance(route, from) + laps * route.speeds.value.sum(kmh => Int(kmh))

  if laps > 0 {
    laps_are_alike(route, from, laps - 1)
    lap_is_whole_route(route, from + (laps - 1) * route.speeds.value.size)
  }
}

proof fn lap_is_whole_route(route: Route, from: Int) {
  require from >= 0

  claim distance(route, from + route.speeds.value.size)
    == distance(route, from) + route.speeds.value.sum(kmh => Int(kmh))

  if from > 0 { lap_is_whole_route(route, from - 1) }
}
