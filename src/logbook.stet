// README.md's rules for drives, written out for the claims to use. None of this is built, and it
// mustn't share a drive's own helpers, or one slip would change both.
import ./drive { Drive, Motion, Route }
import ./meter { Meter }
import ./ride { Ride }
import ./tally

// ## Time

// How far into its route a drive is by then, in millionths of the meter's seconds.
pub spec fn micros_driven(current: Drive, at: MonotonicTime) -> Int {
  current.start.micros + (at - current.start.at).micros() * current.route.pace
}

// How many seconds have fallen due by then. A route that doesn't repeat has no more after its last.
pub spec fn seconds_due(current: Drive, at: MonotonicTime) -> Int {
  due = micros_driven(current, at).floor_div(1_000_000)
  if current.route.repeats { due } else { min(due, current.route.speeds.value.size) }
}

// ## Distance

// The unit of every distance here: a speed in km/h, times the meter's microseconds at that speed.
pub type KmhMicros = Int

// Where a drive has got to. It has counted whole seconds, has driven the first microseconds of the
// next, and has some parts of a pulse left over from the whole ones.
pub spec data Entry { seconds: Int, micros: Int, distance: KmhMicros, pulse_parts: Int }

pub spec fn entry(current: Drive) -> Entry {
  Entry {
    seconds: current.seconds,
    micros: current.under_way.micros,
    distance: current.under_way.distance,
    pulse_parts: current.pulse_parts,
  }
}

// The speed of the second that begins after this many.
pub spec fn kmh_after(route: Route, seconds: Int) -> Int {
  claim 0 <= result <= 1_000

  route.speeds.value[seconds.floor_mod(route.speeds.value.size)]
}

// From the start of an entry's unfinished second, until this much of it has passed.
pub spec fn distance_into_second(route: Route, from: Entry, micros: Int) -> KmhMicros {
  from.distance + kmh_after(route, from.seconds) * (micros - from.micros)
}

// From the start of a route, at its own speeds, until these seconds and microseconds have passed.
spec fn distance_into_route(route: Route, seconds: Int, micros: Int) -> KmhMicros {
  earlier = if seconds <= 0 { 0 } else { distance_into_route(route, seconds - 1, 1_000_000) }
  earlier + kmh_after(route, seconds) * micros
}

// ## Pulses

// A pulse has this many parts, so that a distance times the calibration is a number of them.
const parts = 3_600_000_000

// The parts of a pulse that there are when an entry's unfinished second falls due.
spec fn parts_due(route: Route, calibration: Int, from: Entry) -> Int {
  from.pulse_parts + distance_into_second(route, from, 1_000_000) * calibration
}

// Where a drive has got to after this many more seconds. The fraction of a pulse carries.
pub spec fn after_seconds(current: Drive, calibration: Int, seconds: Int) -> Entry {
  claim result.seconds == current.seconds + max(seconds, 0) and 0 <= result.pulse_parts < parts

  if seconds <= 0 { return entry(current) }
  last = after_seconds(current, calibration, seconds - 1)
  pulse_parts = parts_due(current.route, calibration, last).floor_mod(parts)
  Entry { seconds: last.seconds + 1, micros: 0, distance: 0, pulse_parts }
}

// The whole pulses in each of a drive's next seconds.
pub spec fn stream(current: Drive, calibration: Int, seconds: Int) -> [Int] {
  claim result.size == max(seconds, 0)

  if seconds <= 0 { return [] }
  last = after_seconds(current, calibration, seconds - 1)
  pulses = parts_due(current.route, calibration, last).floor_div(parts)
  stream(current, calibration, seconds - 1) + [pulses]
}

// Returns whether `after` is `before` with this many more seconds counted.
pub spec fn has_moved_on(before: Drive, calibration: Int, seconds: Int, after: Drive) -> Bool {
  after.route == before.route
    and after.start == before.start
    and after.seconds == before.seconds + seconds
    and entry(after) == after_seconds(before, calibration, seconds)
}

// The parts of a pulse that have been driven, and haven't been given as pulses yet.
spec fn parts_in_hand(at: Entry, calibration: Int) -> Int {
  at.pulse_parts + at.distance * calibration
}

// No distance is lost or made up: the pulses and what's then in hand come to what was in hand
// before, and just what the route's speeds have added.
pub proof fn distance_is_kept(current: Drive, calibration: Int, seconds: Int) {
  require seconds >= 0

  spec from = entry(current)
  spec to = after_seconds(current, calibration, seconds)
  spec added = distance_into_route(current.route, to.seconds, to.micros)
    - distance_into_route(current.route, from.seconds, from.micros)
  claim stream(current, calibration, seconds).sum() * parts + parts_in_hand(to, calibration)
    == parts_in_hand(from, calibration) + added * calibration

  if seconds > 0 { distance_is_kept(current, calibration, seconds - 1) }
}

// ## Starting

// Returns whether `after` is a drive that begins this route then. If it replaces a drive, it takes
// over the unfinished second and pulse, and otherwise it has neither.
pub spec fn has_started(before: Motion, route: Route, at: MonotonicTime, after: Motion) -> Bool {
  :driving(begun) = after else return false
  micros = begun.start.micros
  begun.route == route and begun.start.at == at and match before {
    :driving(replaced) => micros == micros_driven(replaced, at).floor_mod(1_000_000)
      and micros >= replaced.under_way.micros
      and entry(begun) == Entry {
        seconds: 0,
        micros,
        distance: distance_into_second(replaced.route, entry(replaced), micros),
        pulse_parts: replaced.pulse_parts,
      }
    :stopped(_, _) => micros == 0
      and entry(begun) == Entry { seconds: 0, micros: 0, distance: 0, pulse_parts: 0 }
  }
}

// A new route loses no time. Once the meter has caught up, the seconds that the old route counted
// and what the new one takes over come to all the time that was driven.
pub proof fn rerouting_keeps_time(
  start: Meter,
  at: MonotonicTime,
  caught_up: Meter,
  route: Route,
  after: Motion,
) {
  require has_caught_up(start, at, caught_up), has_started(caught_up.motion, route, at, after)

  claim if start.motion is :driving(first) and first.seconds <= seconds_due(first, at) {
    if caught_up.motion is :driving(replaced) and after is :driving(begun) {
      replaced.seconds * 1_000_000 + micros_driven(begun, at) == micros_driven(first, at)
    }
  }
}

// A new route loses no distance and makes none up. The pulses that the old route gave and all that
// the new one takes over come to what the old one took over and drove. So this holds for any number
// of changes, and `distance_is_kept` covers the last route.
pub proof fn rerouting_keeps_distance(
  start: Meter,
  at: MonotonicTime,
  caught_up: Meter,
  route: Route,
  after: Motion,
) {
  require has_caught_up(start, at, caught_up), has_started(caught_up.motion, route, at, after)

  spec calibration = start.calibration
  claim if start.motion is :driving(first) and first.seconds == 0 and first.start.at <= at {
    if caught_up.motion is :driving(replaced) and after is :driving(begun) {
      now = micros_driven(first, at)
      added = distance_into_route(first.route, now.floor_div(1_000_000), now.floor_mod(1_000_000))
        - distance_into_route(first.route, 0, first.under_way.micros)
      stream(first, calibration, replaced.seconds).sum() * parts
          + parts_in_hand(entry(begun), calibration)
        == parts_in_hand(entry(first), calibration) + added * calibration
    }
  }

  if start.motion is :driving(first) and caught_up.motion is :driving(replaced) {
    distance_is_kept(first, calibration, replaced.seconds - first.seconds)
  }
}

// ## Catching up

// Returns whether `after` is `before` with all the seconds that are due counted, and no others.
pub spec fn has_caught_up(before: Meter, at: MonotonicTime, after: Meter) -> Bool {
  :driving(current) = before.motion else return after == before
  owed = max(seconds_due(current, at) - current.seconds, 0)
  counted = min(owed, tally.seconds_left(before))
  total = current.seconds + counted
  tally.has_passed(before, stream(current, before.calibration, counted), after)
    and match after.motion {
      :driving(later) => counted == owed
        and (current.route.repeats or total < current.route.speeds.value.size)
        and has_moved_on(current, before.calibration, counted, later)
      :stopped(reason, seconds) => seconds == total and match reason {
        :parked => false
        :finished => not current.route.repeats and total == current.route.speeds.value.size
        :clock_at_end => counted < owed and after.now == tally.clock_end
        :ride_too_long => counted < owed and after.now < tally.clock_end
      }
    }
}

// ## However often anyone asks
// By the first lemma, catching up any number of times does what catching up once at the end does.
// By the second, that decides the whole meter.

pub proof fn catch_ups_join(
  start: Meter,
  earlier: MonotonicTime,
  middle: Meter,
  later: MonotonicTime,
  end: Meter,
) {
  require earlier <= later, has_caught_up(start, earlier, middle), has_caught_up(middle, later, end)

  claim has_caught_up(start, later, end)

  if start.motion is :driving(first) and middle.motion is :driving(second) {
    calibration = start.calibration
    (done, more) = (middle.now - start.now, end.now - middle.now)
    streams_join(first, calibration, done, second, more)
    tally.lines_join(
      start,
      stream(first, calibration, done),
      middle,
      stream(second, calibration, more),
      end,
    )
  }
}

pub proof fn time_decides_the_meter(start: Meter, at: MonotonicTime, one: Meter, other: Meter) {
  require has_caught_up(start, at, one), has_caught_up(start, at, other)

  claim one == other
}

proof fn streams_join(start: Drive, calibration: Int, done: Int, middle: Drive, more: Int) {
  require done >= 0, more >= 0, has_moved_on(start, calibration, done, middle)

  claim after_seconds(middle, calibration, more) == after_seconds(start, calibration, done + more)
  claim stream(start, calibration, done) + stream(middle, calibration, more)
    == stream(start, calibration, done + more)

  if more > 0 { streams_join(start, calibration, done, middle, more - 1) }
}

// ## Plausible drives

pub spec fn keeps_to_200(current: Drive) -> Bool {
  every kmh in current.route.speeds.value { kmh <= 200 }
    and current.under_way.distance <= 200 * current.under_way.micros
}

// A drive that never goes over 200 km/h has no implausible second, at any calibration.
pub proof fn plausible_drive_is_believed(start: Meter, at: MonotonicTime, end: Meter) {
  require has_caught_up(start, at, end), start.motion is :driving(current) and keeps_to_200(current)

  claim end.ride?.implausible_seconds == start.ride?.implausible_seconds

  if start.motion is :driving(first) and start.ride is some(open) {
    seconds_are_plausible(open, first, end.now - start.now)
  }
}

// That covers a drive with any number of routes, as long as none of them goes over 200 km/h.
pub proof fn rerouting_keeps_to_200(
  start: Meter,
  at: MonotonicTime,
  caught_up: Meter,
  route: Route,
  after: Motion,
) {
  require has_caught_up(start, at, caught_up), has_started(caught_up.motion, route, at, after)
  require every kmh in route.speeds.value { kmh <= 200 }
  require if start.motion is :driving(first) { keeps_to_200(first) }

  claim after is :driving(begun) and keeps_to_200(begun)
}

proof fn seconds_are_plausible(open: Ride, current: Drive, seconds: Int) {
  require keeps_to_200(current)

  claim tally.after_stream(open, stream(current, open.calibration, seconds)).implausible_seconds
    == open.implausible_seconds

  if seconds > 0 { seconds_are_plausible(open, current, seconds - 1) }
}

// ## Skipping

// The unfinished pulse follows from the distance alone, so a drive needn't count up to it.
pub proof fn carry_follows_distance(current: Drive, calibration: Int, seconds: Int) {
  require seconds >= 1

  spec later = distance_into_route(current.route, current.seconds + seconds, 0)
    - distance_into_route(current.route, current.seconds + 1, 0)
  spec total = parts_due(current.route, calibration, entry(current)) + later * calibration
  claim after_seconds(current, calibration, seconds).pulse_parts == total.floor_mod(parts)

  if seconds > 1 { carry_follows_distance(current, calibration, seconds - 1) }
}

pub proof fn laps_are_alike(route: Route, from: Int, laps: Int) {
  require from >= 0, laps >= 0

  claim distance_into_route(route, from + laps * route.speeds.value.size, 0)
    == distance_into_route(route, from, 0)
      + laps * route.speeds.value.sum(kmh => Int(kmh)) * 1_000_000

  if laps > 0 {
    laps_are_alike(route, from, laps - 1)
    lap_is_whole_route(route, from + (laps - 1) * route.speeds.value.size)
  }
}

proof fn lap_is_whole_route(route: Route, from: Int) {
  require from >= 0

  claim distance_into_route(route, from + route.speeds.value.size, 0)
    == distance_into_route(route, from, 0) + route.speeds.value.sum(kmh => Int(kmh)) * 1_000_000

  if from > 0 {
    lap_is_whole_route(route, from - 1)
  } else {
    first_lap_adds_up(route, route.speeds.value.size)
  }
}

proof fn first_lap_adds_up(route: Route, seconds: Int) {
  require 0 <= seconds <= route.speeds.value.size

  claim distance_into_route(route, seconds, 0)
    == route.speeds.value[..seconds].sum(kmh => Int(kmh)) * 1_000_000

  if seconds > 0 { first_lap_adds_up(route, seconds - 1) }
}
