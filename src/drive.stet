// A route that the meter drives by itself: when each of its seconds falls due, and what pulses it
// gives. Real time is a MonotonicTime, so the computer's date plays no part.
import ./clock
import ./logbook
import ./wheel { Calibration }

// In km/h. A route may go faster than any taxi, so that an app can be tried on implausible pulses.
pub type RouteSpeed = u16 where it <= max_route_kmh

const max_route_kmh = 1_000

// The speed in each of a route's seconds.
pub type RouteSpeeds = List<RouteSpeed> where 1 <= it.size <= clock.seconds_per_day

// How many of the meter's seconds pass in a real one.
pub type Pace = Int where 1 <= it <= 3_600

// The speeds are frozen because every change to the meter copies it.
pub data Route { speeds: Frozen<RouteSpeeds>, pace: Pace, repeats: Bool }

// The drive that's going on, or else how the last one stopped.
pub type Motion = driving(Drive) | stopped(reason: Stop, seconds: Size)

pub type Stop = parked | finished | ride_too_long | clock_at_end

const micros_per_second = 1_000_000

type Micros = Int where 0 <= it < micros_per_second

// Every distance here is a speed in km/h times the meter's microseconds at that speed.
const kilometer = 3_600 * micros_per_second

// So a distance times the calibration is in these parts of a pulse.
const parts_per_pulse = kilometer

// A route began at this real time, and this far into one of the meter's seconds.
pub data Start { at: MonotonicTime, micros: Micros = 0 }

// The first microseconds of a second, and the distance that was driven in them.
pub data PartSecond { micros: Micros = 0, distance: Int = 0 }
  where 0 <= distance <= max_route_kmh * micros

pub type Drive {
  pub readonly route: Route,
  pub readonly start: Start,
  pub readonly seconds: Size = 0,  // Those that have been counted.
  // The second under way, up to where its speed last changed. The route drives the rest of it.
  pub readonly under_way: PartSecond = PartSecond {},
  pub readonly pulse_parts: Int where 0 <= it < parts_per_pulse = 0,  // The unfinished pulse.
}

pub fn Drive.new(route: Route, at: MonotonicTime) -> Drive { Drive { route, start: Start { at } } }

// Returns the drive that replaces this one, and takes over its unfinished second and pulse.
pub fn Drive.rerouted(self, route: Route, at: MonotonicTime) -> Drive {
  Progress { seconds, micros } = @progress(at)
  if seconds != @seconds or micros < @under_way.micros {
    panic("a drive has caught up before it's replaced")
  }

  Drive {
    route,
    start: Start { at, micros },
    under_way: PartSecond { micros, distance: @distance_into_second(micros) },
    pulse_parts: @pulse_parts,
  }
}

// ## Time

// A length of the meter's time, which may be too long to count in microseconds alone.
data Progress { seconds: Int, micros: Micros }

fn Drive.progress(self, at: MonotonicTime) -> Progress {
  claim result.seconds * 1_000_000 + result.micros == logbook.micros_driven(self, at)

  elapsed = (at - @start.at).micros()
  micros = @start.micros + elapsed.floor_mod(micros_per_second) * @route.pace
  Progress {
    seconds: elapsed.floor_div(micros_per_second) * @route.pace + micros / micros_per_second,
    micros: micros % micros_per_second,
  }
}

// How many seconds have fallen due by then, including those that have been counted.
pub fn Drive.seconds_due(self, at: MonotonicTime) -> Int {
  claim result == logbook.seconds_due(self, at)

  due = @progress(at).seconds
  if @route.repeats { due } else { min(due, @lap_seconds()) }
}

pub fn Drive.is_finished(self) -> Bool { not @route.repeats and @seconds >= @lap_seconds() }

// A lap is the whole route, from any of its seconds around to the same one.
fn Drive.lap_seconds(self) -> Int { @route.speeds.value.size }

// ## The second that's under way

pub fn Drive.kmh(self) -> Int {
  claim result == logbook.kmh_after(@route, @seconds)

  @route.speeds.value[@seconds % @lap_seconds()]
}

// The distance once this much of the second has passed. Each speed counts for as long as it lasted.
fn Drive.distance_into_second(self, micros: Int) -> Int {
  require @under_way.micros <= micros <= micros_per_second
  claim 0 <= result <= max_route_kmh * micros
  claim result == logbook.distance_into_second(@route, logbook.entry(self), micros)

  @under_way.distance + @kmh() * (micros - @under_way.micros)
}

// The parts of a pulse that there will be when the second falls due.
fn Drive.parts_due(self, calibration: Calibration) -> Int {
  @pulse_parts + @distance_into_second(micros_per_second) * calibration
}

pub fn Drive.pulses(self, calibration: Calibration) -> Size {
  @parts_due(calibration) / parts_per_pulse
}

pub fn Drive.pass_second(edit self, calibration: Calibration) {
  require Size.of(@seconds + 1) is not none

  @pulse_parts = @parts_due(calibration) % parts_per_pulse
  @under_way = PartSecond {}
  @seconds += 1
}

// ## Skipping

// Passes as many whole laps as fit in that many seconds, all at once. Returns how long they took.
pub fn Drive.skip_laps(edit self, within_seconds: Int, calibration: Calibration) -> Size {
  require within_seconds <= 0 or Size.of(@seconds + within_seconds) is not none
  claim result <= max(within_seconds, 0)
  claim logbook.has_moved_on(old self, calibration, result, self)

  // Less than a lap is left to count one second at a time.
  claim within_seconds - result < @route.speeds.value.size

  laps = within_seconds / @lap_seconds()
  if laps <= 0 { return 0 }

  // Only the unfinished pulse is needed, and a whole kilometer gives whole pulses. So whole
  // kilometers are dropped before multiplying, which could overflow. Any 3,600 laps are whole ones.
  lap_distance = @route.speeds.value.sum(kmh => Int(kmh)) * micros_per_second
  laps_distance = laps % 3_600 * lap_distance

  // `parts_due` has the second under way, which other routes may have shared.
  later_distance = (laps_distance - @kmh() * micros_per_second).floor_mod(kilometer)
  @pulse_parts = (@parts_due(calibration) + later_distance * calibration) % parts_per_pulse
  @under_way = PartSecond {}
  skipped = laps * @lap_seconds()
  @seconds += skipped
  proof logbook.laps_are_alike(@route, old @seconds, laps)
  proof logbook.carry_follows_distance(old self, calibration, skipped)
  skipped
}
