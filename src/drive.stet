// A route that the meter drives by itself: when each of its seconds falls due, and what pulses it
// gives. Real time is a MonotonicTime, so the computer's date plays no part.
import ./clock
import ./logbook
import ./wheel { Calibration }

pub type Kmh = u16 where it <= max_kmh

const max_kmh = 1_000

// The speed in each of a route's seconds.
pub type Speeds = List<Kmh> where 1 <= it.size <= clock.seconds_per_day

// How many of the meter's seconds pass in a real one.
pub type Pace = Int where 1 <= it <= 3_600

// The speeds are frozen because every change to the meter copies it.
pub data Route { speeds: Frozen<Speeds>, pace: Pace, repeats: Bool }

// The drive that's going on, or else how the last one stopped.
pub type Motion = driving(Drive) | stopped(reason: Stop, seconds: Size)

pub type Stop = parked | finished | ride_too_long | clock_at_end

const micros_per_second = 1_000_000

// A distance here is in km/h times the meter's microseconds. Multiplying it by the calibration
// gives these parts of a pulse.
const parts_per_pulse = 3_600 * micros_per_second

pub type Drive {
  pub readonly route: Route,
  pub readonly started: MonotonicTime,
  // Earlier routes drove this many microseconds of the first second, and this far.
  pub readonly head_start: Int where 0 <= it < micros_per_second = 0,
  pub readonly head_distance: Int = 0,
  pub readonly seconds: Size = 0,  // Those that have been counted.
  pub readonly pulse_parts: Int where 0 <= it < parts_per_pulse = 0,  // The unfinished pulse.
} where 0 <= head_distance <= max_kmh * head_start

pub fn Drive.new(route: Route, started: MonotonicTime) -> Drive { Drive { route, started } }

// Returns the drive that replaces this one, and takes over its unfinished second and pulse.
pub fn Drive.rerouted(self, route: Route, at: MonotonicTime) -> Drive {
  Progress { seconds, micros } = @progress(at)
  if at < @started or seconds != @seconds { panic("a drive has caught up before it's replaced") }
  Drive {
    route,
    started: at,
    head_start: micros,
    head_distance: @distance_after(micros),
    pulse_parts: @pulse_parts,
  }
}

// ## Time

// A length of the meter's time, which may be too long to count in microseconds alone.
data Progress { seconds: Int, micros: Int where 0 <= it < micros_per_second }

fn Drive.progress(self, at: MonotonicTime) -> Progress {
  claim result.seconds * 1_000_000 + result.micros == logbook.micros_driven(self, at)

  elapsed = (at - @started).micros()
  micros = @head_start + elapsed.floor_mod(micros_per_second) * @route.pace
  Progress {
    seconds: elapsed.floor_div(micros_per_second) * @route.pace + micros / micros_per_second,
    micros: micros % micros_per_second,
  }
}

// How many seconds have fallen due by then, including those that have been counted.
pub fn Drive.seconds_due(self, at: MonotonicTime) -> Int {
  claim result == logbook.seconds_due(self, at)

  due = @progress(at).seconds
  if @route.repeats { due } else { min(due, @lap_seconds()) }
}

pub fn Drive.is_finished(self) -> Bool { not @route.repeats and @seconds >= @lap_seconds() }

// A lap is the whole route, from any of its seconds around to the same one.
fn Drive.lap_seconds(self) -> Int { @route.speeds.value.size }

// ## The second that's under way

pub fn Drive.kmh(self) -> Int {
  claim result == logbook.kmh_after(@route, @seconds)

  @route.speeds.value[@seconds % @lap_seconds()]
}

// The distance once this much of the second has passed. Each speed counts for as long as it lasted.
fn Drive.distance_after(self, micros: Int) -> Int {
  require (@seconds > 0 or @head_start <= micros) and 0 <= micros <= micros_per_second
  claim 0 <= result <= max_kmh * micros
  claim result == logbook.distance_within(self, @seconds, micros)

  if @seconds == 0 { @head_distance + @kmh() * (micros - @head_start) } else { @kmh() * micros }
}

// The parts of a pulse that there will be when the second falls due.
fn Drive.parts_due(self, calibration: Calibration) -> Int {
  @pulse_parts + @distance_after(micros_per_second) * calibration
}

pub fn Drive.pulses(self, calibration: Calibration) -> Size {
  @parts_due(calibration) / parts_per_pulse
}

pub fn Drive.pass_second(edit self, calibration: Calibration) {
  require Size.of(@seconds + 1) is not none

  @pulse_parts = @parts_due(calibration) % parts_per_pulse
  @seconds += 1
}

// ## Skipping

// Passes as many whole laps as fit in that many seconds, all at once. Returns how long they took.
pub fn Drive.skip_laps(edit self, within_seconds: Int, calibration: Calibration) -> Size {
  require within_seconds <= 0 or Size.of(@seconds + within_seconds) is not none
  claim result <= max(within_seconds, 0)
  claim logbook.has_moved_on(old self, calibration, result, self)

  // Less than a lap is left to count one second at a time.
  claim within_seconds - result < @route.speeds.value.size

  laps = within_seconds / @lap_seconds()
  if laps <= 0 { return 0 }

  // The second under way may have begun at other speeds, so it's taken apart from the rest.
  later_kmh = laps % 3_600 * @route.speeds.value.sum(kmh => Int(kmh)) - @kmh()

  // Each 3,600 km/h gives whole pulses. They're dropped before multiplying, so nothing overflows.
  later_parts = later_kmh.floor_mod(3_600) * micros_per_second * calibration
  @pulse_parts = (@parts_due(calibration) + later_parts) % parts_per_pulse
  skipped = laps * @lap_seconds()
  @seconds += skipped
  proof logbook.laps_are_alike(@route, old @seconds, laps)
  proof logbook.carry_follows_distance(old self, calibration, skipped)
  skipped
}
