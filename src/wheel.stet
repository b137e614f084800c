// What the wheel's pulses mean. The meter judges them one second at a time.
import ./clock

// How many pulses make a kilometer. With fewer than 500, a single pulse in a second would already
// be more than 7 km/h, which is too coarse to tell slow traffic by.
pub type Calibration = Int where 500 <= it <= max_calibration

const max_calibration = 1_000_000

// With this one, the number of pulses in a second is the speed in km/h.
pub const default_calibration: Calibration = 3_600

// No taxi goes faster than this.
const max_plausible_kmh = 200

pub const max_pulses_per_second = (max_plausible_kmh * max_calibration).ceil_div(3_600)

// In km/h. A taxi is charged by time below this speed, and by distance from it on.
pub type ChangeoverSpeed = Int where 1 <= it <= max_plausible_kmh

// The wheel gives this many pulses in each of this many seconds.
pub data Run { pulses: Size, seconds: RunLength }

pub type RunLength = Int where 1 <= it <= clock.seconds_per_day

// Returns whether a taxi could give this many pulses in one second. The limit is rounded up, since
// a second may finish a pulse that the one before it began.
pub fn is_plausible(pulses: Size, calibration: Calibration) -> Bool {
  claim result == ((pulses - 1) * 3_600 < max_plausible_kmh * calibration)

  pulses <= (max_plausible_kmh * calibration).ceil_div(3_600)
}

pub fn is_slower_than(kmh: ChangeoverSpeed, pulses: Size, calibration: Calibration) -> Bool {
  pulses < (kmh * calibration).ceil_div(3_600)
}
