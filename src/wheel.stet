// What the wheel's pulses mean.

// How many pulses make a kilometer. Speed is judged a second at a time, and with fewer than 500, a
// single pulse would already be more than 7 km/h.
pub type Calibration = Int where 500 <= it <= 1_000_000

// With this one, the number of pulses in a second is the speed in km/h.
pub const default_calibration: Calibration = 3_600

// No taxi goes faster than this.
pub const top_kmh = 200

pub type Speed = Int where 1 <= it <= top_kmh
