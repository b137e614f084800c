// The time and distance that a passenger pays for at one set of rates, and what they cost.
import ./clock
import ./tariff { Rates }
import ./wheel { Calibration, max_pulses_per_second }

// The longest ride. It keeps the sums here from overflowing.
pub const max_seconds = 30 * clock.seconds_per_day

pub type Seconds = Int where 0 <= it <= max_seconds

pub type Usage {
  pub readonly slow_seconds: Seconds = 0,  // These are charged by time.
  pub readonly fast_seconds: Seconds = 0,  // These are charged by distance.
  pub readonly pulses: Size = 0,           // Those of the fast seconds.
} where pulses <= fast_seconds * max_pulses_per_second

pub fn Usage.new() -> Usage { Usage {} }

pub fn Usage.seconds(self) -> Int { @slow_seconds + @fast_seconds }

pub fn Usage.add_slow_second(edit self) {
  require @slow_seconds < max_seconds

  @slow_seconds += 1
}

pub fn Usage.add_fast_second(edit self, pulses: Size) {
  require @fast_seconds < max_seconds and pulses <= max_pulses_per_second

  @fast_seconds += 1
  @pulses += pulses
}

// Rounded down.
pub fn Usage.meters(self, calibration: Calibration) -> Int { @pulses * 1_000 / calibration }

// In whole rupees, as are its two parts.
pub fn Usage.charge(self, rates: Rates, calibration: Calibration) -> Int {
  @distance_charge(rates, calibration) + @time_charge(rates)
}

pub fn Usage.distance_charge(self, rates: Rates, calibration: Calibration) -> Int {
  // It's never more than the exact price, and less than a rupee below it.
  spec exact = @pulses * rates.per_km.units
  claim result * 100 * calibration <= exact < (result + 1) * 100 * calibration

  @pulses * rates.per_km.units / (calibration * tariff.paisa_per_rupee)
}

pub fn Usage.time_charge(self, rates: Rates) -> Int {
  // It's never more than the exact price, and less than a rupee below it.
  spec exact = @slow_seconds * rates.per_minute.units
  claim result * 100 * 60 <= exact < (result + 1) * 100 * 60

  @slow_seconds * rates.per_minute.units / (60 * tariff.paisa_per_rupee)
}
