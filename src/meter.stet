// The meter, and what may be done to it when.
import ./clock { LocalTime }
import ./refusal { Refusal }
import ./tariff { Tariff }
import ./wheel { Calibration, Run }

pub type Meter {
  pub readonly tariff: Tariff? = none,
  pub readonly calibration: Calibration = wheel.default_calibration,
  pub readonly now: LocalTime = clock.initial_time,
}

pub fn Meter.new() -> Meter { Meter {} }

pub fn Meter.load_tariff(edit self, tariff: Tariff) { @tariff = tariff }

pub fn Meter.calibrate(edit self, calibration: Calibration) { @calibration = calibration }

pub fn Meter.set_clock(edit self, now: LocalTime) { @now = now }

// Lets a run's seconds pass. Nothing else makes time pass for the meter.
pub fn Meter.count_pulses(edit self, run: Run) {
  claim if succeeds { @now == old @now + run.seconds }

  @now = LocalTime.of(@now + run.seconds) else fail Refusal.clock_at_end
}
