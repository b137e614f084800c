// The meter, and what may be done to it when.
import ./tariff { Tariff }
import ./wheel { Calibration }

pub type Meter {
  pub readonly tariff: Tariff? = none,
  pub readonly calibration: Calibration = wheel.default_calibration,
}

pub fn Meter.new() -> Meter { Meter {} }

pub fn Meter.load_tariff(edit self, tariff: Tariff) { @tariff = tariff }

pub fn Meter.calibrate(edit self, calibration: Calibration) { @calibration = calibration }
