// The meter, and what may be done to it when.
import ./wheel { Calibration }

pub type Meter { pub readonly calibration: Calibration = wheel.default_calibration }

pub fn Meter.new() -> Meter { Meter {} }

pub fn Meter.calibrate(edit self, calibration: Calibration) { @calibration = calibration }
