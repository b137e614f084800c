// Carries out each request, and words its reply.
import ./meter { Meter }
import ./protocol { Command, Query }

pub fn answer(meter: Meter, query: Query) -> Text {
  match query {
    :calibration => "OK {meter.calibration}"
  }
}

// If this fails, discard the meter, since the command may have been carried out in part.
pub fn run(edit meter: Meter, command: Command) -> Text {
  match command {
    :calibrate(calibration) => meter.calibrate(calibration)
  }

  "OK"
}
