// Carries out each request, and words its reply.
import ./meter { Meter }
import ./protocol { Command, Query }
import ./refusal { Refusal }
import ./tariff { Tariff }

pub fn answer(meter: Meter, query: Query) -> Text {
  match query {
    :tariff => "OK {tariff_fields(meter.tariff else fail Refusal.no_tariff)}"
    :calibration => "OK {meter.calibration}"
  }
}

// If this fails, discard the meter, since the command may have been carried out in part.
pub fn run(edit meter: Meter, command: Command) -> Text {
  match command {
    :load_tariff(tariff) => meter.load_tariff(tariff)
    :calibrate(calibration) => meter.calibrate(calibration)
  }

  "OK"
}

// These can be sent back after TARIFF, to load the same tariff.
fn tariff_fields(tariff: Tariff) -> Text {
  "flag_fall={tariff.flag_fall} slow_kmh={tariff.slow_kmh}"
    + " per_km={tariff.rates.per_km} per_minute={tariff.rates.per_minute}"
}
