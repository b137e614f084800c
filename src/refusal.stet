// Why a request was refused.
pub type Refusal =
  | unknown_command
  | bad_argument  // One is missing, left over, malformed or out of range.
  | no_tariff
  | no_ride
  | wrong_ride     // The command names a ride, and another is open.
  | ride_open      // That has to wait until the ride has ended.
  | driving        // That has to wait until the drive has stopped.
  | ride_too_long  // The pulses would take the ride past 30 days.
  | too_many_extras
  | clock_at_end  // The pulses would take the clock past the year 9999.

pub fn Refusal.reply(self) -> Text { "ERR {@name}" }
