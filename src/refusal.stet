// Why a request was refused.
pub type Refusal =
  | unknown_command
  | bad_argument  // One is missing, left over, malformed or out of range.
  | no_tariff
  | clock_at_end  // The pulses would take the clock past the year 9999.

pub fn Refusal.reply(self) -> Text { "ERR {@name}" }
