// Why a request was refused.
pub type Refusal =
  | unknown_command
  | bad_argument  // One is missing, left over, malformed or out of range.
  | no_tariff

pub fn Refusal.reply(self) -> Text { "ERR {@name}" }
