// Parses a line into a request. README.md lists the commands.
import ./refusal { Refusal }
import ./wheel { Calibration }

// A query only reads the meter, and a command may change it.
pub type Request = query(Query) | command(Command)

pub type Query = | calibration

pub type Command = | calibrate(Calibration)

pub fn parse(line: [u8]) -> Request {
  text = line.utf8() else fail Refusal.unknown_command
  match text.words().list()[..] {
    ["CALIBRATION"] => :query(:calibration)
    ["CALIBRATION", pulses] =>
      :command(:calibrate(Calibration.of(parse_number(pulses)) else fail Refusal.bad_argument))
    [word, ..] if is_command(word) => fail Refusal.bad_argument
    else => fail Refusal.unknown_command
  }
}

fn is_command(word: Str) -> Bool { word is "CALIBRATION" }

fn parse_number(word: Str) -> Int { word.parse_digits(10) else fail Refusal.bad_argument }
