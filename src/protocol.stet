// Parses a line into a request. README.md lists the commands.
import ./rejection { Rejection }
import ./units { Original, Unit }
import ./values { Name }

pub type Request = report(Report) | query(Query)

// What a gateway tells the server.
pub type Report = | register(serial: Name, unit: Unit)

// What an engineer asks it.
pub type Query = | show(serial: Name)

pub fn parse(line: [u8]) -> Request {
  text = line.utf8_lossy()
  words = text.words().list()
  match words[..] {
    ["UNIT", serial, market, ..] => {
      unit = Unit(parse_name(market), words[3..].map(parse_original))
      :report(:register(parse_name(serial), unit))
    }
    ["SHOW", serial] => :query(:show(parse_name(serial)))
    [word, ..] if is_command(word) => fail Rejection.args
    else => fail Rejection.unknown
  }
}

fn is_command(word: Str) -> Bool { word is "UNIT" | "SHOW" }

fn parse_name(word: Str) -> Name { Name.of(word) else fail Rejection.bad_name }

fn parse_original(word: Str) -> Original {
  (kind, batch) = word.cut('=')
  Original { kind: parse_name(kind), batch: parse_name(batch else fail Rejection.bad_parts) }
}
