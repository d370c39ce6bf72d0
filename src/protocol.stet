// Parses a line into a request. README.md lists the commands.
import ./rankings { Against, Terms }
import ./rejection { Rejection }
import ./slots { PartNumber }
import ./state { Group }
import ./units { Event, Original, Unit }
import ./values { Hours, max_hours, Name }

pub type Request = report(Report) | query(Query) | decision(Decision) | quit

// What a gateway tells the server.
pub type Report = register(serial: Name, unit: Unit) | record(serial: Name, at: Hours, event: Event)

// What an engineer asks it. A gateway may only ask `fitted`.
pub type Query =
  | show(serial: Name)
  | curve(group: Group, batch: Name, ages: List<Hours>)
  | rank_market(group: Group, terms: Terms)
  | rank_kind(kind: Name, terms: Terms)
  | compare(group: Group, first: Name, second: Name, upto: Hours)
  | fitted(group: Group, batch: Name)
  | markets
  | excluded
  | approved

// An engineer's word on whether a unit counts in the figures, or a batch is known to be good.
pub type Decision =
  | exclude(serial: Name)
  | include(serial: Name)
  | approve(kind: Name, batch: Name)
  | unapprove(kind: Name, batch: Name)

// Returns the token from a connection's first line.
pub fn parse_sign_in(line: [u8]) -> Text? {
  ["AUTH", token] = (try line.utf8()).words().list() else return none
  token
}

pub fn parse(line: [u8]) -> Request {
  text = line.utf8_lossy()
  words = text.words().list()
  match words[..] {
    ["UNIT", serial, market, ..] => {
      unit = Unit(parse_name(market), words[3..].map(parse_original))
      :report(:register(parse_name(serial), unit))
    }
    ["HOURS", serial, at] => parse_record(serial, at, :reading)
    ["FAIL", serial, at, kind, number] =>
      parse_record(serial, at, :failure(parse_name(kind), parse_part_number(number)))
    ["REPLACE", serial, at, kind, number, batch] => {
      event = Event.replacement(parse_name(kind), parse_part_number(number), parse_name(batch))
      parse_record(serial, at, event)
    }
    ["SHOW", serial] => :query(:show(parse_name(serial)))
    ["CURVE", kind, market, batch, ..] =>
      :query(:curve(parse_group(kind, market), parse_name(batch), words[4..].map(parse_hours)))
    ["RANK" | "SCREEN" | "COMPARE", ..] => :query(parse_ranking(words))
    ["FITTED", kind, market, batch] => :query(:fitted(parse_group(kind, market), parse_name(batch)))
    ["MARKETS"] => :query(:markets)
    ["EXCLUDED"] => :query(:excluded)
    ["EXCLUDE", serial] => :decision(:exclude(parse_name(serial)))
    ["INCLUDE", serial] => :decision(:include(parse_name(serial)))
    ["APPROVED"] => :query(:approved)
    ["APPROVE", kind, batch] => :decision(:approve(parse_name(kind), parse_name(batch)))
    ["UNAPPROVE", kind, batch] => :decision(:unapprove(parse_name(kind), parse_name(batch)))
    ["QUIT"] => :quit
    [word, ..] if is_command(word) => fail Rejection.args
    else => fail Rejection.unknown
  }
}

fn is_command(word: Str) -> Bool {
  word is "UNIT" | "HOURS" | "FAIL" | "REPLACE" | "SHOW" | "CURVE" | "FITTED" | "MARKETS"
    | "EXCLUDED" | "EXCLUDE" | "INCLUDE" | "APPROVED" | "APPROVE" | "UNAPPROVE" | "QUIT"
}

// These queries may end with upto=hours, which can't be mistaken for a name.
fn parse_ranking(words: [Str]) -> Query {
  upto = words.last()?.strip_prefix("upto=")
  match if upto is none { words } else { words[..words.size - 1] } {
    ["RANK", kind, market] => :rank_market(parse_group(kind, market), parse_terms(:all, upto))
    ["RANK", kind] => :rank_kind(parse_name(kind), parse_terms(:all, upto))
    ["SCREEN", kind, market] =>
      :rank_market(parse_group(kind, market), parse_terms(:approved, upto))
    ["SCREEN", kind] => :rank_kind(parse_name(kind), parse_terms(:approved, upto))
    ["COMPARE", kind, market, first, second] =>
      :compare(parse_group(kind, market), parse_name(first), parse_name(second), parse_upto(upto))
    else => fail Rejection.args
  }
}

fn parse_terms(against: Against, upto: Str?) -> Terms { Terms { against, upto: parse_upto(upto) } }

// No part is older than `max_hours`, so that cuts no life short.
fn parse_upto(hours: Str?) -> Hours { parse_hours(hours else return max_hours) }

fn parse_record(serial: Str, at: Str, event: Event) -> Request {
  :report(:record(parse_name(serial), parse_hours(at), event))
}

fn parse_name(word: Str) -> Name { Name.of(word) else fail Rejection.bad_name }

fn parse_group(kind: Str, market: Str) -> Group {
  Group { kind: parse_name(kind), market: parse_name(market) }
}

fn parse_original(word: Str) -> Original {
  (kind, batch) = word.cut('=')
  Original { kind: parse_name(kind), batch: parse_name(batch else fail Rejection.bad_parts) }
}

fn parse_number(word: Str) -> Int { word.parse_digits(10) else fail Rejection.bad_number }

fn parse_hours(word: Str) -> Hours { Hours.of(parse_number(word)) else fail Rejection.bad_number }

fn parse_part_number(word: Str) -> PartNumber {
  PartNumber.of(parse_number(word)) else fail Rejection.bad_number
}
