// Parses a line into a request. README.md lists the commands.
import ./rankings { Against, Terms }
import ./rejection { Rejection }
import ./slots { PartNumber }
import ./state { Group }
import ./units { Event, Original, Unit }
import ./values { Hours, max_hours, Name }

pub type Request = report(Report) | query(Query) | decision(Decision) | quit

// What a gateway tells the server.
pub type Report = register(serial: Name, unit: Unit) | record(serial: Name, at: Hours, event: Event)

// What an engineer asks it. A gateway may only ask `fitted`.
pub type Query =
  | show(serial: Name)
  | curve(group: Group, batch: Name, ages: List<Hours>)
  | rank_market(group: Group, terms: Terms)
  | rank_kind(kind: Name, terms: Terms)
  | compare(group: Group, first: Name, second: Name, upto: Hours)
  | fitted(group: Group, batch: Name)
  | markets
  | excluded
  | approved

// An engineer's word on whether a unit counts in the figures, or a batch is known to be good.
pub type Decision =
  | exclude(serial: Name)
  | include(serial: Name)
  | approve(kind: Name, batch: Name)
  | unapprove(kind: Name, batch: Name)

// Returns the token from a connection's first line.
pub fn parse_sign_in(line: [u8]) -> Text? {
  ["AUTH", token] = (try line.utf8()).words().list() else return none
  token
}

// Each command has one arm, which checks its own arguments. So only a word that has no arm is
// `unknown`, which closes the connection.
pub fn parse(line: [u8]) -> Request {
  text = line.utf8_lossy()
  words = text.words().list()
  [command, ..] = words else fail Rejection.unknown
  args = words[1..]
  match command {
    "UNIT" => :report(parse_unit(args))
    "HOURS" => :report(parse_reading(args))
    "FAIL" => :report(parse_failure(args))
    "REPLACE" => :report(parse_replacement(args))
    "SHOW" => :query(:show(parse_serial(args)))
    "CURVE" => :query(parse_curve(args))
    "RANK" => :query(parse_ranking(:all, args))
    "SCREEN" => :query(parse_ranking(:approved, args))
    "COMPARE" => :query(parse_comparison(args))
    "FITTED" => :query(parse_fitted(args))
    "MARKETS" => without_args(:query(:markets), args)
    "EXCLUDED" => without_args(:query(:excluded), args)
    "APPROVED" => without_args(:query(:approved), args)
    "EXCLUDE" => :decision(:exclude(parse_serial(args)))
    "INCLUDE" => :decision(:include(parse_serial(args)))
    "APPROVE" => {
      (kind, batch) = parse_batch(args)
      :decision(:approve(kind, batch))
    }
    "UNAPPROVE" => {
      (kind, batch) = parse_batch(args)
      :decision(:unapprove(kind, batch))
    }
    "QUIT" => without_args(:quit, args)
    else => fail Rejection.unknown
  }
}

fn without_args(take request: Request, args: [Str]) -> Request {
  if not args.is_empty() { fail Rejection.args }
  request
}

fn parse_serial(args: [Str]) -> Name {
  [serial] = args else fail Rejection.args
  parse_name(serial)
}

fn parse_batch(args: [Str]) -> (Name, Name) {
  [kind, batch] = args else fail Rejection.args
  (parse_name(kind), parse_name(batch))
}

fn parse_unit(args: [Str]) -> Report {
  [serial, market, ..] = args else fail Rejection.args
  unit = Unit(parse_name(market), args[2..].map(parse_original))
  :register(parse_name(serial), unit)
}

fn parse_reading(args: [Str]) -> Report {
  [serial, at] = args else fail Rejection.args
  parse_record(serial, at, :reading)
}

fn parse_failure(args: [Str]) -> Report {
  [serial, at, kind, number] = args else fail Rejection.args
  parse_record(serial, at, :failure(parse_name(kind), parse_part_number(number)))
}

fn parse_replacement(args: [Str]) -> Report {
  [serial, at, kind, number, batch] = args else fail Rejection.args
  event = Event.replacement(parse_name(kind), parse_part_number(number), parse_name(batch))
  parse_record(serial, at, event)
}

fn parse_curve(args: [Str]) -> Query {
  [kind, market, batch, ..] = args else fail Rejection.args
  :curve(parse_group(kind, market), parse_name(batch), args[3..].map(parse_hours))
}

fn parse_fitted(args: [Str]) -> Query {
  [kind, market, batch] = args else fail Rejection.args
  :fitted(parse_group(kind, market), parse_name(batch))
}

fn parse_ranking(against: Against, args: [Str]) -> Query {
  (names, upto) = split_upto(args)
  match names {
    [kind, market] => :rank_market(parse_group(kind, market), parse_terms(against, upto))
    [kind] => :rank_kind(parse_name(kind), parse_terms(against, upto))
    else => fail Rejection.args
  }
}

fn parse_comparison(args: [Str]) -> Query {
  (names, upto) = split_upto(args)
  [kind, market, first, second] = names else fail Rejection.args
  :compare(parse_group(kind, market), parse_name(first), parse_name(second), parse_upto(upto))
}

// Takes off a last argument of upto=hours, which can't be mistaken for a name.
fn split_upto(args: [Str]) -> ([Str], Str?) {
  upto = args.last()?.strip_prefix("upto=")
  (if upto is none { args } else { args[..args.size - 1] }, upto)
}

fn parse_terms(against: Against, upto: Str?) -> Terms { Terms { against, upto: parse_upto(upto) } }

// No part is older than `max_hours`, so that cuts no life short.
fn parse_upto(hours: Str?) -> Hours { parse_hours(hours else return max_hours) }

fn parse_record(serial: Str, at: Str, event: Event) -> Report {
  :record(parse_name(serial), parse_hours(at), event)
}

fn parse_name(word: Str) -> Name { Name.of(word) else fail Rejection.bad_name }

fn parse_group(kind: Str, market: Str) -> Group {
  Group { kind: parse_name(kind), market: parse_name(market) }
}

fn parse_original(word: Str) -> Original {
  (kind, batch) = word.cut('=')
  Original { kind: parse_name(kind), batch: parse_name(batch else fail Rejection.bad_parts) }
}

fn parse_number(word: Str) -> Int { word.parse_digits(10) else fail Rejection.bad_number }

fn parse_hours(word: Str) -> Hours { Hours.of(parse_number(word)) else fail Rejection.bad_number }

fn parse_part_number(word: Str) -> PartNumber {
  PartNumber.of(parse_number(word)) else fail Rejection.bad_number
}
