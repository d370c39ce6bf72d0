// These tests break the store's rule on purpose, which no report can do.
import ./units { Original }

fn unit_after(market: Name, events: [(Hours, Event)]) -> Unit {
  var unit = Unit(market, [Original { kind: "pump", batch: "P1" }])
  for (at, event) in events { unit.record(at, event) }
  unit
}

// Whether the rule lets one change turn `earlier` into `later`, or remove it.
fn is_allowed(earlier: Unit, later: Unit?) -> Bool {
  var before = State()
  before.units.put("W1", earlier)

  var after = copy before, tx = saved_state.fake_tx("", Moment.epoch())
  if later is some(unit) { after.units.put("W1", unit) } else { after.units.remove("W1") }
  saved_state.run_rules(before, after, edit tx)
  tx.broken_rule is none
}

test "a unit can't be removed, moved or have its meter turned back" {
  unit = unit_after("DE", [(50, :reading)])
  expect is_allowed(unit, unit_after("DE", [(51, :reading)]))
  expect not is_allowed(unit, unit_after("DE", [(49, :reading)]))
  expect not is_allowed(unit, unit_after("FR", [(50, :reading)]))
  expect not is_allowed(unit, none)
}

test "a reading can't be forgotten, even one of zero" {
  (unread, read) = (unit_after("DE", []), unit_after("DE", [(0, :reading)]))
  expect is_allowed(unread, read) and not is_allowed(read, unread)
}

test "a failure or a replacement can't be dropped or given another time" {
  event = each(Event.failure("pump", 1), Event.replacement("pump", 1, "P2"))
  unit = unit_after("DE", [(50, event)])
  expect is_allowed(unit, unit_after("DE", [(50, event), (60, :reading)]))
  expect not is_allowed(unit, unit_after("DE", [(60, :reading)]))
  expect not is_allowed(unit, unit_after("DE", [(60, event)]))
}

test "no part can be moved to another batch" {
  original = Unit("DE", [Original { kind: "pump", batch: "P2" }])
  expect not is_allowed(unit_after("DE", []), original)

  replaced = unit_after("DE", [(50, :replacement("pump", 1, "P2"))])
  expect not is_allowed(replaced, unit_after("DE", [(50, :replacement("pump", 1, "P3"))]))
}

test "batches and groups are listed in order, even if one name begins with another" {
  names: List<Name> = ["B", "B-", "B.", "B/", "B0", "BB", "B_", "b"]
  var state = State()
  for i, market in reverse names {
    for j, batch in names {
      serial = Name.of("W{i}-{j}") else panic("it's a name")
      state.register(serial, Unit(market, [Original { kind: "pump", batch }]))
      state.record(serial, 0, :reading)
    }
  }

  expect state.groups() == names.map(market => Group { kind: "pump", market })
  for group in state.groups() { expect state.batches(group) == names }
}

fn set_aside(take unit: Unit) -> Unit {
  unit.excluded_by = "ann"
  unit
}

test "excluding or including a unit is no cover for losing a report" {
  (unit, rewritten) = (unit_after("DE", [(50, :reading)]), unit_after("DE", [(49, :reading)]))
  excluded = set_aside(unit)
  expect is_allowed(unit, excluded) and is_allowed(excluded, unit)
  expect not is_allowed(unit, set_aside(rewritten))
  expect not is_allowed(excluded, rewritten)
  expect not is_allowed(excluded, none)
}

test "none of an excluded unit's parts is found or listed, until it's included" {
  var state = State()
  state.register("W1", unit_after("DE", [(50, :replacement("pump", 1, "P2"))]))
  state.register("W2", unit_after("DE", [(70, :reading)]))
  state.register("W3", unit_after("FR", [(0, :reading)]))
  (german, french) = (Group { kind: "pump", market: "DE" }, Group { kind: "pump", market: "FR" })

  state.exclude("W1", "ann")
  state.exclude("W3", "ann")
  state.record("W1", 60, :replacement("pump", 2, "P3"))
  expect state.groups() == [german] and state.batches(german) == ["P1"]
  expect state.lives(german, "P1").map(life => life.hours) == [70]
  expect state.lives(german, each("P2", "P3")) fails :no_data

  state.include("W1")
  state.include("W3")
  expect state.groups() == [german, french] and state.batches(german) == ["P1", "P2", "P3"]
  expect state.lives(german, "P1").map(life => life.hours) == [50, 70]
}

test "an excluded unit's parts are still indexed, so that its reports take as long" {
  var state = State()
  state.register("W1", unit_after("DE", []))
  state.exclude("W1", "ann")
  state.record("W1", 50, :replacement("pump", 1, "P2"))
  expect state.units.count_by(it => it.uncounted_batch, ("pump", "DE", each("P1", "P2"))) == 1
}
