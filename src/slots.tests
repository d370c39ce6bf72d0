// Each part's hours, and whether it failed.
fn Slot.lives(self, meter: Hours) -> List<(Hours, Bool)> {
  @parts.map(part => (part.life(meter).hours, part.life(meter).has_failed))
}

test "a failed part stops aging, and its replacement starts at zero" {
  var slot = Slot("pump", "P1")
  slot.record_failure(1, 300)
  expect slot.lives(320) == [(300, true)]

  slot.record_replacement(1, 320, "P2")
  expect slot.lives(320) == [(300, true), (0, false)]
  expect slot.lives(500) == [(300, true), (180, false)]
}

test "a part that was swapped out hasn't failed, unless a late report says so" {
  var slot = Slot("pump", "P1")
  slot.record_replacement(1, 320, "P2")
  expect slot.lives(500) == [(320, false), (180, false)]

  expect slot.record_failure(1, 321) fails :conflict
  slot.record_failure(1, 320)
  expect slot.lives(500) == [(320, true), (180, false)]
}

test "a replacement can be dead on arrival" {
  var slot = Slot("pump", "P1")
  for number in 1..=2 {
    slot.record_failure(number, 300)
    slot.record_replacement(number, 300, "P2")
  }

  expect slot.lives(310) == [(300, true), (0, true), (10, false)]
}

test "a repeated or contradictory report changes nothing" {
  var slot = Slot("pump", "P1")
  slot.record_replacement(1, 100, "P2")
  expect slot.record_failure(2, 99) fails :conflict
  expect slot.record_replacement(2, 99, "P3") fails :conflict
  slot.record_failure(2, 200)

  slot.record_replacement(1, 100, "P2")
  slot.record_failure(2, 200)
  expect slot.record_failure(2, each(199, 201)) fails :conflict
  expect slot.record_replacement(1, 101, "P2") fails :conflict
  expect slot.record_replacement(1, 100, "P3") fails :conflict
  expect slot.record_replacement(2, 199, "P3") fails :conflict
  expect slot.record_failure(3, 300) fails :no_part
  expect slot.record_replacement(3, 300, "P3") fails :no_part
  expect slot.lives(300) == [(100, false), (100, true)]
}

test "a slot holds a hundred parts in turn" {
  var slot = Slot("pump", "P1")
  for number in 1..100 { slot.record_replacement(number, number, "P1") }
  expect slot.record_replacement(100, 100, "P1") fails :too_many
  slot.record_failure(100, 100)
}
