// The proofs in arrival_order.stet would say nothing if `after_all` rejected every list.
test "a list of reports is accepted unless one of them contradicts another" {
  unit = Unit("DE", [Original { kind: "pump", batch: "P1" }])
  replaced = UnitReport { at: 40, event: :replacement("pump", 1, "P2") }
  expect unit.after_all([replaced, UnitReport { at: 40, event: :failure("pump", 1) }])?.meter == 40
  expect unit.after_all([replaced, UnitReport { at: 41, event: :failure("pump", 1) }]) is none
}
