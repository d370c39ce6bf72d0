expect parse("") fails :unknown
expect parse("unit W1 DE pump=P1") fails :unknown
expect parse("SHOW") fails :args
expect parse("SHOW W1 W2") fails :args
expect parse("EXCLUDED W1") fails :args

test "a name is 1 to 64 plain characters" {
  expect parse("SHOW aZ09-_./") == :query(:show("aZ09-_./"))
  expect parse("SHOW {"W".repeat(64)}") is :query(_)
  expect parse("SHOW {"W".repeat(65)}") fails :bad_name
  expect parse("UNIT W1 DE {each("pump=", "=P1", "pump=P=1", "pümp=P1")}") fails :bad_name
  expect parse(concat(["SHOW W", [0xff]])) fails :bad_name
}

fn unit_line(kinds: Size) -> Text {
  "UNIT W1 DE {List.filled_by(kinds, i => "kind{i}=B").join(" ")}"
}

test "a unit has 1 to 32 different kinds of part" {
  expect parse(unit_line(each(1, 32))) is :report(_)
  expect parse(unit_line(each(0, 33))) fails :bad_parts
  expect parse("UNIT W1 DE pump") fails :bad_parts
  expect parse("UNIT W1 DE pump=P1 motor=M1 pump=P2") fails :bad_parts
}

test "numbers are whole, and in range" {
  expect parse("HOURS W1 200000") == :report(:record("W1", 200_000, :reading))
  expect parse(
    "HOURS W1 {each("200001", "-1", "+1", "1.5", "99999999999999999999")}"
  ) fails :bad_number
  expect parse("FAIL W1 5 pump {each(0, 101)}") fails :bad_number
}

test "a decision names just one unit" {
  command = each("EXCLUDE", "INCLUDE")
  expect parse("{command} W1") is :decision(_)
  expect parse("{command}{each("", " W1 W2")}") fails :args
  expect parse("{command} A!") fails :bad_name
}

test "a ranking may end with an age, which has to be in range" {
  query = each("RANK pump", "RANK pump DE", "SCREEN pump", "SCREEN pump DE", "COMPARE pump DE A B")
  expect parse("{query} upto=200000") == parse(query)
  expect parse("{query} upto=0") != parse(query)
  expect parse("{query} upto={each("", "200001", "-1", "1.5", "1=1")}") fails :bad_number
}

test "the age comes last and just once, and stands in for no other argument" {
  expect parse("RANK pump upto") is :query(:rank_market(group, terms))
    and (group.market == "upto" and terms.upto == 200_000)
  for line in [
    "RANK",
    "RANK upto=5",
    "SCREEN",
    "SCREEN upto=5",
    "SCREEN pump DE FR",
    "COMPARE pump DE A upto=5",
    "RANK pump DE FR upto=5",
    "RANK pump upto=5 DE",
    "MARKETS upto=5",
  ] {
    expect parse(line) fails :args
  }

  for line in ["RANK upto=5 pump", "RANK pump upto=5 upto=6", "RANK pump UPTO=5"] {
    expect parse(line) fails :bad_name
  }

  expect parse("CURVE pump DE A upto=5") fails :bad_number
}

test "FITTED names just a kind, a market and a batch" {
  expect parse("FITTED belt DE A") == :query(:fitted(Group { kind: "belt", market: "DE" }, "A"))
  expect parse(
    "FITTED{each("", " belt", " belt DE", " belt DE A B", " belt DE A upto=100")}"
  ) fails :args
  expect parse(
    "FITTED {each("b! DE A", "belt * A", "belt DE A!", "belt DE upto=100")}"
  ) fails :bad_name
}

test "an approval names just a kind and a batch" {
  command = each("APPROVE", "UNAPPROVE")
  expect parse("{command} pump P1") is :decision(_)
  expect parse("{command}{each("", " pump", " pump DE P1")}") fails :args
  expect parse("{command} {each("pump P!", "p! P1")}") fails :bad_name
  expect parse("APPROVED pump") fails :args
}
