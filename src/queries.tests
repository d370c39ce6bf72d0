import ./helpers { ask, reply_to, state_after, tell }

test "a curve counts each part for the hours that it was observed" {
  state = state_after([
    "UNIT quiet DE pump=P1",
    "HOURS quiet 50",
    "UNIT broken DE pump=P1",
    "FAIL broken 100 pump 1",
    "REPLACE broken 100 pump 1 P1",
    "HOURS broken 300",
    "UNIT abroad FR pump=P1",
    "FAIL abroad 10 pump 1",
    "UNIT other DE pump=P2 motor=P1",
    "FAIL other 20 motor 1",
  ])
  expect reply_to(state, "CURVE pump DE P1") == """
    OK 3 hours at_risk failed survival low high
    0 3 0 1.000000 - -
    100 2 1 0.500000 0.005983 0.910410
    200 1 1 0.500000 0.005983 0.910410

    """
  expect ask(state, "CURVE pump DE P1 201 51 50")
    == ["201 0 1 - - -", "51 2 0 1.000000 - -", "50 3 0 1.000000 - -"]
  expect reply_to(state, "CURVE {each("drum DE P1", "pump D P1", "pump FR P2")}")
    == Rejection.no_data.reply()
}

test "MARKETS lists where each kind of part is, and in how many batches" {
  expect reply_to(State(), "MARKETS") == "OK 0 kind market batches\n"
  state = state_after([
    "UNIT W1 FR pump=P1",
    "UNIT W2 DE pump=P1 motor=M1",
    "UNIT W3 DE pump=P1",
    "REPLACE W3 5 pump 1 P10",
  ])
  expect ask(state, "MARKETS") == ["motor DE 1", "pump DE 2", "pump FR 1"]
}

// ## A model of the real machines, in which each part has a stopwatch of its own.

type Machine = Int where 0 <= it <= 2
type Kind = pump | motor
type Batch = a | b
type Action = run_an_hour | report_hours | break_down(Kind) | swap(Kind, Batch) | resend(Size)

data ModelPart {
  machine: Machine,
  kind: Kind,
  batch: Batch = :a,
  number: Int = 1,
  hours_run: Int = 0,
  hours_reported: Int = 0,
  is_fitted: Bool = true,
  is_broken: Bool = false,
}

type World { meters: List<Int> = [0, 0, 0], parts: List<ModelPart> = [], sent: List<Text> = [] }

fn market_of(machine: Machine) -> Str {
  if machine == 2 { "FR" } else { "DE" }
}

fn World.new() -> World {
  var world = World {}
  for machine in 0..=2 {
    world.sent.push("UNIT W{machine} {market_of(machine)} pump=a motor=a")
    for kind in Kind.all { world.parts.push(ModelPart { machine, kind }) }
  }

  world
}

fn World.act(edit self, machine: Machine, action: Action) {
  unit_now: Text = "W{machine} {@meters[machine]}"
  match action {
    :run_an_hour => {
      @meters[machine] += 1
      for edit part in @parts {
        if part.machine == machine and part.is_fitted and not part.is_broken { part.hours_run += 1 }
      }
    }
    :report_hours => @send(machine, "HOURS {unit_now}")
    :break_down(kind) => {
      at = @find_fitted(machine, kind)
      if @parts[at].is_broken { return }
      @parts[at].is_broken = true
      @send(machine, "FAIL {unit_now} {kind.name} {@parts[at].number}")
    }
    :swap(kind, batch) => {
      at = @find_fitted(machine, kind)
      number = @parts[at].number
      if number == 100 { return }
      @parts[at].is_fitted = false
      @parts.push(ModelPart { machine, kind, batch, number: number + 1 })
      @send(machine, "REPLACE {unit_now} {kind.name} {number} {batch.name}")
    }
    :resend(position) => @sent.push(@sent[position % @sent.size])
  }
}

fn World.find_fitted(self, machine: Machine, kind: Kind) -> Int {
  @parts.find_where(part => part.machine == machine and part.kind == kind and part.is_fitted)
    else panic("a machine always has one part of each kind")
}

fn World.send(edit self, machine: Machine, line: Str) {
  @sent.push(line)
  for edit part in @parts {
    if part.machine == machine { part.hours_reported = part.hours_run }
  }
}

test "every curve's counts agree with the parts' own stopwatches" (steps: List<(Machine, Action)>) {
  var world = World()
  for (machine, action) in steps { world.act(machine, action) }

  var state = State()
  for line in world.sent { expect tell(edit state, line) == "OK\n" }

  cohorts =
    world.parts.group_by(part => "{part.kind.name} {market_of(part.machine)} {part.batch.name}")
  for names, parts in cohorts {
    for age in 0..=world.meters.sum() + 1 {
      at_risk = parts.count(part => part.hours_reported >= age)
      failed = parts.count(part => part.is_broken and part.hours_run <= age)
      expect ask(state, "CURVE {names} {age}")[0].starts_with("{age} {at_risk} {failed} ")
    }
  }
}
