// A model of the real machines, in which each part has a stopwatch of its own. It shares no code
// with the server, so it says what the answers should be.
import random
import ./helpers { decide, reply_to, tell }
import ./rejection { Rejection }
import ./state { State }

// Some names begin with others, or differ only in case, and every kind uses the same batch names.
pub const kinds: List<Text> = ["motor", "pump", "pump2"]
pub const markets: List<Text> = ["DE", "DE2", "de"]
pub const batches: List<Text> = ["B1", "B10", "B2", "DE"]

pub type Action =
  | run_an_hour
  | report_hours
  | break_down(kind: Text)
  | swap(kind: Text, batch: Text)
  | resend(Size)

// `announced_by` is the position of the message that tells the server of this part.
pub data ModelPart {
  machine: Size,
  market: Text,
  kind: Text,
  batch: Text,
  announced_by: Size,
  number: Int = 1,
  hours_run: Int = 0,
  hours_reported: Int = 0,
  is_fitted: Bool = true,
  is_broken: Bool = false,
  is_observed: Bool = false,
}

data Machine { market: Text, announced_by: Size, meter: Int = 0 }

// `needs` has the positions of the messages that announce its unit and the part that it names.
pub data Message { line: Text, needs: List<Size> = [] }

// `excluded` has each machine that's set aside, and `approved` each kind and batch that's approved,
// with the engineer who did that.
pub type Fleet {
  machines: List<Machine> = [],
  pub readonly parts: List<ModelPart> = [],
  pub readonly sent: List<Message> = [],
  pub readonly excluded: Map<Size, Text> = Map(),
  pub readonly approved: Map<(Text, Text), Text> = Map(),
}

pub fn Fleet.new() -> Fleet { Fleet {} }

pub fn Fleet.hours_run(self) -> Int { @machines.sum(machine => machine.meter) }

// The parts that the figures are made of.
pub fn Fleet.counted_parts(self) -> List<ModelPart> {
  @parts.filter(part => part.is_observed and not @excluded.has(part.machine))
}

// Adds a machine with a part of each (kind, batch). The first is W0, the next is W1, and so on.
pub fn Fleet.ship(edit self, market: Str, originals: [(Text, Text)]) {
  (machine, announced_by) = (@machines.size, @sent.size)
  @machines.push(Machine { market, announced_by })
  for (kind, batch) in originals {
    @parts.push(ModelPart { machine, market, kind, batch, announced_by })
  }

  listed = originals.map(((kind, batch)) => "{kind}={batch}").join(" ")
  @sent.push(Message { line: "UNIT W{machine} {market} {listed}" })
}

pub fn Fleet.act(edit self, machine: Size, action: Action) {
  unit_now: Text = "W{machine} {@machines[machine].meter}"
  match action {
    :run_an_hour => {
      @machines[machine].meter += 1
      for edit part in @parts {
        if part.machine == machine and part.is_fitted and not part.is_broken { part.hours_run += 1 }
      }
    }
    :report_hours => @send(machine, "HOURS {unit_now}", none)
    :break_down(kind) => {
      at = @find_fitted(machine, kind)
      if @parts[at].is_broken { return }
      @parts[at].is_broken = true
      @send(machine, "FAIL {unit_now} {kind} {@parts[at].number}", at)
    }
    :swap(kind, batch) => {
      at = @find_fitted(machine, kind)
      (market, number) = (@parts[at].market, @parts[at].number)
      if number == 100 { return }
      @parts[at].is_fitted = false
      announced_by = @sent.size
      @parts.push(ModelPart { machine, market, kind, batch, announced_by, number: number + 1 })
      @send(machine, "REPLACE {unit_now} {kind} {number} {batch}", at)
    }
    :resend(position) => @sent.push(@sent[position % @sent.size])
  }
}

fn Fleet.find_fitted(self, machine: Size, kind: Str) -> Size {
  @parts.find_where(part => part.machine == machine and part.kind == kind and part.is_fitted)
    else panic("a machine always has one part of each of its kinds")
}

fn Fleet.send(edit self, machine: Size, line: Str, named_part: Size?) {
  var needs: List<Size> = [@machines[machine].announced_by]
  if named_part is some(at) { needs.push(@parts[at].announced_by) }
  @sent.push(Message { line, needs })
  for edit part in @parts {
    if part.machine != machine { continue }
    part.hours_reported = part.hours_run
    part.is_observed = true
  }
}

// Up to 200 machines that each run for a few hours, so that ties are common. Parts from batch B10
// break more often than the others, so that there's sometimes evidence to find.
pub fn draw(edit rng: random.Rng) -> Fleet {
  var fleet = Fleet()
  market_count = 1 + rng.below(markets.size)
  for machine in 0..=rng.below(200) {
    var fitted = copy kinds
    rng.shuffle(edit fitted)
    fitted.truncate(1 + rng.below(kinds.size))
    fleet.ship(markets[rng.below(market_count)], fitted.map(kind => (kind, draw_batch(edit rng))))
    for _ in 0..rng.below(16) {
      kind = fitted[rng.below(fitted.size)]
      is_frail = fleet.parts[fleet.find_fitted(machine, kind)].batch == "B10"
      action: Action = match rng.below(12) {
        0 | 1 => :report_hours
        2 => :swap(kind, draw_batch(edit rng))
        3 => :resend(rng.below(1_000))
        4 => :break_down(kind)
        5..=7 if is_frail => :break_down(kind)
        else => :run_an_hour
      }

      fleet.act(machine, action)
    }
  }

  fleet
}

fn draw_batch(edit rng: random.Rng) -> Text { batches[rng.below(batches.size)] }

pub fn Fleet.delivered_in_order(self) -> State {
  var state = State()
  for message in @sent { expect tell(edit state, message.line) == "OK\n" }
  state
}

// Sends every message in a random order, and again in another, until each has been accepted. One
// may only be refused, and has to be, while its unit or the part that it names is unknown. In half
// of the runs, engineers exclude and include units meanwhile. In all, they change what's approved.
pub fn Fleet.delivered_in_any_order(edit self, edit rng: random.Rng) -> State {
  var state = State(), accepted = Set<Text>(), messages = copy @sent
  has_engineers = rng.below(2) == 0
  while not messages.all(message => accepted.has(message.line)) {
    rng.shuffle(edit messages)
    for message in messages {
      expected: Text = match message.needs.find_where(at => not accepted.has(@sent[at].line)) {
        none => "OK\n"
        some(0) => Rejection.no_unit.reply()
        some(_) => Rejection.no_part.reply()
      }

      expect tell(edit state, message.line) == expected
      if expected == "OK\n" { accepted.add(message.line) }
      if has_engineers and rng.below(4) == 0 { @draw_decision(edit state, accepted, edit rng) }
      if rng.below(16) == 0 { @draw_approval(edit state, accepted, edit rng) }
    }
  }

  state
}

fn Fleet.draw_decision(edit self, edit state: State, accepted: Set<Text>, edit rng: random.Rng) {
  machine = rng.below(@machines.size)
  command = if rng.below(2) == 0 { "EXCLUDE" } else { "INCLUDE" }
  by = if rng.below(2) == 0 { "ann" } else { "bob" }
  is_known = accepted.has(@sent[@machines[machine].announced_by].line)
  expected: Text = if is_known { "OK\n" } else { Rejection.no_unit.reply() }
  expect decide(edit state, "{command} W{machine}", by) == expected

  if command == "INCLUDE" {
    @excluded.swap_remove(machine)
  } else if is_known and not @excluded.has(machine) {
    @excluded[machine] = by
  }
}

fn Fleet.draw_approval(edit self, edit state: State, accepted: Set<Text>, edit rng: random.Rng) {
  (kind, batch) = (kinds[rng.below(kinds.size)], draw_batch(edit rng))
  command = if rng.below(2) == 0 { "APPROVE" } else { "UNAPPROVE" }
  by = if rng.below(2) == 0 { "ann" } else { "bob" }
  is_known = @parts.any(
    part => part.kind == kind
      and part.batch == batch
      and accepted.has(@sent[part.announced_by].line)
  )
  expected: Text = if is_known { "OK\n" } else { Rejection.no_data.reply() }
  expect decide(edit state, "{command} {kind} {batch}", by) == expected

  if command == "UNAPPROVE" {
    @approved.swap_remove((kind, batch))
  } else if is_known and not @approved.has((kind, batch)) {
    @approved[(kind, batch)] = by
  }
}

// Every query about a drawn fleet's figures, except SCREEN.
fn figure_queries() -> List<Text> {
  var queries: List<Text> = ["MARKETS"]
  for kind in kinds {
    queries.push("RANK {kind}")
    for market in markets {
      queries.push("RANK {kind} {market}")
      for batch in batches {
        queries.push("CURVE {kind} {market} {batch}")
        for other in batches { queries.push("COMPARE {kind} {market} {batch} {other}") }
      }
    }
  }

  queries
}

// `other` may begin with nothing approved, which may make a difference to SCREEN alone.
pub fn expect_same_figures(state: State, take other: State) {
  for query in figure_queries() { expect reply_to(state, query) == reply_to(other, query) }

  // It refuses a batch that only excluded units have had, and that's in no baseline.
  for each in state.approved() { _ = decide(edit other, "APPROVE {each.kind} {each.batch}") }
  for kind in kinds {
    expect reply_to(state, "SCREEN {kind}") == reply_to(other, "SCREEN {kind}")
  }
}
