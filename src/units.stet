// One washing machine, and what its reports do to it.
import server/store
import ./rejection { Rejection }
import ./values { Name }

const max_slots = 32

// A part that a unit left the factory with.
pub data Original { kind: Name, batch: Name }

pub type Unit { pub readonly market: Name, pub readonly originals: List<Original> }

pub Unit is store.Row

pub fn Unit.new(market: Name, originals: [Original]) -> Unit {
  kinds = Set.of(originals.map(original => original.kind))
  if kinds.size != originals.size or not (1 <= kinds.size <= max_slots) { fail Rejection.bad_parts }
  Unit { market, originals: originals.sorted_by(original => original.kind[..]) }
}

// Whether both units went to the same market with the same parts.
pub fn Unit.has_same_origin(self, other: Unit) -> Bool {
  @market == other.market and @originals == other.originals
}
