// The values that requests are made of. Each one's range is part of its type, so it's checked once,
// where it's read from a client or from the disk.

// A serial number, a market, a kind of part or a batch.
pub type Name = Text where is_name(it)

fn is_name(text: Str) -> Bool {
  1 <= text.size <= 64
    and text.bytes.all(c => c is 'a'..='z' | 'A'..='Z' | '0'..='9' | '-' | '_' | '.' | '/')
}

pub const max_hours = 200_000  // This is over 22 years of nonstop running.

// A reading of a unit's hour meter, or a part's age.
pub type Hours = Int where 0 <= it <= max_hours
