// Facts about lists that the proofs need. Nothing here runs in the server.

// Items that give nothing can be skipped on the way to the next one that may.
pub proof fn skip_to<T: Exact, U: Exact>(
  items: [T],
  done: Int,
  next: Int,
  piece: fn(T) -> List<U>,
) {
  require 0 <= done <= next < items.size, every i in done..next { piece(items[i]).size == 0 }

  claim identical(
    items[..next + 1].flat_map(piece),
    items[..done].flat_map(piece) + piece(items[next]),
  )
}

pub proof fn skip<T: Exact, U: Exact>(items: [T], done: Int, end: Int, piece: fn(T) -> List<U>) {
  require 0 <= done <= end <= items.size, every i in done..end { piece(items[i]).size == 0 }
  decreases end - done

  claim identical(items[..end].flat_map(piece), items[..done].flat_map(piece))

  if end > done { skip(items, done, end - 1, piece) }
}

// This is -1 if no entry has that key.
pub spec fn position_of<K: Exact + Equal, V: Exact>(key: K, entries: [(K, V)]) -> Int {
  claim -1 <= result < entries.size
  claim if result >= 0 {
    entries[result].0 == key
  } else {
    every entry in entries { entry.0 != key }
  }

  last = entries.last() else return -1
  if last.0 == key { entries.size - 1 } else { position_of(key, entries[..entries.size - 1]) }
}

// Two filters in a row are one filter.
pub proof fn filter_twice<T: Exact>(items: [T], first: fn(T) -> Bool, second: fn(T) -> Bool) {
  claim identical(
    items.filter(first).filter(second),
    items.filter(item => second(item) and first(item)),
  )

  if items.size > 0 { filter_twice(items[..items.size - 1], first, second) }
}

pub proof fn joined_size<T: Exact>(pieces: [List<T>]) {
  claim pieces.flat_map(piece => piece).size == pieces.sum(piece => piece.size)

  if pieces.size > 0 { joined_size(pieces[..pieces.size - 1]) }
}
