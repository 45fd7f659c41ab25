// Keeps sets of positions in a list as bits, so that their union is counted 64 at a time.

// The bits for the positions from 64 times `at` on.
data Word { at: Size, bits: u64 }

// Only the words that hold a position are kept, so a small set is small however long the list is.
pub type Positions { words: List<Word> = [] }
  claim every high in 0..@words.size {
    every low in 0..high { @words[low].at < @words[high].at }
  }

pub fn Positions.new() -> Positions {
  claim result.is_below(0) and every position: Int { not result.has(position) }

  Positions {}
}

pub fn Positions.word_count(self) -> Size { @words.size }

// Adds a position that's beyond all the others.
pub fn Positions.push(edit self, position: Size) {
  proved require @is_below(position)
  claim @is_below(position + 1)
  claim every other: Int { @has(other) == (other == position or (old self).has(other)) }

  (at, bit) = (position / 64, u64(1) <<% (position % 64))
  if @words.last()?.at != at { @words.push(Word { at, bits: 0 }) }
  @words[@words.size - 1].bits |= bit
}

// Counts the positions from `start` on that are in any of the chosen sets, which all stop at `end`.
pub fn count_union(sets: [Positions], chosen: [Size], start: Size, end: Size) -> Size {
  proved require start <= end
  proved require every index in chosen { index < sets.size and sets[index].is_below(end) }
  claim result == count_between(sets, chosen, start, end)

  first = start / 64
  var union = List.filled(end / 64 - first + 1, u64(0))
  for at, index in chosen {
    invariant every position: Int {
      is_set(union, first, position)
        == (position >= 64 * first and is_in_any(sets, chosen[..at], position))
    }

    sets[index].add_to(edit union, first)
  }

  spec whole = union
  proof bits_from(union[0], start % 64)
  union[0] &= u64.max_value() <<% (start % 64)
  prove every position: Int {
    is_set(union, first, position) == (position >= start and is_set(whole, first, position))
  }

  var count = 0
  for at, bits in union {
    // The count is of the positions in the words so far.
    invariant count == count_set(union, first, 64 * (first + at)) and 0 <= count <= 64 * at

    proof one_more_word(union, first, at, 64)
    count += bits.count_ones()
  }

  proof counts_agree(union, first, sets, chosen, start, end, 64 * (first + union.size))
  count
}

// Adds the set to a union whose words begin with the one at `first`.
fn Positions.add_to(self, edit union: [u64], first: Size) {
  proved require every word in @words { word.at < first + union.size }
  claim union.size == (old union).size
  claim every position: Int {
    is_set(union, first, position)
      == (is_set(old union, first, position) or (position >= 64 * first and @has(position)))
  }

  for at, word in reverse @words {
    invariant every position: Int {
      is_set(union, first, position)
        == (is_set(old union, first, position)
          or (position >= 64 * first
            and any done in at..@words.size { @words[done].has(position) }))
    }

    if word.at < first { break }
    union[word.at - first] |= word.bits
  }
}

pub spec fn Positions.has(self, position: Int) -> Bool {
  opaque

  any word in @words { word.has(position) }
}

pub spec fn Positions.is_below(self, end: Int) -> Bool {
  (every word in @words { 64 * word.at < end })
    and every position: Int { position < end or not @has(position) }
}

pub spec fn is_in_any(sets: [Positions], chosen: [Size], position: Int) -> Bool {
  any index in chosen { sets.get(index) is some(set) and set.has(position) }
}

pub spec fn count_between(sets: [Positions], chosen: [Size], start: Int, end: Int) -> Int {
  decreases max(end - start, 0)

  if end <= start { return 0 }
  count_between(sets, chosen, start, end - 1) + Int(is_in_any(sets, chosen, end - 1))
}

spec fn Word.has(self, position: Int) -> Bool {
  position / 64 == @at and position >= 0 and has_bit(@bits, position % 64)
}

spec fn is_set(union: [u64], first: Int, position: Int) -> Bool {
  position >= 0 and union.get(position / 64 - first) is some(bits) and has_bit(bits, position % 64)
}

// How many of the positions below `end` the union has.
spec fn count_set(union: [u64], first: Int, end: Int) -> Int {
  if end <= 64 * first or end <= 0 { return 0 }
  count_set(union, first, end - 1) + Int(is_set(union, first, end - 1))
}

proof fn bits_from(bits: u64, low: Int) {
  require 0 <= low < 64
  claim every k in 0..64 {
    has_bit(bits & (u64.max_value() <<% low), k) == (k >= low and has_bit(bits, k))
  }
}

proof fn one_more_word(union: [u64], first: Int, at: Int, width: Int) {
  require 0 <= first, 0 <= at < union.size, 0 <= width <= 64
  claim count_set(union, first, 64 * (first + at) + width)
    == count_set(union, first, 64 * (first + at))
      + range_list(0, width).count(k => has_bit(union[at], k))
  claim union[at].count_ones() == range_list(0, 64).count(k => has_bit(union[at], k))

  if width > 0 { one_more_word(union, first, at, width - 1) }
}

proof fn counts_agree(
  union: [u64],
  first: Int,
  sets: [Positions],
  chosen: [Size],
  start: Int,
  end: Int,
  limit: Int,
) {
  require 0 <= 64 * first <= start <= end, limit >= 0
  require every position in 0..limit {
    is_set(union, first, position)
      == (start <= position < end and is_in_any(sets, chosen, position))
  }

  claim if limit <= start {
    count_set(union, first, limit) == 0
  } else {
    count_set(union, first, limit) == count_between(sets, chosen, start, min(limit, end))
  }

  if limit > 0 {
    counts_agree(union, first, sets, chosen, start, end, limit - 1)

    // The last position adds the same to both counts.
    prove count_set(union, first, limit)
      == count_set(union, first, limit - 1) + Int(is_set(union, first, limit - 1))
  }
}
