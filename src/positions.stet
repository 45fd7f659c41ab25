// Keeps sets of positions in a list as bits, so that their union is counted 64 at a time.

// The bits for the positions from 64 times `at` on.
data Word { at: Size, bits: u64 }

// Only the words that hold a position are kept, so a small set is small however long the list is.
pub type Positions { words: List<Word> = [] }
  claim every high in 0..@words.size {
    every low in 0..high { @words[low].at < @words[high].at }
  }

pub fn Positions.new() -> Positions {
  claim result.is_below(0) and every position: Int { not result.has(position) }

  Positions {}
}

pub fn Positions.word_count(self) -> Size { @words.size }

// Adds a position that's beyond all the others.
pub fn Positions.push(edit self, position: Size) {
  proved require @is_below(position)
  claim @is_below(position + 1)
  claim every other: Int { @has(other) == (other == position or (old self).has(other)) }

  (at, bit) = (position / 64, u64(1) <<% (position % 64))
  if @words.last()?.at != at { @words.push(Word { at, bits: 0 }) }
  proof set_bit_if(@words[@words.size - 1].bits, position % 64, true)
  @words[@words.size - 1].bits |= bit
}

// Counts the positions from `start` on that are in any of the chosen sets, which all stop at `end`.
pub fn count_union(sets: [Positions], chosen: [Size], start: Size, end: Size) -> Size {
  proved require start <= end
  proved require every index in chosen { index < sets.size and sets[index].is_below(end) }
  claim result == range_list(start, end).count(position => is_in_any(sets, chosen, position))

  first = start / 64
  var union = List.filled(end / 64 - first + 1, u64(0))
  for index in chosen { sets[index].add_to(edit union, first) }
  union[0] &= u64.max_value() <<% (start % 64)

  var count = 0
  for bits in union { count += bits.count_ones() }
  count
}

// Adds the set to a union whose words begin with the one at `first`.
fn Positions.add_to(self, edit union: [u64], first: Size) {
  for word in reverse @words {
    if word.at < first { break }
    union[word.at - first] |= word.bits
  }
}

pub spec fn Positions.has(self, position: Int) -> Bool {
  opaque

  position >= 0 and any word in @words {
    word.at == position / 64 and has_bit(word.bits, position % 64)
  }
}

pub spec fn Positions.is_below(self, end: Int) -> Bool {
  (every word in @words { 64 * word.at < end })
    and every position: Int { position < end or not @has(position) }
}

pub spec fn is_in_any(sets: [Positions], chosen: [Size], position: Int) -> Bool {
  any index in chosen { sets.get(index) is some(set) and set.has(position) }
}
