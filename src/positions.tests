import random

test "a union's count is of the positions from its start that any chosen set has" (seed: Int) {
  var rng = random.new(seed), sets = List.filled(4, Positions.new()), members = List<List<Size>>()
  indexes: List<Size> = [0, 1, 2, 3]
  chances = [0.01, 0.1, 0.5, 1.0]
  for position in 0..rng.below(300) {
    members.push(indexes.filter(index => rng.chance(chances[index])))
    for index in members[position] { sets[index].push(position) }
  }

  chosen = indexes.filter(_ => rng.chance(0.5))
  for start in 0..=members.size {
    expect count_union(sets, chosen, start, members.size)
      == members[start..].count(own => own.any(index => chosen.has(index)))
  }
}
