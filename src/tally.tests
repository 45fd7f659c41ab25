import random

test "a tally counts each neighbor once, however many zones it shares" (seed: Int) {
  var rng = random.new(seed)
  zones: List<Text> = ["a", "b", "c", "d", "e"]
  groups = List.filled_by(rng.between(1, 8), _ => zones.filter(_ => rng.chance(0.4)))
  layout = Layout.new(groups)
  var tally = Tally.new(layout), added = List<List<Text>>()
  for _ in 0..400 {
    group = rng.below(groups.size)
    tally.add(layout, group)
    added.push(groups[group])

    asking = rng.below(groups.size)
    ours = groups[asking]
    expect tally.near(layout, asking)
      == added.count(theirs => ours.is_empty() or theirs.is_empty() or ours.any(z => theirs.has(z)))
  }
}
