import random

test "groups are colorable just if trying every coloring finds one" (seed: u64) {
  var rng = random.new(seed)
  (count, colors, density) = (rng.between(1, 6), rng.between(1, 3), rng.float())
  var neighbors = List.filled(count, Groups(0)), pairs = List<(Int, Int)>()
  for first in 0..count {
    for second in 0..=first {
      if not rng.chance(if first == second { 0.02 } else { density }) { continue }
      pairs.push((first, second))
      neighbors[first] |= only(second)
      neighbors[second] |= only(first)
    }
  }

  takers = List.filled_by(colors, _ => Groups(rng.below(64) | rng.below(64)))
  is_possible = any code in 0..colors.pow(count) {
    given = List.filled_by(count, group => code / colors.pow(group) % colors)
    pairs.all(((first, second)) => given[first] != given[second])
      and every group, color in given { (takers[color] & only(group)) != 0 }
  }

  var budget = Budget { steps: 1_000_000 }
  expect is_colorable(only(count) - 1, neighbors, takers, edit budget) == is_possible
}
