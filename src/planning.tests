import random

fn any_puzzle(seed: u64) -> Puzzle {
  var rng = random.new(seed)
  (groups, shades) = (rng.between(1, 6), rng.between(1, 8))
  (density, closeness) = (rng.float(), rng.float() * 0.6)
  var neighbors = List.filled(groups, Groups(0)), conflicts = List.filled(shades, BitSet())
  for first in 0..groups {
    for second in 0..=first {
      if not rng.chance(if first == second { 0.01 } else { density }) { continue }
      neighbors[first] |= only(second)
      neighbors[second] |= only(first)
    }
  }

  for first in 0..shades {
    for second in 0..=first {
      if first != second and not rng.chance(closeness) { continue }
      conflicts[first].add(second)
      conflicts[second].add(first)
    }
  }

  preferences = List.filled_by(groups, _ => {
    var order: List<Size> = List.filled_by(shades, shade => shade)
    rng.shuffle(edit order)
    order.filter(_ => rng.chance(0.7))
  })

  Puzzle { neighbors, preferences, conflicts }
}

// Tries every way to give shades to the groups after those that are `given` one.
fn can_finish(puzzle: Puzzle, given: [Size]) -> Bool {
  for first, shade in given {
    for second, other in given {
      is_neighbor = (puzzle.neighbors[first] & only(second)) != 0
      if is_neighbor and puzzle.conflicts[shade].has(other) { return false }
    }
  }

  options = puzzle.preferences.get(given.size) else return true
  options.any(shade => can_finish(puzzle, given + [shade]))
}

test "a shade can be given just if trying every way finds one that has it" (seed: u64) {
  for offset in 0..20 {
    puzzle = any_puzzle(seed +% u64(offset))
    var budget = Budget { steps: 1_000_000 }, given = List<Size>()
    start = puzzle.plan(edit budget)
    expect (start is not none) == can_finish(puzzle, [])

    var plan = start else continue
    for group, shades in puzzle.preferences {
      plans =
        shades.filter_map(shade => (shade, try puzzle.give(edit plan, group, shade, edit budget)))
      expect plans.map(each => each.0)
        == shades.filter(shade => can_finish(puzzle, given + [shade]))
      given.push(plans[plans.size - 1].0)
      plan = copy plans[plans.size - 1].1
    }
  }
}

test "a plan can be followed to its end with no budget left" (seed: u64) {
  puzzle = any_puzzle(seed)
  var budget = Budget { steps: 1_000_000 }, given = List<Size>()
  var plan = puzzle.plan(edit budget) else return
  budget.steps = 0
  for group, shades in puzzle.preferences {
    plans =
      shades.filter_map(shade => (shade, try puzzle.give(edit plan, group, shade, edit budget)))
    given.push(plans[0].0)
    plan = copy plans[0].1
  }

  expect can_finish(puzzle, given)
}
