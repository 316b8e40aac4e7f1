// Proposes glazes to stand in for retired ones.
import bitset { BitSet }
import ./lookahead { Budget, Groups }
import ./materials { Color, Name }
import ./planning { Plan, Puzzle }
import ./touching { Contact }

pub data Swatch { glaze: Name, color: Color }

// Gives each group a glaze.
pub type Coloring = Map<Text, Swatch>

pub spec fn are_close(first: Color, second: Color) -> Bool {
  (r, g, b) = (
    level(first, 1) - level(second, 1),
    level(first, 3) - level(second, 3),
    level(first, 5) - level(second, 5),
  )
  2 * r * r + 4 * g * g + 3 * b * b < 3_600
}

spec fn level(color: Color, at: Int) -> Int {
  color.bytes.slice(at, at + 2)?.parse_digits(16) else 0
}

// No two groups that touch and must contrast have been given the same color, or close ones
// unless both keep what they have in `current`.
pub spec fn has_contrast(coloring: Coloring, current: Coloring, contacts: [Contact]) -> Bool {
  every contact in contacts {
    if coloring.get(contact.groups.0) is some(first)
        and coloring.get(contact.groups.1) is some(second) {
      first.color != second.color
        and ((current.get(contact.groups.0) == first and current.get(contact.groups.1) == second)
          or not are_close(first.color, second.color))
    }
  }
}

spec fn is_workable(
  proposal: Coloring,
  current: Coloring,
  contacts: [Contact],
  palette: [Swatch],
) -> Bool {
  has_contrast(proposal, current, contacts)
    and every group, _ in current { proposal.get(group) is some(swatch) and palette.has(swatch) }
}

const max_proposals = 3

// `palette` is the glazes that can still be had. Groups that have one of those keep it, unless
// nothing works that way. Returns no proposals if there's nothing to replace, or nothing works.
// If the budget runs out, it returns those that it has found.
pub fn propose(
  current: Coloring,
  contacts: [Contact],
  palette: [Swatch],
  edit budget: Budget,
) -> List<Coloring> {
  claim every proposal in result { is_workable(proposal, current, contacts, palette) }

  modest = search(current, contacts, palette, edit budget, keeps_others: true)
  if modest.is_empty() {
    search(current, contacts, palette, edit budget, keeps_others: false)
  } else {
    modest
  }
}

// Each proposal gives another color to the first group that lost its glaze, the nearest first.
fn search(
  current: Coloring,
  contacts: [Contact],
  palette: [Swatch],
  edit budget: Budget,
  keeps_others: Bool,
) -> List<Coloring> {
  claim every proposal in result { is_workable(proposal, current, contacts, palette) }

  lead = current.keys().first_where(group => not palette.has(current[group])) else return []

  var slots = slots_for(current, palette, keeps_others)

  // Groups with no choice come first, and among the rest, those with the most neighbors.
  slots.sort_by(slot => {
    is_kept = palette.has(current[slot.group])
    rank = if slot.group == lead {
      1
    } else if not is_kept {
      3
    } else if keeps_others {
      0
    } else {
      2
    }

    (
      rank,
      -contacts.count(contact => contact.groups.0 == slot.group or contact.groups.1 == slot.group),
    )
  })

  var puzzle = puzzle_of(slots, current, contacts), proposals = List<Coloring>()
  while proposals.size < max_proposals {
    invariant are_slots_for(slots, current, palette)

    plan = puzzle.plan(edit budget) else break
    proposal = complete(Coloring(), slots, current, contacts, puzzle, plan, edit budget)
      else panic("a plan can be followed to its end")
    prove is_workable(proposal, current, contacts, palette)
    at = slots.find_where(slot => slot.group == lead) else panic("each group has a slot")
    used = slots[at].options.find(proposal[lead]) else panic("a group gets one of its options")
    slots[at].options.remove(used)
    puzzle.preferences[at].remove(used)
    proposals.push(proposal)
  }

  proposals
}

// A group, and the glazes that it may be given, in order of preference.
data Slot { group: Text, options: List<Swatch> }

spec fn are_slots_for(slots: [Slot], current: Coloring, palette: [Swatch]) -> Bool {
  (every group, _ in current {
    any slot in slots { slot.group == group }
  })
    and every slot in slots {
      every option in slot.options { palette.has(option) }
    }
}

fn slots_for(current: Coloring, palette: [Swatch], keeps_others: Bool) -> List<Slot> {
  claim are_slots_for(result, current, palette)

  current.map((group, swatch) => {
    is_fixed = keeps_others and palette.has(swatch)
    Slot { group, options: if is_fixed { [swatch] } else { nearest_first(swatch, palette) } }
  })
}

// Gives each slot the first of its options that leaves a way to fill the rest.
// allow(deep-input): there is a level for each group, and a design has at most 16.
fn complete(
  chosen: Coloring,
  slots: [Slot],
  current: Coloring,
  contacts: [Contact],
  puzzle: Puzzle,
  take plan: Plan,
  edit budget: Budget,
) -> Coloring? {
  proved require has_contrast(chosen, current, contacts)
  claim terminates
  claim if result is some(coloring) {
    has_contrast(coloring, current, contacts)
      and (every group, _ in chosen { coloring.has(group) })
      and (every slot in slots { coloring.has(slot.group) })
      and every group, swatch in coloring {
        chosen.get(group) == swatch or any slot in slots { slot.options.has(swatch) }
      }
  }

  slot = slots.first() else return chosen
  position = chosen.size
  for index, option in slot.options {
    shade = puzzle.preferences[position][index]
    rest = puzzle.give(edit plan, position, shade, edit budget) else continue
    var tried = copy chosen
    tried[slot.group] = option
    if contacts.any(contact => blends(tried, current, contact)) { continue }
    return complete(tried, slots[1..], current, contacts, puzzle, rest, edit budget)
  }

  none
}

// All that matters about a group's glaze to its neighbors.
data Shade { color: Color, is_kept: Bool }

fn Shade.new(current: Coloring, group: Str, swatch: Swatch) -> Shade {
  Shade { color: swatch.color, is_kept: current.get(group) == swatch }
}

fn Shade.conflicts_with(self, other: Shade) -> Bool {
  claim result
    == (@color == other.color
      or (not (@is_kept and other.is_kept) and are_close(@color, other.color)))

  if @is_kept and other.is_kept {
    @color == other.color
  } else {
    distance(@color, other.color) < 3_600
  }
}

fn blends(coloring: Coloring, current: Coloring, contact: Contact) -> Bool {
  (one, other) = contact.groups
  coloring.get(one) is some(first)
    and coloring.get(other) is some(second)
    and Shade(current, one, first).conflicts_with(Shade(current, other, second))
}

// The puzzle's groups and their preferences are in the order of the slots and their options.
fn puzzle_of(slots: [Slot], current: Coloring, contacts: [Contact]) -> Puzzle {
  offered = slots.map(slot => slot.options.map(option => Shade(current, slot.group, option)))

  // The search does better if similar shades have nearby numbers.
  shades = Set.of(offered.join([])).keys().sorted_by(shade => shade.color[..])
  var numbers = Map<Shade, Size>(), conflicts = List.filled(shades.size, BitSet())
  for number, shade in shades {
    numbers[shade] = number
    for earlier in 0..=number {
      if not shade.conflicts_with(shades[earlier]) { continue }
      conflicts[number].add(earlier)
      conflicts[earlier].add(number)
    }
  }

  var positions = Map<Text, Int>(), neighbors = List.filled(slots.size, Groups(0))
  for position, slot in slots { positions[slot.group] = position }
  for contact in contacts {
    (first, second) = (positions[contact.groups.0], positions[contact.groups.1])
    neighbors[first] |= lookahead.only(second)
    neighbors[second] |= lookahead.only(first)
  }

  Puzzle {
    neighbors,
    preferences: offered.map(each => each.map(shade => numbers[shade])),
    conflicts,
  }
}

// Colors are compared, and not glazes, since two glazes may look the same.
pub fn clashes(coloring: Coloring, contact: Contact) -> Bool {
  coloring.get(contact.groups.0) is some(first)
    and coloring.get(contact.groups.1) is some(second)
    and first.color == second.color
}

// Returns one glaze of each color, beginning with `wanted` itself if the palette has it.
fn nearest_first(wanted: Swatch, palette: [Swatch]) -> List<Swatch> {
  claim every swatch in result { palette.has(swatch) }

  var sorted = palette.sorted_by(
    swatch => (distance(wanted.color, swatch.color), swatch.color[..], swatch != wanted)
  )
  sorted.dedup_by(swatch => swatch.color)
  sorted
}

// The eye is most sensitive to green, so a difference there weighs the most.
fn distance(first: Color, second: Color) -> Int {
  [(1, 2), (3, 4), (5, 3)].sum(
    ((at, weight)) => weight * (channel(first, at) - channel(second, at)).pow(2)
  )
}

fn channel(color: Color, at: Int) -> Int {
  Int(color[at..at + 2].parse_digits(16) else panic("a color is hexadecimal"))
}
