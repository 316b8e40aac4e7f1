// Finds whether every group can get a shade that conflicts with none of its neighbors'. Groups and
// shades are known by their positions. Conflict isn't transitive, so this is a packing problem, and
// the search has a budget.
import bitset { BitSet }
import ./lookahead { Budget, Groups, only }

pub data Puzzle {
  neighbors: List<Groups>,        // of each group
  preferences: List<List<Size>>,  // the shades that each group may have, the best first
  conflicts: List<BitSet>,        // of each shade. They go both ways, and include the shade itself
}

// `open` are the groups that have no shade yet, and `options` has what's left for each one.
data Position { open: Groups, options: List<BitSet> }

// A position, and one way to finish it, which has a shade for each open group.
pub type Plan { position: Position, way: Map<Int, Size> }

// The groups that are `stuck` can't all get shades, even if the other open ones are left out.
type Outcome = way(Map<Int, Size>) | stuck(Groups)

// Returns none if there's no way, or if the budget runs out.
pub fn Puzzle.plan(self, edit budget: Budget) -> Plan? {
  var open: Groups = 0
  for group, others in @neighbors {
    if (others & only(group)) != 0 { return none }
    open |= only(group)
  }

  position = Position { open, options: @preferences.map(shades => BitSet.of(shades)) }
  :way(way) = (@solve(position, edit budget) catch _ { return none }) else return none
  Plan { position, way }
}

// Returns the plan that's left once an open group has this shade. If there's none, `plan` remembers
// that. Once the budget has run out, only the way that's already known can be followed.
pub fn Puzzle.give(self, edit plan: Plan, group: Int, shade: Size, edit budget: Budget) -> Plan? {
  claim terminates

  if not plan.position.options[group].has(shade) { return none }
  position = @after(plan.position, group, shade)
  if plan.way[group] == shade { return Plan { position, way: plan.way } }

  match (@solve(position, edit budget) catch _ { return none }) {
    :way(way) => Plan { position, way }
    :stuck(stuck) => {
      @rule_out(edit plan.position, group, shade, stuck)
      none
    }
  }
}

// allow(deep-input): there is a level for each group, and there are at most 16.
fn Puzzle.solve(self, take position: Position, edit budget: Budget) -> Outcome {
  claim terminates
  decreases position.open

  group =
    members(position.open).min_by(each => position.options[each].count()) else return :way(Map())
  if @crowded(position, edit budget) is some(stuck) { return :stuck(stuck) }

  var blamed = only(group)
  for shade in @preferences[group] {
    if not position.options[group].has(shade) { continue }
    match take @solve(@after(position, group, shade), edit budget) {
      :way(rest) => {
        var way = rest
        way[group] = shade
        return :way(way)
      }
      :stuck(stuck) => {
        if (stuck & @neighbors[group]) == 0 { return :stuck(stuck) }
        @rule_out(edit position, group, shade, stuck)
        blamed |= stuck
      }
    }
  }

  :stuck(blamed)
}

fn Puzzle.after(self, position: Position, group: Int, shade: Size) -> Position {
  claim if (position.open & only(group)) != 0 { result.open < position.open }

  open = position.open & ~only(group)
  var options = copy position.options
  for other in members(open & @neighbors[group]) { options[other].remove_all(@conflicts[shade]) }
  Position { open, options }
}

// Giving the group this shade left others stuck. So would any shade that takes as much from them.
fn Puzzle.rule_out(self, edit position: Position, group: Int, shade: Size, stuck: Groups) {
  var taken = position.options_of(stuck & @neighbors[group])
  var no_better = copy position.options[group]
  taken.retain_all(@conflicts[shade])
  for each in taken.list() { no_better.retain_all(@conflicts[each]) }
  position.options[group].remove_all(no_better)
}

// Returns some groups that are stuck for want of families, since no two neighbors can use the same
// one. If each shade conflicts with just its own family, this finds every dead end.
fn Puzzle.crowded(self, position: Position, edit budget: Budget) -> Groups? {
  open = members(position.open)
  families = @families(position.options_of(position.open))
  budget.spend(@conflicts.size + (families.size + 8) * open.size)
  takers =
    families.map(family => set_of(open.filter(group => position.options[group].has_any(family))))

  // A group that has more families than neighbors can choose last, so it's never stuck.
  var crowd = position.open
  for _ in open {
    tight = set_of(members(crowd).filter(group => {
      takers.count(groups => (groups & only(group)) != 0)
        <= (@neighbors[group] & crowd).count_ones()
    }))

    if tight == crowd { break }
    crowd = tight
  }

  if lookahead.is_colorable(
    crowd,
    @neighbors,
    takers.filter(groups => (groups & crowd) != 0),
    edit budget,
  ) {
    none
  } else {
    crowd
  }
}

// Divides the shades into families, in each of which they all conflict.
fn Puzzle.families(self, take shades: BitSet) -> List<BitSet> {
  var families = List<BitSet>()
  for first in shades.list() {
    if not shades.has(first) { continue }
    var family = copy shades
    family.retain_all(@conflicts[first])
    for shade in family.list() {
      if family.has(shade) { family.retain_all(@conflicts[shade]) }
    }

    shades.remove_all(family)
    families.push(family)
  }

  families
}

fn Position.options_of(self, groups: Groups) -> BitSet {
  var shades = BitSet()
  for group in members(groups) { shades.add_all(@options[group]) }
  shades
}

fn members(groups: Groups) -> List<Int> {
  claim every group in result { 0 <= group < 16 and (groups & only(group)) != 0 }

  List.filled_by(16, group => group).filter(group => (groups & only(group)) != 0)
}

fn set_of(groups: [Int]) -> Groups {
  var set: Groups = 0
  for group in groups { set |= only(group) }
  set
}
