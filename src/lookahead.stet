// Decides whether some groups can be colored at all. It goes color by color, and remembers which
// groups were left each time, so its work is bounded by the sets of groups and not by their
// colorings.

// A set of groups, with a bit for each one's position.
pub type Groups = u16

pub fn only(position: Int) -> Groups { 1 << position }

// The steps that a search may still take.
pub data Budget { steps: Int }
pub data OutOfSteps {}

pub fn Budget.has_run_out(self) -> Bool { @steps < 0 }

pub fn Budget.spend(edit self, steps: Int) {
  @steps -= steps
  if @has_run_out() { fail OutOfSteps {} }
}

// `neighbors` has the groups that each one must differ from, and `takers` has those that may have
// each color.
pub fn is_colorable(
  groups: Groups,
  neighbors: [Groups],
  takers: [Groups],
  edit budget: Budget,
) -> Bool {
  claim terminates

  for position, others in neighbors {
    if (groups & others & only(position)) != 0 { return false }
  }

  var tried = Set<(Groups, Int)>()
  can_color(groups, 0, neighbors, takers, edit tried, edit budget)
}

// `left` have no color yet, and `open` are those of them that may still get the one that's being
// given out. `takers` is for the colors after that.
// allow(deep-input): there is a level for each color, and for each group that's offered it.
fn can_color(
  left: Groups,
  open: Groups,
  neighbors: [Groups],
  takers: [Groups],
  edit tried: Set<(Groups, Int)>,
  edit budget: Budget,
) -> Bool {
  claim terminates
  decreases takers.size * 65_536 + open

  if left == 0 { return true }
  budget.spend(1)
  if open == 0 {
    if clique_size(left, neighbors) > takers.size { return false }
    var stranded = left
    for groups in takers { stranded &= ~groups }
    if stranded != 0 or not tried.add((left, takers.size)) { return false }
    return can_color(left, left & takers[0], neighbors, takers[1..], edit tried, edit budget)
  }

  position = Int(open.trailing_zeros())
  rest = open & (open - 1)
  rivals = rest & neighbors[position]

  // A group only gains by going without this color if that leaves it free for a neighbor.
  can_color(left & ~only(position), rest & ~rivals, neighbors, takers, edit tried, edit budget)
    or (rivals != 0 and can_color(left, rest, neighbors, takers, edit tried, edit budget))
}

// Finds some of these groups that are all each other's neighbors, and so need a color each.
fn clique_size(groups: Groups, neighbors: [Groups]) -> Int {
  claim terminates

  var size = 0, rest = groups
  while rest != 0 {
    decreases rest

    rest &= (rest - 1) & neighbors[Int(rest.trailing_zeros())]
    size += 1
  }

  size
}
