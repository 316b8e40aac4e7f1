// Decides whether some groups can be colored at all. It goes color by color, and remembers which
// groups were left each time, so its work is bounded by the sets of groups and not by their
// colorings.

// A set of groups, with a bit for each one's position.
pub type Groups = u16

pub fn only(position: Int) -> Groups { 1 << position }

// `neighbors` has the groups that each one must differ from, and `takers` has those that may have
// each color.
pub fn is_colorable(neighbors: [Groups], takers: [Groups]) -> Bool {
  claim terminates

  var all: Groups = 0, tried = Set<(Groups, Int)>()
  for position, others in neighbors {
    if (others & only(position)) != 0 { return false }
    all |= only(position)
  }

  can_color(all, 0, neighbors, takers, edit tried)
}

// `left` have no color yet, and `open` are those of them that may still get the one that's being
// given out. `takers` is for the colors after that.
// allow(deep-input): there is a level for each color, and for each group that's offered it.
fn can_color(
  left: Groups,
  open: Groups,
  neighbors: [Groups],
  takers: [Groups],
  edit tried: Set<(Groups, Int)>,
) -> Bool {
  claim terminates
  decreases takers.size * 65_536 + open

  if left == 0 { return true }
  if open == 0 {
    var stranded = left
    for groups in takers { stranded &= ~groups }
    if stranded != 0 or not tried.add((left, takers.size)) { return false }
    return can_color(left, left & takers[0], neighbors, takers[1..], edit tried)
  }

  position = Int(open.trailing_zeros())
  rest = open & (open - 1)
  rivals = rest & neighbors[position]

  // A group only gains by going without this color if that leaves it free for a neighbor.
  can_color(left & ~only(position), rest & ~rivals, neighbors, takers, edit tried)
    or (rivals != 0 and can_color(left, rest, neighbors, takers, edit tried))
}
