import codec
import random
import ./geometry { Point }

const white = Swatch { glaze: "white", color: "#ffffff" }
const black = Swatch { glaze: "black", color: "#000000" }
const navy = Swatch { glaze: "navy", color: "#101060" }
const sky = Swatch { glaze: "sky", color: "#90c0ff" }
const snow = Swatch { glaze: "snow", color: "#ffffff" }
const cobalt = Swatch { glaze: "cobalt", color: "#1f2e9c" }

// Groups are named by their positions.
fn coloring_of(swatches: [Swatch]) -> Coloring {
  var coloring = Coloring()
  for index, swatch in swatches { coloring["{index}"] = swatch }
  coloring
}

fn contacts_of(pairs: [(Int, Int)]) -> List<Contact> {
  pairs.map(((a, b)) => Contact { groups: ("{a}", "{b}"), at: Point { x: 0, y: 0 } })
}

// This has to finish within the steps that each of a design's twelve schemes would get.
fn colorings(current: [Swatch], pairs: [(Int, Int)], palette: [Swatch]) -> List<Coloring> {
  var budget = Budget { steps: 25_000_000 }
  proposals = propose(coloring_of(current), contacts_of(pairs), palette, edit budget)
  expect not budget.has_run_out()
  proposals
}

fn proposed(current: [Swatch], pairs: [(Int, Int)], palette: [Swatch]) -> List<Text> {
  colorings(current, pairs, palette)
    .map(coloring => List.filled_by(current.size, index => coloring["{index}"].glaze).join(" "))
}

test "the nearest colors come first, apart from a neighbor's" {
  palette = [white, black, navy, sky]
  expect proposed([cobalt, white], [(0, 1)], palette) == ["navy white", "black white", "sky white"]
  expect proposed([cobalt, navy], [(0, 1)], palette) == ["black navy", "sky navy", "white navy"]
}

test "another glaze of the same color can stand in, but is no contrast" {
  expect proposed([white, black], [(0, 1)], [snow, black]) == ["snow black"]
  expect proposed([cobalt, white], [(0, 1)], [white, snow]).is_empty()
}

test "other groups change only if they have to" {
  expect proposed([white, cobalt, black], [(0, 1), (1, 2)], [white, black, sky])
    == ["white sky black"]
  expect proposed([white, cobalt, black], [(0, 1), (1, 2)], [white, black])
    == ["white black white", "black white black"]
}

// No two of these are close.
fn blues(count: Int) -> List<Swatch> {
  List.filled_by(count, i => {
    Swatch { glaze: Name("g{i}"), color: Color("#00{(i / 4 * 40).hex(2)}{(i % 4 * 40).hex(2)}") }
  })
}

fn all_pairs(count: Int) -> List<(Int, Int)> {
  List.filled_by(count, a => List.filled_by(a, b => (a, b))).join([])
}

test "sixteen groups that all touch are soon found to need sixteen colors" {
  (palette, pairs) = (blues(16), all_pairs(16))
  expect proposed(palette, pairs, palette[1..]).is_empty()
  expect proposed(palette, pairs, palette[1..] + [white]).size == 1
}

test "six groups that all touch are soon found to need six colors, among ten that touch none" {
  palette = blues(6)
  current = [palette[0]] + List.filled(9, palette[1]) + palette
  pairs = all_pairs(6).map(((a, b)) => (10 + a, 10 + b))
  for _scheme in 0..12 { expect proposed(current, pairs, palette[1..]).is_empty() }
}

test "a group that has to contrast with itself is soon found to have no color" {
  palette = blues(12)
  current = [palette[0]] + List.filled(14, palette[1]) + [palette[0]]
  expect proposed(current, [(15, 15)], palette[1..]).is_empty()
}

test "any sixteen groups are soon colored, or found to need more colors" (seed: u64) {
  (colors, is_short) = (each(2..=15), each(false, true))
  var rng = random.new(seed), order = List.filled_by(16, group => group)
  rng.shuffle(edit order)
  density = each(0.1, 0.7)

  // Only groups that differ in `hidden` touch, so that would work, unless too many all touch.
  hidden = List.filled_by(16, _ => rng.below(colors))
  var pairs = all_pairs(16).filter(((a, b)) => hidden[a] != hidden[b] and rng.chance(density))
  if is_short {
    pairs += all_pairs(colors + 1).map(((a, b)) => (order[a], order[b]))
  }

  palette = blues(colors + 1)
  var current = List.filled_by(16, _ => palette[rng.between(1, colors)])
  current[order[0]] = palette[0]
  for _ in 0..each(1, 16) { current[rng.below(16)] = palette[0] }
  expect proposed(current, pairs, palette[1..]).is_empty() == is_short
}

test "a thousand glazes in fifteen families are soon found to be too few for sixteen groups" {
  families = each(15, 16)
  palette = List.filled_by(999, i => {
    tint = blues(16)[i % families].color.replace("#00", "#{(i / families / 2).hex(2)}")
    Swatch { glaze: Name("g{i}"), color: Color(tint) }
  })

  expect proposed(List.filled(16, cobalt), all_pairs(16), palette).size
    == if families == 16 { 3 } else { 0 }
}

test "the grays are soon found to have room for thirteen groups that all touch" {
  grays =
    List.filled_by(256, i => Swatch { glaze: Name("g{i}"), color: Color("#{i.hex(2).repeat(3)}") })
  expect proposed(List.filled(13, cobalt), all_pairs(13), grays).size == 3
  expect proposed(List.filled(14, cobalt), all_pairs(14), grays).is_empty()
}

test "tone on tone stays only if both groups keep their very glazes" {
  cream = Swatch { glaze: "cream", color: "#fffff0" }
  expect proposed([white, cream], [(0, 1)], [snow, cream, black]) == ["black cream"]

  // The last group has to change here, and the first two still needn't.
  expect proposed(
    [white, cream, cobalt, black],
    [(0, 1), (0, 2), (1, 2), (2, 3)],
    [white, cream, black],
  ) == ["white cream black cream"]
  expect proposed([white, white, cobalt], [(0, 1)], [white, cream]).is_empty()
}

test "a search that stops early says so, and keeps what it has found" {
  (current, palette) = ([cobalt, white], [white, black, navy, sky])
  all = colorings(current, [(0, 1)], palette)
  var seen = List<(Int, Bool)>()
  for steps in 0..300 {
    var budget = Budget { steps }
    found = propose(coloring_of(current), contacts_of([(0, 1)]), palette, edit budget)
    expect found == all[..found.size]
    seen.push_unique((found.size, budget.has_run_out()))
  }

  expect seen == [(0, true), (1, true), (2, true), (3, false)]
}

type Group = Int where 0 <= it < 4
type Pick = Int where 0 <= it < 5

test "there's a proposal whenever trying every coloring finds one" (
  picks: [Pick; 4],
  pairs: List<(Group, Group)>,
  in_stock: [Bool; 5],
) {
  all = [cobalt, white, snow, black, navy]
  current = picks.map(pick => all[pick])
  palette = List.filled_by(5, i => i).filter(i => in_stock[i]).map(i => all[i])
  if current.all(swatch => palette.has(swatch)) { return }

  var is_possible = false, is_possible_modestly = false
  for code in 0..palette.size.pow(4) {
    tried = List.filled_by(4, group => palette[code / palette.size.pow(group) % palette.size])
    if pairs.any(((a, b)) => tried[a].color == tried[b].color) { continue }
    is_possible = true
    if every i in 0..4 { tried[i] == current[i] or not palette.has(current[i]) } {
      is_possible_modestly = true
    }
  }

  proposals = colorings(current, pairs.map(((a, b)) => (Int(a), Int(b))), palette)
  expect proposals.is_empty() == not is_possible
  if is_possible_modestly {
    for proposal in proposals {
      for group, swatch in current {
        expect proposal["{group}"] == swatch or not palette.has(swatch)
      }
    }
  }
}

// The rest is a plain model, which tries every coloring in order.
fn difference(first: Swatch, second: Swatch) -> Int {
  [one, other] =
    [first, second].map(swatch => codec.from_hex(swatch.color[1..]) else never) else never
  (r, g, b) = (Int(one[0]) - other[0], Int(one[1]) - other[1], Int(one[2]) - other[2])
  2 * r * r + 4 * g * g + 3 * b * b
}

data Case { current: List<Swatch>, pairs: List<(Int, Int)>, palette: List<Swatch> }

fn Case.options(self, group: Int, keeps_others: Bool) -> List<Swatch> {
  own = @current[group]
  if keeps_others and @palette.has(own) { return [own] }
  var options = List<Swatch>()
  for swatch in @palette.sorted_by(each => (each != own, difference(own, each), each.color[..])) {
    if options.all(each => each.color != swatch.color) { options.push(swatch) }
  }

  options
}

fn Case.first_way(self, given: Map<Int, Swatch>, rest: [(Int, List<Swatch>)]) -> Text? {
  for (a, b) in @pairs {
    if given.get(a) is some(first) and given.get(b) is some(second) {
      are_kept = first == @current[a] and second == @current[b]
      if difference(first, second) < if are_kept { 1 } else { 3_600 } { return none }
    }
  }

  (group, options) =
    rest.first() else return List.filled_by(given.size, i => given[i].glaze).join(" ")
  for option in options {
    var more = copy given
    more[group] = option
    if @first_way(more, rest[1..]) is some(way) { return way }
  }

  none
}

fn Case.proposals(self) -> List<Text> {
  lead = @current.find_where(swatch => not @palette.has(swatch)) else return []
  others = List.filled_by(@current.size, i => i).filter(i => i != lead).sorted_by(group => {
    (not @palette.has(@current[group]), -@pairs.count(((a, b)) => a == group or b == group))
  })

  for keeps_others in [true, false] {
    rest = others.map(group => (group, @options(group, keeps_others)))
    ways = @options(lead, keeps_others)
      .filter_map(option => @first_way(Map.of_pairs([(Int(lead), option)]), rest))
    if not ways.is_empty() { return ways.first_items(3) }
  }

  []
}

test "among close colors, the proposals are those that trying every coloring finds" (seed: u64) {
  var rng = random.new(seed)
  for _ in 0..5 {
    // Channels go in tens, so some colors are the same, and some are exactly 3,600 apart.
    (groups, range, density) = (rng.between(2, 5), rng.between(2, 7), rng.float())
    all = List.filled_by(rng.between(3, 8), i => {
      channels = List.filled_by(3, _ => (rng.below(range) * 10).hex(2)).join("")
      Swatch { glaze: Name("g{i}"), color: Color("#{channels}") }
    })

    var current = List.filled_by(groups, _ => all[rng.below(all.size)])
    current[rng.below(groups)] = all[0]
    pairs = all_pairs(groups).filter(_ => rng.chance(density))
    palette = all[rng.between(1, 2)..]
    expect proposed(current, pairs, palette) == Case { current, pairs, palette }.proposals()
  }
}
