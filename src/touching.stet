// Finds where pieces of contrasting groups touch.
import ./geometry { Edge, hairline, Point }
import ./layout { Layout, Tile }
import ./materials { Name }

// One of the places where pieces of these two groups touch.
pub data Contact { groups: (Text, Text), at: Point }

// Pieces of these groups touch somewhere, and are marked as contrasting.
pub spec fn must_differ(layout: Layout, marked: [(Name, Name)], first: Text, second: Text) -> Bool {
  is_marked(marked, first, second) and any piece in 0..layout.pieces.size {
    any tile: Tile { touches(layout, piece, tile, first, second) }
  }
}

spec fn is_marked(marked: [(Name, Name)], first: Text, second: Text) -> Bool {
  any pair in marked { is_pair(pair.0, pair.1, first, second) }
}

pub spec fn is_pair(one: Text, other: Text, first: Text, second: Text) -> Bool {
  (one == first and other == second) or (one == second and other == first)
}

// A piece of one of these groups has a joint with a tile of the other. Each two tiles are judged
// from one side, as `each_pair_comes_up_once` shows.
spec fn touches(layout: Layout, piece: Size, tile: Tile, first: Text, second: Text) -> Bool {
  layout.pieces.get(piece) is some(own)
    and layout.pieces.get(tile.piece) is some(other)
    and is_pair(own.group, other.group, first, second)
    and tile.is_later_than(piece)
    and layout.is_near(tile, own.bounds)
    and joint_of(layout, piece, tile) is not none
}

fn joint_of(layout: Layout, piece: Size, tile: Tile) -> Point? {
  joint_among(layout, piece, tile, nearest_first(layout, piece) catch _ { return none })
}

pub spec fn is_listed(contacts: [Contact], first: Text, second: Text) -> Bool {
  any contact in contacts { is_pair(contact.groups.0, contact.groups.1, first, second) }
}

// Returns a contact for each of the marked pairs whose pieces touch, within a repeat or across its
// edge.
pub fn contacts(layout: Layout, marked: [(Name, Name)]) -> List<Contact> {
  claim if succeeds {
    every first: Text {
      every second: Text {
        is_listed(result, first, second) == must_differ(layout, marked, first, second)
      }
    }
  }

  wanted = Set.of(marked.map(((first, second)) => in_order(first, second)))
  var found = Map<(Text, Text), Point>()
  for index, piece in layout.pieces {
    invariant every groups: (Text, Text) {
      found.has(groups)
        == (wanted.has(groups) and any earlier in 0..index {
          any tile: Tile { touches(layout, earlier, tile, groups.0, groups.1) }
        })
    }

    near = nearest_first(layout, index)
    spec before = found
    for done, tile in near {
      invariant every groups: (Text, Text) {
        found.has(groups)
          == (before.has(groups)
            or (wanted.has(groups)
              and any seen in near[..done] { touches(layout, index, seen, groups.0, groups.1) }))
      }

      if not tile.is_later_than(index) { continue }

      groups = in_order(piece.group, layout.pieces[tile.piece].group)
      if not wanted.has(groups) or found.has(groups) { continue }
      found[groups] = joint_among(layout, index, tile, near) else continue
    }
  }

  found.map((groups, at) => Contact { groups, at })
}

// Returns the tiles around a piece. What fills a wedge is usually one of the nearest, so this order
// saves trying most of them where many rays meet.
fn nearest_first(layout: Layout, piece: Size) -> List<Tile> {
  claim if succeeds {
    every tile: Tile {
      result.has(tile) == layout.is_near(tile, layout.pieces[piece].bounds)
    }
  }

  bounds = layout.pieces[piece].bounds
  var near = layout.tiles_near(bounds)
  near.sort_by_int(tile => {
    offset = layout.bounds(tile).center().minus(bounds.center())
    offset.dot(offset)
  })

  near
}

fn in_order(first: Str, second: Str) -> (Text, Text) {
  claim is_pair(result.0, result.1, first, second) and result.0 <= result.1

  if first <= second { (first, second) } else { (second, first) }
}

// Returns a point where a piece touches a tile. `near` is all the tiles around the piece.
fn joint_among(layout: Layout, piece: Size, tile: Tile, near: [Tile]) -> Point? {
  pair = [Tile.of(piece), tile]
  joint(layout, pair, near) else joint(layout, [pair[1], pair[0]], near)
}

// Returns a point on the joint, if the outlines run together for longer than the tolerance. A curve
// is made of many short edges, so those are added up. Their sum has to be twice as long, since two
// corners that overlap a little have two short stretches.
fn joint(layout: Layout, pair: [Tile; 2], near: [Tile]) -> Point? {
  (tolerance, widest) = (F64(layout.tolerance.units), layout.widest_joint())
  (own, others) = (layout.edges(pair[0]), layout.edges(pair[1]))
  var total = 0.0
  for edge in own {
    around = edge.bounds().grown(widest)
    for other in others {
      if not around.meets(other.bounds()) { continue }
      stretch = Stretch.of(edge, other) else continue
      (length, at) = stretch.shared(
        tolerance,
        F64(widest),
        () => are_rays(own, others),
        across => {
          near.any(tile => not pair.has(tile) and lies_on(layout, tile, across))
        },
      ) else continue

      total += length
      if length > tolerance or total > 2.0 * tolerance { return at }
    }
  }

  none
}

// Returns whether two outlines meet point to point.
fn are_rays(first: [Edge], second: [Edge]) -> Bool {
  others = points(second)
  points(first).any(point => others.any(other => geometry.distance(point, other) <= hairline))
}

// Returns the corners that are sharper than a right angle.
fn points(edges: [Edge]) -> List<Point> {
  var found = List<Point>()
  for index, edge in edges {
    (before, after) = (edge.direction(), edges[(index + 1) % edges.size].direction())
    if before.cross(after) >= 0 and before.dot(after) < 0 { found.push(edge.to) }
  }

  found
}

fn lies_on(layout: Layout, tile: Tile, line: Edge) -> Bool {
  layout.bounds(tile).meets(line.bounds()) and line.meets_polygon(layout.corners(tile))
}

// The part of an edge that has another edge alongside it. `start` and `end` are measured along the
// edge, and the other is `start_away` and `end_away` to the left of those.
data Stretch { edge: Edge, start: F64, end: F64, start_away: F64, end_away: F64 }

fn Stretch.of(edge: Edge, other: Edge) -> Stretch? {
  direction = edge.direction()
  if direction == Point { x: 0, y: 0 } { return none }  // Rounding can shrink an edge to nothing.

  length = edge.length()
  (from, to) = (other.from.minus(edge.from), other.to.minus(edge.from))
  (from_along, to_along) = (F64(direction.dot(from)) / length, F64(direction.dot(to)) / length)
  (from_away, to_away) = (F64(direction.cross(from)) / length, F64(direction.cross(to)) / length)

  (start, end) = (max(min(from_along, to_along), 0.0), min(max(from_along, to_along), length))
  if end <= start { return none }

  slope = (to_away - from_away) / (to_along - from_along)
  start_away = from_away + slope * (start - from_along)
  Stretch { edge, start, end, start_away, end_away: start_away + slope * (end - start) }
}

// Returns the length for which the edges run together, and a point there. Edges that spread apart
// do so until they're more than `widest` apart, unless other pieces fill the wedge between them.
// Two rays' sides make a wedge even if they end before they're that far apart.
fn Stretch.shared(
  self,
  tolerance: F64,
  widest: F64,
  are_rays: fn() -> Bool,
  is_filled: fn(Edge) -> Bool,
) -> (F64, Point)? {
  (low, high) = (min(@start_away, @end_away), max(@start_away, @end_away))
  if low > widest or high < -widest { return none }
  if low >= -widest and high <= widest {
    if are_rays() and @bare_point(@start, @end, tolerance, is_filled) is none { return none }
    return (@end - @start, @edge.point((@start + @end) / 2.0, 0.0))
  }

  // If the edges cross, there's a wedge on each side of that.
  narrowest = @along_at(0.0)
  var total = 0.0, at: Point? = none
  for limit in [@along_at(-widest), @along_at(widest)] {
    if limit == narrowest { continue }
    at = @bare_point(narrowest, limit, tolerance, is_filled) else continue
    total += (limit - narrowest).abs()
  }

  (total, try at)
}

// Looking once in every tolerance finds any part that's bare for longer than that.
fn Stretch.bare_point(
  self,
  from: F64,
  to: F64,
  tolerance: F64,
  is_filled: fn(Edge) -> Bool,
) -> Point? {
  length = (to - from).abs()
  last = max(length - hairline, length / 2.0)  // What fills it may have been rounded short.
  for step in 1..=max(geometry.nearest((length / tolerance).floor()), 1) {
    along = from + (to - from) * min(F64(step) * tolerance, last) / length

    // A wedge may be narrower than the grid, so rounding could put a shorter line all to one side.
    if not is_filled(@across(along, hairline)) { return @edge.point(along, 0.0) }
  }

  none
}

// Returns a line from one edge to the other, which goes this far past each.
fn Stretch.across(self, along: F64, past: F64) -> Edge {
  away = @away_at(along)
  Edge {
    from: @edge.point(along, min(away, 0.0) - past),
    to: @edge.point(along, max(away, 0.0) + past),
  }
}

fn Stretch.away_at(self, along: F64) -> F64 {
  @start_away + (@end_away - @start_away) * (along - @start) / (@end - @start)
}

// Returns where the other edge is nearest to being this far away. The two mustn't be parallel.
fn Stretch.along_at(self, away: F64) -> F64 {
  @start + (@end - @start) * ((away - @start_away) / (@end_away - @start_away)).clamp(0.0, 1.0)
}
