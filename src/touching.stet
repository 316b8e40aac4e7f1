// Finds where pieces of contrasting groups touch.
import ./geometry { Point }
import ./joints
import ./layout { Layout, Tile }
import ./materials { Name }

// One of the places where pieces of these two groups touch.
pub data Contact { groups: (Text, Text), at: Point }

// Pieces of these groups touch somewhere, and are marked as contrasting.
pub spec fn must_differ(layout: Layout, marked: [(Name, Name)], first: Text, second: Text) -> Bool {
  is_marked(marked, first, second)
    and any piece in 0..layout.pieces.size { touches(layout, piece, first, second) }
}

spec fn is_marked(marked: [(Name, Name)], first: Text, second: Text) -> Bool {
  any pair in marked { is_pair(pair.0, pair.1, first, second) }
}

pub spec fn is_pair(one: Text, other: Text, first: Text, second: Text) -> Bool {
  (one == first and other == second) or (one == second and other == first)
}

// The piece is in one of these groups, and the other runs along it.
spec fn touches(layout: Layout, piece: Size, first: Text, second: Text) -> Bool {
  layout.pieces.get(piece) is some(own)
    and ((own.group == first and runs_along(layout, piece, second))
      or (own.group == second and runs_along(layout, piece, first)))
}

// Any one of the group's tiles that's near the piece, in any repeat, touches it by itself. Or else
// the group is judged to as a whole.
spec fn runs_along(layout: Layout, piece: Size, group: Text) -> Bool {
  opaque

  (any tile: Tile { touches_alone(layout, piece, tile, group) })
    or contact_of(layout, piece, group) is not none
}

spec fn touches_alone(layout: Layout, piece: Size, tile: Tile, group: Text) -> Bool {
  layout.pieces.get(piece) is some(own)
    and layout.pieces.get(tile.piece) is some(other)
    and other.group == group
    and layout.is_near(tile, own.bounds)
    and tile_contact_of(layout, piece, tile) is not none
}

fn tile_contact_of(layout: Layout, piece: Size, tile: Tile) -> Point? {
  joints.contact_with_tile(layout, piece, tile, nearest_first(layout, piece) catch _ {
    return none
  })
}

fn contact_of(layout: Layout, piece: Size, group: Text) -> Point? {
  joints.contact(layout, piece, group, nearest_first(layout, piece) catch _ { return none })
}

pub spec fn is_listed(contacts: [Contact], first: Text, second: Text) -> Bool {
  any contact in contacts { is_pair(contact.groups.0, contact.groups.1, first, second) }
}

// Returns a contact for each of the marked pairs whose pieces touch, within a repeat or across its
// edge.
pub fn contacts(layout: Layout, marked: [(Name, Name)]) -> List<Contact> {
  claim if succeeds {
    every first: Text {
      every second: Text {
        is_listed(result, first, second) == must_differ(layout, marked, first, second)
      }
    }
  }

  wanted = Set.of(marked.map(((first, second)) => in_order(first, second))).keys()
  var found = Map<(Text, Text), Point>()
  for index, piece in layout.pieces {
    invariant every groups: (Text, Text) {
      found.has(groups)
        == (wanted.has(groups)
          and any earlier in 0..index { touches(layout, earlier, groups.0, groups.1) })
    }

    near = nearest_first(layout, index)
    spec before = found
    for done, groups in wanted {
      invariant every pair: (Text, Text) {
        found.has(pair)
          == (before.has(pair)
            or (wanted[..done].has(pair) and touches(layout, index, pair.0, pair.1)))
      }

      if (piece.group != groups.0 and piece.group != groups.1) or found.has(groups) { continue }

      other = if piece.group == groups.0 { groups.1 } else { groups.0 }
      found[groups] = joints.contact(layout, index, other, near) else continue
    }
  }

  found.map((groups, at) => Contact { groups, at })
}

// Returns the tiles around a piece. What fills a wedge is usually one of the nearest, so this order
// saves trying most of them where many rays meet.
fn nearest_first(layout: Layout, piece: Size) -> List<Tile> {
  claim if succeeds {
    every tile: Tile {
      result.has(tile) == layout.is_near(tile, layout.pieces[piece].bounds)
    }
  }

  bounds = layout.pieces[piece].bounds
  var near = layout.tiles_near(bounds)
  near.sort_by_int(tile => {
    offset = layout.bounds(tile).center().minus(bounds.center())
    offset.dot(offset)
  })

  near
}

fn in_order(first: Str, second: Str) -> (Text, Text) {
  claim is_pair(result.0, result.1, first, second) and result.0 <= result.1

  if first <= second { (first, second) } else { (second, first) }
}
