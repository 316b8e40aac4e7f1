// Checks a whole design, and reports its faults and its cutting counts.
import json { Json }
import ./cutting { Counts }
import ./design { Design, Scheme, Stock }
import ./fit { Survey }
import ./geometry { Millimeters, Point, Tolerance }
import ./touching { Contact }
import ./recolor

// A place in the pattern, in the designer's own coordinates.
pub type Place = (Millimeters, Millimeters)

pub data Thin { at: Place, placement: Int }
pub data Gap { at: Place }
pub data EdgeGap { at: Place, size: Text }
pub data Overlap { at: Place, placements: (Int, Int) }
pub data Clash { at: Place, scheme: Text, groups: (Text, Text) }

pub type Fault = too_thin(Thin) | gap(Gap) | edge_gap(EdgeGap) | overlap(Overlap) | clash(Clash)
pub Fault is Json { tag = :member("kind") }

pub data Report {
  tolerance: Tolerance,
  pieces_per_repeat: Int,
  faults: List<Fault>,
  counts: List<Counts>,  // for each of the design's sizes, or none if the pieces don't fit
}

const max_overlaps = 20

pub fn inspect(design: Design, stock: Stock, tolerance: Tolerance) -> Report {
  claim if succeeds { result.tolerance == tolerance }

  // With no faults, the whole repeat fits.
  claim if succeeds and result.faults.is_empty() {
    surveyed = Survey(design.layout(stock, tolerance))
    surveyed.has_no_thin_piece() and surveyed.has_no_gap() and surveyed.has_no_overlapping_pair()
  }

  // With no faults, each size closes along its edge, and has its own counts.
  claim if succeeds and result.faults.is_empty() {
    laid = design.layout(stock, tolerance)
    result.counts.size == design.sizes.size and every index, size in design.sizes {
      tiles = cutting.panel_tiles(laid, size.area())
      cutting.edge_gap(Survey(laid), tiles, size.panel(tolerance)) is none
        and result.counts[index] == cutting.count(laid, tiles, size.panel(tolerance))
    }
  }

  // With no faults, no scheme gives one color to touching pieces that have to contrast.
  claim if succeeds and result.faults.is_empty() {
    every scheme in design.schemes {
      scheme.has_contrast(stock.colors, design.layout(stock, tolerance), design.contrast)
    }
  }

  layout = design.layout(stock, tolerance)
  survey = Survey(layout)
  pieces_per_repeat = layout.pieces.size

  var thin = survey.thin_pieces()
  if not thin.is_empty() {
    thin.dedup_by(piece => piece.placement)
    faults: List<Fault> =
      thin.map(piece => :too_thin(Thin { at: place(piece.corners[0]), placement: piece.placement }))
    return Report { tolerance, pieces_per_repeat, faults, counts: [] }
  }

  var faults: List<Fault> = survey.gaps().map(at => :gap(Gap { at: place(at) }))
  for overlap in survey.overlaps(max_overlaps) {
    placements = (layout.pieces[overlap.first].placement, layout.pieces[overlap.second].placement)
    faults.push(:overlap(Overlap { at: place(overlap.at), placements }))
  }

  // Counts mean nothing for pieces that can't be laid.
  var counts = List<Counts>()
  if faults.is_empty() {
    for size in design.sizes {
      tiles = cutting.panel_tiles(layout, size.area())
      panel = size.panel(tolerance)
      counts.push(cutting.count(layout, tiles, panel))
      if cutting.edge_gap(survey, tiles, panel) is some(at) {
        faults.push(:edge_gap(EdgeGap { at: place(at), size: size.name }))
      }
    }
  }

  contacts = touching.contacts(layout, design.contrast)
  for scheme in design.schemes { faults += clashes(scheme, contacts, stock) }

  Report { tolerance, pieces_per_repeat, faults, counts }
}

fn clashes(scheme: Scheme, contacts: [Contact], stock: Stock) -> List<Fault> {
  claim if result.is_empty() {
    every first, first_glaze in scheme.glazes {
      every second, second_glaze in scheme.glazes {
        if touching.is_listed(contacts, first, second) {
          stock.colors.get(first_glaze) != stock.colors.get(second_glaze)
        }
      }
    }
  }

  coloring = stock.coloring(scheme)
  contacts.filter(contact => recolor.clashes(coloring, contact)).map(contact => :clash(Clash {
    at: place(contact.at),
    scheme: scheme.name,
    groups: contact.groups,
  }))
}

pub fn place(point: Point) -> Place { (Millimeters.units(point.x), Millimeters.units(point.y)) }
