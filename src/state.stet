// The stored data, and the rules that every change to it has to pass.
import error
import server/saved_state { Tx }
import server/store
import ./design { Design, Stock }
import ./geometry { Tolerance }
import ./inspection { Report }
import ./materials { Glaze, Shape }
import ./layout

// In order of rank. A role's position is the number that the member's account holds.
pub type Role = dealer | designer | master

// A pattern's name, and the number of one of its versions, from 1.
pub type VersionKey = (Text, Int)

// `report` is from when the version was saved.
pub data Version { design: Design, designer: Text, saved_at: Moment, report: Report }

pub type State {
  pub tolerance: Tolerance = 0.5,
  pub glazes: store.Table<Text, Glaze> = store.Table(),
  pub shapes: store.Table<Text, Shape> = store.Table(),
  pub versions: store.Table<VersionKey, Version> = store.Table(),
}

pub State is store.Tables

pub const database = saved_state.Database<State>.new()

// Looks up the shapes and glazes that a design names.
pub fn State.stock(self, design: Design) -> Stock {
  var stock = Stock { outlines: Map(), colors: Map() }
  for index, placement in design.placements {
    if stock.outlines.has(placement.shape) { continue }
    shape = @shapes.get(placement.shape) else fail unknown("placements[{index}].shape")
    stock.outlines[placement.shape] = shape.outline
  }

  for index, scheme in design.schemes {
    for group, name in scheme.glazes {
      glaze = @glazes.get(name) else fail unknown("schemes[{index}].glazes.{group}")
      stock.colors[name] = glaze.color
    }
  }

  stock
}

fn unknown(field: Str) -> error.Error {
  error.with_field(error.new(422, "isn't one of the workshop's", code: "unknown_material"), field)
}

// This can take seconds, so call it in a read and not in a change.
pub fn State.inspect(self, design: Design, tolerance: Tolerance) -> Report {
  inspection.inspect(design, @stock(design), tolerance) catch layout.TooManyTiles(_) {
    fail error.new(422, "too many tiles lie in one panel or on one spot", code: "too_many_tiles")
  }
}

pub State is saved_state.Stored {
  keeps_members = true

  fn rules(before: State, after: State, edit tx: Tx) {
    // A new table won't compile until it's listed here.
    State { tolerance: _, glazes, shapes, versions } = after

    glazes_are_fixed = glazes.all_old_rows(before.glazes, _ => false)
    tx.guard_rule("a glaze keeps its color", glazes_are_fixed)

    shapes_are_fixed = shapes.all_old_rows(before.shapes, _ => false)
    tx.guard_rule("a shape keeps its outline", shapes_are_fixed)

    versions_are_fixed = versions.all_old_rows(before.versions, _ => false)
    tx.guard_rule("a version never changes", versions_are_fixed)

    tx.guard_rule(
      "there are at most 1,000 glazes, 10,000 shapes and 10,000 versions",
      glazes.size() <= 1_000 and shapes.size() <= 10_000 and versions.size() <= 10_000,
      message: "The workshop has no room for more of those.",
    )
  }
}
