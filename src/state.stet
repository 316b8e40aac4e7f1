// The stored data, and the rules that every change to it has to pass.
import server/saved_state { Tx }
import server/store
import ./materials { Glaze, Shape }

// In order of rank. A role's position is the number that the member's account holds.
pub type Role = dealer | designer | master

pub type State {
  pub glazes: store.Table<Text, Glaze> = store.Table(),
  pub shapes: store.Table<Text, Shape> = store.Table(),
}

pub State is store.Tables

pub const database = saved_state.Database<State>.new()

pub State is saved_state.Stored {
  keeps_members = true

  fn rules(before: State, after: State, edit tx: Tx) {
    // A new table won't compile until it's listed here.
    State { glazes, shapes } = after

    glazes_are_fixed = glazes.all_old_rows(before.glazes, _ => false)
    tx.guard_rule("a glaze keeps its color", glazes_are_fixed)

    shapes_are_fixed = shapes.all_old_rows(before.shapes, _ => false)
    tx.guard_rule("a shape keeps its outline", shapes_are_fixed)

    tx.guard_rule(
      "there are at most 1,000 glazes and 10,000 shapes",
      glazes.size() <= 1_000 and shapes.size() <= 10_000,
      message: "The workshop has no room for more of those.",
    )
  }
}
