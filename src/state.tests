// These tests break each rule in `State.rules` on purpose. The routes never do, so nothing else
// would notice if a rule were weakened or removed.
import ./samples

const star: VersionKey = ("star", 1)

fn clean_report(tolerance: Tolerance) -> Report {
  Report { tolerance, pieces_per_repeat: 5, faults: [], counts: [] }
}

fn listing(tolerance: Tolerance = 0.5) -> Listing {
  Listing { report: clean_report(tolerance), approved_by: "maalem", approved_at: Moment.epoch() }
}

// Returns whether the rules allow this edit, in a workshop that has published one version.
fn is_allowed(role: Role, make_edit: fn(edit State)) -> Bool {
  var before = State {}
  before.glazes.put("white", Glaze { color: "#ffffff" })
  before.shapes.put("wedge", Shape { outline: [(0, 0), (9, 0), (0, 9)] })
  design = samples.design_of(samples.star_and_cross)
  report = clean_report(0.5)
  before.versions.put(star, Version { design, designer: "amina", saved_at: Moment.epoch(), report })
  before.published.put(star, listing())

  var after = copy before, tx = saved_state.fake_tx("someone", Moment.epoch(), Int(role))
  make_edit(edit after)
  saved_state.run_rules(before, after, edit tx)
  tx.broken_rule is none
}

test "glazes, shapes and versions never change" {
  expect is_allowed(:master, state => state.glazes.put("black", Glaze { color: "#000000" }))
  expect not is_allowed(:master, state => state.glazes.put("white", Glaze { color: "#000000" }))
  expect not is_allowed(:master, state => state.shapes.remove("wedge"))
  expect not is_allowed(:master, state => {
    _ = state.versions.update(star, version => version.design.title = "Another")
  })
}

test "only the master changes the catalog" {
  expect is_allowed(:master, state => state.published.remove(star))
  expect not is_allowed(:designer, state => state.published.remove(star))
  expect not is_allowed(:designer, state => state.published.put(star, listing(0.4)))
}

test "what's published was checked to the workshop's tolerance" {
  expect is_allowed(:master, state => state.published.put(star, listing(0.4)))
  expect not is_allowed(:master, state => state.published.put(star, listing(0.6)))
}

test "there are at most 1,000 glazes" {
  glaze = Glaze { color: "#000000" }
  expect is_allowed(:master, state => for i in 1..1_000 { state.glazes.put("{i}", glaze) })
  expect not is_allowed(:master, state => for i in 0..1_000 { state.glazes.put("{i}", glaze) })
}
