// These tests break each rule in `State.rules` on purpose. The routes never do, so nothing else
// would notice if a rule were weakened or removed.
import ./materials { Color }
import ./samples

const star: VersionKey = ("star", 1)
const by_master = Withdrawal { reason: :by_master, at: Moment.epoch() }

fn clean_report(tolerance: Tolerance) -> Report {
  Report { tolerance, pieces_per_repeat: 5, faults: [], counts: [] }
}

fn listing(tolerance: Tolerance = 0.5) -> Listing {
  Listing {
    report: Frozen.of(clean_report(tolerance)),
    approved_by: "maalem",
    approved_at: Moment.epoch(),
  }
}

// A workshop that has published one version.
fn workshop() -> State {
  var state = State {}
  state.glazes.put("white", Glaze { color: "#ffffff" })
  state.shapes.put("wedge", Shape { outline: [(0, 0), (9, 0), (0, 9)] })
  design = samples.design_of(samples.star_and_cross)
  report = clean_report(0.5)
  state.versions.put(star, Version { design, designer: "amina", saved_at: Moment.epoch(), report })
  state.published.put(star, listing())
  state
}

fn is_allowed_in(before: State, role: Role, make_edit: fn(edit State)) -> Bool {
  var after = copy before, tx = saved_state.fake_tx("someone", Moment.epoch(), Int(role))
  make_edit(edit after)
  saved_state.run_rules(before, after, edit tx)
  tx.broken_rule is none
}

fn is_allowed(role: Role, make_edit: fn(edit State)) -> Bool {
  is_allowed_in(workshop(), role, make_edit)
}

test "only the master changes a glaze's color" {
  role = each(Role.all)
  expect is_allowed(role, state => state.glazes.put("white", Glaze { color: "#000000" }))
    == (role is :master)
}

test "glazes are never removed, and shapes and versions never change" {
  expect is_allowed(:master, state => state.glazes.put("black", Glaze { color: "#000000" }))
  expect not is_allowed(:master, state => state.glazes.remove("white"))
  expect not is_allowed(:master, state => state.shapes.remove("wedge"))
  expect not is_allowed(:master, state => {
    _ = state.versions.update(star, version => version.design.title = "Another")
  })
}

test "a version that has been published is never lost" {
  expect not is_allowed(:master, state => {
    state.versions.remove(star)
    state.highest_deleted.put("star", 1)
  })

  expect not is_allowed(:master, state => state.published.remove(star))

  var later = workshop()
  later.withdraw(star, by_master)
  expect not is_allowed_in(later, :master, state => state.withdrawn.remove(star))
  expect not is_allowed_in(later, :master, state => {
    state.versions.remove(star)
    state.highest_deleted.put("star", 1)
  })
}

test "a number is never given again" {
  draft: VersionKey = ("star", 2)
  var two = workshop()
  version = two.versions.get(star) else never
  two.versions.put(draft, version)
  expect is_allowed_in(two, :designer, state => state.delete_draft(draft) catch _ { never })
  expect not is_allowed_in(two, :master, state => state.versions.remove(draft))

  two.delete_draft(draft)
  expect is_allowed_in(two, :designer, state => state.versions.put(("star", 3), version))
  expect not is_allowed_in(two, :master, state => state.versions.put(draft, version))
  expect not is_allowed_in(two, :master, state => state.highest_deleted.put("star", 1))
  expect not is_allowed_in(two, :master, state => state.highest_deleted.remove("star"))
}

test "only the master changes the catalog" {
  expect is_allowed(:master, state => state.withdraw(star, by_master))
  expect not is_allowed(:designer, state => state.withdraw(star, by_master))
  expect not is_allowed(:designer, state => state.published.put(star, listing(0.4)))
}

test "what's published was checked to the workshop's tolerance" {
  expect is_allowed(:master, state => state.published.put(star, listing(0.4)))
  expect not is_allowed(:master, state => state.published.put(star, listing(0.6)))
  expect is_allowed(:master, state => state.tolerance = 0.6)
  expect not is_allowed(:master, state => state.tolerance = 0.4)
}

test "a change lists at most one report" {
  var two = workshop()
  two.versions.put(("star", 2), two.versions.get(star) else never)
  expect is_allowed_in(two, :master, state => state.published.put(("star", 2), listing()))
  expect not is_allowed_in(two, :master, state => {
    for number in 1..=2 { state.published.put(("star", number), listing(0.4)) }
  })
}

test "there are at most 1,000 glazes" {
  glaze = Glaze { color: "#000000" }
  expect is_allowed(:master, state => for i in 1..1_000 { state.glazes.put("{i}", glaze) })
  expect not is_allowed(:master, state => for i in 0..1_000 { state.glazes.put("{i}", glaze) })
}

test "nothing that needs a retired material is in the catalog" {
  material = each(Material { kind: :glaze, name: "honey" }, Material { kind: :shape, name: "arm" })
  key = (material.kind.name, material.name)
  expect is_allowed(:master, state => { expect state.retire(material, Moment.epoch()) == [star] })
  expect not is_allowed(:master, state => state.retired.put(key, material))
  expect not is_allowed(:master, state => state.published.put(("nothing", 1), listing()))

  var later = workshop()
  _ = later.retire(material, Moment.epoch())
  expect not is_allowed_in(later, :master, state => state.published.put(star, listing()))
  expect not is_allowed_in(later, :master, state => state.retired.remove(key))
}

// A workshop that has the example's materials, and has published it.
fn stocked() -> State {
  var state = workshop()
  stock = samples.stock()
  for name, color in stock.colors { state.glazes.put(name, Glaze { color }) }
  for name, outline in stock.outlines { state.shapes.put(name, Shape { outline }) }
  state
}

test "a verdict holds until two of its glazes come to share a color, or cease to" {
  colors: List<Color> = ["#1f4e9c", "#1a3f8f", "#1d6b4f"]  // The last is green's.
  (was, now) = (each(0..3), each(0..3))
  var state = stocked()
  state.glazes.put("cobalt", Glaze { color: colors[was] })
  verdict = Verdict(state, star, 0.4)

  state.glazes.put("cobalt", Glaze { color: colors[now] })
  state.glazes.put("unused", Glaze { color: colors[now] })
  expect verdict.holds_in(state) == ((was == 2) == (now == 2))
  expect verdict.holds_in(state) == (Verdict(state, star, 0.4).report == verdict.report)
}

test "a listing isn't tightened by a verdict that no longer holds" {
  var state = stocked()
  verdict = Verdict(state, star, 0.4)
  state.glazes.put("cobalt", Glaze { color: "#1d6b4f" })
  state.tighten_listing(verdict)
  expect state.too_loose_for(0.4) == [star]

  state.glazes.put("cobalt", Glaze { color: "#1a3f8f" })
  state.tighten_listing(verdict)
  expect state.too_loose_for(0.4) == []
}
