// The stored data, and the rules that every change to it has to pass.
import error
import json { Json }
import server/saved_state { Tx }
import server/store
import ./corrections { Correction }
import ./design { Design, Stock }
import ./geometry { Tolerance }
import ./inspection { Report }
import ./materials { Color, Glaze, Kind, Material, Shape }
import ./verdicts { Verdict }
import ./layout { Layout }
import ./touching

// In order of rank. A role's position is the number that the member's account holds.
pub type Role = dealer | designer | master

// A pattern's name, and the number of one of its versions, from 1.
pub type VersionKey = (Text, Int)

// `report` is from when the version was saved.
pub data Version { design: Design, designer: Text, saved_at: Moment, report: Report }

// Retiring can't read every design, since a change only gets about a second.
pub data VersionIndexes { material: store.Index<(Text, Text)> }

pub VersionIndexes is store.Indexes<VersionKey, Version> {
  fn add_keys(edit self, _key: VersionKey, version: Version) {
    claim every material: Material {
      @material.has(material.key())
        == ((old @material).has(material.key()) or version.design.needs(material))
    }

    materials = Set.of(version.design.materials()).keys()
    for done, material in materials {
      invariant every other: Material {
        @material.has(other.key())
          == ((old @material).has(other.key()) or materials[..done].has(other))
      }

      @material.add(material.key())
    }
  }
}

// A version's place in the catalog. `report` is from its latest inspection. It's shared, since the
// rules are given a copy of each listing, and one retirement may withdraw thousands.
pub data Listing { report: Frozen<Report>, approved_by: Text, approved_at: Moment }
  where report.faults.is_empty()

pub type Reason = by_master | retired_shape | retired_glaze | tighter_tolerance
pub data Withdrawal { reason: Reason, at: Moment }
pub Withdrawal is Json

pub type Status = draft | published | withdrawn

pub type State {
  pub tolerance: Tolerance = 0.5,
  pub readonly glazes: store.Table<Text, Glaze> = store.Table(),
  pub shapes: store.Table<Text, Shape> = store.Table(),
  retired: store.Table<(Text, Text), Material> = store.Table(),  // by kind and name
  pub versions: store.Table<VersionKey, Version, store.InMemory, VersionIndexes> = store.Table(),
  pub readonly published: store.Table<VersionKey, Listing> = store.Table(),
  pub withdrawn: store.Table<VersionKey, Withdrawal> = store.Table(),
  highest_deleted: store.Table<Text, Int> = store.Table(),  // a version's number, by pattern
}

pub State is store.Tables

pub const database = saved_state.Database<State>.new()

// An empty workshop, for other modules' tests.
pub fn State.new() -> State { State {} }

pub fn State.status(self, key: VersionKey) -> Status {
  if @published.has(key) { :published } else if @withdrawn.has(key) { :withdrawn } else { :draft }
}

// A new version can't have this number, since a draft with that or a later one has been deleted.
fn State.is_spent(self, key: VersionKey) -> Bool {
  @highest_deleted.get(key.0) is some(highest) and key.1 <= highest
}

pub fn State.next_key(self, pattern: Str) -> VersionKey {
  latest = @versions.all().under(pattern).reversed().limit(1).keys().first()?.1 else 0
  (pattern, max(latest, @highest_deleted.get(pattern) else 0) + 1)
}

pub fn State.delete_draft(edit self, key: VersionKey) {
  claim fails == ((old self).status(key) is not :draft)
  claim if succeeds { @versions.row(key) is none }
  claim @versions.differs_only_at(old @versions, key)

  if @status(key) is not :draft {
    fail error.conflict("a version that has been published can't be deleted", code: "not_draft")
  }

  @versions.remove(key)
  if not @is_spent(key) { @highest_deleted.put(key.0, key.1) }
}

// The lists show this, since they can't wait for an inspection of each version.
pub fn State.saved_report(self, key: VersionKey, version: Version) -> Report {
  @published.get(key)?.report else version.report
}

// The report of a version that's read by itself. It can take as long as `inspect` does.
pub fn State.current_report(self, key: VersionKey, version: Version) -> Report {
  claim if @published.row(key) is some(listing) { succeeds and identical(result, listing.report) }

  // An unpublished version has the report that approving it now would go by.
  claim if succeeds
      and @published.row(key) is none
      and @inspect(version.design, @tolerance) returns made {
    identical(result, made)
  }

  if @published.get(key) is some(listing) { return listing.report }
  inspection.inspect(
    version.design,
    @stock(version.design),
    @tolerance,
  ) catch layout.TooManyTiles(_) {
    version.report
  }
}

pub fn State.publish(edit self, verdict: Verdict, approved_by: Text, approved_at: Moment) {
  proved require verdict.holds_in(self)

  // The report is listed under the version that it's of, and no other listing changes.
  claim @published.row(verdict.key) is some(listing) and identical(listing.report, verdict.report)
  claim @published.differs_only_at(old @published, verdict.key)

  @published.put(verdict.key, Listing {
    report: Frozen.of(verdict.report),
    approved_by,
    approved_at,
  })

  @withdrawn.remove(verdict.key)
}

pub fn State.withdraw(edit self, key: VersionKey, take withdrawal: Withdrawal) {
  claim @published.row(key) is none and @published.differs_only_at(old @published, key)

  @published.remove(key)
  @withdrawn.put(key, withdrawal)
}

// Returns the published versions that haven't been checked as closely as this.
pub fn State.too_loose_for(self, tolerance: Tolerance) -> List<VersionKey> {
  claim every key: VersionKey {
    result.has(key)
      == (@published.row(key) is some(listing) and listing.report.tolerance > tolerance)
  }

  @published.all().keys().filter(key => {
    @published.read(key, listing => listing.report.tolerance > tolerance) == true
  })
}

// Gives a version's listing the verdict's report, if that still holds and the listing's is looser.
pub fn State.tighten_listing(edit self, verdict: Verdict) {
  // The report is listed under the version that it's of, and nothing enters or leaves the catalog.
  claim @published.differs_only_at(old @published, verdict.key)
  claim identical(@published.row(verdict.key), (old @published).row(verdict.key))
    or ((old @published).row(verdict.key) is not none
      and verdict.holds_in(old self)
      and @published.row(verdict.key) is some(listing)
      and identical(listing.report, verdict.report))

  listing = @published.get(verdict.key) else return
  if verdict.report.tolerance < min(listing.report.tolerance, @tolerance)
      and verdict.holds_in(self) {
    @published.put(verdict.key, Listing { ..listing, report: Frozen.of(verdict.report) })
  }
}

// Any version that was checked less closely than this is withdrawn, and returned.
pub fn State.set_tolerance(edit self, tolerance: Tolerance, now: Moment) -> List<VersionKey> {
  // Just those leave the catalog, and the others keep their listings.
  claim every key: VersionKey {
    if (old @published).row(key) is some(listing) and listing.report.tolerance <= tolerance {
      identical(@published.row(key), some(listing))
    } else {
      @published.row(key) is none
    }
  }

  loose = @too_loose_for(tolerance)
  for done, key in loose {
    invariant every other: VersionKey {
      if loose[..done].has(other) {
        @published.row(other) is none
      } else {
        identical(@published.row(other), (old @published).row(other))
      }
    }

    @withdraw(key, Withdrawal { reason: :tighter_tolerance, at: now })
  }

  @tolerance = tolerance
  loose
}

// In the colors that the glazes have now, no scheme gives one to touching pieces that must
// contrast.
pub spec fn State.has_contrast(self, design: Design, laid: Layout) -> Bool {
  every scheme in design.schemes {
    every first, first_glaze in scheme.glazes {
      every second, second_glaze in scheme.glazes {
        if touching.must_differ(laid, design.contrast, first, second) {
          @glazes.row(first_glaze)?.color != @glazes.row(second_glaze)?.color
        }
      }
    }
  }
}

pub fn State.add_glaze(edit self, name: Text, color: Color) {
  claim (old @glazes).row(name) is none and @glazes.differs_only_at(old @glazes, name)

  @glazes.insert(name, Glaze { color })
}

pub fn State.correct_glaze(edit self, correction: Correction) {
  proved require correction.is_cleared_in(self)

  // The glaze gets the color, and nothing else changes.
  claim @glazes.row(correction.glaze)?.color
    == if (old @glazes).row(correction.glaze) is none { none } else { correction.color }
  claim @glazes.differs_only_at(old @glazes, correction.glaze)
  claim identical(self, State { ..old self, glazes: @glazes })

  // No published version gets a clash. Its pieces lie as they did when it was checked.
  claim every key: VersionKey {
    seen = correction.seen(key, old self)
    if @published.row(key) is some(listing)
        and @versions.row(key) is some(version)
        and identical(seen.versions.row(key), some(version))
        and seen.stock(version.design) returns stock
        and version.design.layout(stock, listing.report.tolerance) returns laid
        and (old self).has_contrast(version.design, laid) {
      @has_contrast(version.design, laid)
    }
  } by {
    corrections.stays_apart(correction, old self, self, key)
  }

  _ = @glazes.update(correction.glaze, glaze => glaze.color = correction.color)
}

pub fn State.is_retired(self, material: Material) -> Bool { @retired.has(material.key()) }

pub fn State.needs_retired(self, design: Design) -> Bool {
  design.materials().any(material => @is_retired(material))
}

pub fn State.refuse_retired(self, design: Design) {
  if @needs_retired(design) {
    fail error.conflict("the design needs a retired shape or glaze", code: "retired_material")
  }
}

spec fn State.version_needs(self, key: VersionKey, material: Material) -> Bool {
  @versions.row(key) is some(version) and version.design.needs(material)
}

pub fn State.published_with(self, material: Material) -> List<VersionKey> {
  claim every key: VersionKey {
    result.has(key) == (@published.row(key) is not none and @version_needs(key, material))
  }

  @versions
    .all_with_key(it => it.material, material.key())
    .keys()
    .filter(key => @published.has(key))
}

// Returns the versions that this withdraws.
pub fn State.retire(edit self, material: Material, now: Moment) -> List<VersionKey> {
  // Every version that needs the material leaves the catalog, and no other does.
  claim every key: VersionKey {
    @published.row(key)
      == if @version_needs(key, material) { none } else { (old @published).row(key) }
  }

  @retired.put(material.key(), material)
  affected = @published_with(material)
  reason: Reason = if material.kind is :shape { :retired_shape } else { :retired_glaze }
  for done, key in affected {
    invariant every other: VersionKey {
      @published.row(other)
        == if affected[..done].has(other) { none } else { (old @published).row(other) }
    }

    @withdraw(key, Withdrawal { reason, at: now })
  }

  affected
}

// Looks up the shapes and glazes that a design names.
pub fn State.stock(self, design: Design) -> Stock {
  claim if succeeds {
    every name, outline in result.outlines { @shapes.row(name)?.outline == outline }
  }

  claim if succeeds {
    every name, color in result.colors { @glazes.row(name)?.color == color }
  }

  claim if succeeds {
    every scheme in design.schemes {
      every _, name in scheme.glazes { result.colors.has(name) }
    }
  }

  var stock = Stock { outlines: Map(), colors: Map() }
  for index, placement in design.placements {
    if stock.outlines.has(placement.shape) { continue }
    shape = @shapes.get(placement.shape) else fail unknown("placements[{index}].shape")
    stock.outlines[placement.shape] = shape.outline
  }

  for index, scheme in design.schemes {
    for group, name in scheme.glazes {
      glaze = @glazes.get(name) else fail unknown("schemes[{index}].glazes.{group}")
      stock.colors[name] = glaze.color
    }
  }

  stock
}

fn unknown(field: Str) -> error.Error {
  error.with_field(error.new(422, "isn't one of the workshop's", code: "unknown_material"), field)
}

// This can take seconds, so call it in a read and not in a change.
pub fn State.inspect(self, design: Design, tolerance: Tolerance) -> Report {
  claim if succeeds {
    identical(result, inspection.inspect(design, @stock(design), tolerance))
  }

  claim if succeeds { result.tolerance == tolerance }
  claim if succeeds and result.faults.is_empty() {
    @has_contrast(design, design.layout(@stock(design), tolerance))
  }

  inspection.inspect(design, @stock(design), tolerance)
}

pub State is saved_state.Stored {
  keeps_members = true

  fn rules(before: State, after: State, edit tx: Tx) {
    // A new table won't compile until it's listed here.
    State { tolerance, glazes, shapes, retired, versions, published, withdrawn, highest_deleted } =
      after

    glazes_stay = glazes.all_changes(before.glazes, (_, _, now) => now is not none)
    kept_glazes_stay = tx.keeps_rule("a glaze keeps its name", glazes_stay)
    proved require kept_glazes_stay

    corrected_by_master = glazes.all_old_rows(before.glazes, _ => tx.role >= Int(Role.master))
    tx.guard_rule("only the master changes a glaze's color", corrected_by_master)

    shapes_are_fixed = shapes.all_old_rows(before.shapes, _ => false)
    kept_shapes_are_fixed = tx.keeps_rule("a shape keeps its outline", shapes_are_fixed)
    proved require kept_shapes_are_fixed

    versions_are_fixed =
      versions.all_changes(before.versions, (_, was, now) => was is none or now is none)
    kept_versions_are_fixed = tx.keeps_rule("a version never changes", versions_are_fixed)
    proved require kept_versions_are_fixed

    // Only a draft is deleted, and nothing turns back into one.
    none_is_lost = versions.all_changes(before.versions, (key, _, now) => {
      now is not none or (before.status(key) is :draft and after.status(key) is :draft)
    })
      and published.all_changes(before.published, (key, _, _) => after.status(key) is not :draft)
      and withdrawn.all_changes(before.withdrawn, (key, _, _) => after.status(key) is not :draft)
    kept_none_is_lost = tx.keeps_rule("what has been published is never lost", none_is_lost)
    proved require kept_none_is_lost

    // A deleted version's number is spent for good, and a new version's isn't spent.
    numbers_are_new = versions.all_changes(before.versions, (key, _, now) => {
      if now is none { after.is_spent(key) } else { not before.is_spent(key) }
    })
      and highest_deleted.all_changes(before.highest_deleted, (pattern, was, _) => {
        if was is some(number) { after.is_spent((pattern, number)) } else { true }
      })

    kept_numbers_are_new = tx.keeps_rule("a number is never given again", numbers_are_new)
    proved require kept_numbers_are_new

    by_master = published.all_changes(before.published, (_, _, _) => tx.role >= Int(Role.master))
    tx.guard_rule("only the master changes the catalog", by_master)

    within_tolerance = published.all_new_values(
      before.published,
      listing => listing.report.tolerance,
      checked => checked <= tolerance,
    ) and (tolerance >= before.tolerance or after.too_loose_for(tolerance).is_empty())
    kept_within_tolerance =
      tx.keeps_rule("what's published was checked to the workshop's tolerance", within_tolerance)
    proved require kept_within_tolerance

    // This takes two rules, since it can be broken by publishing or by retiring.
    can_be_made = published.all_changes(before.published, (key, was_listed, _) => {
      was_listed is not none
        or (versions.get(key) is some(version) and not after.needs_retired(version.design))
    })

    kept_can_be_made =
      tx.keeps_rule("nothing that needs a retired material is published", can_be_made)
    proved require kept_can_be_made

    is_withdrawn = retired.all_changes(before.retired, (_, _, row) => {
      row is some(material) and after.published_with(material).is_empty()
    })

    kept_is_withdrawn =
      tx.keeps_rule("retiring is final, and withdraws all that needs the material", is_withdrawn)
    proved require kept_is_withdrawn

    // A report can take megabytes, so a change that saved many would fail once the catalog grew.
    var reports = 0
    _ = published.all_changes(before.published, (_, _, listing) => {
      if listing is not none { reports += 1 }
      true
    })

    tx.guard_rule("a change lists at most one report", reports <= 1)

    tx.guard_rule(
      "there are at most 1,000 glazes, 10,000 shapes and 10,000 versions",
      glazes.size() <= 1_000 and shapes.size() <= 10_000 and versions.size() <= 10_000,
      message: "The workshop has no room for more of those.",
    )
  }
}
