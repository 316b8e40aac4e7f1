// The only way to change a glaze's color. Another glaze may have the new one, and the two mustn't
// lie on touching, contrasting pieces of a published version. Finding which pieces touch is too
// slow to do during a change, so a correction carries the findings there. They stay true, since no
// version or outline ever changes.
part proofs/corrections

import ./design { Contrasts, Design }
import ./geometry { Tolerance }
import ./materials { Color, Material, Name }
import ./state { State, VersionKey }
import ./layout { Layout }
import ./touching { Contact }

// `seen` is the workshop as it was when a version was checked.
data Clearance { tolerance: Tolerance, seen: ProofOnly<State> }

pub type Correction {
  pub readonly glaze: Text,
  pub readonly color: Color,
  pub readonly clashes_in: VersionKey? = none,  // a published version that stands in the way
  twins: Set<Text> = Set(),
  cleared: Map<VersionKey, Clearance> = Map(),
}
  // Each cleared version keeps the glaze apart from those twins.
  claim every key, clearance in @cleared {
    keeps_apart(clearance.seen, key, clearance.tolerance, @glaze, @twins)
  }

// Some scheme puts the glaze and one of the twins on touching pieces that must contrast.
spec fn lies_by_twin(design: Design, laid: Layout, glaze: Text, twins: Set<Text>) -> Bool {
  any scheme in design.schemes {
    any first, one in scheme.glazes {
      any second, other in scheme.glazes {
        touching.must_differ(laid, design.contrast, first, second)
          and ((one == glaze and twins.has(other)) or (other == glaze and twins.has(one)))
      }
    }
  }
}

spec fn keeps_apart(
  state: State,
  key: VersionKey,
  tolerance: Tolerance,
  glaze: Text,
  twins: Set<Text>,
) -> Bool {
  if state.versions.row(key) is some(version)
      and state.stock(version.design) returns stock
      and version.design.layout(stock, tolerance) returns laid {
    not lies_by_twin(version.design, laid, glaze, twins)
  }
}

// The workshop as it was when this version was checked, or as it is `now` if there was no need.
pub spec fn Correction.seen(self, key: VersionKey, now: State) -> State {
  if @cleared.get(key) is some(clearance) { clearance.seen } else { now }
}

spec fn Correction.is_twin(self, state: State, name: Text) -> Bool {
  state.glazes.row(name)?.color == @color and state.glazes.row(@glaze)?.color != @color
}

// Each published version that has the glaze was cleared of each twin, at its listing's tolerance.
pub spec fn Correction.is_cleared_in(self, state: State) -> Bool {
  every key: VersionKey {
    every name: Text {
      if state.published.row(key) is some(listing)
          and state.versions.row(key) is some(version)
          and version.design.needs(Material { kind: :glaze, name: @glaze })
          and @is_twin(state, name) {
        @twins.has(name) and @cleared.get(key)?.tolerance == listing.report.tolerance
      }
    }
  }
}

pub fn Correction.new(glaze: Str, color: Color) -> Correction { Correction { glaze, color } }

// Returns the glazes that this one would come to share a color with.
fn Correction.twins_in(self, state: State) -> Set<Text> {
  claim every name: Text { result.has(name) == @is_twin(state, name) }

  if state.glazes.get(@glaze)?.color == @color { return Set() }
  Set.of(state.glazes.all().keys().filter(name => state.glazes.get(name)?.color == @color))
}

// Returns the published versions that have yet to be cleared. This is quick enough for a change.
pub fn Correction.unchecked_in(self, state: State) -> List<VersionKey> {
  claim every key: VersionKey {
    if result.has(key) { state.published.row(key) is not none }
  }

  claim if result.is_empty() { @is_cleared_in(state) }

  twins = @twins_in(state)
  if twins.is_empty() { return [] }
  affected = state.published_with(Material { kind: :glaze, name: @glaze })
  if twins != @twins { return affected }
  affected.filter(key => {
    @cleared.get(key)?.tolerance != state.published.read(key, listing => listing.report.tolerance)
  })
}

// Clears those versions, up to the first that would have a clash. Call it in a read.
pub fn Correction.checked(self, state: State) -> Correction {
  claim if succeeds { result.glaze == @glaze and result.color == @color }

  // Only a published version that would really have a clash stands in the way.
  claim if succeeds and result.clashes_in is some(key) {
    state.published.row(key) is some(listing)
      and not keeps_apart(state, key, listing.report.tolerance, @glaze, @twins_in(state))
  }

  twins = @twins_in(state)
  var cleared = if twins == @twins { copy @cleared } else { Map() }
  prove every done, clearance in cleared {
    keeps_apart(clearance.seen, done, clearance.tolerance, @glaze, twins)
  } by {
    same_twins(clearance.seen, done, clearance.tolerance, @glaze, twins, @twins)
  }

  for key in @unchecked_in(state) {
    // This is the claim on a Correction, which `cleared` has to meet at the end.
    invariant every done, clearance in cleared {
      keeps_apart(clearance.seen, done, clearance.tolerance, @glaze, twins)
    }

    tolerance = state.published.get(key)?.report.tolerance else panic("it's published")
    if would_clash(state, key, tolerance, @glaze, twins) {
      return Correction { ..self, clashes_in: key }
    }

    cleared[key] = Clearance { tolerance, seen: proof_only(state) }
  }

  Correction { glaze: @glaze, color: @color, twins, cleared }
}

fn would_clash(
  state: State,
  key: VersionKey,
  tolerance: Tolerance,
  glaze: Text,
  twins: Set<Text>,
) -> Bool {
  claim if succeeds {
    result == not keeps_apart(state, key, tolerance, glaze, twins)
  }

  design = state.versions.get(key)?.design else panic("a listing is of a version")
  pairs = pairs_at_risk(design, glaze, twins)
  prove every any_laid: Layout {
    if pairs.is_empty() { not lies_by_twin(design, any_laid, glaze, twins) }
  }

  if pairs.is_empty() { return false }
  laid = design.layout(state.stock(design), tolerance)
  contacts = touching.contacts(laid, pairs)
  proof just_those_matter(design, laid, glaze, twins, pairs, contacts)
  not contacts.is_empty()
}

// Returns the marked pairs of groups to which some scheme gives the glaze and one of its twins.
fn pairs_at_risk(design: Design, glaze: Text, twins: Set<Text>) -> List<(Name, Name)> {
  claim are_at_risk(result, design, glaze, twins)

  design.contrast.filter(((first, second)) => design.schemes.any(scheme => {
    (one, other) = (scheme.glazes[first], scheme.glazes[second])
    (one == glaze and twins.has(other)) or (other == glaze and twins.has(one))
  }))
}
