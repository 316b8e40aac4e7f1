// The only way to change a glaze's color. Another glaze may have the new one, and the two mustn't
// lie on touching, contrasting pieces of a published version. Finding which pieces touch is too
// slow to do during a change, so a correction carries the findings there. They stay true, since no
// version or outline ever changes.
import ./design { Contrasts, Design }
import ./geometry { Tolerance }
import ./materials { Color, Material, Name }
import ./state { State, too_many_tiles, VersionKey }
import ./layout
import ./touching

pub type Correction {
  pub readonly glaze: Text,
  pub readonly color: Color,
  pub readonly clashes_in: VersionKey? = none,  // a published version that stands in the way
  twins: Set<Text> = Set(),
  cleared: Map<VersionKey, Tolerance> = Map(),  // where the glaze is kept apart from those twins
}

pub fn Correction.new(glaze: Str, color: Color) -> Correction { Correction { glaze, color } }

// Returns the glazes that this one would come to share a color with.
fn Correction.twins_in(self, state: State) -> Set<Text> {
  if state.glazes.get(@glaze)?.color == @color { return Set() }
  Set.of(state.glazes.all().keys().filter(name => state.glazes.get(name)?.color == @color))
}

// Returns the published versions that have yet to be cleared. This is quick enough for a change.
pub fn Correction.unchecked_in(self, state: State) -> List<VersionKey> {
  twins = @twins_in(state)
  if twins.is_empty() { return [] }
  affected = state.published_with(Material { kind: :glaze, name: @glaze })
  if twins != @twins { return affected }
  affected.filter(key => {
    @cleared.get(key) != state.published.read(key, listing => listing.report.tolerance)
  })
}

// Clears those versions, up to the first that would have a clash. Call it in a read.
pub fn Correction.checked(self, state: State) -> Correction {
  twins = @twins_in(state)
  var cleared = if twins == @twins { copy @cleared } else { Map() }
  for key in @unchecked_in(state) {
    design = state.versions.get(key)?.design else panic("a listing is of a version")
    tolerance = state.published.get(key)?.report.tolerance else panic("it's published")
    if would_clash(state, design, tolerance, @glaze, twins) {
      return Correction { ..self, clashes_in: key }
    }

    cleared[key] = tolerance
  }

  Correction { glaze: @glaze, color: @color, twins, cleared }
}

fn would_clash(
  state: State,
  design: Design,
  tolerance: Tolerance,
  glaze: Text,
  twins: Set<Text>,
) -> Bool {
  pairs = pairs_at_risk(design, glaze, twins)
  if pairs.is_empty() { return false }
  laid = design.layout(state.stock(design), tolerance)
  contacts = touching.contacts(laid, pairs) catch layout.TooManyTiles(_) { fail too_many_tiles() }
  not contacts.is_empty()
}

// Returns the marked pairs of groups to which some scheme gives the glaze and one of its twins.
fn pairs_at_risk(design: Design, glaze: Text, twins: Set<Text>) -> List<(Name, Name)> {
  design.contrast.filter(((first, second)) => design.schemes.any(scheme => {
    (one, other) = (scheme.glazes[first], scheme.glazes[second])
    (one == glaze and twins.has(other)) or (other == glaze and twins.has(one))
  }))
}
