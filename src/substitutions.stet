// The routes that bring a version back in other colors, once one of its glazes is retired.
part proofs/substitutions

import error
import json { Json }
import server/http { Request, Response }
import server/verbs { Verbs }
import ./accounts { Designer }
import ./design { Contrasts, Design, Scheme, Schemes }
import ./fit { Survey }
import ./layout { Layout }
import ./lookahead { Budget }
import ./materials { Material, Name }
import ./recolor { Coloring, Swatch }
import ./state { database, State }
import ./patterns
import ./touching { Contact }
import ./laying

pub fn add_routes(edit router: http.Router<Text>) {
  router.with(laying.heavy, group => {
    group.read("GET /patterns/:pattern/versions/:number/substitutions", show)
    group.write("POST /patterns/:pattern/versions/:number/recolor", save_recolored)
  })
}

// A design's schemes share these equally, so a request's search takes a few seconds at most.
const max_steps = 300_000_000

// `complete` is false if the search ran out of steps. Otherwise, `proposals` is empty only if no
// glazes in stock would work.
data Remedy { scheme: Text, proposals: List<Scheme>, complete: Bool }

data Retired { kind: materials.Kind, name: Text }

// No color makes up for a retired shape, which takes a new design.
data Substitutions is Json { retired: List<Retired>, schemes: List<Remedy> }

// These are worked out when they're asked for, so they never name a glaze that has since gone.
fn show(_: Designer, request: Request, pattern: Name, number: Int) -> Substitutions {
  laying.read(request, state => {
    design = error.found(state.versions.get((pattern, number))).design
    schemes = remedies(state, design)
    retired = Set.of(design.materials())
      .filter(material => state.is_retired(material))
      .map(material => Retired { kind: material.kind, name: material.name })
    Substitutions { retired, schemes }
  })
}

spec fn is_in_stock(state: State, glaze: Text) -> Bool {
  state.glazes.row(glaze) is not none
    and not state.is_retired(Material { kind: :glaze, name: glaze })
}

spec fn are_far_apart(state: State, first: Text, second: Text) -> Bool {
  state.glazes.row(first) is some(one)
    and state.glazes.row(second) is some(other)
    and not recolor.are_close(one.color, other.color)
}

// The proposal gives each of the scheme's groups a glaze that's in stock, and never gives one color
// to touching pieces that are marked as contrasting. Nor does it give them close colors, unless
// both keep the scheme's glazes.
spec fn is_workable(
  state: State,
  laid: Layout,
  marked: Contrasts,
  scheme: Scheme,
  proposal: Scheme,
) -> Bool {
  proposal.name == scheme.name
    and (every group: Name { proposal.glazes.has(group) == scheme.glazes.has(group) })
    and (every _, glaze in proposal.glazes { is_in_stock(state, glaze) })
    and every first, first_glaze in proposal.glazes {
      every second, second_glaze in proposal.glazes {
        if touching.must_differ(laid, marked, first, second) {
          state.glazes.row(first_glaze)?.color != state.glazes.row(second_glaze)?.color
            and ((scheme.glazes.get(first) == first_glaze
                and scheme.glazes.get(second) == second_glaze)
              or are_far_apart(state, first_glaze, second_glaze))
        }
      }
    }
}

// Returns a remedy for each scheme that has a retired glaze.
fn remedies(state: State, design: Design) -> List<Remedy> {
  // Neighbors aren't found to touch across a gap or an overlap, so the pieces have to fit.
  claim if succeeds and not result.is_empty() {
    surveyed = Survey(design.layout(state.stock(design), state.tolerance))
    surveyed.has_no_thin_piece() and surveyed.has_no_gap() and surveyed.has_no_overlapping_pair()
  }

  claim if succeeds {
    pieces = design.layout(state.stock(design), state.tolerance)
    every remedy in result {
      any scheme in design.schemes {
        remedy.scheme == scheme.name and every proposal in remedy.proposals {
          is_workable(state, pieces, design.contrast, scheme, proposal)
        }
      }
    }
  }

  stock = state.stock(design)
  laid = design.layout(stock, state.tolerance)
  contacts = touching.contacts(laid, design.contrast)
  palette = palette_of(state)
  var found = List<Remedy>()
  for scheme in design.schemes {
    current = stock.coloring(scheme)
    if current.all((_, swatch) => palette.has(swatch)) { continue }
    var proposals = List<Scheme>(), budget = Budget { steps: max_steps / design.schemes.size }
    for coloring in recolor.propose(current, contacts, palette, edit budget) {
      invariant every each in proposals { is_workable(state, laid, design.contrast, scheme, each) }

      proposal = recolored(scheme, coloring)
      prove every group, glaze in proposal.glazes {
        coloring.get(group) is some(swatch) and swatch.glaze == glaze and palette.has(swatch)
      }

      proof stays_workable(
        state, laid, design.contrast, contacts, scheme, current, coloring, proposal,
      )
      proposals.push(proposal)
    }

    found.push(Remedy { scheme: scheme.name, proposals, complete: not budget.has_run_out() })
  }

  if not found.is_empty() and not Survey(laid).fits() {
    fail error.conflict("no colors would work, since the pieces don't fit", code: "has_faults")
  }

  found
}

fn palette_of(state: State) -> List<Swatch> {
  claim every swatch in result {
    is_in_stock(state, swatch.glaze) and state.glazes.row(swatch.glaze)?.color == swatch.color
  }

  state.glazes.all()
    .to_list()
    .filter(((name, _)) => not state.is_retired(Material { kind: :glaze, name }))
    .map(((name, glaze)) => Swatch { glaze: Name(name), color: glaze.color })
}

fn recolored(scheme: Scheme, coloring: Coloring) -> Scheme {
  claim result.name == scheme.name
  claim every group: Name { result.glazes.has(group) == scheme.glazes.has(group) }
  claim every group, glaze in result.glazes { coloring.get(group)?.glaze == glaze }

  var glazes = copy scheme.glazes
  for group, _ in scheme.glazes { glazes[group] = coloring[group].glaze }
  Scheme { name: scheme.name, glazes }
}

data NewSchemes is Json { schemes: Schemes }

// Saves the same pieces in these schemes as a new draft, which still needs the master's approval.
fn save_recolored(
  designer: Designer,
  request: Request,
  pattern: Name,
  number: Int,
  new: NewSchemes,
) -> Response {
  patterns.save_draft(designer, request, pattern, () => {
    design = error.found(database.state().versions.get((pattern, number))).design
    error.check_field(
      "schemes",
      design.with_schemes(new.schemes),
      "must glaze just the groups that the design places",
    )
  })
}
