// The routes that bring a version back in other colors, once one of its glazes is retired.
import error
import json { Json }
import server/http { Request, Response }
import server/verbs { Verbs }
import ./accounts { Designer }
import ./design { Design, Scheme, Schemes }
import ./materials { Material, Name }
import ./recolor { Coloring, Swatch }
import ./state { database, State, too_many_tiles }
import ./patterns
import ./touching
import ./layout

pub fn add_routes(edit router: http.Router<Text>) {
  router.with(patterns.heavy, group => {
    group.read("GET /patterns/:pattern/versions/:number/substitutions", show)
    group.write("POST /patterns/:pattern/versions/:number/recolor", save_recolored)
  })
}

// `proposals` is empty if no glazes in stock would work.
data Remedy { scheme: Text, proposals: List<Scheme> }

data Retired { kind: materials.Kind, name: Text }

// No color makes up for a retired shape, which takes a new design.
data Substitutions is Json { retired: List<Retired>, schemes: List<Remedy> }

// These are worked out when they're asked for, so they never name a glaze that has since gone.
fn show(_: Designer, request: Request, pattern: Name, number: Int) -> Substitutions {
  database.read(request, state => {
    design = error.found(state.versions.get((pattern, number))).design
    stock = state.stock(design)
    contacts = touching.contacts(
      design.layout(stock, state.tolerance),
      design.contrast,
    ) catch layout.TooManyTiles(_) {
      fail too_many_tiles()
    }

    palette = palette_of(state)
    var schemes = List<Remedy>()
    for scheme in design.schemes {
      current = stock.coloring(scheme)
      if current.all((_, swatch) => palette.has(swatch)) { continue }
      proposals = recolor.propose(current, contacts, palette).map(each => recolored(scheme, each))
      schemes.push(Remedy { scheme: scheme.name, proposals })
    }

    retired = Set.of(design.materials())
      .filter(material => state.is_retired(material))
      .map(material => Retired { kind: material.kind, name: material.name })
    Substitutions { retired, schemes }
  })
}

fn palette_of(state: State) -> List<Swatch> {
  state.glazes.all()
    .to_list()
    .filter(((name, _)) => not state.is_retired(Material { kind: :glaze, name }))
    .map(((name, glaze)) => Swatch { glaze: Name(name), color: glaze.color })
}

fn recolored(scheme: Scheme, coloring: Coloring) -> Scheme {
  var glazes = copy scheme.glazes
  for group, _ in scheme.glazes { glazes[group] = coloring[group].glaze }
  Scheme { name: scheme.name, glazes }
}

data NewSchemes is Json { schemes: Schemes }

// Saves the same pieces in these schemes as a new draft, which still needs the master's approval.
fn save_recolored(
  designer: Designer,
  request: Request,
  pattern: Name,
  number: Int,
  new: NewSchemes,
) -> Response {
  design = error.found(database.state().versions.get((pattern, number))).design
  recolored_design = error.check_field(
    "schemes",
    design.with_schemes(new.schemes),
    "must glaze just the groups that the design places",
  )
  patterns.add_version(designer, request, pattern, recolored_design)
}
