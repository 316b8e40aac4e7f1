// The routes that dealers browse. Designers can use them on any version.
import error
import json { Json }
import server/http { Request, Response, SignedIn }
import server/verbs { Verbs }
import ./cutting { Counts }
import ./design { PanelSize, Scheme, Schemes, Sizes }
import ./materials { Color, Name }
import ./paging { Page, Wanted }
import ./state { database, Role, State, too_many_tiles, Version, VersionKey }
import ./patterns
import ./drawing

pub fn add_routes(edit router: http.Router<Text>) {
  router.read("GET /catalog", list)
  router.read("GET /patterns/:pattern/versions/:number/counts", show_counts)
  router.with(patterns.heavy, group => {
    group.read("GET /patterns/:pattern/versions/:number/drawing", show_drawing)
  })
}

// To a dealer, a version that isn't published doesn't exist.
fn visible_version(state: State, role: Int, key: VersionKey) -> Version {
  claim if succeeds and role < Int(Role.designer) { state.published.row(key) is not none }

  if role < Int(Role.designer) and not state.published.has(key) { fail error.not_found() }
  error.found(state.versions.get(key))
}

data Entry is Json {
  pattern: Text,
  number: Int,
  title: Text,
  approved_at: Moment,
  sizes: Sizes,
  schemes: Schemes,
  colors: Map<Text, Color>,  // of the schemes' glazes
}

fn list(_: SignedIn<Text>, request: Request, wanted: Wanted) -> Page<Entry> {
  database.read(request, state => {
    Page.of(state.published.all().page(wanted.from, wanted.limit, (key, listing) => {
      design = state.versions.get(key)?.design else panic("a listing is of a version")
      Entry {
        pattern: key.0,
        number: key.1,
        title: design.title,
        approved_at: listing.approved_at,
        sizes: design.sizes,
        schemes: design.schemes,
        colors: state.stock(design).colors,
      }
    }))
  })
}

data Choice is http.Query { size: Name?, scheme: Name? }

fn Choice.allows_size(self, size: PanelSize) -> Bool { @size is none or @size == size.name }

fn Choice.allows_scheme(self, scheme: Scheme) -> Bool { @scheme is none or @scheme == scheme.name }

fn not_offered() -> error.Error { error.not_found("that size or scheme isn't offered") }

data CutLine { shape: Text, glaze: Text, mirrored: Bool, whole: Int, border: Int }
data CutList { size: Text, scheme: Text, whole: Int, border: Int, pieces: List<CutLine> }
data CutLists is Json { counts: List<CutList> }

fn show_counts(
  caller: SignedIn<Text>,
  request: Request,
  pattern: Name,
  number: Int,
  choice: Choice,
) -> CutLists {
  database.read(request, state => {
    version = visible_version(state, caller.role, (pattern, number))
    report = state.latest_report((pattern, number), version)
    if report.counts.is_empty() {
      fail error.conflict("pieces that don't fit aren't counted", code: "has_faults")
    }

    var counts = List<CutList>()
    for index, size in version.design.sizes {
      for scheme in version.design.schemes {
        if choice.allows_size(size) and choice.allows_scheme(scheme) {
          counts.push(cut_list(size, scheme, report.counts[index]))
        }
      }
    }

    if counts.is_empty() { fail not_offered() }
    CutLists { counts }
  })
}

fn cut_list(size: PanelSize, scheme: Scheme, counts: Counts) -> CutList {
  var pieces = cutting.by_glaze(counts, scheme.glazes).map(((shape, glaze, mirrored), count) => {
    CutLine { shape, glaze, mirrored, whole: count.whole, border: count.border }
  })

  pieces.sort_by(line => (line.shape[..], line.glaze[..], line.mirrored))
  CutList {
    size: size.name,
    scheme: scheme.name,
    whole: pieces.sum(line => line.whole),
    border: pieces.sum(line => line.border),
    pieces,
  }
}

// Draws the first size and scheme, unless others are chosen.
fn show_drawing(
  caller: SignedIn<Text>,
  request: Request,
  pattern: Name,
  number: Int,
  choice: Choice,
) -> Response {
  picture = database.read(request, state => {
    version = visible_version(state, caller.role, (pattern, number))
    design = version.design
    size = design.sizes.first_where(size => choice.allows_size(size)) else fail not_offered()
    scheme =
      design.schemes.first_where(scheme => choice.allows_scheme(scheme)) else fail not_offered()
    stock = state.stock(design)
    laid = design.layout(stock, state.latest_report((pattern, number), version).tolerance)
    drawing.draw(design.title, laid, stock.coloring(scheme), size.area()) catch _ {
      fail too_many_tiles()
    }
  })

  http.bytes(200, "image/svg+xml", picture.into_bytes())
}
