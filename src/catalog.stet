// The routes that dealers browse. Designers can use them on any version.
part proofs/catalog

import error
import json { Json }
import server/http { Request, Response, SignedIn }
import server/verbs { Verbs }
import ./borders { Border }
import ./choices { Choice, not_offered }
import ./cutting_lists { CutList, cut_lists }
import ./design { Schemes, Sizes }
import ./inspection { Report }
import ./materials { Color, Name }
import ./paging { Page, Wanted }
import ./state { database, Role, State, Version, VersionKey }
import ./drawing
import ./laying

pub fn add_routes(edit router: http.Router<Text>) {
  router.read("GET /catalog", list)
  router.with(laying.heavy, group => {
    group.read("GET /patterns/:pattern/versions/:number/counts", show_counts)
    group.read("GET /patterns/:pattern/versions/:number/borders", show_borders)
    group.read("GET /patterns/:pattern/versions/:number/drawing", show_drawing)
  })
}

// To a dealer, a version that isn't published doesn't exist.
fn visible_version(state: State, role: Int, key: VersionKey) -> Version {
  claim if succeeds and role < Int(Role.designer) { state.published.row(key) is not none }

  if role < Int(Role.designer) and not state.published.has(key) { fail error.not_found() }
  error.found(state.versions.get(key))
}

data Entry is Json {
  pattern: Text,
  number: Int,
  title: Text,
  approved_at: Moment,
  sizes: Sizes,
  schemes: Schemes,
  colors: Map<Text, Color>,  // of the schemes' glazes
}

fn list(_: SignedIn<Text>, request: Request, wanted: Wanted) -> Page<Entry> {
  database.read(request, state => {
    Page.of(state.published.all().page(wanted.from, wanted.limit, (key, listing) => {
      design = state.versions.get(key)?.design else panic("a listing is of a version")
      Entry {
        pattern: key.0,
        number: key.1,
        title: design.title,
        approved_at: listing.approved_at,
        sizes: design.sizes,
        schemes: design.schemes,
        colors: state.stock(design).colors,
      }
    }))
  })
}

data CutLists is Json { counts: List<CutList> }

fn show_counts(
  caller: SignedIn<Text>,
  request: Request,
  pattern: Name,
  number: Int,
  choice: Choice,
) -> CutLists {
  database.read(request, state => counts_for(state, caller.role, (pattern, number), choice))
}

fn counts_for(state: State, role: Int, key: VersionKey, choice: Choice) -> CutLists {
  // A published version's counts are those of its listing, which has its latest inspection.
  claim if succeeds and state.published.row(key) is some(listing) {
    state.versions.row(key) is some(version)
      and result.counts == cut_lists(version.design, listing.report, choice)
  }

  // Any other's are from an inspection at the workshop's tolerance.
  claim if succeeds
      and state.published.row(key) is none
      and state.versions.row(key) is some(version)
      and state.inspect(version.design, state.tolerance) returns made {
    result.counts == cut_lists(version.design, made, choice)
  }

  version = visible_version(state, role, key)
  report = counted_report(state, key, version)
  counts = cut_lists(version.design, report, choice)
  if counts.is_empty() { fail not_offered() }
  CutLists { counts }
}

fn counted_report(state: State, key: VersionKey, version: Version) -> Report {
  report = state.current_report(key, version)
  if report.counts.is_empty() {
    fail error.conflict("pieces that don't fit aren't counted", code: "has_faults")
  }

  report
}

fn show_borders(
  caller: SignedIn<Text>,
  request: Request,
  pattern: Name,
  number: Int,
  choice: Choice,
  wanted: Wanted,
) -> Page<Border> {
  laying.read(request, state => borders_for(state, caller.role, (pattern, number), choice, wanted))
}

fn borders_for(
  state: State,
  role: Int,
  key: VersionKey,
  choice: Choice,
  wanted: Wanted,
) -> Page<Border> {
  version = visible_version(state, role, key)
  (design, report) = (version.design, counted_report(state, key, version))
  (index, scheme) = choice.first_in(design)
  size = design.sizes[index]
  laid = design.layout(state.stock(design), report.tolerance)
  tiles = borders.tiles_of(laid, size, report.counts[index])

  page = borders.page("{key.0}.{key.1}.{size.name}", laid, tiles, wanted)
  Page { items: page.items.map(tile => Border(laid, tile, size, scheme)), next: page.next }
}

// Draws the first size and scheme, unless others are chosen.
fn show_drawing(
  caller: SignedIn<Text>,
  request: Request,
  pattern: Name,
  number: Int,
  choice: Choice,
) -> Response {
  picture =
    laying.read(request, state => drawing_for(state, caller.role, (pattern, number), choice))
  http.bytes(200, "image/svg+xml", picture.into_bytes())
}

fn drawing_for(state: State, role: Int, key: VersionKey, choice: Choice) -> Text {
  version = visible_version(state, role, key)
  design = version.design
  (index, scheme) = choice.first_in(design)
  size = design.sizes[index]
  stock = state.stock(design)
  laid = design.layout(stock, state.current_report(key, version).tolerance)
  drawing.draw(design.title, laid, stock.coloring(scheme), size.area(), size.shaped_edges())
}
