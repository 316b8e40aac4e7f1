// The routes that dealers browse. Designers can use them on any version.
import error
import json { Json }
import server/http { Request, Response, SignedIn }
import server/verbs { Verbs }
import ./borders { Border }
import ./cutting { Counts }
import ./design { Design, PanelSize, Scheme, Schemes, Sizes }
import ./inspection { Report }
import ./materials { Color, Name }
import ./paging { Page, Wanted }
import ./state { database, Role, State, Version, VersionKey }
import ./drawing
import ./laying

pub fn add_routes(edit router: http.Router<Text>) {
  router.read("GET /catalog", list)
  router.with(laying.heavy, group => {
    group.read("GET /patterns/:pattern/versions/:number/counts", show_counts)
    group.read("GET /patterns/:pattern/versions/:number/borders", show_borders)
    group.read("GET /patterns/:pattern/versions/:number/drawing", show_drawing)
  })
}

// To a dealer, a version that isn't published doesn't exist.
fn visible_version(state: State, role: Int, key: VersionKey) -> Version {
  claim if succeeds and role < Int(Role.designer) { state.published.row(key) is not none }

  if role < Int(Role.designer) and not state.published.has(key) { fail error.not_found() }
  error.found(state.versions.get(key))
}

data Entry is Json {
  pattern: Text,
  number: Int,
  title: Text,
  approved_at: Moment,
  sizes: Sizes,
  schemes: Schemes,
  colors: Map<Text, Color>,  // of the schemes' glazes
}

fn list(_: SignedIn<Text>, request: Request, wanted: Wanted) -> Page<Entry> {
  database.read(request, state => {
    Page.of(state.published.all().page(wanted.from, wanted.limit, (key, listing) => {
      design = state.versions.get(key)?.design else panic("a listing is of a version")
      Entry {
        pattern: key.0,
        number: key.1,
        title: design.title,
        approved_at: listing.approved_at,
        sizes: design.sizes,
        schemes: design.schemes,
        colors: state.stock(design).colors,
      }
    }))
  })
}

data Choice is http.Query { size: Name?, scheme: Name? }

fn Choice.allows_size(self, size: PanelSize) -> Bool { @size is none or @size == size.name }

fn Choice.allows_scheme(self, scheme: Scheme) -> Bool { @scheme is none or @scheme == scheme.name }

// Returns the position of the chosen size, and the chosen scheme, or else the first of each.
fn Choice.first_in(self, design: Design) -> (Int, Scheme) {
  size = design.sizes.find_where(size => @allows_size(size)) else fail not_offered()
  scheme = design.schemes.first_where(scheme => @allows_scheme(scheme)) else fail not_offered()
  (size, scheme)
}

fn not_offered() -> error.Error { error.not_found("that size or scheme isn't offered") }

data CutLine { shape: Text, glaze: Text, mirrored: Bool, whole: Int, border: Int }
data CutList { size: Text, scheme: Text, whole: Int, border: Int, pieces: List<CutLine> }
data CutLists is Json { counts: List<CutList> }

fn show_counts(
  caller: SignedIn<Text>,
  request: Request,
  pattern: Name,
  number: Int,
  choice: Choice,
) -> CutLists {
  database.read(request, state => counts_for(state, caller.role, (pattern, number), choice))
}

fn counts_for(state: State, role: Int, key: VersionKey, choice: Choice) -> CutLists {
  // A published version's counts are those of its listing, which has its latest inspection.
  claim if succeeds and state.published.row(key) is some(listing) {
    state.versions.row(key) is some(version)
      and result.counts == cut_lists(version.design, listing.report, choice)
  }

  // Any other's are from an inspection at the workshop's tolerance.
  claim if succeeds
      and state.published.row(key) is none
      and state.versions.row(key) is some(version)
      and state.inspect(version.design, state.tolerance) returns made {
    result.counts == cut_lists(version.design, made, choice)
  }

  version = visible_version(state, role, key)
  report = counted_report(state, key, version)
  counts = cut_lists(version.design, report, choice)
  if counts.is_empty() { fail not_offered() }
  CutLists { counts }
}

fn counted_report(state: State, key: VersionKey, version: Version) -> Report {
  report = state.current_report(key, version)
  if report.counts.is_empty() {
    fail error.conflict("pieces that don't fit aren't counted", code: "has_faults")
  }

  report
}

fn cut_lists(design: Design, report: Report, choice: Choice) -> List<CutList> {
  require report.counts.size == design.sizes.size

  // Each chosen size and scheme has a list, made from that size's counts, and there's no other.
  claim every each: CutList {
    result.has(each) == any index, size in design.sizes {
      any scheme in design.schemes {
        (choice.size is none or choice.size == size.name)
          and (choice.scheme is none or choice.scheme == scheme.name)
          and each == cut_list(size, scheme, report.counts[index])
      }
    }
  }

  var lists = List<CutList>()
  for index, size in design.sizes {
    for scheme in design.schemes {
      if choice.allows_size(size) and choice.allows_scheme(scheme) {
        lists.push(cut_list(size, scheme, report.counts[index]))
      }
    }
  }

  lists
}

fn cut_list(size: PanelSize, scheme: Scheme, counts: Counts) -> CutList {
  claim result.size == size.name and result.scheme == scheme.name
  claim result.whole == counts.values().sum(each => each.whole)
  claim result.border == counts.values().sum(each => each.border)
  claim every line in result.pieces {
    cutting.by_glaze(counts, scheme.glazes).get((line.shape, line.glaze, line.mirrored))
        is some(count)
      and line.whole == count.whole
      and line.border == count.border
  }

  var pieces = cutting.by_glaze(counts, scheme.glazes).map(((shape, glaze, mirrored), count) => {
    CutLine { shape, glaze, mirrored, whole: count.whole, border: count.border }
  })

  pieces.sort_by(line => (line.shape[..], line.glaze[..], line.mirrored))
  CutList {
    size: size.name,
    scheme: scheme.name,
    whole: pieces.sum(line => line.whole),
    border: pieces.sum(line => line.border),
    pieces,
  }
}

fn show_borders(
  caller: SignedIn<Text>,
  request: Request,
  pattern: Name,
  number: Int,
  choice: Choice,
  wanted: Wanted,
) -> Page<Border> {
  laying.read(request, state => borders_for(state, caller.role, (pattern, number), choice, wanted))
}

fn borders_for(
  state: State,
  role: Int,
  key: VersionKey,
  choice: Choice,
  wanted: Wanted,
) -> Page<Border> {
  version = visible_version(state, role, key)
  (design, report) = (version.design, counted_report(state, key, version))
  (index, scheme) = choice.first_in(design)
  size = design.sizes[index]
  laid = design.layout(state.stock(design), report.tolerance)
  tiles = borders.tiles_of(laid, size, report.counts[index])

  page = borders.page("{key.0}.{key.1}.{size.name}", laid, tiles, wanted)
  Page { items: page.items.map(tile => Border(laid, tile, size, scheme)), next: page.next }
}

// Draws the first size and scheme, unless others are chosen.
fn show_drawing(
  caller: SignedIn<Text>,
  request: Request,
  pattern: Name,
  number: Int,
  choice: Choice,
) -> Response {
  picture =
    laying.read(request, state => drawing_for(state, caller.role, (pattern, number), choice))
  http.bytes(200, "image/svg+xml", picture.into_bytes())
}

fn drawing_for(state: State, role: Int, key: VersionKey, choice: Choice) -> Text {
  version = visible_version(state, role, key)
  design = version.design
  (index, scheme) = choice.first_in(design)
  size = design.sizes[index]
  stock = state.stock(design)
  laid = design.layout(stock, state.current_report(key, version).tolerance)
  drawing.draw(design.title, laid, stock.coloring(scheme), size.area(), size.shaped_edges())
}

// Whatever is saved under a version that isn't published, a dealer who asks for any counts gets the
// same answer, or the same refusal. Only the proof uses this.
pub fn counts_hide_drafts(
  edit state: State,
  asked: VersionKey,
  size: Name?,
  scheme: Name?,
  hidden: VersionKey,
  draft: Version,
) -> ProofOnly<Bool> fails nothing {
  claim result

  if state.published.has(hidden) { return proof_only(true) }
  before = outcome(() => counts_for(state, Int(Role.dealer), asked, Choice { size, scheme }))
  state.versions.put(hidden, draft)
  after = outcome(() => counts_for(state, Int(Role.dealer), asked, Choice { size, scheme }))
  proof_only(identical(before, after))
}

// The same goes for drawings.
pub fn drawings_hide_drafts(
  edit state: State,
  asked: VersionKey,
  size: Name?,
  scheme: Name?,
  hidden: VersionKey,
  draft: Version,
) -> ProofOnly<Bool> fails nothing {
  claim result

  if state.published.has(hidden) { return proof_only(true) }
  before = outcome(() => drawing_for(state, Int(Role.dealer), asked, Choice { size, scheme }))
  state.versions.put(hidden, draft)
  after = outcome(() => drawing_for(state, Int(Role.dealer), asked, Choice { size, scheme }))
  proof_only(identical(before, after))
}

// And for border lists.
pub fn borders_hide_drafts(
  edit state: State,
  asked: VersionKey,
  size: Name?,
  scheme: Name?,
  wanted: Wanted,
  hidden: VersionKey,
  draft: Version,
) -> ProofOnly<Bool> fails nothing {
  claim result

  if state.published.has(hidden) { return proof_only(true) }
  choice = Choice { size, scheme }
  before = outcome(() => borders_for(state, Int(Role.dealer), asked, choice, wanted))
  state.versions.put(hidden, draft)
  after = outcome(() => borders_for(state, Int(Role.dealer), asked, choice, wanted))
  proof_only(identical(before, after))
}

type Outcome<T, E> = replied(T) | refused(E)

fn outcome<T, E>(reply: fn() -> T fails E) -> Outcome<T, E> {
  :replied(reply() catch failure { return :refused(failure) })
}
