// The routes for the workshop's materials.
import error
import json { Json }
import server/http { Created, Reply, Request, Response, SignedIn }
import server/saved_state { Tx }
import server/verbs { Verbs }
import ./accounts { Designer, Master }
import ./corrections { Correction }
import ./materials { Color, Glaze, Material, Name, Outline, Shape }
import ./paging { Page, Wanted }
import ./retries
import ./state { database, State }
import ./summaries { Withdrawn }
import ./laying
import ./refusals

pub fn add_routes(edit router: http.Router<Text>) {
  router.read("GET /glazes", list_glazes)
  router.write("POST /glazes", add_glaze)
  router.write("POST /glazes/:name/retire", retire_glaze)
  router.read("GET /shapes", list_shapes)
  router.write("POST /shapes", add_shape)
  router.write("POST /shapes/:name/retire", retire_shape)

  // This may lay out the whole catalog. A limit of a day counts as none, and a route that has none
  // gets only 10 s of CPU time.
  router.with(http.Options { time_limit: 12h, memory: laying.heavy.memory }, slow => {
    slow.write("PUT /glazes/:name/color", correct_glaze)
  })
}

data NewGlaze is Json { name: Name, color: Color }
data GlazeView is Json { name: Text, color: Color, retired: Bool }

fn GlazeView.new(state: State, name: Text, color: Color) -> GlazeView {
  GlazeView { name, color, retired: state.is_retired(Material { kind: :glaze, name }) }
}

fn list_glazes(_: Designer, request: Request, wanted: Wanted) -> Page<GlazeView> {
  database.read(request, state => {
    Page.of(state.glazes.all()
      .page(wanted.from, wanted.limit, (name, glaze) => { GlazeView(state, name, glaze.color) }))
  })
}

fn add_glaze(master: Master, request: Request, new: NewGlaze) -> Response {
  database.write(request, master, (state, _) => {
    if state.glazes.has(new.name) { fail name_taken() }
    state.add_glaze(new.name, new.color)
    Created(new).respond()
  })
}

data NewColor is Json { color: Color }

// The version that stands in the way of a correction.
data Obstacle is Json { pattern: Text, number: Int }

// A later round only checks what changed during the one before.
fn checked(request: Request, name: Name, color: Color) -> Correction {
  var correction = Correction(name, color)
  while correction.clashes_in is none
      and not database.read(request, state => correction.unchecked_in(state).is_empty()) {
    correction = laying.read(request, state => correction.checked(state))
  }

  correction
}

fn correct_glaze(master: Master, request: Request, name: Name, new: NewColor) -> Response {
  retries.write_after(
    request,
    master,
    () => checked(request, name, new.color),
    (state, tx, correction) => correct_if_cleared(edit state, edit tx, correction),
  )
}

fn correct_if_cleared(edit state: State, edit tx: Tx, correction: Correction) -> Response {
  if not state.glazes.has(correction.glaze) { fail error.not_found() }
  if correction.clashes_in is some((pattern, number)) {
    message = "touching pieces of a published version would no longer contrast"
    return refusals.conflict_with("would_clash", message, Obstacle { pattern, number })
  }

  if not correction.unchecked_in(state).is_empty() { fail refusals.changed_meanwhile() }

  tx.allow_when_full()
  state.correct_glaze(correction)
  http.json_of(200, GlazeView(state, correction.glaze, correction.color))
}

data NewShape is Json { name: Name, outline: Outline }
data ShapeView is Json { name: Text, outline: Outline, retired: Bool }

fn list_shapes(_: Designer, request: Request, wanted: Wanted) -> Page<ShapeView> {
  database.read(request, state => {
    Page.of(state.shapes.all().page(wanted.from, wanted.limit, (name, shape) => {
      ShapeView {
        name,
        outline: shape.outline,
        retired: state.is_retired(Material { kind: :shape, name }),
      }
    }))
  })
}

fn add_shape(designer: Designer, request: Request, new: NewShape) -> Response {
  database.write(request, designer.caller, (state, _) => {
    if state.shapes.has(new.name) { fail name_taken() }
    state.shapes.insert(new.name, Shape { outline: new.outline })
    Created(new).respond()
  })
}

fn name_taken() -> error.Error { error.conflict("that name is taken", code: "name_taken") }

data Retirement is Json { withdrawn: List<Withdrawn> }

fn retire_glaze(master: Master, request: Request, name: Name) -> Response {
  retire(master, request, Material { kind: :glaze, name })
}

fn retire_shape(master: Master, request: Request, name: Name) -> Response {
  retire(master, request, Material { kind: :shape, name })
}

fn retire(master: Master, request: Request, material: Material) -> Response {
  database.write(request, master, (state, tx) => {
    exists = match material.kind {
      :glaze => state.glazes.has(material.name)
      :shape => state.shapes.has(material.name)
    }

    if not exists { fail error.not_found() }

    tx.allow_when_full()
    withdrawn = state.retire(material, tx.now).map(((pattern, number)) => {
      Withdrawn {
        pattern,
        number,
        substitutions: "/patterns/{pattern}/versions/{number}/substitutions",
      }
    })

    http.json_of(200, Retirement { withdrawn })
  })
}
