// The routes for the workshop's materials.
import error
import json { Json }
import server/http { Created, Reply, Request, Response, SignedIn }
import server/verbs { Verbs }
import ./accounts { Designer, Master }
import ./materials { Color, Glaze, Name, Outline, Shape }
import ./paging { Page, Wanted }
import ./state { database }

pub fn add_routes(edit router: http.Router<Text>) {
  router.read("GET /glazes", list_glazes)
  router.write("POST /glazes", add_glaze)
  router.read("GET /shapes", list_shapes)
  router.write("POST /shapes", add_shape)
}

data NewGlaze is Json { name: Name, color: Color }
data GlazeView is Json { name: Text, color: Color }

fn list_glazes(_: Designer, request: Request, wanted: Wanted) -> Page<GlazeView> {
  database.read(request, state => {
    Page.of(state.glazes.all()
      .page(wanted.from, wanted.limit, (name, glaze) => { GlazeView { name, color: glaze.color } }))
  })
}

fn add_glaze(master: Master, request: Request, new: NewGlaze) -> Response {
  database.write(request, master, (state, _) => {
    if state.glazes.has(new.name) { fail name_taken() }
    state.glazes.insert(new.name, Glaze { color: new.color })
    Created(new).respond()
  })
}

data NewShape is Json { name: Name, outline: Outline }
data ShapeView is Json { name: Text, outline: Outline }

fn list_shapes(_: Designer, request: Request, wanted: Wanted) -> Page<ShapeView> {
  database.read(request, state => {
    Page.of(state.shapes.all().page(wanted.from, wanted.limit, (name, shape) => {
      ShapeView { name, outline: shape.outline }
    }))
  })
}

fn add_shape(designer: Designer, request: Request, new: NewShape) -> Response {
  database.write(request, designer.caller, (state, _) => {
    if state.shapes.has(new.name) { fail name_taken() }
    state.shapes.insert(new.name, Shape { outline: new.outline })
    Created(new).respond()
  })
}

fn name_taken() -> error.Error { error.conflict("that name is taken", code: "name_taken") }
