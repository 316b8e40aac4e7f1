// The routes for the workshop's materials.
import error
import json { Json }
import server/http { Created, Reply, Request, Response }
import server/verbs { Verbs }
import ./accounts { Master }
import ./materials { Color, Glaze, Name }
import ./state { database }

pub fn add_routes(edit router: http.Router<Text>) { router.write("POST /glazes", add_glaze) }

data NewGlaze is Json { name: Name, color: Color }

fn add_glaze(master: Master, request: Request, new: NewGlaze) -> Response {
  database.write(request, master, (state, _) => {
    if state.glazes.has(new.name) { fail name_taken() }
    state.glazes.insert(new.name, Glaze { color: new.color })
    Created(new).respond()
  })
}

fn name_taken() -> error.Error { error.conflict("that name is taken", code: "name_taken") }
