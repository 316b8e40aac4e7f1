// The requests that the scenes of several subjects make.
import json
import tasks
import server/scenarios { anonymous, as_user, Reply, TestClient }
import /src/blueprints { Blueprint, example_shapes, Shape }
import /src/samples { Paint }

pub const versions = "/patterns/star/versions"
pub const first_version = "/patterns/star/versions/1"
pub const approve = "/patterns/star/versions/1/approve"

fn enter(path: Str, name: Str) -> TestClient {
  as_user(name).with_login(anonymous().post(path, "name={name}&password={name}+password", :form))
}

pub fn sign_up(name: Str) -> TestClient { enter("/join", name) }

pub fn log_in_master() -> TestClient { enter("/login", "maalem") }

pub fn hire(master: TestClient, name: Str) -> TestClient {
  designer = sign_up(name)
  expect master.put("/members/{name}/role", `{"role":"designer"}`).status() == 204
  designer
}

pub fn add_glaze(master: TestClient, name: Str, color: Str) {
  glaze = json.object().put("name", name).put("color", color).finish()
  expect master.post("/glazes", glaze).status() == 201
}

pub fn add_shape(client: TestClient, shape: Shape) {
  expect client.post("/shapes", shape.text()).status() == 201
}

// Stocks an empty workshop, for the example unless it's told otherwise, and returns the master.
pub fn open_workshop(
  paints: [Paint] = samples.glazes,
  shapes: [Shape] = example_shapes,
) -> TestClient {
  master = log_in_master()
  for paint in paints { add_glaze(master, paint.name, paint.color) }
  for shape in shapes { add_shape(master, shape) }
  master
}

pub fn save(client: TestClient, design: Blueprint) -> Reply { client.post(versions, design.text()) }

pub fn publish_first(master: TestClient, design: Blueprint) {
  expect save(master, design).int_at("report.faults.size") == 0
  expect master.post(approve, "").status() == 200
}

pub fn set_tolerance(master: TestClient, mm: Str) {
  expect master.put("/tolerance", "\{\"mm\":{mm}}").status() == 200
}

// Publishes the example just as its file has it, and returns the master and a designer.
pub fn publish_example() -> (TestClient, TestClient) {
  master = open_workshop()
  amina = hire(master, "amina")
  expect amina.post(versions, samples.star_and_cross).status() == 201
  expect master.post(approve, "").text_at("status") == "published"
  (master, amina)
}

pub fn catalog_size(client: TestClient) -> Int { client.get("/catalog").int_at("items.size") }

// Returns a line for each of a version's cutting lists, with its whole and border pieces.
pub fn totals(client: TestClient, path: Str) -> List<Text> {
  reply = client.get(path)
  List.filled_by(reply.int_at("counts.size"), index => {
    at = "counts.{index}"
    "{reply.text_at("{at}.size")} {reply.text_at("{at}.scheme")}: "
      + "{reply.int_at("{at}.whole")} + {reply.int_at("{at}.border")}"
  })
}

// Saves a design that has no faults, and returns its path.
pub fn save_sound(client: TestClient, design: Blueprint) -> Text {
  saved = save(client, design)
  expect saved.json_at("report.faults") == "[]"
  "{versions}/{saved.int_at("number")}"
}

// Retires a glaze, and returns the glazes of each proposal for the one scheme that had it.
pub fn proposals_without(master: TestClient, glaze: Str) -> List<Text> {
  offer = master.get(master.post("/glazes/{glaze}/retire", "").text_at("withdrawn.0.substitutions"))
  expect offer.int_at("schemes.size") == 1 and offer.json_at("schemes.0.complete") == "true"
  List.filled_by(offer.int_at("schemes.0.proposals.size"), index => {
    offer.json_at("schemes.0.proposals.{index}.glazes")
  })
}

pub fn correct(client: TestClient, glaze: Str, color: Str) -> Reply {
  client.put("/glazes/{glaze}/color", json.object().put("color", color).finish())
}

// Returns the replies to reads that have to succeed.
pub fn bodies(client: TestClient, paths: [Text]) -> List<Text> {
  paths.map(path => {
    reply = client.get(path)
    expect reply.status() == 200
    reply.body
  })
}

// Runs the two at once, in every order of the server's tasks, and returns what each gave.
pub fn cross<T>(first: fn() -> T, second: fn() -> T) -> List<T> {
  simulate(only: [], () => tasks.map_index(2, index => if index == 0 { first() } else { second() }))
}
