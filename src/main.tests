// These tests run the real server on a simulated network, disk and clock.
import json { Json }
import tasks
import server/access_test { Customer }
import server/request_search
import server/scenarios { Reply, TestClient, anonymous, as_user, kill, power_loss, start, wait }
import server/two_worlds
import ./samples { edited, star_and_cross }

pub fn with_server(scene: fn()) {
  scenarios.run(main, settings: ["MASTER_NAME=maalem", "MASTER_PASSWORD=maalem password"], scene)
}

fn enter(path: Str, name: Str) -> TestClient {
  as_user(name).with_login(anonymous().post(path, "name={name}&password={name}+password", :form))
}

fn sign_up(name: Str) -> TestClient { enter("/join", name) }

fn log_in_master() -> TestClient { enter("/login", "maalem") }

fn hire(master: TestClient, name: Str) -> TestClient {
  designer = sign_up(name)
  expect master.put("/members/{name}/role", `{"role":"designer"}`).status() == 204
  designer
}

fn add_glaze(master: TestClient, name: Str, color: Str) {
  glaze = json.object().put("name", name).put("color", color).finish()
  expect master.post("/glazes", glaze).status() == 201
}

const square = `{"name":"square","outline":[[0,0],[50,0],[50,50],[0,50]]}`

// Stocks the workshop for the example, and returns the master and a designer.
fn open_workshop() -> (TestClient, TestClient) {
  master = log_in_master()
  amina = hire(master, "amina")
  for paint in samples.glazes { add_glaze(master, paint.name, paint.color) }
  for shape in samples.shapes { expect amina.post("/shapes", shape).status() == 201 }
  (master, amina)
}

const versions = "/patterns/star/versions"
const first_version = "/patterns/star/versions/1"

// The example, with 2 mm between its columns.
fn gapped() -> Text { edited(`"width": 100,`, `"width": 102,`) }

const approve = "/patterns/star/versions/1/approve"

// Publishes the example, and returns the master and a designer.
fn publish_example() -> (TestClient, TestClient) {
  (master, amina) = open_workshop()
  expect amina.post(versions, star_and_cross).status() == 201
  expect master.post(approve, "").text_at("status") == "published"
  (master, amina)
}

fn correct(client: TestClient, glaze: Str, color: Str) -> Reply {
  client.put("/glazes/{glaze}/color", json.object().put("color", color).finish())
}

test "a dealer can't tell that there's a draft, or a version that was withdrawn" with scenarios {
  set_time_limit(5m)
  two_worlds.run(with_server, worlds => {
    (master, amina) = publish_example()
    dealer = sign_up("dealer")
    _ = worlds.secretly(owner: amina, outsiders: [dealer, anonymous()], () => {
      _ = amina.post("/patterns/secret/versions", gapped())
      saved = amina.post(versions, edited("Star and cross", "Unveiled in spring"))
      for step in ["approve", "withdraw"] {
        expect master.post("{versions}/2/{step}", "").status() == 200
      }

      saved
    })

    schemes =
      `{"schemes":[{"name":"a","glazes":{"star":"white","across":"honey","upright":"green"}}]}`
    expect dealer.post("{versions}/2/recolor", schemes).status() == 403
    expect anonymous().post("{versions}/2/recolor", schemes).status() == 401

    worlds.also_get(["/catalog?limit=1"])
    for path in ["{versions}/2", "/patterns/secret/versions/1"] {
      worlds.also_get([path, "{path}/counts", "{path}/counts?size=door", "{path}/drawing"])
      worlds.also_get(["{path}/borders", "{path}/borders?size=door"])
    }
  })
}

// A plain square, which is quick to inspect.
fn squares(name: Str) -> Text {
  (
    `{"title":"NAME","repeat":{"width":50,"height":50},"placements":[{"shape":"NAME","group":"a"}],`
      + `"sizes":[{"name":"small","width":100,"height":100}],`
      + `"schemes":[{"name":"plain","glazes":{"a":"NAME"}}]}`
  ).replace("NAME", name)
}

// Everyone shares one workshop. This passes through each route, so that the next two tests can
// find a request that works for it.
fn set_up_team(name: Str) -> Customer {
  master = log_in_master()
  (designer, dealer) = (hire(master, name), sign_up("{name}-dealer"))
  for suffix in ["-old", ""] {
    (id, path) = ("{name}{suffix}", "/patterns/{name}{suffix}/versions")
    add_glaze(master, id, "#ffffff")
    expect designer.post("/shapes", square.replace("square", id)).status() == 201
    expect designer.post(path, squares(id)).status() == 201
    expect master.post("{path}/1/approve", "").status() == 200
  }

  path = "/patterns/{name}-old/versions/1"
  schemes = `{"schemes":[{"name":"plain","glazes":{"a":"NAME"}}]}`.replace("NAME", name)
  expect master.post("{path}/withdraw", "").status() == 200
  expect correct(master, name, "#fffffe").status() == 200
  expect master.post("/glazes/{name}-old/retire", "").status() == 200
  expect designer.post("{path}/recolor", schemes).status() == 201
  expect designer.delete("/patterns/{name}-old/versions/2").status() == 204
  expect designer.post("{path}/recolor", schemes).status() == 201
  expect master.post("/shapes/{name}-old/retire", "").status() == 200
  expect master.put("/tolerance", `{"mm":0.4}`).status() == 200

  version = "/patterns/:pattern/versions/:number"
  var refused: List<(TestClient, Text)> = [
    (
      dealer,
      "/* except /catalog /tolerance /join /login /logout /healthz {version}/counts {version}/borders {version}/drawing",
    ),
    (dealer, "PUT /tolerance"),
  ]
  for route in [
    "POST /glazes/*",
    "POST /shapes/:name/retire",
    "PUT /*",
    "{version}/approve",
    "{version}/withdraw",
  ] {
    refused.push((designer, route))
  }

  Customer { people: [master, designer, dealer], refused }
}

test "each route refuses the roles that may not use it" with scenarios {
  set_time_limit(5m)
  access_test.run(with_server, set_up_team, [:shared("/*")])
}

// This sends thousands of generated requests, and fails if one breaks a rule in state.stet, causes
// a panic or gets a 500.
test "no sequence of requests breaks a rule" (seed: request_search.Seed) with scenarios {
  request_search.run(with_server, seed, set_up_team)
}
