// These tests run the real server on a simulated network, disk and clock.
import json
import server/scenarios { Reply, TestClient, anonymous, as_user, kill, start }

fn with_server(scene: fn()) {
  scenarios.run(main, settings: ["MASTER_NAME=maalem", "MASTER_PASSWORD=maalem password"], scene)
}

fn enter(path: Str, name: Str) -> TestClient {
  as_user(name).with_login(anonymous().post(path, "name={name}&password={name}+password", :form))
}

fn sign_up(name: Str) -> TestClient { enter("/join", name) }

fn log_in_master() -> TestClient { enter("/login", "maalem") }

fn hire(master: TestClient, name: Str) -> TestClient {
  designer = sign_up(name)
  expect master.put("/members/{name}/role", `{"role":"designer"}`).status() == 204
  designer
}

test "only the master adds a glaze, and its name stays taken after a crash" with scenarios {
  with_server(() => {
    master = log_in_master()
    blue = `{"name":"fez-blue","color":"#1f4e9c"}`
    expect sign_up("dealer").post("/glazes", blue).status() == 403
    expect master.post("/glazes", `{"name":"fez-blue","color":"blue"}`).status() == 400
    expect master.post("/glazes", blue).status() == 201

    kill()
    start([])
    expect master.post("/glazes", blue).text_at("error") == "name_taken"
  })
}

const square = `{"name":"square","outline":[[0,0],[50,0],[50,50],[0,50]]}`

test "a designer adds shapes for as long as they have the role" with scenarios {
  with_server(() => {
    master = log_in_master()
    amina = hire(master, "amina")
    bow_tie = `{"name":"bow-tie","outline":[[0,0],[50,50],[50,0],[0,50]]}`
    expect amina.post("/shapes", bow_tie).text_at("field") == "outline"
    expect amina.post("/shapes", square).status() == 201
    expect amina.post("/shapes", square).text_at("error") == "name_taken"
    expect amina.get("/shapes").text_at("items.0.name") == "square"
    expect amina.put("/members/amina/role", `{"role":"master"}`).status() == 403

    expect master.put("/members/amina/role", `{"role":"dealer"}`).status() == 204
    expect amina.post("/shapes", square).status() == 403
  })
}

test "a list comes in pages" with scenarios {
  with_server(() => {
    master = log_in_master()
    for name in ["a", "b", "c"] {
      _ = master.post("/glazes", json.object().put("name", name).put("color", "#000000").finish())
    }

    first = master.get("/glazes?limit=2")
    last = master.get("/glazes?limit=2&from={first.text_at("next")}")
    expect first.int_at("items.size") == 2
    expect last.text_at("items.0.name") == "c" and last.json_at("next") == "null"
  })
}
