// These tests run the real server on a simulated network, disk and clock.
import server/scenarios { Reply, TestClient, anonymous, as_user, kill, start }

fn with_server(scene: fn()) {
  scenarios.run(main, settings: ["MASTER_NAME=maalem", "MASTER_PASSWORD=maalem password"], scene)
}

fn enter(path: Str, name: Str) -> TestClient {
  as_user(name).with_login(anonymous().post(path, "name={name}&password={name}+password", :form))
}

fn sign_up(name: Str) -> TestClient { enter("/join", name) }

fn log_in_master() -> TestClient { enter("/login", "maalem") }

test "only the master adds a glaze, and its name stays taken after a crash" with scenarios {
  with_server(() => {
    master = log_in_master()
    blue = `{"name":"fez-blue","color":"#1f4e9c"}`
    expect sign_up("dealer").post("/glazes", blue).status() == 403
    expect master.post("/glazes", `{"name":"fez-blue","color":"blue"}`).status() == 400
    expect master.post("/glazes", blue).status() == 201

    kill()
    start([])
    expect master.post("/glazes", blue).text_at("error") == "name_taken"
  })
}
