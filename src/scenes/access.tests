// Who may use each route, and what a dealer can find out.
import server/access_test { Customer }
import server/request_search
import server/scenarios { anonymous, TestClient }
import server/two_worlds
import /src/blueprints { Blueprint, example_with, placed, scheme, Shape, sized, square, squares }
import /src/main { with_server }
import ./designs { gapped }
import ./steps {
  add_glaze, add_shape, catalog_size, correct, hire, log_in_master, publish_example, save, sign_up,
  versions,
}

// Everyone shares one workshop. This passes through each route, so that the tests that try every
// route can find a request that works for it.
fn set_up_team(name: Str) -> Customer {
  master = log_in_master()
  (designer, dealer) = (hire(master, name), sign_up("{name}-dealer"))
  for suffix in ["-old", ""] {
    (id, path) = ("{name}{suffix}", "/patterns/{name}{suffix}/versions")
    add_glaze(master, id, "#ffffff")
    shape = Shape { ..square(50), name: id }
    add_shape(designer, shape)
    design = Blueprint {
      ..squares(50, sized(100, 100)),
      title: id,
      placements: [placed(shape, "a")],
      schemes: [scheme([("a", id)])],
    }

    expect designer.post(path, design.text()).status() == 201
    expect master.post("{path}/1/approve", "").status() == 200
  }

  path = "/patterns/{name}-old/versions/1"
  schemes = `{"schemes":[{"name":"plain","glazes":{"a":"NAME"}}]}`.replace("NAME", name)
  expect master.post("{path}/withdraw", "").status() == 200
  expect correct(master, name, "#fffffe").status() == 200
  expect master.post("/glazes/{name}-old/retire", "").status() == 200
  expect designer.post("{path}/recolor", schemes).status() == 201
  expect designer.delete("/patterns/{name}-old/versions/2").status() == 204
  expect designer.post("{path}/recolor", schemes).status() == 201
  expect master.post("/shapes/{name}-old/retire", "").status() == 200
  expect master.put("/tolerance", `{"mm":0.4}`).status() == 200

  version = "/patterns/:pattern/versions/:number"
  var refused: List<(TestClient, Text)> = [
    (
      dealer,
      "/* except /catalog /tolerance /join /login /logout /healthz {version}/counts {version}/borders {version}/drawing",
    ),
    (dealer, "PUT /tolerance"),
  ]
  for route in [
    "POST /glazes/*",
    "POST /shapes/:name/retire",
    "PUT /*",
    "{version}/approve",
    "{version}/withdraw",
  ] {
    refused.push((designer, route))
  }

  Customer { people: [master, designer, dealer], refused }
}

test "logging out ends a token, and a master can't be demoted" with scenarios {
  with_server(() => {
    (master, _) = publish_example()
    dealer = sign_up("dealer")
    expect catalog_size(dealer) == 1
    expect dealer.post("/logout", "").status() == 204
    expect dealer.get("/catalog").status() == 401

    expect master.put("/members/amina/role", `{"role":"master"}`).status() == 204
    refusal = master.put("/members/amina/role", `{"role":"designer"}`)
    expect refusal.status() == 403 and refusal.text_at("error") == "outranked"
  })
}

test "a dealer can't tell that there's a draft, or a version that was withdrawn" with scenarios {
  set_time_limit(5m)
  two_worlds.run(with_server, worlds => {
    (master, amina) = publish_example()
    dealer = sign_up("dealer")
    _ = worlds.secretly(owner: amina, outsiders: [dealer, anonymous()], () => {
      _ = amina.post("/patterns/secret/versions", gapped().text())
      saved = save(amina, example_with("Star and cross", "Unveiled in spring"))
      for step in ["approve", "withdraw"] {
        expect master.post("{versions}/2/{step}", "").status() == 200
      }

      saved
    })

    schemes =
      `{"schemes":[{"name":"a","glazes":{"star":"white","across":"honey","upright":"green"}}]}`
    expect dealer.post("{versions}/2/recolor", schemes).status() == 403
    expect anonymous().post("{versions}/2/recolor", schemes).status() == 401

    worlds.also_get(["/catalog?limit=1"])
    for path in ["{versions}/2", "/patterns/secret/versions/1"] {
      worlds.also_get([path, "{path}/counts", "{path}/counts?size=door", "{path}/drawing"])
      worlds.also_get(["{path}/borders", "{path}/borders?size=door"])
    }
  })
}

test "each route refuses the roles that may not use it" with scenarios {
  set_time_limit(5m)
  access_test.run(with_server, set_up_team, [:shared("/*")])
}

// This sends thousands of generated requests, and fails if one breaks a rule in state.stet, causes
// a panic or gets a 500.
test "no sequence of requests breaks a rule" (seed: request_search.Seed) with scenarios {
  request_search.run(with_server, seed, set_up_team)
}
