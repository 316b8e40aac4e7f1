// Adding glazes and shapes, and retiring them.
import server/scenarios { kill, start }
import /src/blueprints { example, example_with, Shape, square }
import /src/main { with_server }
import ./steps {
  add_glaze, add_shape, approve, catalog_size, cross, first_version, hire, log_in_master,
  open_workshop, publish_example, save, sign_up, versions,
}

test "only the master adds a glaze, and its name stays taken after a crash" with scenarios {
  with_server(() => {
    master = log_in_master()
    blue = `{"name":"fez-blue","color":"#1f4e9c"}`
    expect sign_up("dealer").post("/glazes", blue).status() == 403
    expect master.post("/glazes", `{"name":"fez-blue","color":"blue"}`).status() == 400
    expect master.post("/glazes", blue).status() == 201

    kill()
    start([])
    expect master.post("/glazes", blue).text_at("error") == "name_taken"
  })
}

test "a designer adds shapes for as long as they have the role" with scenarios {
  with_server(() => {
    master = log_in_master()
    (amina, tile) = (hire(master, "amina"), square(50).text())
    bow_tie = Shape { name: "bow-tie", outline: [(0, 0), (50, 50), (50, 0), (0, 50)] }
    expect amina.post("/shapes", bow_tie.text()).text_at("field") == "outline"
    expect amina.post("/shapes", tile).status() == 201
    expect amina.post("/shapes", tile).text_at("error") == "name_taken"
    expect amina.get("/shapes").text_at("items.0.name") == "square-50"
    expect amina.put("/members/amina/role", `{"role":"master"}`).status() == 403

    expect master.put("/members/amina/role", `{"role":"dealer"}`).status() == 204
    expect amina.post("/shapes", tile).status() == 403
  })
}

test "a list comes in pages" with scenarios {
  with_server(() => {
    master = log_in_master()
    for name in ["a", "b", "c"] { add_glaze(master, name, "#000000") }

    first = master.get("/glazes?limit=2")
    last = master.get("/glazes?limit=2&from={first.text_at("next")}")
    expect first.int_at("items.size") == 2
    expect last.text_at("items.0.name") == "c" and last.json_at("next") == "null"
  })
}

test "retiring withdraws just the versions that need the material, for good" with scenarios {
  with_server(() => {
    (master, amina) = publish_example()
    _ = save(amina, example_with("honey", "cobalt"))
    expect master.post("{versions}/2/approve", "").status() == 200
    expect master.post("/glazes/gold/retire", "").status() == 404

    // A shape may have the same name as a glaze.
    add_shape(amina, Shape { ..square(50), name: "honey" })
    expect master.post("/shapes/honey/retire", "").int_at("withdrawn.size") == 0

    retirement = master.post("/glazes/honey/retire", "")
    expect retirement.int_at("withdrawn.size") == 1 and retirement.int_at("withdrawn.0.number") == 1
    expect amina.get(first_version).text_at("withdrawal.reason") == "retired_glaze"
    expect amina.get("/glazes").json_at("items.2.retired") == "true"
    expect catalog_size(amina) == 1
    expect master.post(approve, "").text_at("error") == "retired_material"
    expect save(amina, example()).text_at("error") == "retired_material"

    expect master.post("/shapes/arm/retire", "").int_at("withdrawn.0.number") == 2
    expect catalog_size(amina) == 0
  })
}

test "a retired shape gets no substitutions, and its name stays taken" with scenarios {
  with_server(() => {
    (master, amina) = publish_example()
    expect master.post("/shapes/arm/retire", "").json_at("withdrawn")
      == `[{"pattern":"star","number":1,"substitutions":"/patterns/star/versions/1/substitutions"}]`
    again = master.post("/shapes/arm/retire", "")
    expect again.status() == 200 and again.json_at("withdrawn") == "[]"

    expect amina.get(first_version).text_at("withdrawal.reason") == "retired_shape"
    expect amina.get("{first_version}/substitutions").body
      == `{"retired":[{"kind":"shape","name":"arm"}],"schemes":[]}`
    refusal = amina.post("/shapes", Shape { ..square(50), name: "arm" }.text())
    expect refusal.status() == 409 and refusal.text_at("error") == "name_taken"
  })
}

test "an approval that races with a retirement never stays in the catalog" with scenarios {
  with_server(() => {
    master = open_workshop()
    amina = hire(master, "amina")
    _ = save(amina, example())
    replies = cross(() => master.post(approve, ""), () => master.post("/glazes/honey/retire", ""))

    expect replies[0].status() == if replies[1].int_at("withdrawn.size") == 1 { 200 } else { 409 }
    expect catalog_size(master) == 0
  })
}

test "whatever fails, a retirement and its withdrawals are saved together" with scenarios {
  with_server(() => {
    (master, _) = publish_example()
    reply = simulate(() => master.post("/glazes/honey/retire", ""))
    is_retired = master.get("/glazes").json_at("items.2.retired") == "true"
    expect catalog_size(master) == if is_retired { 0 } else { 1 }
    if reply.end is :status(200) { expect is_retired }
  })
}
