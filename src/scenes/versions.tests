// Saving versions, and deleting drafts.
import server/scenarios { kill, start }
import /src/blueprints { Blueprint, example, example_with, Repeat, Shape }
import /src/main { with_server }
import ./designs { bar, bars, gapped }
import ./steps {
  add_shape, approve, catalog_size, cross, first_version, hire, open_workshop, publish_first, save,
  set_tolerance, sign_up, versions,
}

test "each design is saved as the next version, with its faults" with scenarios {
  with_server(() => {
    amina = hire(open_workshop(), "amina")
    expect save(amina, gapped()).text_at("report.faults.0.kind") == "gap"
    second = save(amina, example())
    expect second.int_at("number") == 2 and second.int_at("report.faults.size") == 0
    expect amina.post("/patterns/other/versions", example().text()).int_at("number") == 1

    kill()
    start([])
    expect amina.get(first_version).json_at("design.repeat.width") == "102.000"
    expect amina.get(versions).int_at("items.size") == 2
    expect amina.get("/patterns").int_at("items.size") == 3
    expect amina.get("{versions}/3").status() == 404
  })
}

test "a design that can't be checked is refused" with scenarios {
  with_server(() => {
    amina = hire(open_workshop(), "amina")
    expect save(amina, example_with("khatam", "saft")).text_at("field") == "placements[0].shape"
    expect save(amina, example_with("honey", "gold")).text_at("field") == "schemes[1].glazes.star"

    add_shape(amina, Shape { name: "vast", outline: [(0, 0), (1_000, 0), (0, 1_000)] })
    heaped = Blueprint {
      ..example_with("khatam", "vast"),
      repeat: Repeat { width: 10, height: 10 },
    }

    expect save(amina, heaped).text_at("error") == "too_many_tiles"
    expect amina.get("/patterns").int_at("items.size") == 0
  })
}

test "versions that are sent at once get different numbers" with scenarios {
  with_server(() => {
    master = open_workshop()
    amina = hire(master, "amina")
    replies = cross(() => save(master, example()), () => save(amina, example()))
    expect replies.map(reply => reply.int_at("number")).sorted() == [1, 2]
  })
}

test "a draft is deleted by its designer or the master, and its number stays taken" with scenarios {
  with_server(() => {
    master = open_workshop([:black, :white], [bar])
    (amina, driss, dealer) = (hire(master, "amina"), hire(master, "driss"), sign_up("dealer"))
    publish_first(master, bars())
    expect master.delete(first_version).text_at("error") == "not_draft"
    for mm in ["0.3", "0.6"] { set_tolerance(master, mm) }
    for number in 2..=3 { expect save(amina, bars()).int_at("number") == number }

    statuses = [dealer, driss, amina, amina, driss, dealer].map(
      client => client.delete("{versions}/3").status()
    )
    expect statuses == [403, 403, 204, 404, 404, 403]
    expect master.delete("{versions}/2").status() == 204
    refusal = master.delete(first_version)
    expect refusal.status() == 409 and refusal.text_at("error") == "not_draft"
    expect driss.delete(first_version).status() == 403

    kill()
    start([])
    expect save(amina, bars()).int_at("number") == 4

    other = "/patterns/other/versions"
    expect amina.post(other, bars().text()).int_at("number") == 1
    expect amina.delete("{other}/1").status() == 204
    expect amina.get(other).status() == 404
    expect amina.post(other, bars().text()).int_at("number") == 2

    expect master.put("/members/amina/role", `{"role":"dealer"}`).status() == 204
    expect amina.delete("{other}/2").status() == 403
  })
}

test "a deleted draft is in no list, and can't be read, recolored or approved" with scenarios {
  with_server(() => {
    master = open_workshop([:black, :white], [bar])
    for _ in 0..2 { _ = save(master, bars()) }
    expect master.delete(first_version).status() == 204

    for list in [versions, "/patterns"] {
      page = master.get(list)
      expect page.int_at("items.size") == 1 and page.int_at("items.0.number") == 2
    }

    for part in ["", "/counts", "/borders", "/drawing", "/substitutions"] {
      expect master.get("{first_version}{part}").status() == 404
    }

    schemes = `{"schemes":[{"name":"plain","glazes":{"a":"white","b":"black"}}]}`
    expect master.post("{first_version}/recolor", schemes).status() == 404
    expect master.post(approve, "").status() == 404
    expect save(master, bars()).int_at("number") == 3
  })
}

test "if a deletion and an approval cross, just one succeeds" with scenarios {
  with_server(() => {
    master = open_workshop()
    amina = hire(master, "amina")
    _ = save(amina, example())

    // The designer goes on to save a design with gaps, which the approval mustn't be taken for.
    statuses = cross(
      () => master.post(approve, "").status(),
      () => {
        status = amina.delete(first_version).status()
        expect save(amina, gapped()).int_at("number") == 2
        status
      },
    )

    expect statuses is [200, 409] | [404, 204]
    expect master.get(first_version).status() == statuses[0]
    expect catalog_size(master) == if statuses[0] == 200 { 1 } else { 0 }
  })
}

test "whatever fails during a deletion, the draft's number stays taken" with scenarios {
  with_server(() => {
    master = open_workshop([:black, :white], [bar])
    _ = save(master, bars())
    reply = simulate(() => master.delete(first_version))
    if reply.end is :status(204) { expect master.get(first_version).status() == 404 }
    expect save(master, bars()).int_at("number") == 2
  })
}
