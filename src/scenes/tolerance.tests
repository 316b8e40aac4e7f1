// Changing the tolerance, which checks the catalog again if it's tighter.
import server/scenarios
import /src/blueprints { Blueprint, example, Repeat }
import /src/main { with_server }
import ./designs { bar, bars }
import ./steps {
  approve, catalog_size, cross, first_version, hire, open_workshop, publish_example, publish_first,
  save, totals, versions,
}

// The example, with joints that fit a tolerance of 0.5 mm, and not one of 0.1 mm.
fn loose() -> Blueprint {
  Blueprint { ..example(), repeat: Repeat { width: 100.25, height: 100 } }
}

test "a tighter tolerance withdraws just what no longer fits, and a looser one lets it back"
    with scenarios {
  with_server(() => {
    (master, amina) = publish_example()
    _ = save(amina, loose())
    expect master.post("{versions}/2/approve", "").status() == 200
    expect amina.put("/tolerance", `{"mm":0.1}`).status() == 403
    expect master.put("/tolerance", `{"mm":0}`).status() == 400

    expect master.put("/tolerance", `{"mm":0.1}`).json_at("withdrawn")
      == `[{"pattern":"star","number":2}]`
    expect amina.get("/tolerance").json_at("mm") == "0.100"
    expect amina.get(first_version).json_at("report.tolerance") == "0.100"
    expect catalog_size(amina) == 1
    expect master.post("{versions}/2/approve", "").text_at("report.faults.0.kind") == "gap"

    expect master.put("/tolerance", `{"mm":1}`).int_at("withdrawn.size") == 0
    expect master.post("{versions}/2/approve", "").status() == 200
  })
}

test "a version that a tighter tolerance withdrew shows its gaps, until it fits again"
    with scenarios {
  with_server(() => {
    master = open_workshop([:black, :white], [bar])
    publish_first(master, bars())

    expect master.put("/tolerance", `{"mm":0.3}`).status() == 200
    tight = master.get(first_version)
    expect tight.text_at("status") == "withdrawn"
    expect tight.json_at("report.tolerance") == "0.300"
    expect tight.text_at("report.faults.0.kind") == "gap"
    refusal = master.get("{first_version}/counts")
    expect refusal.status() == 409 and refusal.text_at("error") == "has_faults"

    expect master.put("/tolerance", `{"mm":0.6}`).status() == 200
    eased = master.get(first_version)
    expect eased.text_at("status") == "withdrawn"
    expect eased.json_at("report.tolerance") == "0.600" and eased.json_at("report.faults") == "[]"
    expect totals(master, "{first_version}/counts") == ["table plain: 48 + 0"]
  })
}

test "an approval that races with a tighter tolerance never leaves a gap published" with scenarios {
  with_server(() => {
    master = open_workshop()
    amina = hire(master, "amina")
    _ = save(amina, loose())
    statuses = cross(() => master.post(approve, ""), () => master.put("/tolerance", `{"mm":0.1}`))
      .map(reply => reply.status())

    expect statuses is [200, 200] | [409, 200] | [200, 409]
    expect catalog_size(master) == if statuses[1] == 200 { 0 } else { 1 }
  })
}

test "a withdrawal that races with a tighter tolerance is never undone" with scenarios {
  with_server(() => {
    (master, _) = publish_example()
    statuses = cross(
      () => master.post("{first_version}/withdraw", ""),
      () => master.put("/tolerance", `{"mm":0.1}`),
    ).map(reply => reply.status())

    expect statuses == [200, 200] and catalog_size(master) == 0
  })
}

test "whatever fails, a tighter tolerance and its withdrawals are saved together" with scenarios {
  with_server(() => {
    (master, amina) = publish_example()
    _ = save(amina, loose())
    expect master.post("{versions}/2/approve", "").status() == 200

    reply = simulate(() => master.put("/tolerance", `{"mm":0.1}`))
    is_tighter = master.get("/tolerance").json_at("mm") == "0.100"
    expect catalog_size(master) == if is_tighter { 1 } else { 2 }
    if reply.end is :status(200) { expect is_tighter }

    expect master.put("/tolerance", `{"mm":0.1}`).status() == 200
    expect catalog_size(master) == 1
    expect amina.get(first_version).json_at("report.tolerance") == "0.100"
  })
}
