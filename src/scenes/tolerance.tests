// Changing the tolerance, which checks the catalog again if it's tighter.
import server/scenarios
import /src/blueprints {
  block, Blueprint, Copying, example, placed, Placement, Repeat, scheme, Shape, sized, squares,
  Steps,
}
import /src/main { with_server }
import ./designs { bar, bars }
import ./steps {
  approve, catalog_size, cross, first_version, hire, open_workshop, publish_example, publish_first,
  save, set_tolerance, totals, versions,
}

// The example, with joints that fit a tolerance of 0.5 mm, and not one of 0.1 mm.
fn loose() -> Blueprint {
  Blueprint { ..example(), repeat: Repeat { width: 100.25, height: 100 } }
}

test "a tighter tolerance withdraws just what no longer fits, and a looser one lets it back"
    with scenarios {
  with_server(() => {
    (master, amina) = publish_example()
    _ = save(amina, loose())
    expect master.post("{versions}/2/approve", "").status() == 200
    expect amina.put("/tolerance", `{"mm":0.1}`).status() == 403
    expect master.put("/tolerance", `{"mm":0}`).status() == 400

    expect master.put("/tolerance", `{"mm":0.1}`).json_at("withdrawn")
      == `[{"pattern":"star","number":2}]`
    expect amina.get("/tolerance").json_at("mm") == "0.100"
    expect amina.get(first_version).json_at("report.tolerance") == "0.100"
    expect catalog_size(amina) == 1
    expect master.post("{versions}/2/approve", "").text_at("report.faults.0.kind") == "gap"

    expect master.put("/tolerance", `{"mm":1}`).int_at("withdrawn.size") == 0
    expect master.post("{versions}/2/approve", "").status() == 200
  })
}

test "a version that a tighter tolerance withdrew shows its gaps, until it fits again"
    with scenarios {
  with_server(() => {
    master = open_workshop([:black, :white], [bar])
    publish_first(master, bars())

    expect master.put("/tolerance", `{"mm":0.3}`).status() == 200
    tight = master.get(first_version)
    expect tight.text_at("status") == "withdrawn"
    expect tight.json_at("report.tolerance") == "0.300"
    expect tight.text_at("report.faults.0.kind") == "gap"
    refusal = master.get("{first_version}/counts")
    expect refusal.status() == 409 and refusal.text_at("error") == "has_faults"

    expect master.put("/tolerance", `{"mm":0.6}`).status() == 200
    eased = master.get(first_version)
    expect eased.text_at("status") == "withdrawn"
    expect eased.json_at("report.tolerance") == "0.600" and eased.json_at("report.faults") == "[]"
    expect totals(master, "{first_version}/counts") == ["table plain: 48 + 0"]
  })
}

test "two finely divided groups only touch at a tighter tolerance" with scenarios {
  with_server(() => {
    strip = block(6, 20)
    master = open_workshop(shapes: [strip])
    set_tolerance(master, "4")

    // Each strip has 6 mm of the other group along each end, in two joints of 3 mm.
    publish_first(master, Blueprint {
      repeat: Repeat { width: 12, height: 40 },
      placements: [
        placed(strip, "a", at: (0, 0)),
        placed(strip, "a", at: (6, 0)),
        placed(strip, "b", at: (3, 20)),
        placed(strip, "b", at: (9, 20)),
      ],
      contrast: [("a", "b")],
      sizes: [sized(12, 40)],
      schemes: [scheme([("a", "white"), ("b", "white")])],
    })

    expect master.put("/tolerance", `{"mm":2}`).int_at("withdrawn.size") == 1
    version = master.get(first_version)
    expect version.text_at("withdrawal.reason") == "tighter_tolerance"
    expect version.int_at("report.faults.size") == 1
    expect version.text_at("report.faults.0.kind") == "clash"
  })
}

test "a version that's past a limit on tiles at a tighter tolerance is withdrawn" with scenarios {
  with_server(() => {
    needle = Shape { name: "needle", outline: [(0, 0), (1, 0), (101, 100), (100, 100)] }
    master = open_workshop(shapes: [needle])

    // These are one piece at 0.5 mm. At 0.01 mm they're 13, and over 5,000 tiles lie near each.
    copies: List<Copying> = [:step(Steps { offset: (0.02, 0), count: 13 })]
    publish_first(master, Blueprint {
      ..squares(10, sized(10, 10)),
      repeat: Repeat { width: 10, height: 10, shift: 9 },
      placements: [Placement { ..placed(needle, "a"), copies }],
    })

    expect master.put("/tolerance", `{"mm":0.01}`).int_at("withdrawn.size") == 1
    for refusal in [master.post(approve, ""), master.get("{first_version}/substitutions")] {
      expect refusal.status() == 422 and refusal.text_at("error") == "too_many_tiles"
    }
  })
}

test "an approval that races with a tighter tolerance never leaves a gap published" with scenarios {
  with_server(() => {
    master = open_workshop()
    amina = hire(master, "amina")
    _ = save(amina, loose())
    statuses = cross(() => master.post(approve, ""), () => master.put("/tolerance", `{"mm":0.1}`))
      .map(reply => reply.status())

    expect statuses is [200, 200] | [409, 200] | [200, 409]
    expect catalog_size(master) == if statuses[1] == 200 { 0 } else { 1 }
  })
}

test "a withdrawal that races with a tighter tolerance is never undone" with scenarios {
  with_server(() => {
    (master, _) = publish_example()
    statuses = cross(
      () => master.post("{first_version}/withdraw", ""),
      () => master.put("/tolerance", `{"mm":0.1}`),
    ).map(reply => reply.status())

    expect statuses == [200, 200] and catalog_size(master) == 0
  })
}

test "whatever fails, a tighter tolerance and its withdrawals are saved together" with scenarios {
  with_server(() => {
    (master, amina) = publish_example()
    _ = save(amina, loose())
    expect master.post("{versions}/2/approve", "").status() == 200

    reply = simulate(() => master.put("/tolerance", `{"mm":0.1}`))
    is_tighter = master.get("/tolerance").json_at("mm") == "0.100"
    expect catalog_size(master) == if is_tighter { 1 } else { 2 }
    if reply.end is :status(200) { expect is_tighter }

    expect master.put("/tolerance", `{"mm":0.1}`).status() == 200
    expect catalog_size(master) == 1
    expect amina.get(first_version).json_at("report.tolerance") == "0.100"
  })
}
