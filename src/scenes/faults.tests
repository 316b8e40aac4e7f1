// Overlaps and clashes that take many pieces to make, and near misses that are neither.
import server/scenarios { TestClient }
import /src/blueprints {
  block, Blueprint, Copying, Mirror, placed, Placement, Repeat, scheme, Shape, sized, square,
  squares, Turns,
}
import /src/geometry { Millimeters }
import /src/inspection { Place }
import /src/main { with_server }
import ./steps {
  versions, add_shape, correct, first_version, open_workshop, proposals_without, publish_first,
  save, set_tolerance, totals,
}

// Saves a design and tries to approve it. Returns its kinds of fault, or else its counts.
fn judged(master: TestClient, design: Blueprint) -> Text {
  saved = save(master, design)
  path = "{versions}/{saved.int_at("number")}"
  var kinds = List.filled_by(saved.int_at("report.faults.size"), index => {
    saved.text_at("report.faults.{index}.kind")
  })

  approval = master.post("{path}/approve", "")
  if kinds.is_empty() {
    expect approval.status() == 200
    return totals(master, "{path}/counts")[0].replace("table plain: ", "")
  }

  expect approval.status() == 409 and approval.text_at("error") == "has_faults"
  kinds.dedup()
  kinds.join(" ")
}

fn micrometers(x: Int, y: Int) -> Place { (Millimeters.units(x), Millimeters.units(y)) }

// Adds the shapes of 64 rays, and returns a sunburst of them in one glaze. They stop `trim`
// micrometers from their center along each axis. Those of odd number are in the group `odd`.
fn sunburst(master: TestClient, glaze: Str, trim: Int = 0, odd: Str = "ray") -> Blueprint {
  copies: List<Copying> = [
    :mirror(Mirror { through: (200, 200), angle: 0 }),
    :turn(Turns { around: (200, 200), count: 4 }),
  ]
  placements = List.filled_by(8, k => {
    var outline: List<Place> = [
      micrometers(trim, trim * k / 8),
      micrometers(200_000, 25_000 * k),
      micrometers(200_000, 25_000 * (k + 1)),
    ]
    if trim > 0 { outline.push(micrometers(trim, trim * (k + 1) / 8)) }
    ray = Shape { name: "ray-{k}", outline }
    add_shape(master, ray)
    Placement { ..placed(ray, if k % 2 == 1 { odd } else { "ray" }, at: (200, 200)), copies }
  })

  Blueprint {
    repeat: Repeat { width: 400, height: 400 },
    placements,
    sizes: [sized(400, 400)],
    schemes: [scheme([("ray", glaze)])],
  }
}

// Adds a square of `side` millimeters, and puts it at the rays' center, to contrast with them.
fn with_center(
  master: TestClient,
  rays: Blueprint,
  side: Int,
  glazes: [(Text, Text)],
) -> Blueprint {
  (center, corner) = (square(Millimeters.units(1_000 * side)), 200_000 - 500 * side)
  add_shape(master, center)
  Blueprint {
    ..rays,
    placements: rays.placements + [placed(center, "center", at: micrometers(corner, corner))],
    contrast: [("center", "ray")],
    schemes: [scheme(glazes)],
  }
}

// A panel of one repeat, in a white group and a cobalt one. No two pieces of one color may touch.
fn two_tone(side: Millimeters, placements: [Placement]) -> Blueprint {
  Blueprint {
    repeat: Repeat { width: side, height: side },
    placements: copy placements,
    contrast: [("a", "a"), ("a", "b"), ("b", "b")],
    sizes: [sized(side, side)],
    schemes: [scheme([("a", "white"), ("b", "cobalt")])],
  }
}

// Adds the shapes of 128 rays, and returns a design in which they're white and cobalt by turns.
fn striped_sun(master: TestClient) -> Blueprint {
  var placements = List<Placement>()
  copies: List<Copying> = [:turn(Turns { around: (0, 0), count: 4 })]
  for k in 0..16 {
    ray = Shape {
      name: "ray-{k}",
      outline: [(0, 0), micrometers(400_000, 25_000 * k), micrometers(400_000, 25_000 * (k + 1))],
    }

    add_shape(master, ray)
    (plain, flipped) = if k % 2 == 0 { ("a", "b") } else { ("b", "a") }
    placements.push(Placement { ..placed(ray, plain), copies })
    placements.push(Placement { ..placed(ray, flipped), flip: true, copies })
  }

  two_tone(800, placements)
}

test "a center that lies on top of a sunburst's rays is an overlap" with scenarios {
  with_server(() => {
    master = open_workshop()
    rays = sunburst(master, "cobalt")
    expect judged(master, rays) == "64 + 0"

    (side, mm) = each((8, "0.5"), (32, "2"))
    set_tolerance(master, mm)
    sun = with_center(master, rays, side, [("center", "white"), ("ray", "cobalt")])
    expect judged(master, sun) == "overlap"
  })
}

test "a strip that lies along a joint is an overlap" with scenarios {
  with_server(() => {
    (tile, strip) = (square(each(100, 99.8)), block(100, 8))
    master = open_workshop(shapes: [tile, strip])
    set_tolerance(master, "4")
    plain = Blueprint { ..squares(100, sized(300, 300)), placements: [placed(tile, "a")] }
    with_strip = Blueprint {
      ..plain,
      placements: plain.placements + [placed(strip, "b", at: (0, -4))],
      schemes: [scheme([("a", "white"), ("b", "cobalt")])],
    }

    expect judged(master, with_strip) == "overlap"
    expect judged(master, plain) == "9 + 0"
  })
}

test "a center clashes with rays of its color all round it, even among others" with scenarios {
  with_server(() => {
    master = open_workshop()
    odd = each("ray", "odd")
    var glazes: List<(Text, Text)> = [("center", "white"), ("ray", "white")]
    if odd != "ray" { glazes.push((odd, "cobalt")) }
    rays = sunburst(master, "white", trim: 4_000, odd)
    expect judged(master, with_center(master, rays, 8, glazes)) == "clash"
    expect master.get(first_version).json_at("report.faults.0.groups") == `["center","ray"]`
  })
}

test "a center isn't given its rays' color, by a proposal or a correction" with scenarios {
  with_server(() => {
    master = open_workshop()
    set_tolerance(master, "2")
    rays = sunburst(master, "white", trim: 15_000)
    sun = with_center(master, rays, 30, [("center", "honey"), ("ray", "white")])
    expect judged(master, sun) == "65 + 0"
    expect correct(master, "honey", "#f4efe1").text_at("error") == "would_clash"
    expect proposals_without(master, "honey").sorted()
      == [`{"center":"cobalt","ray":"white"}`, `{"center":"green","ray":"white"}`]
  })
}

test "a checkerboard is published, though its colors meet at every corner" with scenarios {
  with_server(() => {
    tile = square(each(100, 100.3))
    board = two_tone(200, [
      placed(tile, "a", at: (0, 0)),
      placed(tile, "a", at: (100, 100)),
      placed(tile, "b", at: (100, 0)),
      placed(tile, "b", at: (0, 100)),
    ])
    publish_first(open_workshop(shapes: [tile]), board)
  })
}

test "a sunburst stays published at the finest tolerance, and gets its proposals" with scenarios {
  with_server(() => {
    master = open_workshop()
    publish_first(master, striped_sun(master))
    expect master.put("/tolerance", `{"mm":0.01}`).json_at("withdrawn") == "[]"
    expect proposals_without(master, "cobalt")
      == [`{"a":"white","b":"green"}`, `{"a":"white","b":"honey"}`]
  })
}
