// Cutting counts, and which reflected pieces they list apart.
import server/scenarios { TestClient }
import /src/blueprints {
  block, Blueprint, example, example_with, Mirror, placed, Placement, Repeat, scheme, Shape, sized,
  squares,
}
import /src/geometry { Millimeters }
import /src/main { with_server }
import ./designs { gapped }
import ./steps {
  approve, first_version, hire, open_workshop, publish_example, save, save_sound, sign_up, totals,
  versions,
}

// Saves a design, and returns the lines of its cutting list.
fn cut_lines(master: TestClient, design: Blueprint) -> List<Text> {
  reply = master.get("{save_sound(master, design)}/counts")
  List.filled_by(reply.int_at("counts.0.pieces.size"), index => {
    line = "counts.0.pieces.{index}"
    side = if reply.json_at("{line}.mirrored") == "true" { "mirrored" } else { "plain" }
    "{side}: {reply.int_at("{line}.whole")} + {reply.int_at("{line}.border")}"
  })
}

test "there are cutting counts for each size and scheme" with scenarios {
  with_server(() => {
    _ = publish_example()
    dealer = sign_up("dealer")
    expect dealer.get("{first_version}/counts").int_at("counts.size") == 4
    expect dealer.get("{first_version}/counts?size=door").status() == 404
    expect dealer.get("{first_version}/counts?size=table&scheme=desert").json_at("counts")
      == `[{"size":"table","scheme":"desert","whole":111,"border":20,"pieces":[`
        + `{"shape":"arm","glaze":"green","mirrored":false,"whole":48,"border":0},`
        + `{"shape":"arm","glaze":"white","mirrored":false,"whole":48,"border":0},`
        + `{"shape":"khatam","glaze":"honey","mirrored":false,"whole":15,"border":20}]}]`
  })
}

test "each size has its own counts, whether or not it's chosen" with scenarios {
  with_server(() => {
    (_, amina) = publish_example()

    // The fountain has 11 by 19 whole stars of 13 by 21, and 24 by 20 whole arms each way. Its
    // sides cut 40 of the arms that lie across.
    all: List<Text> = [
      "table fez: 111 + 20",
      "table desert: 111 + 20",
      "fountain fez: 1169 + 104",
      "fountain desert: 1169 + 104",
    ]
    expect totals(amina, "{first_version}/counts") == all
    expect totals(amina, "{first_version}/counts?size=fountain") == all[2..]
    expect totals(amina, "{first_version}/counts?scheme=desert") == [all[1], all[3]]
  })
}

test "a published version's counts are from its latest inspection" with scenarios {
  with_server(() => {
    master = open_workshop()
    amina = hire(master, "amina")
    counts = "{first_version}/counts?size=table&scheme=fez"

    // The tips of four arms reach 0.2 mm into this table. At 0.5 mm they aren't laid.
    _ = save(amina, example_with(`"width": 600`, `"width": 600.2`))
    expect master.post(approve, "").status() == 200
    expect totals(amina, counts) == ["table fez: 111 + 20"]

    expect master.put("/tolerance", `{"mm":0.1}`).status() == 200
    expect totals(amina, counts) == ["table fez: 111 + 24"]

    expect master.put("/tolerance", `{"mm":1}`).status() == 200
    expect totals(amina, counts) == ["table fez: 111 + 24"]
    expect master.post(approve, "").status() == 200
    expect totals(amina, counts) == ["table fez: 111 + 20"]
  })
}

test "only designers get a draft's counts, and only if its pieces fit" with scenarios {
  with_server(() => {
    amina = hire(open_workshop(), "amina")
    _ = save(amina, example())
    _ = save(amina, gapped())
    expect amina.get("{versions}/1/counts").status() == 200
    expect amina.get("{versions}/2/counts").text_at("error") == "has_faults"
    expect sign_up("dealer").get("{versions}/1/counts").status() == 404
  })
}

test "a size may take a million tiles, but not 1,200,000" with scenarios {
  set_time_limit(120s)
  with_server(() => {
    strip = block(10, 5)
    master = open_workshop(shapes: [strip])
    var design = Blueprint {
      ..squares(10, sized(10_000, 5_000)),
      placements: [placed(strip, "a", at: (0, 0)), placed(strip, "a", at: (0, 5))],
    }

    expect totals(master, "{save_sound(master, design)}/counts") == ["table plain: 1000000 + 0"]

    design.sizes = [sized(10_000, 6_000)]
    refusal = save(master, design)
    expect refusal.status() == 422 and refusal.text_at("error") == "too_many_tiles"
    expect master.get(versions).int_at("items.size") == 1
  })
}

test "a kite whose sides differ by 0.001 mm has one line" with scenarios {
  with_server(() => {
    kite = Shape { name: "kite", outline: [(0, 0), (92.295, -38.231), (100, 0), (92.295, 38.232)] }
    master = open_workshop(shapes: [kite])
    design = Blueprint {
      repeat: Repeat { width: 100, height: 76.463 },
      placements: [
        placed(kite, "a"),
        Placement { ..placed(kite, "a", at: (92.295, 38.231)), flip: true, turn: 180 },
      ],
      sizes: [sized(600, 400)],
      schemes: [scheme([("a", "white")])],
    }

    expect cut_lines(master, design) == ["plain: 49 + 29"]
  })
}

test "a triangle has one line if its mirror image is within 0.03 mm, and two if it's lopsided"
    with scenarios {
  with_server(() => {
    cases: List<(Millimeters, Millimeters, Text)> = [
      (13.97, 13.916, "plain: 200 + 0"),
      (14, 13.8, "plain: 100 + 0, mirrored: 100 + 0"),
    ]
    (base, tip, lines) = each(cases)
    half = Shape { name: "half", outline: [(0, 0), (base, 0), (tip, tip)] }
    master = open_workshop(shapes: [half])
    halves = Placement {
      ..placed(half, "a"),
      copies: [:mirror(Mirror { through: (0, 0), angle: 45 })],
    }

    design = Blueprint { ..squares(14, sized(140, 140)), placements: [halves] }
    expect cut_lines(master, design).join(", ") == lines
  })
}
