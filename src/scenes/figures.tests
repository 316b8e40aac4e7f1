// Sizes that have an outline or openings.
import server/scenarios { kill, start }
import /src/blueprints {
  Blueprint, box, circle, example, Extent, Figure, sized, square, squares, through,
}
import /src/geometry { Millimeters }
import /src/inspection { Place }
import /src/main { with_server }
import ./designs { bar, bars, notched, star_at }
import ./steps {
  approve, first_version, hire, open_workshop, publish_first, save, save_sound, set_tolerance,
  totals, versions,
}

fn bars_around(left: Millimeters) -> Blueprint {
  Blueprint { ..bars(), sizes: [sized(600, 400, openings: [box(left, 100, 150, 200)])] }
}

// Circles whose centers are 50 mm apart.
fn in_a_row(count: Int, diameter: Millimeters) -> List<Figure> {
  List.filled_by(count, index => circle(Millimeters.units(50_000 * (index + 1)), 300, diameter))
}

test "squares are counted within an outline and around an opening" with scenarios {
  with_server(() => {
    master = open_workshop([:black, :white], [square(100)])
    for (size, counted) in [
      (sized(1000, 1000, circle(500, 500, 1000)), "60 + 28"),
      (sized(300, 200, notched), "5 + 1"),
      (sized(50, 50, circle(25, 25, 50), from: (10, 20)), "0 + 1"),
      (sized(300, 300, openings: [box(100, 100, 200, 200)]), "8 + 0"),
      (sized(300, 300, openings: [box(140, 50, 160, 250)]), "6 + 3"),
      (sized(300, 300, openings: [box(100, 100, 200, 200)], from: (-1000, 50)), "4 + 8"),
    ] {
      path = save_sound(master, squares(100, size))
      expect totals(master, "{path}/counts") == ["table plain: {counted}"]
    }
  })
}

test "a round table takes fewer stars, and its parasol cuts one more" with scenarios {
  with_server(() => {
    amina = hire(open_workshop(), "amina")
    (openings, khatams) = each(
      (List<Figure>(), `"whole":21,"border":16`),
      (List.filled(1, circle(300, 300, 40)), `"whole":20,"border":17`),
    )
    path = save_sound(amina, star_at(sized(600, 600, circle(300, 300, 600), openings)))
    expect amina.get("{path}/counts?size=table&scheme=fez").json_at("counts.0.pieces")
      == `[{"shape":"arm","glaze":"cobalt","mirrored":false,"whole":52,"border":12},`
        + `{"shape":"arm","glaze":"green","mirrored":false,"whole":52,"border":12},`
        + `{"shape":"khatam","glaze":"white","mirrored":false,`
        + khatams
        + "}]"

    table = "M 0,300 A 300,300 0 0 0 600,300 A 300,300 0 0 0 0,300 Z"
    hole = if openings.is_empty() {
      ""
    } else {
      " M 280,300 A 20,20 0 0 0 320,300 A 20,20 0 0 0 280,300 Z"
    }

    expect amina.get("{path}/drawing").body.contains("d='{table}{hole}'")
    expect not amina.get("{path}/drawing?size=fountain").body.contains("clip")
  })
}

test "a gap along an opening can't be published" with scenarios {
  with_server(() => {
    master = open_workshop([:black, :white], [bar])
    saved = save(master, bars_around(50.2))
    expect saved.int_at("report.faults.size") == 1
    expect saved.text_at("report.faults.0.kind") == "edge_gap"
    expect saved.json_at("report.faults.0.at.0").to_float() is some(x) and 49.85 < x < 49.95
    expect master.post(approve, "").status() == 409

    path = save_sound(master, bars_around(50))
    expect totals(master, "{path}/counts") == ["table plain: 46 + 0"]
    expect master.get("{path}/drawing").body
      .contains("d='M 0,400 L 600,400 L 600,0 L 0,0 Z M 50,300 L 150,300 L 150,200 L 50,200 Z'")
  })
}

test "a tighter tolerance withdraws a version for a gap along its opening" with scenarios {
  with_server(() => {
    master = open_workshop([:black, :white], [bar])
    set_tolerance(master, "0.7")
    publish_first(master, bars_around(50.2))
    expect master.put("/tolerance", `{"mm":0.5}`).int_at("withdrawn.size") == 1
  })
}

test "a figure that's out of place is refused, and its size is named" with scenarios {
  with_server(() => {
    amina = hire(open_workshop(), "amina")
    (table, bow_tie) = (circle(300, 300, 600), through([(0, 0), (600, 600), (600, 0), (0, 600)]))
    arch = through([(0, 0), (600, 0), (600, 400), (300, 600), (0, 400)])
    many: List<Place> = List.filled_by(257, index => {
      (Millimeters.units(1_000 * index), Millimeters.units(1_000 * (index * index / 200)))
    })

    refused: List<(Figure?, List<Figure>, Text)> = [
      (circle(300, 300, 601), [], "outline"),
      (circle(300, 300, 600.001), [], "outline"),
      (box(-0.001, 0, 600, 600), [], "outline"),
      (bow_tie, [], "outline"),
      (circle(300, 300, 4.999), [], "outline.diameter"),
      (through([(0, 0), (600, 600)]), [], "outline.corners"),
      (through(many), [], "outline.corners"),
      (none, [circle(20, 300, 40)], "openings[0]"),
      (none, [circle(700, 300, 40)], "openings[0]"),
      (none, [circle(300, 300, 2000)], "openings[0]"),
      (none, [through([(10, 10), (60, 60), (60, 10), (10, 60)])], "openings[0]"),
      (none, [circle(280, 300, 40), circle(320, 300, 40)], "openings[1]"),
      (none, [circle(300, 300, 40), circle(300, 300, 100)], "openings[1]"),
      (none, [box(10, 10, 90, 90), circle(300, 300, 5), circle(50, 50, 5)], "openings[2]"),
      (table, [circle(40, 40, 40)], "openings[0]"),
      (arch, [box(290, 500, 300, 600)], "openings[0]"),
      (none, in_a_row(9, 40), "openings"),
    ]
    for (outline, openings, field) in refused {
      var design = example()
      design.sizes[1] = Extent {
        ..sized(600, 600, outline, openings, from: (-25, 0)),
        name: "fountain",
      }

      reply = save(amina, design)
      expect reply.status() == 400 and reply.text_at("field") == "sizes[1].{field}"
      expect reply.text_at("error") == "bad_request"
    }

    expect amina.get("/patterns").int_at("items.size") == 0
    _ = save_sound(amina, star_at(sized(600, 600, arch, in_a_row(8, 49.999))))
  })
}

test "figures are shown with their size, and kept by a restart and a recoloring" with scenarios {
  with_server(() => {
    master = open_workshop([:black, :white], [square(100)])
    size = sized(300, 300, circle(150, 150, 300), [through([(100, 100), (200, 100), (150, 200)])])
    publish_first(master, squares(100, size))
    schemes = `{"schemes":[{"name":"night","glazes":{"a":"black"}}]}`
    expect master.post("{first_version}/recolor", schemes).status() == 201
    plain = save_sound(master, squares(100, sized(300, 300)))

    kill()
    start([])
    frame = `[{"name":"table","width":300.000,"height":300.000,"from":[0.000,0.000]`
    shown = frame
      + `,"outline":{"kind":"circle","center":[150.000,150.000],"diameter":300.000},"openings":[`
      + `{"kind":"polygon","corners":[[100.000,100.000],[200.000,100.000],[150.000,200.000]]}]}]`
    expect master.get("/catalog").json_at("items.0.sizes") == shown
    for number in 1..=2 {
      expect master.get("{versions}/{number}").json_at("design.sizes") == shown
    }

    expect master.get(plain).json_at("design.sizes") == frame + "}]"
  })
}
