// Correcting a glaze's color.
import server/scenarios { anonymous, kill, power_loss, Reply, start, TestClient }
import /src/blueprints {
  block, Blueprint, example, example_with, placed, Repeat, scheme, sized, square,
}
import /src/geometry { Millimeters }
import /src/main { with_server }
import /src/samples { Paint }
import ./designs { bar, bars }
import ./steps {
  add_glaze, approve, bodies, catalog_size, correct, cross, first_version, hire, open_workshop,
  proposals_without, publish_example, publish_first, save, save_sound, set_tolerance, sign_up,
  totals, versions,
}

// Returns all that a designer can read about the glazes and the first version.
fn shown(designer: TestClient) -> List<Text> {
  parts = ["", "/counts", "/borders", "/drawing"].map(part => "{first_version}{part}")
  bodies(designer, ["/glazes", "/catalog", versions]) + bodies(designer, parts)
}

// Returns "ok", or the code of the reply's error.
fn ending(reply: Reply) -> Text {
  if reply.status() == 200 { "ok" } else { reply.text_at("error") }
}

const tall = block(50, 100)

// Black and white squares that must contrast, and share this much of an edge. The rest is honey.
fn staggered(shared: Millimeters) -> Blueprint {
  Blueprint {
    repeat: Repeat { width: 100, height: 150 },
    placements: [
      placed(square(50), "a"),
      placed(square(50), "b", at: (50, 50 - shared)),
      placed(tall, "c", at: (0, 50)),
      placed(tall, "c", at: (50, 100 - shared)),
    ],
    contrast: [("a", "b")],
    sizes: [sized(70, 70)],
    schemes: [scheme([("a", "black"), ("b", "white"), ("c", "honey")])],
  }
}

test "a corrected color is shown everywhere, and nothing else changes" with scenarios {
  with_server(() => {
    (master, amina) = publish_example()
    dealer = sign_up("dealer")
    expected = shown(amina).map(body => body.replace("#1f4e9c", "#1a3f8f"))
    approved_at = dealer.get("/catalog").text_at("items.0.approved_at")

    reply = correct(master, "cobalt", "#1a3f8f")
    expect reply.status() == 200
    expect reply.body == `{"name":"cobalt","color":"#1a3f8f","retired":false}`
    if each(false, true) {
      kill()
      start([])
    }

    expect shown(amina) == expected
    expect dealer.get("/catalog").text_at("items.0.colors.cobalt") == "#1a3f8f"
    expect dealer.get("/catalog").text_at("items.0.approved_at") == approved_at
    picture = dealer.get("{first_version}/drawing?scheme=fez")
    expect picture.contains("#1a3f8f") and not picture.contains("#1f4e9c")
    expect totals(dealer, "{first_version}/counts")[0] == "table fez: 111 + 20"
    expect amina.get(versions).int_at("items.size") == 1
  })
}

test "a correction that's refused, or that gives the same color, changes nothing" with scenarios {
  with_server(() => {
    (master, amina) = publish_example()
    before = shown(amina)
    for (client, glaze, color, status) in [
      (amina, "cobalt", "#1a3f8f", 403),
      (sign_up("dealer"), "cobalt", "#1a3f8f", 403),
      (anonymous(), "cobalt", "#1a3f8f", 401),
      (master, "cobalt", "#1A3F8F", 400),
      (master, "cobalt", "blue", 400),
      (master, "saffron", "#1a3f8f", 404),
      (master, "saffron", "#1f4e9c", 404),
      (master, "cobalt", "#1f4e9c", 200),
    ] {
      expect correct(client, glaze, color).status() == status
      expect shown(amina) == before
    }

    expect master.put("/glazes/cobalt/color", `{"name":"navy","color":"#1a3f8f"}`).status() == 400
    expect shown(amina) == before and amina.get("/glazes").int_at("items.size") == 4
  })
}

test "a retired glaze is corrected, and stays retired" with scenarios {
  with_server(() => {
    (master, amina) = publish_example()
    _ = master.post("/glazes/cobalt/retire", "")
    expect correct(master, "cobalt", "#1a3f8f").body
      == `{"name":"cobalt","color":"#1a3f8f","retired":true}`
    expect amina.get(first_version).text_at("status") == "withdrawn"
    expect amina.get("{first_version}/drawing").contains("#1a3f8f")
    expect master.post(approve, "").text_at("error") == "retired_material"
  })
}

test "proposals go by a corrected color" with scenarios {
  with_server(() => {
    (master, amina) = publish_example()
    add_glaze(master, "emerald", "#1d6b52")
    expect proposals_without(master, "cobalt")
      == [`{"star":"white","across":"honey","upright":"green"}`]

    expect correct(master, "emerald", "#10b070").status() == 200
    offer = amina.get("{first_version}/substitutions")
    expect offer.int_at("schemes.0.proposals.size") == 2
    expect offer.text_at("schemes.0.proposals.0.glazes.across") == "emerald"
    expect offer.text_at("schemes.0.proposals.1.glazes.across") == "honey"
  })
}

test "a draft is drawn and published in its corrected color" with scenarios {
  with_server(() => {
    (master, amina) = publish_example()
    entry = amina.get("/catalog").json_at("items.0")
    add_glaze(master, "navy", "#10204a")
    path =
      save_sound(amina, example_with(`"cobalt", "upright": "green"`, `"cobalt", "upright": "navy"`))

    expect correct(master, "navy", "#0c1838").status() == 200
    expect amina.get("{path}/drawing").contains("#0c1838")
    expect master.post("{path}/approve", "").status() == 200
    expect amina.get("/catalog").text_at("items.1.colors.navy") == "#0c1838"
    expect amina.get("/catalog").json_at("items.0") == entry
  })
}

test "a correction can't give a published version a clash, but may any other" with scenarios {
  with_server(() => {
    (master, amina) = publish_example()
    before = shown(amina)

    // Honey and green only meet in the second scheme.
    glaze = each("cobalt", "honey")
    refusal = correct(master, glaze, "#1d6b4f")
    expect refusal.status() == 409 and refusal.text_at("error") == "would_clash"
    expect refusal.text_at("pattern") == "star" and refusal.int_at("number") == 1
    expect shown(amina) == before

    expect master.post("{first_version}/withdraw", "").status() == 200
    expect correct(master, glaze, "#1d6b4f").status() == 200
    expect amina.get(first_version).text_at("report.faults.0.kind") == "clash"
    expect master.post(approve, "").text_at("report.faults.0.kind") == "clash"

    expect correct(master, "green", "#1d6b4e").status() == 200
    expect amina.get(first_version).json_at("report.faults") == "[]"
    expect master.post(approve, "").status() == 200
  })
}

test "a color may be shared wherever the pieces don't touch, or needn't contrast" with scenarios {
  with_server(() => {
    master = open_workshop([:black, :white, :honey], [square(50), tall])

    // These touch at a tolerance of 0.1 mm, and not at 0.5 mm.
    publish_first(master, staggered(0.3))
    for like in [Paint.honey, Paint.white, Paint.black] {
      expect correct(master, "black", like.color).status() == 200
      expect catalog_size(master) == 1
    }

    // The version's own report says which tolerance counts, and not the workshop.
    for mm in ["0.1", "0.5"] {
      set_tolerance(master, mm)
      expect correct(master, "black", Paint.white.color).text_at("error") == "would_clash"
    }

    expect master.post(approve, "").status() == 200
    expect correct(master, "black", Paint.white.color).status() == 200
  })
}

test "whatever fails, a color is the same everywhere, and one that got 200 is kept" with scenarios {
  with_server(() => {
    (master, _) = publish_example()
    before = shown(master)
    after = before.map(body => body.replace("#1f4e9c", "#d99a2b"))
    reply = simulate(() => correct(master, "cobalt", "#d99a2b"))
    power_loss()
    start([])
    now = shown(master)
    expect now == after or (now == before and reply.end is not :status(200))
  })
}

test "an approval that races with a correction never publishes a clash" with scenarios {
  with_server(() => {
    master = open_workshop()
    amina = hire(master, "amina")
    _ = save(amina, example())
    (color, clashes) = each(("#1d6b4f", true), ("#1a3f8f", false))
    ends = cross(() => master.post(approve, ""), () => correct(master, "cobalt", color)).map(ending)

    if clashes {
      expect ends is ["ok", "would_clash" | "try_again"] | ["has_faults" | "try_again", "ok"]
    } else {
      expect ends == ["ok", "ok"]
    }

    expect catalog_size(master) == if ends[0] == "ok" { 1 } else { 0 }
    expect master.get("/glazes").text_at("items.0.color")
      == if ends[1] == "ok" { color } else { "#1f4e9c" }
  })
}

test "of two corrections that would clash with each other, just one is made" with scenarios {
  with_server(() => {
    (master, _) = publish_example()
    glazes = ["cobalt", "green"]
    ends = cross(
      () => correct(master, glazes[0], "#1e5c75"),
      () => correct(master, glazes[1], "#1e5c75"),
    ).map(ending)
    expect ends is ["ok", "would_clash" | "try_again"] | ["would_clash" | "try_again", "ok"]
    for index, glaze in glazes {
      expect (master.get("/catalog").text_at("items.0.colors.{glaze}") == "#1e5c75")
        == (ends[index] == "ok")
    }
  })
}

test "a tighter tolerance that races with a correction never leaves a clash published"
    with scenarios {
  with_server(() => {
    master = open_workshop([:black, :white, :honey], [square(50), tall])
    publish_first(master, staggered(0.3))
    ends = cross(
      () => master.put("/tolerance", `{"mm":0.1}`),
      () => correct(master, "black", Paint.white.color),
    ).map(ending)

    expect ends is ["ok", "ok" | "would_clash" | "try_again"] | ["try_again", "ok"]
    expect catalog_size(master) == if ends == ["ok", "ok"] { 0 } else { 1 }
    expect master.get(first_version).json_at("report.tolerance")
      == if ends[0] == "ok" { "0.100" } else { "0.500" }
  })
}

test "a tighter tolerance withdraws nothing for a clash that has been corrected" with scenarios {
  with_server(() => {
    master = open_workshop([:black, :white, :honey], [bar, square(50), tall])
    expect correct(master, "black", Paint.white.color).status() == 200
    publish_first(master, staggered(0.3))

    // The tolerance has these to check as well, after it has found the clash.
    close_bars = Blueprint {
      ..bars(:white, :honey),
      repeat: Repeat { width: 99.2, height: 100 },
      placements: [placed(bar, "a"), placed(bar, "b", at: (49.6, 0))],
    }

    for _ in 0..3 {
      path = save_sound(master, close_bars)
      expect master.post("{path}/approve", "").status() == 200
    }

    sizes = cross(
      () => {
        reply = master.put("/tolerance", `{"mm":0.1}`)
        expect reply.status() == 200 or reply.text_at("error") == "try_again"
        catalog_size(master)
      },
      () => {
        expect correct(master, "black", Paint.black.color).status() == 200
        catalog_size(master)
      },
    )

    // If it was still listed after the correction, it stays.
    expect catalog_size(master) == sizes[1]
  })
}
