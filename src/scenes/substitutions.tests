// Proposals for other colors, once a glaze is retired.
import server/scenarios
import /src/blueprints { Blueprint, placed, Repeat, scheme, sized, square }
import /src/geometry { Millimeters }
import /src/main { with_server }
import ./designs { bar, bars }
import ./steps {
  add_glaze, approve, first_version, hire, open_workshop, proposals_without, publish_example,
  publish_first, save, versions,
}

// White and honey squares of 50 mm that must contrast, laid at this pitch.
fn checkerboard(pitch: Millimeters) -> Blueprint {
  Blueprint {
    repeat: Repeat { width: pitch + pitch, height: pitch, shift: pitch },
    placements: [placed(square(50), "a"), placed(square(50), "b", at: (pitch, 0))],
    contrast: [("a", "b")],
    sizes: [sized(70, 70)],
    schemes: [scheme([("a", "white"), ("b", "honey")])],
  }
}

test "a proposed substitution can be saved and published as it is" with scenarios {
  with_server(() => {
    (master, amina) = publish_example()
    add_glaze(master, "turquoise", "#2a9db0")
    path = master.post("/glazes/cobalt/retire", "").text_at("withdrawn.0.substitutions")

    // Green is about as near to cobalt, but the arms that touch these are green.
    offer = amina.get(path)
    expect offer.json_at("retired") == `[{"kind":"glaze","name":"cobalt"}]`
    expect offer.int_at("schemes.size") == 1 and offer.int_at("schemes.0.proposals.size") == 2
    proposal = offer.json_at("schemes.0.proposals.0")
    expect proposal
      == `{"name":"fez","glazes":{"star":"white","across":"turquoise","upright":"green"}}`

    body = `{"schemes":[` + proposal + "]}"
    expect amina.post("{first_version}/recolor", body.replace("star", "rim")).status() == 400
    expect amina.post("{first_version}/recolor", body).text_at("status") == "draft"
    expect master.post("{versions}/2/approve", "").text_at("status") == "published"

    _ = master.post("/glazes/turquoise/retire", "")
    expect amina.get(path).text_at("schemes.0.proposals.0.glazes.across") == "honey"
    _ = master.post("/glazes/honey/retire", "")
    expect amina.get(path).json_at("schemes.0.proposals") == "[]"
  })
}

test "each scheme that lost a glaze gets proposals that keep its own groups apart" with scenarios {
  with_server(() => {
    (master, amina) = publish_example()
    add_glaze(master, "snow", "#f4efe1")
    add_glaze(master, "turquoise", "#2a9db0")
    _ = master.post("/glazes/green/retire", "")

    // Snow is white's color, and every group touches both of the others.
    offer = amina.get("{first_version}/substitutions")
    expect offer.int_at("schemes.size") == 2
    for index, (name, free) in [("fez", "honey"), ("desert", "cobalt")] {
      at = "schemes.{index}"
      expect offer.text_at("{at}.scheme") == name
      glazes = List.filled_by(offer.int_at("{at}.proposals.size"), number => {
        offer.text_at("{at}.proposals.{number}.glazes.upright")
      })

      expect glazes.sorted() == [free, "turquoise"]
    }
  })
}

test "a tighter tolerance doesn't lead to proposing one color for a whole checkerboard"
    with scenarios {
  with_server(() => {
    master = open_workshop(shapes: [square(50)])
    amina = hire(master, "amina")
    expect save(amina, checkerboard(each(50.3, 49.7))).status() == 201
    expect master.post(approve, "").status() == 200
    expect master.put("/tolerance", `{"mm":0.1}`).int_at("withdrawn.size") == 1
    path = "{first_version}/substitutions"
    expect amina.get(path).json_at("schemes") == "[]"

    _ = master.post("/glazes/honey/retire", "")
    expect amina.get(path).text_at("error") == "has_faults"

    expect master.put("/tolerance", `{"mm":0.5}`).status() == 200
    offer = amina.get(path)
    expect offer.int_at("schemes.0.proposals.size") == 2
    expect not offer.body.contains(`"a":"white","b":"white"`)
  })
}

test "emerald isn't proposed next to green" with scenarios {
  with_server(() => {
    (master, _) = publish_example()
    add_glaze(master, "emerald", "#1d6b52")
    expect proposals_without(master, "cobalt")
      == [`{"star":"white","across":"honey","upright":"green"}`]
  })
}

test "tone on tone can be published, but a proposal's colors are 3,600 apart" with scenarios {
  with_server(() => {
    master = open_workshop([:black, :coal, :soot, :slate], [bar])
    publish_first(master, bars(:black, :coal))
    expect proposals_without(master, "coal") == [`{"a":"black","b":"slate"}`]
  })
}

test "a proposal leaves the designer's own tone on tone alone" with scenarios {
  with_server(() => {
    master = open_workshop([:black, :coal, :white, :honey], [bar])
    three = Blueprint {
      ..bars(),
      repeat: Repeat { width: 150, height: 100 },
      placements: bars().placements + [placed(bar, "c", at: (100, 0))],
      contrast: [("a", "b"), ("a", "c"), ("b", "c")],
      schemes: [scheme([("a", "black"), ("b", "coal"), ("c", "white")])],
    }

    publish_first(master, three)
    expect proposals_without(master, "white") == [`{"a":"black","b":"coal","c":"honey"}`]
  })
}

test "nothing is proposed if only close colors are left" with scenarios {
  with_server(() => {
    master = open_workshop([:black, :coal, :white], [bar])
    publish_first(master, bars())
    expect proposals_without(master, "white").is_empty()
  })
}
