// The list of a size's border pieces.
import json { Json }
import server/scenarios { anonymous, kill, start, TestClient }
import /src/blueprints {
  Blueprint, box, circle, Copying, example, Extent, Mirror, placed, Placement, Repeat, scheme,
  Shape, sized, square, squares, through,
}
import /src/inspection { Place }
import /src/main { with_server }
import ./designs { gapped, notched, star_at }
import ./steps {
  add_shape, cross, first_version, hire, open_workshop, publish_example, publish_first, save,
  save_sound, set_tolerance, sign_up, totals, versions,
}

data Listed is Json { shape: Text, glaze: Text, mirrored: Bool, corners: List<Place>, area: Int }

// Reads every page of a border list.
fn borders_of(client: TestClient, version: Str, query: Str = "") -> List<Listed> {
  var items = List<Listed>(), from = ""
  loop {
    page = client.get("{version}/borders?{query}&from={from}")
    items += json.decode<List<Listed>>(page.json_at("items"))
    if page.json_at("next") == "null" { return items }
    from = page.text_at("next")
  }
}

const slant = Shape { name: "slant", outline: [(0, 0), (50, 20), (50, 40), (0, 20)] }

// A lopsided bar and its mirror image, whose sizes and schemes are named as the example's are. Two
// groups share a glaze in one scheme.
fn chevrons() -> Blueprint {
  copies: List<Copying> = [:mirror(Mirror { angle: 90 })]
  arch = through([(0, 0), (330, 0), (330, 200), (165, 310), (0, 200)])
  fountain = sized(330, 310, arch, [circle(165, 150, 60)], from: (12, -9))
  Blueprint {
    repeat: Repeat { width: 100, height: 40 },
    placements: [
      Placement { ..placed(slant, "a"), copies },
      Placement { ..placed(slant, "b", at: (0, 20)), copies },
    ],
    sizes: [sized(170, 90, from: (-35, 7)), Extent { ..fountain, name: "fountain" }],
    schemes: [
      scheme([("a", "white"), ("b", "white")], "fez"),
      scheme([("a", "honey"), ("b", "green")], "desert"),
    ],
  }
}

fn nearly_round() -> Blueprint { squares(100, sized(1000, 1000, circle(500, 500, 999.6))) }

test "a round table's border pieces are listed from the bottom, in pages of any size"
    with scenarios {
  with_server(() => {
    master = open_workshop([:black, :white], [square(100)])
    path = save_sound(master, squares(100, sized(1000, 1000, circle(500, 500, 1000))))
    expect master.get("{path}/borders").json_at("items.0")
      == `{"shape":"square-100","glaze":"white","mirrored":false,"corners":`
        + `[[200.000,0.000],[300.000,0.000],[300.000,100.000],[200.000,100.000]],"area":3172}`

    items = borders_of(master, path)
    expect items.size == 28
    expect items[1].corners == [(300, 0), (400, 0), (400, 100), (300, 100)]
      and items[1].area == 7601
    for limit in [1, 5, 14, 28] { expect borders_of(master, path, "limit={limit}") == items }
    expect master.get("{path}/borders?limit=5").int_at("items.size") == 5
    expect master.get("{path}/borders?limit=28").json_at("next") == "null"
  })
}

test "a border piece's area is what's left of it in the panel" with scenarios {
  with_server(() => {
    master = open_workshop([:black, :white], [square(100)])
    cases: List<(Extent, List<Int>)> = [
      (sized(300, 200, notched), [9500]),
      (sized(300, 300, openings: [box(100, 100, 200, 200)]), []),
      (sized(300, 300, openings: [box(140, 50, 160, 250)]), [9000, 8000, 9000]),
      (sized(130, 110), [3000, 1000, 300]),
      (sized(90, 100, openings: [box(10, 10, 20, 20), circle(50, 50, 20)]), [8586]),
    ]
    for (size, expected) in cases {
      expect borders_of(master, save_sound(master, squares(100, size))).map(item => item.area)
        == expected
    }

    path = save_sound(master, squares(100, sized(50, 50, circle(25, 25, 50), from: (10, 20))))
    [only] = borders_of(master, path) else panic("one piece")
    expect only.corners == [(-10, -20), (90, -20), (90, 80), (-10, 80)] and only.area == 1963
  })
}

test "the star around a parasol is listed with what the hole leaves of it" with scenarios {
  with_server(() => {
    amina = hire(open_workshop(), "amina")
    size = sized(600, 600, circle(300, 300, 600), [circle(300, 300, 40)])
    items = borders_of(amina, save_sound(amina, star_at(size)))
    middle = items.filter(item => item.shape == "khatam" and item.corners.has((350, 300)))
    expect items.size == 41 and middle.map(item => item.area) == [4601]
  })
}

test "the border list is in order, and agrees with each line of the counts" with scenarios {
  with_server(() => {
    amina = hire(open_workshop(), "amina")
    add_shape(amina, slant)
    path = save_sound(amina, each(example(), chevrons()))
    expect borders_of(amina, path) == borders_of(amina, path, "size=table&scheme=fez")

    choice = "size={each("table", "fountain")}&scheme={each("fez", "desert")}"
    items = borders_of(amina, path, choice)
    expect items == borders_of(amina, path, "{choice}&limit=7")
    lowest = items.map(item => {
      (
        item.corners.map(((_, y)) => y.units).sorted()[0],
        item.corners.map(((x, _)) => x.units).sorted()[0],
      )
    })

    expect lowest.is_sorted()
    counts = amina.get("{path}/counts?{choice}")
    expect items.size == counts.int_at("counts.0.border")
    for index in 0..counts.int_at("counts.0.pieces.size") {
      line = "counts.0.pieces.{index}"
      expect counts.int_at("{line}.border") == items.count(item => {
        item.shape == counts.text_at("{line}.shape")
          and item.glaze == counts.text_at("{line}.glaze")
          and "{item.mirrored}" == counts.json_at("{line}.mirrored")
      })
    }
  })
}

test "the border list is refused as the counts are" with scenarios {
  with_server(() => {
    (_, amina) = publish_example()
    dealer = sign_up("dealer")
    _ = save(amina, gapped())
    var statuses = List<Int>()
    for client in [anonymous(), dealer, amina] {
      for (number, query) in [
        (1, "size=door"),
        (1, "scheme=night"),
        (1, "size=A"),
        (2, "size=door"),
        (3, ""),
      ] {
        refusal = client.get("{versions}/{number}/borders?{query}")
        expect refusal.body == client.get("{versions}/{number}/counts?{query}").body
        statuses.push(refusal.status())
      }
    }

    expect statuses[5..] == [404, 404, 400, 404, 404, 404, 404, 400, 409, 404]
    expect dealer.get("{first_version}/borders?limit={each(0, 201)}").status() == 400

    // As in the other lists, a cursor that isn't this one's gets the first page.
    first = dealer.get("{first_version}/borders").body
    other = dealer.get("{first_version}/borders?size=fountain&limit=3").text_at("next")
    for from in ["nonsense", other, "star.1.table.1.x.0"] {
      expect dealer.get("{first_version}/borders?from={from}").body == first
    }
  })
}

test "the border list goes by the tolerance that the counts do" with scenarios {
  with_server(() => {
    (master, dealer) = (open_workshop([:black, :white], [square(100)]), sign_up("dealer"))
    counts = "{first_version}/counts"
    publish_first(master, nearly_round())
    expect totals(dealer, counts) == ["table plain: 60 + 28"]

    set_tolerance(master, "0.3")
    expect totals(dealer, counts) == ["table plain: 52 + 36"]
    expect borders_of(dealer, first_version).size == 36

    set_tolerance(master, "1")
    kill()
    start([])
    expect totals(dealer, counts) == ["table plain: 52 + 36"]
    expect borders_of(dealer, first_version).size == 36

    expect master.post("{first_version}/withdraw", "").status() == 200
    expect dealer.get("{first_version}/borders").status() == 404
    designer = hire(master, "amina")
    expect totals(designer, counts) == ["table plain: 60 + 28"]
    expect borders_of(designer, first_version).size == 28
  })
}

test "no piece is listed twice if the tolerance is tightened while a dealer reads" with scenarios {
  with_server(() => {
    (master, dealer) = (open_workshop([:black, :white], [square(100)]), sign_up("dealer"))
    publish_first(master, nearly_round())
    before = borders_of(dealer, first_version)
    lists = cross(
      () => borders_of(dealer, first_version, "limit=10"),
      () => {
        set_tolerance(master, "0.3")
        borders_of(master, first_version)
      },
    )

    expect lists[0].filter(item => before.has(item)) == before
    expect lists[1].filter(item => lists[0].has(item)) == lists[0]
  })
}
