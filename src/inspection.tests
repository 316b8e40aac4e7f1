import ./blueprints { Blueprint, Extent, Mirror, Placement, Repeat, Turns }
import ./cutting { Count }
import ./design { Schemes }
import ./materials { Name }
import ./samples { design_of, edited }

fn report_on(text: Str) -> Report { inspect(design_of(text), samples.stock(), 0.5) }

test "the example closes, and its counts are those made by hand" {
  report = report_on(samples.star_and_cross)
  expect report.faults == [] and report.pieces_per_repeat == 5

  (small, large) = (report.counts[0], report.counts[1])
  expect small.get(("khatam", "star", false)) == Count { whole: 5 * 3, border: 2 * (6 + 4) }
  expect small.get(("arm", "across", false)) == Count { whole: 2 * 6 * 4 }

  // This one's sides are a quarter of a repeat from its columns of stars.
  expect large.get(("khatam", "star", false)) == Count { whole: 11 * 19, border: 13 * 21 - 11 * 19 }
  expect large.get(("arm", "across", false)) == Count { whole: 24 * 20, border: 2 * 20 }
}

test "a misplaced piece is named, and nothing is counted" {
  report = report_on(edited(`"at": [50, 50], "turn": 90`, `"at": [52, 50], "turn": 90`))
  expect report.faults.any(fault => fault is :gap(_))
  expect report.faults.any(fault => fault is :overlap(Overlap { placements: (0, 2), .. }))
  expect report.counts.is_empty()
}

test "touching pieces clash if they're marked, and their glazes look the same" {
  same = edited(`"across": "cobalt"`, `"across": "green"`)
  expect report_on(same).faults
    is [:clash(Clash { scheme: "fez", groups: ("across", "upright"), .. })]
  expect report_on(same.replace(`, ["across", "upright"]`, "")).faults == []

  var stock = samples.stock()
  stock.colors["cobalt"] = "#1d6b4f"
  expect inspect(design_of(samples.star_and_cross), stock, 0.5).faults is [:clash(_)]
}

test "a clash is found in whichever schemes have one" (has_clash: [Bool; 4]) {
  var design = design_of(samples.star_and_cross), schemes = List<Scheme>()
  var expected = List<Text>()
  for index, clashes in has_clash {
    var glazes = copy design.schemes[0].glazes
    if clashes {
      glazes["across"] = "green"
      expected.push("scheme-{index}")
    }

    schemes.push(Scheme { name: Name("scheme-{index}"), glazes })
  }

  design.schemes = Schemes(schemes)
  faults = inspect(design, samples.stock(), 0.5).faults
  expect faults.map(fault => if fault is :clash(clash) { copy clash.scheme } else { "{fault}" })
    == expected
}

test "a size whose edge falls just past a wide joint is a fault, wherever it's listed" {
  var stock = samples.stock()
  stock.outlines["slab"] = [(0, 0), (99.6, 0), (99.6, 100), (0, 100)]
  var sizes: List<Extent> = [
    Extent { name: "narrow", width: 150, height: 100 },
    Extent { name: "moved", width: 100.2, height: 100, from: (20, 0) },
  ]
  sizes.insert(each(0..3), Extent { name: "odd", width: 100.2, height: 100 })
  slabs = Blueprint {
    repeat: Repeat { width: 100, height: 100 },
    placements: [Placement { shape: "slab", group: "a" }],
    sizes,
    schemes: [blueprints.scheme([("a", "white")])],
  }

  expect inspect(design_of(slabs.text()), stock, 0.5).faults
    is [:edge_gap(EdgeGap { size: "odd", .. })]
}

test "a piece that's thinner than the tolerance can't hide on top of the others" {
  var stock = samples.stock()
  stock.outlines["hair"] = [(0, 0), (0.6, 0), (20.6, 20), (20, 20)]
  var hairy = blueprints.example()
  hair = Placement { shape: "hair", group: "star", copies: [:turn(Turns { count: 3 })] }
  hairy.placements.insert(0, hair)
  design = design_of(hairy.text())
  expect inspect(design, stock, 0.5).faults is [:too_thin(Thin { placement: 0, .. })]
  expect inspect(design, stock, 0.4).faults is [:overlap(_), ..]
}

test "a lopsided shape's mirror image is counted apart" {
  var stock = samples.stock()
  stock.outlines["bar"] = [(0, 0), (50, 20), (50, 40), (0, 20)]
  chevrons = Blueprint {
    repeat: Repeat { width: 100, height: 20 },
    placements: [Placement { shape: "bar", group: "a", copies: [:mirror(Mirror { angle: 90 })] }],
    sizes: [blueprints.sized(150, 60)],
    schemes: [blueprints.scheme([("a", "white")])],
  }

  counts = inspect(design_of(chevrons.text()), stock, 0.5).counts[0]
  expect counts.get(("bar", "a", false)) == Count { whole: 4, border: 4 }
  expect counts.get(("bar", "a", true)) == Count { whole: 2, border: 2 }
}
