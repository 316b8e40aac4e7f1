// The designs that the scenes of several subjects use.
import /src/blueprints {
  block, Blueprint, Copying, example, Extent, placed, Placement, Repeat, scheme, sized, square,
  squares, Steps, through,
}
import /src/samples { Paint }

// The example, with 2 mm between its columns.
pub fn gapped() -> Blueprint {
  Blueprint { ..example(), repeat: Repeat { width: 102, height: 100 } }
}

// The example, with another size for its table.
pub fn star_at(table: Extent) -> Blueprint {
  Blueprint { ..example(), sizes: [table, example().sizes[1]] }
}

// An outline of 300 by 200 mm, with a narrow notch in its top.
pub const notched =
  through([(0, 0), (300, 0), (300, 200), (160, 200), (150, 150), (140, 200), (0, 200)])

pub const bar = block(49.6, 100)

// Two bars that must contrast, with joints of 0.4 mm.
pub fn bars(a: Paint = :black, b: Paint = :white) -> Blueprint {
  Blueprint {
    repeat: Repeat { width: 100, height: 100 },
    placements: [placed(bar, "a"), placed(bar, "b", at: (50, 0))],
    contrast: [("a", "b")],
    sizes: [sized(600, 400)],
    schemes: [scheme([("a", a.name), ("b", b.name)])],
  }
}

// Sixteen squares of 2.5 mm. At a tolerance of 4 mm, each is taken for a copy of its neighbor.
pub fn crumbs() -> Blueprint {
  copies: List<Copying> = [
    :step(Steps { offset: (2.5, 0), count: 4 }),
    :step(Steps { offset: (0, 2.5), count: 4 }),
  ]
  Blueprint {
    ..squares(10, sized(20, 10, from: (1, -7))),
    placements: [Placement { ..placed(square(2.5), "a"), copies }],
  }
}

// These squares of 250 mm are one piece at 0.5 mm. At 0.1 mm they're two, and over 5,000 tiles lie
// near each.
pub fn heap() -> Blueprint {
  Blueprint {
    ..squares(10, sized(10, 10)),
    placements: [placed(square(250), "a"), placed(square(250), "a", at: (0.3, 0))],
  }
}
