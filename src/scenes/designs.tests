// The designs that the scenes of several subjects use.
import /src/blueprints { block, Blueprint, example, placed, Repeat, scheme, sized }
import /src/samples { Paint }

// The example, with 2 mm between its columns.
pub fn gapped() -> Blueprint {
  Blueprint { ..example(), repeat: Repeat { width: 102, height: 100 } }
}

pub const bar = block(49.6, 100)

// Two bars that must contrast, with joints of 0.4 mm.
pub fn bars(a: Paint = :black, b: Paint = :white) -> Blueprint {
  Blueprint {
    repeat: Repeat { width: 100, height: 100 },
    placements: [placed(bar, "a"), placed(bar, "b", at: (50, 0))],
    contrast: [("a", "b")],
    sizes: [sized(600, 400)],
    schemes: [scheme([("a", a.name), ("b", b.name)])],
  }
}
