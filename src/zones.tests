import random
import ./cover { HalfPlane, Round }
import ./mosaics
import ./plain
import ./sketches { mm }

// A disc, or a band that may be slanted.
fn any_region(edit rng: random.Rng) -> Region {
  center = mosaics.nudge(edit rng, 20)
  if rng.chance(0.5) {
    return Region { round: Round { center, diameter: rng.below(30) } }
  }

  (a, b) = (rng.between(-3, 3), rng.between(-3, 3))
  c = a * center.x + b * center.y
  Region { sides: [HalfPlane { a, b, c: c + rng.below(12) }, HalfPlane { a: -a, b: -b, c: -c }] }
}

test "a zone has the bare points that its regions leave, however often it's halved" (seed: u64) {
  var rng = random.new(seed)
  regions = List.filled_by(rng.below(30), _ => any_region(edit rng))
  others = List.filled_by(rng.below(3), _ => any_region(edit rng))
  area = Rect.of(Point { x: 0, y: 0 }).grown(20)
  zone = Zone(area, regions, rng.below(15))
  for _ in 0..20 {
    window = Rect.of(mosaics.nudge(edit rng, 24)).grown(rng.below(6))
    found = zone.bare_point(window, others)
    searched = (if found is some(at) { Rect.of(at) } else { area }).intersection(window)
    expect cover.uncovered_point(searched.intersection(area), regions + others) == found
  }
}

test "a polygon bares a zone just if it has the one point that's left" (seed: u64) {
  var rng = random.new(seed)
  corners = sketches.jagged(edit rng, each(1, 2_000))
  for point in plain.around(corners, 4 * mm) {
    spot = point.plus(mosaics.nudge(edit rng, if rng.chance(0.5) { 2 } else { 2 * mm }))
    depth = plain.depth(spot, corners)
    is_found = Zone(Rect.of(spot), []).bares(corners)
    if depth.abs() == 0.0 or depth > 0.0 { expect is_found }
    if depth < -0.01 { expect not is_found }
  }
}
