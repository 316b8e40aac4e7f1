import ./blueprints { Blueprint, Placement, Repeat, scheme, sized }
import ./geometry { Millimeters }
import ./materials { Glaze, Shape }
import ./samples
import ./state { Version }
import ./verdicts { Verdict }

// Green's color comes twice, so that a correction can have several twins.
type Paint = white | cobalt | green | honey | moss

const colors: List<Color> = ["#f4efe1", "#1f4e9c", "#1d6b4f", "#d99a2b", "#1d6b4f"]

fn workshop() -> State {
  var state = State()
  for paint in Paint.all { state.add_glaze(paint.name, colors[Int(paint)]) }
  state.shapes.put("bar", Shape { outline: [(0, 0), (50, 0), (50, 100), (0, 100)] })
  state
}

type Group = a | b | c | d
type Marks = List<(Group, Group)> where it.size <= 4

// Four bars in a row, so each group touches two of the others, and not the third or itself.
data Bars { marked: Marks, schemes: [[Paint; 4]; 2] }

fn Bars.design(self) -> Design {
  blueprint = Blueprint {
    repeat: Repeat { width: 200, height: 100 },
    placements: Group.all.map(group => {
      Placement { shape: "bar", group: group.name, at: (Millimeters.units(50_000 * Int(group)), 0) }
    }),
    contrast: @marked.map(((first, second)) => (copy first.name, copy second.name)),
    sizes: [sized(50, 50)],
    schemes: List.filled_by(2, index => {
      glazes = Group.all.map(group => (copy group.name, copy @schemes[index][Int(group)].name))
      scheme(glazes, "s{index}")
    }),
  }

  samples.design_of(blueprint.text())
}

// Each bar touches the one above it, which is of its own group.
fn Bars.clashes(self, color_of: fn(Paint) -> Color) -> Bool {
  @schemes.any(paints => @marked.any(((first, second)) => {
    (Int(first) - Int(second)).abs() != 2
      and color_of(paints[Int(first)]) == color_of(paints[Int(second)])
  }))
}

// Saves the design, and publishes it if it has no faults.
fn offer(edit state: State, design: Design) -> VersionKey {
  (key, now) = (state.next_key("bars"), Moment.epoch())
  report = state.inspect(design, state.tolerance)
  state.versions.put(key, Version { design, designer: "amina", saved_at: now, report })
  if report.faults.is_empty() {
    state.publish(Verdict(state, key, state.tolerance), "maalem", now)
  }

  key
}

test "a correction is stopped by the first published version that would have a clash" (
  saved: [Bars; 6],
  corrected: Paint,
  like: Paint,
) {
  var state = workshop()
  keys = saved.map(bars => offer(edit state, bars.design()))
  first = saved.find_where(bars => {
    not bars.clashes(paint => colors[Int(paint)])
      and bars.clashes(paint => colors[Int(if paint == corrected { like } else { paint })])
  })

  correction = Correction(corrected.name, colors[Int(like)]).checked(state)
  expect correction.clashes_in == first.map(index => keys[index])
  expect correction.unchecked_in(state).is_empty() == (first is none)
}

// Cobalt lies between white and honey, and is marked against green too.
const apart = Bars {
  marked: [(:a, :b), (:a, :c)],
  schemes: [[:cobalt, :white, :green, :honey], [:white, :honey, :green, :cobalt]],
}

test "a version is checked again if it's listed anew, or if the glaze has other twins" {
  var state = workshop()
  first = offer(edit state, apart.design())
  expect Correction("cobalt", "#1a3f8f").unchecked_in(state) == []

  correction = Correction("cobalt", "#1d6b4f").checked(state)
  expect correction.clashes_in is none and correction.unchecked_in(state) == []

  second = offer(edit state, apart.design())
  expect correction.unchecked_in(state) == [second]
  caught_up = correction.checked(state)
  expect caught_up.unchecked_in(state) == []

  state.tighten_listing(Verdict(state, first, 0.4))
  expect caught_up.unchecked_in(state) == [first]

  state.correct_glaze(Correction("white", "#1d6b4e"))
  expect caught_up.unchecked_in(state) == [first]
  state.add_glaze("fern", "#1d6b4f")
  expect caught_up.unchecked_in(state) == [first, second]
}

test "what was cleared for one twin isn't for the next" {
  var state = workshop()
  state.add_glaze("navy", "#10204a")
  key = offer(edit state, apart.design())
  correction = Correction("cobalt", "#10204a").checked(state)
  expect correction.unchecked_in(state) == []

  state.correct_glaze(Correction("white", "#10204a").checked(state))
  expect correction.checked(state).clashes_in == key
}
