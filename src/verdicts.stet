// The only way to get a report into the catalog. An inspection is too slow to make during a change,
// so a verdict carries it there. No version or outline ever changes, and a deleted draft's number
// is never given again. But a color may be corrected meanwhile, which `holds_in` looks for.
part proofs/verdicts

import error
import ./design { Design }
import ./geometry { Tolerance }
import ./inspection { Report }
import ./layout { Layout }
import ./materials { Color }
import ./state { State, Version, VersionKey }

// `seen` is the workshop as it was during the inspection.
pub type Verdict {
  pub readonly key: VersionKey,
  pub readonly report: Report,
  pub readonly colors: Map<Text, Color>,  // of the design's glazes, as they were then
  seen: ProofOnly<State>,
}
  // The report is of that version's own design, shapes and glazes.
  claim @seen.versions.row(@key) is some(version)
    and @seen.inspect(version.design, @report.tolerance) returns made
    and identical(made, @report)

  claim @seen.versions.row(@key) is some(version)
    and @seen.stock(version.design) returns stock
    and identical(stock.colors, @colors)

pub fn Verdict.new(state: State, key: VersionKey, tolerance: Tolerance) -> Verdict {
  claim if succeeds {
    result.key == key and result.report.tolerance == tolerance and identical(result.seen, state)
  }

  design = error.found(state.versions.get(key)).design
  report = state.inspect(design, tolerance)
  Verdict { key, report, colors: state.stock(design).colors, seen: proof_only(state) }
}

// All that an inspection asks of the colors is which glazes share one.
pub fn Verdict.holds_in(self, state: State) -> Bool {
  claim result == every one, one_was in @colors {
    every other, other_was in @colors {
      (one_was == other_was) == (state.glazes.row(one)?.color == state.glazes.row(other)?.color)
    }
  }

  colors = @colors.map((glaze, was) => (was, state.glazes.get(glaze)?.color))
  colors.all(one => colors.all(other => (one.0 == other.0) == (one.1 == other.1)))
}
