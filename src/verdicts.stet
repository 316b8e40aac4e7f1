// The only way to get a report into the catalog. An inspection is too slow to make during a change,
// so a verdict carries it there. It stays true, since no version, outline or color ever changes,
// and a deleted draft's number is never given again.
import error
import ./geometry { Tolerance }
import ./inspection { Report }
import ./state { State, VersionKey }

// `seen` is the workshop as it was during the inspection.
pub type Verdict {
  pub readonly key: VersionKey,
  pub readonly report: Report,
  seen: ProofOnly<State>,
}
  // The report is of that version's own design, shapes and glazes.
  claim @seen.versions.row(@key) is some(version)
    and @seen.inspect(version.design, @report.tolerance) returns made
    and identical(made, @report)

pub fn Verdict.new(state: State, key: VersionKey, tolerance: Tolerance) -> Verdict {
  claim if succeeds {
    result.key == key and result.report.tolerance == tolerance and identical(result.seen, state)
  }

  design = error.found(state.versions.get(key)).design
  Verdict { key, report: state.inspect(design, tolerance), seen: proof_only(state) }
}
