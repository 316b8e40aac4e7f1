// How the routes show a version.
import json { Json }
import ./geometry { Tolerance }
import ./inspection { Fault, Report }
import ./state { State, Status, Version, VersionKey, Withdrawal }

pub data ReportView { tolerance: Tolerance, pieces_per_repeat: Int, faults: List<Fault> }

pub fn ReportView.new(report: Report) -> ReportView {
  ReportView {
    tolerance: report.tolerance,
    pieces_per_repeat: report.pieces_per_repeat,
    faults: report.faults,
  }
}

pub data Summary {
  pattern: Text,
  number: Int,
  title: Text,
  designer: Text,
  saved_at: Moment,
  status: Status,
  withdrawal: Withdrawal?,
  report: ReportView,
}

pub Summary is Json

pub fn Summary.new(state: State, key: VersionKey, version: Version) -> Summary {
  Summary {
    pattern: key.0,
    number: key.1,
    title: version.design.title,
    designer: version.designer,
    saved_at: version.saved_at,
    status: state.status(key),
    withdrawal: state.withdrawn.get(key),
    report: ReportView(state.saved_report(key, version)),
  }
}

// A version that a request took out of the catalog. If that was by retiring a material,
// `substitutions` is the path that proposes other colors for it.
pub data Withdrawn { pattern: Text, number: Int, substitutions: Text? = none }
