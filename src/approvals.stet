// The routes by which the master approves and withdraws versions.
import error
import json { Json }
import server/http { Request, Response }
import server/saved_state { Tx }
import server/verbs { Verbs }
import ./accounts { Master }
import ./materials { Name }
import ./laying
import ./refusals
import ./retries
import ./state { database, State, VersionKey, Withdrawal }
import ./summaries { ReportView, Summary }
import ./verdicts { Verdict }

pub fn add_routes(edit router: http.Router<Text>) {
  router.write("POST /patterns/:pattern/versions/:number/withdraw", withdraw)
  router.with(laying.heavy, group => {
    group.write("POST /patterns/:pattern/versions/:number/approve", approve)
  })
}

data Faults is Json { report: ReportView }

// The version is inspected again, since the tolerance or a color may have changed since it was
// saved.
fn approve(master: Master, request: Request, pattern: Name, number: Int) -> Response {
  retries.write_after(
    request,
    master,
    () => laying.read(request, state => Verdict(state, (pattern, number), state.tolerance)),
    (state, tx, verdict) => publish_if_sound(edit state, tx, verdict),
  )
}

fn publish_if_sound(edit state: State, tx: Tx, verdict: Verdict) -> Response {
  (key, report) = (verdict.key, verdict.report)
  version = error.found(state.versions.get(key))
  state.refuse_retired(version.design)
  if report.tolerance != state.tolerance or not verdict.holds_in(state) {
    fail refusals.changed_meanwhile()
  }

  if not report.faults.is_empty() {
    message = "a version with faults can't be published"
    return refusals.conflict_with("has_faults", message, Faults { report: ReportView(report) })
  }

  state.publish(verdict, accounts.caller_name(tx), tx.now)
  http.json_of(200, Summary(state, key, version))
}

fn withdraw(master: Master, request: Request, pattern: Name, number: Int) -> Response {
  database.write(request, master, (state, tx) => {
    key: VersionKey = (pattern, number)
    version = error.found(state.versions.get(key))
    if not state.published.has(key) {
      fail error.conflict("that version isn't published", code: "not_published")
    }

    state.withdraw(key, Withdrawal { reason: :by_master, at: tx.now })
    http.json_of(200, Summary(state, key, version))
  })
}
