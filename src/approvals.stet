// The routes by which the master decides what's in the catalog.
import error
import json { Json }
import server/http { Request, Response, SignedIn }
import server/saved_state { Tx }
import server/verbs { Verbs }
import ./accounts { Master }
import ./geometry { Tolerance }
import ./materials { Color, Name }
import ./laying
import ./layout
import ./refusals
import ./retries
import ./state { database, State, VersionKey, Withdrawal }
import ./summaries { ReportView, Summary, Withdrawn }
import ./verdicts { Verdict }

pub fn add_routes(edit router: http.Router<Text>) {
  router.write("POST /patterns/:pattern/versions/:number/withdraw", withdraw)
  router.with(laying.heavy, group => {
    group.write("POST /patterns/:pattern/versions/:number/approve", approve)

    // This may inspect the whole catalog.
    group.with(http.Options { time_limit: 1h }, slow => slow.write("PUT /tolerance", set_tolerance))
  })

  router.read("GET /tolerance", (_: SignedIn<Text>) => Setting { mm: database.state().tolerance })
}

data Faults is Json { report: ReportView }

// The version is inspected again, since the tolerance or a color may have changed since it was
// saved.
fn approve(master: Master, request: Request, pattern: Name, number: Int) -> Response {
  retries.write_after(
    request,
    master,
    () => laying.read(request, state => Verdict(state, (pattern, number), state.tolerance)),
    (state, tx, verdict) => publish_if_sound(edit state, tx, verdict),
  )
}

fn publish_if_sound(edit state: State, tx: Tx, verdict: Verdict) -> Response {
  (key, report) = (verdict.key, verdict.report)
  version = error.found(state.versions.get(key))
  state.refuse_retired(version.design)
  if report.tolerance != state.tolerance or not verdict.holds_in(state) {
    fail refusals.changed_meanwhile()
  }

  if not report.faults.is_empty() {
    message = "a version with faults can't be published"
    return refusals.conflict_with("has_faults", message, Faults { report: ReportView(report) })
  }

  state.publish(verdict, accounts.caller_name(tx), tx.now)
  http.json_of(200, Summary(state, key, version))
}

fn withdraw(master: Master, request: Request, pattern: Name, number: Int) -> Response {
  database.write(request, master, (state, tx) => {
    key: VersionKey = (pattern, number)
    version = error.found(state.versions.get(key))
    if not state.published.has(key) {
      fail error.conflict("that version isn't published", code: "not_published")
    }

    state.withdraw(key, Withdrawal { reason: :by_master, at: tx.now })
    http.json_of(200, Summary(state, key, version))
  })
}

data Setting is Json { mm: Tolerance }
data Outcome is Json { mm: Tolerance, withdrawn: List<Withdrawn> }

// What's published is inspected again at a tighter tolerance, and stays only if it passes.
fn set_tolerance(master: Master, request: Request, new: Setting) -> Response {
  // These are read before the key is looked up. If a first try succeeds after that, it will have
  // dealt with all of them, so this one has nothing left to change.
  loose = database.read(request, state => {
    state.too_loose_for(new.mm).map(key => (key, approved_at(state, key)))
  })

  retries.write_after(
    request,
    master,
    () => tighten(master, request, loose, new.mm),
    (state, tx, failures) => {
      if not state.too_loose_for(new.mm).all(key => failures.versions.has(key))
          or failures.blamed.any(((glaze, color)) => state.glazes.get(glaze)?.color != color) {
        fail refusals.changed_meanwhile()
      }

      withdrawn = state.set_tolerance(new.mm, tx.now)
        .map(((pattern, number)) => Withdrawn { pattern, number })
      http.json_of(200, Outcome { mm: new.mm, withdrawn })
    },
  )
}

fn approved_at(state: State, key: VersionKey) -> Moment? {
  state.published.read(key, listing => listing.approved_at)
}

// `blamed` has the colors of the versions that failed for nothing else, which may be corrected.
data Failures { versions: Set<VersionKey> = Set(), blamed: Set<(Text, Color)> = Set() }

// Each new report is saved at once, so a request that's sent again goes on from where the last one
// stopped. A version that has been approved again since `loose` was read keeps its own.
fn tighten(
  master: Master,
  request: Request,
  loose: [(VersionKey, Moment?)],
  mm: Tolerance,
) -> Failures {
  var failures = Failures {}
  for (key, approval) in loose {
    verdict = database.read(request, state => verdict_within_limits(state, key, mm)) else {
      failures.versions.add(key)
      continue
    }

    if verdict.report.faults.is_empty() {
      database.change(master, (state, _) => {
        if approved_at(state, key) == approval { state.tighten_listing(verdict) }
      })

      continue
    }

    failures.versions.add(key)
    if verdict.report.faults.all(fault => fault is :clash(_)) {
      for glaze, color in verdict.colors { failures.blamed.add((glaze, color)) }
    }
  }

  failures
}

// Returns none if the version has too many tiles at this tolerance.
fn verdict_within_limits(state: State, key: VersionKey, tolerance: Tolerance) -> Verdict? {
  Verdict(state, key, tolerance) catch layout.TooManyTiles(_) { return none }
}
