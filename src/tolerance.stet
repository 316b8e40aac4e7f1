// The routes for the workshop's tolerance. What's published is inspected again at a tighter one,
// and stays only if it passes. That's done a version at a time, while other requests go on, and one
// last write then sets the tolerance and withdraws the rest.
import json { Json }
import server/http { Request, Response, SignedIn }
import server/saved_state { Tx }
import server/verbs { Verbs }
import ./accounts { Master }
import ./geometry { Tolerance }
import ./layout { TooManyTiles }
import ./materials { Color }
import ./state { database, State, VersionKey }
import ./summaries { Withdrawn }
import ./verdicts { Verdict }
import ./laying
import ./refusals
import ./retries

pub fn add_routes(edit router: http.Router<Text>) {
  router.read("GET /tolerance", (_: SignedIn<Text>) => Setting { mm: database.state().tolerance })

  // This may inspect the whole catalog.
  router.with(http.Options { ..laying.heavy, time_limit: 1h }, slow => {
    slow.write("PUT /tolerance", set_tolerance)
  })
}

data Setting is Json { mm: Tolerance }
data Outcome is Json { mm: Tolerance, withdrawn: List<Withdrawn> }

fn set_tolerance(master: Master, request: Request, new: Setting) -> Response {
  // These are read before the key is looked up. If a first try succeeds after that, it will have
  // dealt with all of them, so this one has nothing left to change.
  loose = database.read(request, state => {
    state.too_loose_for(new.mm).map(key => Approval(state, key))
  })

  retries.write_after(
    request,
    master,
    () => tighten_listings(master, request, loose, new.mm),
    (state, tx, failures) => set_and_withdraw(edit state, tx, new.mm, failures),
  )
}

// A version, and when it was put in the catalog. If it's approved again during a tightening, as it
// may be before a slow retry ends, it has a newer report that mustn't be replaced.
data Approval { key: VersionKey, at: Moment? }

fn Approval.new(state: State, key: VersionKey) -> Approval {
  Approval { key, at: state.published.read(key, listing => listing.approved_at) }
}

fn Approval.is_latest_in(self, state: State) -> Bool { Approval(state, @key) == self }

// Gives each version that passes its new report, and returns those that don't. A report is saved at
// once, so a request that's sent again goes on from where the last one stopped.
fn tighten_listings(
  master: Master,
  request: Request,
  loose: [Approval],
  mm: Tolerance,
) -> Failures {
  var failures = Failures {}
  for approval in loose {
    match database.read(request, state => verdict_within_limits(state, approval.key, mm)) {
      some(verdict) if verdict.report.faults.is_empty() => database.change(master, (state, _) => {
        if approval.is_latest_in(state) { state.tighten_listing(verdict) }
      })
      some(verdict) => failures.add_faulty(verdict)
      none => failures.versions.add(approval.key)
    }
  }

  failures
}

// Returns none if the version has too many tiles at this tolerance.
fn verdict_within_limits(state: State, key: VersionKey, tolerance: Tolerance) -> Verdict? {
  Verdict(state, key, tolerance) catch TooManyTiles(_) { return none }
}

// The grounds for withdrawing versions, so that none is withdrawn that would have passed.
data Failures {
  versions: Set<VersionKey> = Set(),
  blamed: Set<(Text, Color)> = Set(),  // the glazes of those that only have clashes, as they were
}

fn Failures.add_faulty(edit self, verdict: Verdict) {
  @versions.add(verdict.key)
  if verdict.report.faults.all(fault => fault is :clash(_)) {
    for glaze, color in verdict.colors { @blamed.add((glaze, color)) }
  }
}

// Returns whether the tolerance would withdraw a version that wasn't seen to fail, such as one that
// was approved meanwhile.
fn Failures.miss_a_version(self, state: State, mm: Tolerance) -> Bool {
  state.too_loose_for(mm).any(key => not @versions.has(key))
}

// Returns whether a blamed glaze has been corrected meanwhile, which may have ended a clash.
fn Failures.blame_an_old_color(self, state: State) -> Bool {
  @blamed.any(((glaze, color)) => state.glazes.get(glaze)?.color != color)
}

fn set_and_withdraw(edit state: State, tx: Tx, mm: Tolerance, failures: Failures) -> Response {
  if failures.miss_a_version(state, mm) or failures.blame_an_old_color(state) {
    fail refusals.changed_meanwhile()
  }

  withdrawn =
    state.set_tolerance(mm, tx.now).map(((pattern, number)) => Withdrawn { pattern, number })
  http.json_of(200, Outcome { mm, withdrawn })
}
