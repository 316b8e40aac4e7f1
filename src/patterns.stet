// The routes by which designers save, read and delete the versions of a pattern.
import error
import format
import json { Json }
import server/http { Created, Reply, Request, Response }
import server/verbs { Verbs }
import ./accounts { Designer }
import ./design { Design }
import ./materials { Name }
import ./paging { Page, Wanted }
import ./retries
import ./state { database, Role, Version, VersionKey }
import ./summaries { ReportView, Summary }
import ./laying

pub fn add_routes(edit router: http.Router<Text>) {
  router.read("GET /patterns", list_all)
  router.read("GET /patterns/:pattern/versions", list_versions)
  router.write("DELETE /patterns/:pattern/versions/:number", delete_draft)
  router.with(laying.heavy, group => {
    group.read("GET /patterns/:pattern/versions/:number", show)
    group.write("POST /patterns/:pattern/versions", add_version)
  })
}

fn list_all(_: Designer, request: Request, wanted: Wanted) -> Page<Summary> {
  database.read(request, state => {
    Page.of(
      state.versions.all()
        .page(wanted.from, wanted.limit, (key, version) => Summary(state, key, version))
    )
  })
}

fn list_versions(_: Designer, request: Request, pattern: Name, wanted: Wanted) -> Page<Summary> {
  database.read(request, state => {
    if state.versions.count_under(pattern) == 0 { fail error.not_found() }
    rows = state.versions.all().under(pattern)
    Page.of(rows.page(wanted.from, wanted.limit, (key, version) => Summary(state, key, version)))
  })
}

data Details is Json { summary: format.Flat<Summary>, design: Design }

fn show(_: Designer, request: Request, pattern: Name, number: Int) -> Details {
  database.read(request, state => {
    key: VersionKey = (pattern, number)
    version = error.found(state.versions.get(key))
    report = ReportView(state.current_report(key, version))
    Details {
      summary: format.Flat(Summary { ..Summary(state, key, version), report }),
      design: version.design,
    }
  })
}

fn add_version(designer: Designer, request: Request, pattern: Name, design: Design) -> Response {
  save_draft(designer, request, pattern, () => design)
}

// Inspects a design, and saves it as the pattern's next version. One with faults is saved too, so
// that its designer can look at them. A retry doesn't call `make_design`, which may fail by then.
pub fn save_draft(
  designer: Designer,
  request: Request,
  pattern: Name,
  make_design: fn() -> Design fails error.Error,
) -> Response {
  retries.write_after(
    request,
    designer.caller,
    () => {
      design = make_design()
      report = laying.read(request, state => {
        design.check_figures()
        state.inspect(design, state.tolerance)
      })

      (design, report)
    },
    (state, tx, (design, report)) => {
      state.refuse_retired(design)
      key = state.next_key(pattern)
      version = Version { design, designer: accounts.caller_name(tx), saved_at: tx.now, report }
      state.versions.insert(key, version)
      Created(Summary(state, key, version)).respond()
    },
  )
}

fn delete_draft(designer: Designer, request: Request, pattern: Name, number: Int) -> Response {
  database.write(request, designer.caller, (state, tx) => {
    key: VersionKey = (pattern, number)
    saved_by = error.found(state.versions.get(key)).designer
    if tx.role < Int(Role.master) and saved_by != accounts.caller_name(tx) {
      fail error.forbidden()
    }

    tx.allow_when_full()
    state.delete_draft(key)
    http.empty(204)
  })
}
