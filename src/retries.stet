// A request that's sent again with its Idempotency-Key gets its first reply, and changes nothing.
// `database.write` sees to that for the write itself, but not for any work that comes before it.
import error
import server/http { Request, Response }
import server/saved_state { Author }
import ./state { database }

// The request has already succeeded, so its handler should just send this.
pub data Done { reply: Response }

// Does the work that a route needs before its write, unless the request has already succeeded.
pub fn prepare<T>(request: Request, by: any Author, work: fn() -> T fails error.Error) -> T {
  stop_if_done(request, by)
  work() catch e {
    // The first try may have been running still, and have succeeded since.
    if e.status < 500 { stop_if_done(request, by) }
    fail e
  }
}

// Only a write can look a key up. One that's rolled back and refused leaves the key unused.
fn stop_if_done(request: Request, by: any Author) {
  if request.header("idempotency-key") is none { return }

  reply = database.write(request, by, (_, tx) => {
    tx.rollback()
    http.empty(409)
  })

  if reply.is_repeat { fail Done { reply } }
}
