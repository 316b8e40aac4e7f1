// A request that's sent again with its Idempotency-Key gets its first reply, and changes nothing.
// `database.write` sees to that for the write itself, but not for any work that comes before it.
import error
import server/http { Request, Response }
import server/saved_state { Author, Tx }
import ./state { database, State }

// For a write that needs work which is too slow for a change. `write` is given what `work` returns,
// and neither runs if the request has already succeeded.
pub fn write_after<T: Copy + Owned>(
  request: Request,
  by: any Author,
  work: fn() -> T fails error.Error,
  write: pure fn(edit State, edit Tx, T) -> Response fails error.Error,
) -> Response {
  if first_reply(request, by) is some(reply) { return reply }

  prepared = work() catch e {
    // The first try may have been running still, and have succeeded since.
    if e.status < 500 and first_reply(request, by) is some(reply) { return reply }
    fail e
  }

  database.write(request, by, (state, tx) => write(edit state, edit tx, prepared))
}

// Returns the reply that the request got, if it has already succeeded. Only a write can look a key
// up. One that's rolled back and refused leaves the key unused.
fn first_reply(request: Request, by: any Author) -> Response? {
  if request.header("idempotency-key") is none { return none }

  reply = database.write(request, by, (_, tx) => {
    tx.rollback()
    http.empty(409)
  })

  if reply.is_repeat { reply } else { none }
}
