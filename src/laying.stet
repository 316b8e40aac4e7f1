// What a route needs if it lays out a design, which can take minutes or find too many tiles.
import error
import server/http { Request }
import ./layout { TooManyTiles }
import ./state { database, State }

pub const heavy = http.Options { max_body: 2 << 20, time_limit: 5m, memory: 1 << 30 }

// Reads as `database.read` does. This is the one place where `TooManyTiles` becomes a refusal, and
// a handler that let it past wouldn't compile.
pub fn read<T: Copy + Owned>(
  request: Request,
  work: pure fn(State) -> T fails TooManyTiles | error.Error,
) -> T {
  database.read(request, state => work(state)) catch TooManyTiles(_) {
    fail error.new(422, "too many tiles lie in one panel or on one spot", code: "too_many_tiles")
  }
}
