// What a route needs if it lays out a design, which can take minutes.
import server/http

pub const heavy = http.Options { max_body: 2 << 20, time_limit: 5m, memory: 1 << 30 }
