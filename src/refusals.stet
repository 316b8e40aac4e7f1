// The refusals that several routes share.
import error
import format
import json { Json }
import server/http { Response }

// The work that came before a write no longer holds.
pub fn changed_meanwhile() -> error.Error {
  error.conflict("the workshop changed during the inspection, so try again", code: "try_again")
}

// An error's usual body, followed by the fields that explain it.
data Refusal<T> { error: Text, message: Text, details: format.Flat<T> }
Refusal<T: Json> is Json

// A 409 that says more than an `error.Error` can.
pub fn conflict_with<T: Json + Owned>(code: Str, message: Str, take details: T) -> Response {
  http.json(409, json.encode(Refusal { error: code, message, details: format.Flat(details) }))
}
