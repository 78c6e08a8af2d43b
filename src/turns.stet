// Requests that may add a version take turns, so that an edit's review is still true when it's
// saved.
import error
import server/http { Response }
import server/slots

// Runs `f` while nobody else can add a version. A member has one place in the queue at a time, so
// however many requests they send, they hold up each other member for only one.
pub fn in_turn(member_id: Str, f: fn() -> Response fails error.Error) -> Response {
  alone("requests of {member_id}", () => alone("versions", f))
}

fn alone(queue: Str, f: fn() -> Response fails error.Error) -> Response {
  slots.run_when_free(queue, () => 1, 25s, f) else fail busy()
}

// Nothing was saved, and the request can be sent again.
pub fn busy() -> error.Error {
  error.unavailable("other edits are being saved", code: "busy")
}
