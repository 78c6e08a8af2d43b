// The ways in which this program refuses a request. Two kinds are worded elsewhere: a 400, beside
// the field that it's about, and a member's limits on held edits and room, in state/rules.stet.
import error { Error }
import json { Json }
import server/http { Request, Response }
import ./merge { Conflict }
import ./verdict { Flaws }

// Makes the response to every failure. The server library gives `too_many` no sentence.
pub fn respond(request: Request, failure: Error) -> Response {
  if failure.code != "too_many" { return http.coded_errors(request, failure) }
  refusal =
    error.new(429, "there have been too many requests, so try again later", code: "too_many")
  http.coded_errors(request, error.with_retry_after(refusal, failure.wait()))
}

pub fn cannot_appoint(code: error.Sentence) -> Error {
  error.forbidden("only the owner may appoint a maintainer, and nobody may appoint an owner", code)
}

pub fn cannot_dismiss(code: error.Sentence) -> Error {
  error.forbidden("only the owner may dismiss a maintainer, and nobody may dismiss an owner", code)
}

pub fn not_allowed() -> Error {
  error.forbidden(
    "only a maintainer may decide on an edit, and only its author may withdraw it",
    code: "not_allowed",
  )
}

pub fn not_held() -> Error { error.conflict("the edit isn't held", code: "not_held") }

pub fn not_accepted() -> Error {
  error.conflict("only an accepted edit can be undone", code: "not_accepted")
}

pub fn stale() -> Error {
  error.conflict("that isn't the current version", code: "stale")
}

pub fn no_effect() -> Error {
  error.conflict("that would leave the layout as it is", code: "no_effect")
}

pub fn reshaped() -> Error {
  error.conflict(
    "the layout's keys or layers have changed since the edit was made",
    code: "reshaped",
  )
}

pub fn conflicts() -> Error {
  error.conflict("the edit has conflicts, so say which side to keep", code: "conflicts")
}

// Nothing was saved, and the request can be sent again.
pub fn busy() -> Error {
  refusal = error.unavailable(code: "busy")
  error.with_client_message(refusal, "other requests were ahead of this one, so send it again")
}

pub fn new_conflicts(present: List<Conflict>) -> Response {
  message = "the edit has conflicts that its hold doesn't list, so check them, and then confirm"
  with_details(409, "new_conflicts", message, "conflicts", present)
}

pub fn unsound(flaws: Flaws) -> Response {
  with_details(422, "unsound", "the layout can't be accepted", "flaws", flaws)
}

// An Error can't carry another field, so a route returns this refusal, and doesn't fail with it.
fn with_details<T: Json>(status: u16, code: Str, message: Str, field: Str, details: T) -> Response {
  body = json.object().put("error", code).put("message", message).put(field, details)
  http.json(status, body.finish())
}
