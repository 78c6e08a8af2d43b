// The ways in which a request is refused. Only a 400 is worded elsewhere, beside the field that
// it's about.
import error { Error }
import json { Json }
import server/http { Request, Response }
import ./merge { Conflict }
import ./verdict { Flaws }

pub fn not_allowed() -> Error {
  error.forbidden(
    "only a maintainer may decide on an edit, and only its author may withdraw it",
    code: "not_allowed",
  )
}

pub fn not_held() -> Error { error.conflict("the edit isn't held", code: "not_held") }

pub fn not_accepted() -> Error {
  error.conflict("only an accepted edit can be undone", code: "not_accepted")
}

pub fn stale() -> Error {
  error.conflict("that isn't the current version", code: "stale")
}

pub fn no_effect() -> Error {
  error.conflict("that would leave the layout as it is", code: "no_effect")
}

pub fn reshaped() -> Error {
  error.conflict(
    "the layout's keys or layers have changed since the edit was made",
    code: "reshaped",
  )
}

pub fn conflicts() -> Error {
  error.conflict("the edit has conflicts, so say which side to keep", code: "conflicts")
}

// Nothing was saved, and the request can be sent again.
pub fn busy() -> Error {
  refusal = error.unavailable(code: "busy")
  error.with_client_message(refusal, "other requests were ahead of this one, so send it again")
}

pub fn new_conflicts(present: List<Conflict>) -> Response {
  message = "the edit has conflicts that its hold doesn't list, so check them, and then confirm"
  with_details(409, "new_conflicts", message, "conflicts", present)
}

pub fn unsound(flaws: Flaws) -> Response {
  with_details(422, "unsound", "the layout can't be accepted", "flaws", flaws)
}

// An Error can't carry another field, so a route returns this refusal, and doesn't fail with it.
fn with_details<T: Json>(status: u16, code: Str, message: Str, field: Str, details: T) -> Response {
  body = json.object().put("error", code).put("message", message).put(field, details)
  http.json(status, body.finish())
}

// Makes the response to every failure.
pub fn respond(request: Request, failure: Error) -> Response {
  http.coded_errors(request, explained(request, failure))
}

// Returns the failure with the same status and code, and a sentence if it needs one.
fn explained(request: Request, failure: Error) -> Error {
  if failure.code == "too_many" {
    refusal =
      error.new(429, "there have been too many requests, so try again later", code: "too_many")
    return error.with_retry_after(refusal, failure.wait())
  }

  rule = who_may(request.method, request.route()) else return failure
  match (failure.status, failure.code[..]) {
    (403, "outranked") => error.forbidden(rule, code: "outranked")
    (403, "") => error.forbidden(rule)  // The caller isn't a maintainer at all.
    else => failure
  }
}

fn who_may(method: Str, route: Str) -> error.Sentence? {
  if route != "/maintainers/:name" { return none }
  match method {
    "PUT" => "only the owner may appoint a maintainer, and nobody may appoint an owner"
    "DELETE" => "only the owner may dismiss a maintainer, and nobody may dismiss an owner"
    else => none
  }
}
