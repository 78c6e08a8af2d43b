// Words the refusals that the server library leaves without an explanation.
import error { Error }
import server/http { Request, Response }

// Makes the response to every failure.
pub fn respond(request: Request, failure: Error) -> Response {
  http.coded_errors(request, explained(request, failure))
}

// Returns the failure with the same status and code, and a sentence if it needs one.
fn explained(request: Request, failure: Error) -> Error {
  if failure.code == "too_many" {
    refusal =
      error.new(429, "there have been too many requests, so try again later", code: "too_many")
    return error.with_retry_after(refusal, failure.wait())
  }

  rule = who_may(request.method, request.route()) else return failure
  match (failure.status, failure.code[..]) {
    (403, "outranked") => error.forbidden(rule, code: "outranked")
    (403, "") => error.forbidden(rule)  // The caller isn't a maintainer at all.
    else => failure
  }
}

fn who_may(method: Str, route: Str) -> error.Sentence? {
  if route != "/maintainers/:name" { return none }
  match method {
    "PUT" => "only the owner may appoint a maintainer, and nobody may appoint an owner"
    "DELETE" => "only the owner may dismiss a maintainer, and nobody may dismiss an owner"
    else => none
  }
}
