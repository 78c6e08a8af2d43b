// What the scripts share: running the built server, sending it requests, and the JSON that it
// takes.
import exec
import json { Json }
import settings
import web

const password = "a long password"

data Login is Json { name: Text, password: Text }
pub data Layer is Json { name: Text, keys: List<Text> }
pub data Layout is Json { layers: List<Layer>, required: Text }
pub data Place is Json { layer: Text, key: Int }
pub data SetKey { kind: Text = "set", at: Place, meaning: Text }
pub SetKey is Json { kind as "type" }

// Starts the server, and waits until it says that it's ready.
pub fn start() -> exec.Child {
  program = settings.program("PROGRAM") else panic("PROGRAM isn't set")
  options = exec.Start {
    output: :pipe,
    error: :inherit,
    overrides: exec.any_environment(),
    settings: [
      exec.EnvVar { name: "OWNER_NAME", value: "olga" },
      exec.EnvVar { name: "OWNER_PASSWORD", value: password },
    ],
  }

  :started(server) = exec.start(program, options) else panic("the server didn't start")
  if Exec.stream(server, :output)?.next() is none { panic("the server didn't start") }
  server
}

pub fn stop(take server: exec.Child) {
  if exec.stop(server, :term, 10s) is not :exited(0) { panic("the server didn't stop cleanly") }
}

// Joins or logs in, and returns a client that sends the member's token.
pub fn sign_in(path: Url, name: Str) -> web.Client {
  url = settings.url("URL") else panic("URL isn't set")
  var client = web.Client { site: web.site(url), timeout: 60s }
  response = client.post(path, :bytes("application/json", json.encode(Login { name, password })))
  client.auth = web.bearer_from_secret(copy json.parse(response.body).at("token").text(), url)
  client
}

// Sends a JSON body, and returns the response, whatever its status.
pub fn send(client: web.Client, method: Str, path: Url, body: Str) -> web.Response {
  request = web.Request { method, body: :bytes("application/json", body) }
  :response(response) = client.send(path, request) else panic("a request got no response")
  response
}

// The same, for a request that has to succeed. Returns its reply.
pub fn call(client: web.Client, method: Str, path: Url, body: Str) -> json.Doc {
  started = Clock.monotonic()
  response = send(client, method, path, body)
  Log.line("a call took {Clock.monotonic() - started}")
  if response.status is not 200 | 201 { panic("a request got {response.status}") }
  json.parse(response.body)
}

pub fn put_layout(owner: web.Client, based_on: Int, layout: Layout) -> json.Doc {
  call(
    owner,
    "PUT",
    "/layout",
    json.object().put("based_on", based_on).put("layout", layout).finish(),
  )
}

pub fn submit(member: web.Client, based_on: Int, list: List<SetKey>) -> json.Doc {
  body = json.object().put("title", "An edit").put("based_on", based_on).put("changes", list)
  call(member, "POST", "/edits", body.finish())
}
