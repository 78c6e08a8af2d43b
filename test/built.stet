// What the scripts share: starting the built server, signing in to it, and the JSON that it takes.
import exec
import json { Json }
import settings
import web

const password = "a long password"

data Login is Json { name: Text, password: Text }
pub data Layer is Json { name: Text, keys: List<Text> }
pub data Layout is Json { layers: List<Layer>, required: Text }
pub data Place is Json { layer: Text, key: Int }
pub data SetKey { kind: Text = "set", at: Place, meaning: Text }
pub SetKey is Json { kind as "type" }

// Starts the server, and waits until it says that it's ready.
pub fn start() -> exec.Child {
  program = settings.program("PROGRAM") else panic("PROGRAM isn't set")
  options = exec.Start {
    output: :pipe,
    error: :inherit,
    overrides: exec.any_environment(),
    settings: [
      exec.EnvVar { name: "OWNER_NAME", value: "olga" },
      exec.EnvVar { name: "OWNER_PASSWORD", value: password },
    ],
  }

  :started(server) = exec.start(program, options) else panic("the server didn't start")
  if Exec.stream(server, :output)?.next() is none { panic("the server didn't start") }
  server
}

// Joins or logs in, and returns a client that sends the member's token.
pub fn sign_in(path: Url, name: Str) -> web.Client {
  url = settings.url("URL") else panic("URL isn't set")
  var client = web.Client { site: web.site(url), timeout: 60s }
  response = client.post(path, :bytes("application/json", json.encode(Login { name, password })))
  client.auth = web.bearer_from_secret(copy json.parse(response.body).at("token").text(), url)
  client
}
