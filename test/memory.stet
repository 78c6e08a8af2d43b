// Has one account send the built server many slow requests together, and watches its peak memory.
// A scenario test can't, since a review takes no time there.
import exec
import io
import json
import tasks
import web
import ./built { Layer, Layout, Place, SetKey, sign_in, start }

// In bytes. The server takes about 50 MB when the same requests come one after another.
const max_memory = 150_000_000

fn layout_with(base: List<Text>) -> Layout {
  num = Layer { name: "num", keys: List.filled_by(20, _ => "transparent") }
  Layout { layers: [Layer { name: "base", keys: base }, num], required: "a" }
}

// They make 19 keys `hold:num`, which is too complex, and takes some 30 MB to find out.
fn slow_changes(count: Int) -> List<SetKey> {
  List.filled_by(count, i => SetKey {
    at: Place { layer: "base", key: i % 19 },
    meaning: "hold:num",
  })
}

fn send(client: web.Client, method: Str, path: Url, body: Str) -> web.Response {
  request = web.Request { method, body: :bytes("application/json", body) }
  :response(response) = client.send(path, request) else panic("a request got no response")
  response
}

// Each has this status and a layout that's too complex, unless it waited too long.
fn expect_too_complex(responses: [web.Response], status: u16) {
  for response in responses {
    reply = json.parse(response.body)
    is_right = if response.status == 503 {
      reply.at("error").text() == "busy"
    } else {
      response.status == status and reply.at("flaws").at("too_complex").bool()
    }

    if not is_right { panic("a slow request got the wrong reply") }
  }
}

fn expect_quick(client: web.Client, path: Url, body: Str, status: u16) {
  started = Clock.monotonic()
  response = send(client, "POST", path, body)
  took = Clock.monotonic() - started
  if response.status != status or took > 2s {
    panic("another member got {response.status} after {took}")
  }
}

fn expect_little_memory(server: exec.Child, cause: Literal) {
  status = io.read("/proc/{Exec.pid(server)}/status").utf8_lossy()
  line = status.lines().first_where(it => it.starts_with("VmHWM:")) else panic("it has no peak")
  peak = 1_024 * (line.words().get(1)?.to_int() else panic("the peak isn't a number"))
  Log.line("the peak is {peak / 1_000_000} MB after {cause}")
  if peak >= max_memory { panic("{cause} took too much memory") }
}

fn main() {
  server = start()
  (olga, ann, bob) = (sign_in("/login", "olga"), sign_in("/join", "ann"), sign_in("/join", "bob"))
  first = layout_with(List.filled_by(20, _ => "a"))
  _ = send(olga, "PUT", "/layout", json.object().put("based_on", 0).put("layout", first).finish())

  slow = json.object().put("based_on", 1).put("changes", slow_changes(19)).finish()
  quick = `"based_on":1,"changes":[{"type":"set","at":{"layer":"num","key":1},"meaning":"z"}]}`
  (previews, _) = tasks.all(
    () => tasks.map_index(300, _ => send(ann, "POST", "/preview", slow)),
    () => {
      _ = tasks.sleep(1s)
      expect_quick(bob, "/preview", "\{" + quick, 200)
      expect_quick(bob, "/edits", `{"title":"Add z",` + quick, 201)
    },
  )

  expect_little_memory(server, "previews")
  expect_too_complex(previews, 200)

  if exec.stop(server, :term, 10s) is not :exited(0) { panic("the server didn't stop cleanly") }
}
