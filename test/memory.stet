// Has one account send the built server many slow requests together, and watches its peak memory.
// A scenario test can't, since a review takes no time there.
import exec
import io
import json
import tasks
import web
import ./built { Layer, Layout, Place, SetKey, put_layout, send, sign_in, start, stop, submit }

// In bytes. The server takes about 50 MB when the same requests come one after another.
const max_memory = 150_000_000

fn layout_with(base: List<Text>) -> Layout {
  num = Layer { name: "num", keys: List.filled_by(20, _ => "transparent") }
  Layout { layers: [Layer { name: "base", keys: base }, num], required: "a" }
}

// They make 19 keys `hold:num`, which is too complex, and takes some 30 MB to find out.
fn slow_changes() -> List<SetKey> {
  List.filled_by(19, key => SetKey { at: Place { layer: "base", key }, meaning: "hold:num" })
}

// Each has this status and a layout that's too complex, unless it waited too long.
fn expect_too_complex(responses: [web.Response], status: u16) {
  for response in responses {
    reply = json.parse(response.body)
    is_right = if response.status == 503 {
      reply.at("error").text() == "busy"
    } else {
      response.status == status and reply.at("flaws").at("too_complex").bool()
    }

    if not is_right { panic("a slow request got the wrong reply") }
  }
}

fn expect_quick(client: web.Client, path: Url, body: Str, status: u16) {
  started = Clock.monotonic()
  response = send(client, "POST", path, body)
  took = Clock.monotonic() - started
  if response.status != status or took > 2s {
    panic("another member got {response.status} after {took}")
  }
}

fn expect_little_memory(server: exec.Child, cause: Literal) {
  status = io.read("/proc/{Exec.pid(server)}/status").utf8_lossy()
  line = status.lines().first_where(it => it.starts_with("VmHWM:")) else panic("it has no peak")
  peak = 1_024 * (line.words().get(1)?.to_int() else panic("the peak isn't a number"))
  Log.line("the peak is {peak / 1_000_000} MB after {cause}")
  if peak >= max_memory { panic("{cause} took too much memory") }
}

// These are quick to review, but the server can't keep all of their bodies while they wait.
fn send_largest_previews(server: exec.Child) {
  member = sign_in("/join", "cy")
  list = List.filled(2_048, SetKey { at: Place { layer: "num", key: 0 }, meaning: "x" })
  trial = json.object().put("based_on", 1).put("changes", list).put("repairs", list)
  body = trial.finish().pad_end(1 << 20)
  statuses = tasks.map_index(300, _ => send(member, "POST", "/preview", body).status)
  expect_little_memory(server, "the largest previews")
  if statuses.any(status => status != 200) { panic("one of the largest previews was refused") }
}

// An acceptance and a whole layout are explored too.
fn send_as_maintainer(server: exec.Child, owner: web.Client) {
  id = submit(owner, 1, slow_changes()).at("id").text()
  acceptances = tasks.map_index(30, _ => send(owner, "POST", "/edits/{id}/accept", `{"against":2}`))
  expect_little_memory(server, "acceptances")
  expect_too_complex(acceptances, 422)

  layout = layout_with(List.filled_by<Text>(19, _ => "hold:num") + ["a"])
  body = json.object().put("based_on", 2).put("layout", layout).finish()
  layouts = tasks.map_index(30, _ => send(owner, "PUT", "/layout", body))
  expect_little_memory(server, "whole layouts")
  expect_too_complex(layouts, 422)
}

fn main() {
  server = start()
  (olga, ann, bob) = (sign_in("/login", "olga"), sign_in("/join", "ann"), sign_in("/join", "bob"))
  _ = put_layout(olga, 0, layout_with(List.filled_by(20, _ => "a")))

  slow = json.object().put("based_on", 1).put("changes", slow_changes()).finish()
  quick = `"based_on":1,"changes":[{"type":"set","at":{"layer":"num","key":1},"meaning":"z"}]}`
  (previews, _) = tasks.all(
    () => tasks.map_index(300, _ => send(ann, "POST", "/preview", slow)),
    () => {
      _ = tasks.sleep(1s)
      expect_quick(bob, "/preview", "\{" + quick, 200)
      expect_quick(bob, "/edits", `{"title":"Add z",` + quick, 201)
    },
  )

  expect_little_memory(server, "previews")
  expect_too_complex(previews, 200)
  send_largest_previews(server)
  send_as_maintainer(server, olga)
  stop(server)
}
