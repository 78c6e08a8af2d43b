// Sends the largest layout and the largest edits through the built server, and then kills it. It
// also races a slow edit with quick ones, since a review takes no time in a scenario test.
import exec
import json
import tasks
import web
import ./built { Layer, Layout, Place, SetKey, sign_in, start }

const key_count = 128
const layer_count = 16

fn layer_name(layer: Int) -> Text { "layer-{layer}".pad_end(32, '_') }

fn character(number: Int) -> Text {
  "{Char.of(u32(0x4e00 + number)) else panic("not a character")}"
}

// Keys 0 to 14 each hold a layer, in any of 32,768 combinations. The other keys have characters,
// which `shift` rotates within each layer.
fn meaning(layer: Int, key: Int, shift: Int) -> Text {
  if key >= 15 { return character(layer * 113 + (key - 15 + shift) % 113) }
  if layer == 0 { "hold:{layer_name(key + 1)}" } else { "transparent" }
}

fn largest_layout(shift: Int) -> Layout {
  layers = List.filled_by(layer_count, layer => Layer {
    name: layer_name(layer),
    keys: List.filled_by(key_count, key => meaning(layer, key, shift)),
  })

  Layout { layers, required: List.filled_by(1_000, number => character(number)).join("") }
}

fn set_every_key(shift: Int) -> List<SetKey> {
  List.filled_by(layer_count * key_count, cell => {
    (layer, key) = (cell / key_count, cell % key_count)
    SetKey { at: Place { layer: layer_name(layer), key }, meaning: meaning(layer, key, shift) }
  })
}

fn call(api: web.Client, method: Str, path: Url, body: Str) -> json.Doc {
  started = Clock.monotonic()
  response = api.request(path, web.Request { method, body: :bytes("application/json", body) })
  Log.line("a call took {Clock.monotonic() - started}")
  json.parse(response.body)
}

fn submit(api: web.Client, shift: Int) -> json.Doc {
  body = json.object().put("title", "Shift").put("based_on", 1).put("changes", set_every_key(shift))
  call(api, "POST", "/edits", body.finish())
}

fn set_base_keys(api: web.Client, based_on: Int, count: Int, to: Str) -> json.Doc {
  list = List.filled_by(count, key => SetKey { at: Place { layer: "base", key }, meaning: to })
  body = json.object().put("title", "Set").put("based_on", based_on).put("changes", list).finish()
  request = web.Request { method: "POST", body: :bytes("application/json", body) }
  json.parse(api.request("/edits", request).body)
}

// An edit that's slow to review doesn't have to wait until everyone else has stopped editing.
fn race_slow_edit(owner: web.Client) {
  member = sign_in("/join", "ann")
  keys = List.filled_by<Text>(key_count, _ => "transparent")
  layout = Layout { layers: ["base", "num"].map(name => Layer { name, keys }), required: "" }
  replaced = json.parse(owner.get("/layout").body).at("version").int()
  body = json.object().put("based_on", replaced).put("layout", layout).finish()
  first = call(owner, "PUT", "/layout", body).at("version").int()

  quick_edits = 200
  (against, _) = tasks.all(
    () => set_base_keys(owner, first, 16, "hold:num").at("hold").at("against").int(),
    () => {
      for i in 0..quick_edits { _ = set_base_keys(member, first + i, 1, character(i)) }
    },
  )

  if against >= first + quick_edits / 2 { panic("{against - first} edits overtook a slow one") }
}

// The largest layout with dual-role keys for its holds, but for a one-shot key to the top layer.
// That makes 49,152 combinations.
fn put_thumb_keys(owner: web.Client) {
  var layout = largest_layout(0)
  for key in 0..14 { layout.layers[0].keys[key] = "dual:{layer_name(key + 1)}:⌫" }
  layout.layers[0].keys[14] = "once:{layer_name(15)}"

  replaced = json.parse(owner.get("/layout").body).at("version").int()
  body = json.object().put("based_on", replaced).put("layout", layout).finish()
  if call(owner, "PUT", "/layout", body).at("sequences").items().count() != 1_000 {
    panic("a character has no sequence with the thumb keys")
  }
}

fn main() {
  var server = start()
  api = sign_in("/login", "olga")

  first = json.object().put("based_on", 0).put("layout", largest_layout(0)).finish()
  if call(api, "PUT", "/layout", first).at("sequences").items().count() != 1_000 {
    panic("a character has no sequence")
  }

  if submit(api, 1).at("status").text() != "accepted" { panic("a sound edit wasn't accepted") }
  held = submit(api, 2)
  if held.at("hold").at("conflicts").items().count() != 113 * layer_count {
    panic("a conflict was missed")
  }

  trial = json.object()
    .put("based_on", 1)
    .put("changes", set_every_key(2))
    .put("repairs", set_every_key(3))
  if call(api, "POST", "/preview", trial.finish()).at("layout").decode<Layout>()
      != largest_layout(3) {
    panic("the preview is wrong")
  }

  acceptance =
    json.object().put("against", 2).put("keep", "proposed").put("repairs", set_every_key(3))
  _ = call(api, "POST", "/edits/{held.at("id").text()}/accept", acceptance.finish())

  // The accepted layout is really on the disk.
  _ = exec.stop(server, :kill, 0s)
  server = start()
  if json.parse(api.get("/layout").body).at("layout").decode<Layout>() != largest_layout(3) {
    panic("the layout is lost")
  }

  if json.parse(api.get("/edits").body).at("edits").items().count() != 2 {
    panic("an edit is lost")
  }

  // It takes back both the edit and its repairs.
  undo = call(api, "POST", "/edits/{held.at("id").text()}/undo", `{"title":"Shift back"}`)
  if undo.at("changes").items().count() != 113 * layer_count
      or json.parse(api.get("/layout").body).at("layout").decode<Layout>() != largest_layout(1) {
    panic("the undo is wrong")
  }

  put_thumb_keys(api)
  race_slow_edit(api)

  if exec.stop(server, :term, 10s) is not :exited(0) { panic("the server didn't stop cleanly") }
}
