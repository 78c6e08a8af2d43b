// Takes the largest layout through the built server: the largest edits, a preview and an
// acceptance, then a kill, an undo, and last the same layout with dual-role and one-shot thumb
// keys.
import exec
import json
import web
import ./built { Layer, Layout, Place, SetKey, call, put_layout, sign_in, start, stop, submit }

const key_count = 128
const layer_count = 16

fn layer_name(layer: Int) -> Text { "layer-{layer}".pad_end(32, '_') }

fn character(number: Int) -> Text {
  "{Char.of(u32(0x4e00 + number)) else panic("not a character")}"
}

// Keys 0 to 14 each hold a layer, in any of 32,768 combinations. The other keys have characters,
// which `shift` rotates within each layer.
fn meaning(layer: Int, key: Int, shift: Int) -> Text {
  if key >= 15 { return character(layer * 113 + (key - 15 + shift) % 113) }
  if layer == 0 { "hold:{layer_name(key + 1)}" } else { "transparent" }
}

fn largest_layout(shift: Int) -> Layout {
  layers = List.filled_by(layer_count, layer => Layer {
    name: layer_name(layer),
    keys: List.filled_by(key_count, key => meaning(layer, key, shift)),
  })

  Layout { layers, required: List.filled_by(1_000, number => character(number)).join("") }
}

fn set_every_key(shift: Int) -> List<SetKey> {
  List.filled_by(layer_count * key_count, cell => {
    (layer, key) = (cell / key_count, cell % key_count)
    SetKey { at: Place { layer: layer_name(layer), key }, meaning: meaning(layer, key, shift) }
  })
}

fn current_layout(api: web.Client) -> Layout {
  json.parse(api.get("/layout").body).at("layout").decode<Layout>()
}

fn put_and_count_sequences(api: web.Client, based_on: Int, layout: Layout) {
  if put_layout(api, based_on, layout).at("sequences").items().count() != 1_000 {
    panic("a character has no sequence in version {based_on + 1}")
  }
}

// Sends two edits that each move every character, and returns the id of the second, which is held.
fn send_conflicting_edits(api: web.Client) -> Text {
  if submit(api, 1, set_every_key(1)).at("status").text() != "accepted" {
    panic("a sound edit wasn't accepted")
  }

  held = submit(api, 1, set_every_key(2))
  if held.at("hold").at("conflicts").items().count() != 113 * layer_count {
    panic("a conflict was missed")
  }

  held.at("id").text()
}

fn preview_and_accept_with_repairs(api: web.Client, id: Str) {
  repairs = set_every_key(3)
  trial = json.object().put("based_on", 1).put("changes", set_every_key(2)).put("repairs", repairs)
  shown = call(api, "POST", "/preview", trial.finish())
  if shown.at("layout").decode<Layout>() != largest_layout(3) { panic("the preview is wrong") }

  acceptance = json.object().put("against", 2).put("keep", "proposed").put("repairs", repairs)
  _ = call(api, "POST", "/edits/{id}/accept", acceptance.finish())
}

fn expect_nothing_lost(api: web.Client) {
  if current_layout(api) != largest_layout(3) { panic("the layout is lost") }
  if json.parse(api.get("/edits").body).at("edits").items().count() != 2 {
    panic("an edit is lost")
  }
}

fn undo_edit_and_repairs(api: web.Client, id: Str) {
  undo = call(api, "POST", "/edits/{id}/undo", `{"title":"Shift back"}`)
  if undo.at("changes").items().count() != 113 * layer_count
      or current_layout(api) != largest_layout(1) {
    panic("the undo is wrong")
  }
}

// The largest layout with dual-role keys for its holds, but for a one-shot key to the top layer.
// That makes 49,152 combinations.
fn with_thumb_keys() -> Layout {
  var layout = largest_layout(0)
  for key in 0..14 { layout.layers[0].keys[key] = "dual:{layer_name(key + 1)}:⌫" }
  layout.layers[0].keys[14] = "once:{layer_name(15)}"
  layout
}

fn main() {
  var server = start()
  api = sign_in("/login", "olga")
  put_and_count_sequences(api, 0, largest_layout(0))
  id = send_conflicting_edits(api)
  preview_and_accept_with_repairs(api, id)

  _ = exec.stop(server, :kill, 0s)
  server = start()
  expect_nothing_lost(api)

  undo_edit_and_repairs(api, id)
  put_and_count_sequences(api, 4, with_thumb_keys())
  stop(server)
}
