// A keyboard layout, and what makes one well formed. Whether it can be typed on isn't decided here.
import json { Json }

pub const max_keys = 128
pub const max_layers = 16
pub const max_required = 1_000

// A physical key, which is its position in each layer's list.
pub type Key = Int where 0 <= it < max_keys

// A layer's place in the stack, where the base layer is 0.
pub type LayerPosition = Int where 0 <= it < max_layers

const name_characters = ascii_set("abcdefghijklmnopqrstuvwxyz0123456789-_")

pub type LayerName = Text
  where 1 <= it.size <= 32 and it.bytes.all(byte => name_characters.has(byte)),
    "must be 1 to 32 lower-case letters, digits, - or _"

// What a key does on one layer. A switch key names its target and doesn't give its position, so
// that reordering the layers can't change it.
pub type Meaning =
  | transparent
  | blocked
  | character(Char)
  | hold(LayerName)
  | toggle(LayerName)
  | dual(Box<(LayerName, Char)>)  // Unboxed, it would make every key take more of a member's room.
  | once(LayerName)

pub Meaning is Shown {
  fn text(self) -> Text {
    match self {
      :transparent => "transparent"
      :blocked => "blocked"
      :character(character) => "{character}"
      :hold(name) => "hold:{name}"
      :toggle(name) => "toggle:{name}"
      :dual((name, character)) => "dual:{name}:{character}"
      :once(name) => "once:{name}"
    }
  }
}

pub Meaning is FromText {
  misfit = "must be one character, transparent, blocked, hold:LAYER, toggle:LAYER, dual:LAYER:C or once:LAYER"

  fn read(text: Str) -> Meaning? {
    if text.char_list() is [character] { return :character(character) }
    match text.cut(':') {
      ("transparent", none) => :transparent
      ("blocked", none) => :blocked
      ("hold", some(name)) => :hold(try LayerName.of(name))
      ("toggle", some(name)) => :toggle(try LayerName.of(name))
      ("dual", some(rest)) => {
        (name, tapped) = rest.cut(':')  // A name has no colon, though the character may be one.
        [character] = (try tapped).char_list() else return none
        :dual(Box.of((try LayerName.of(name), character)))
      }
      ("once", some(name)) => :once(try LayerName.of(name))
      else => none
    }
  }
}

// A key is saved and sent as its text, so a layout that's read back is the one that was judged.
pub proof fn meaning_reads_back(meaning: Meaning) { claim Meaning.read(meaning.text()) == meaning }

// Returns the layer that a switch key targets, or none for any other key.
pub fn Meaning.target(self) -> Str? {
  match self {
    :hold(name) | :toggle(name) | :dual((name, _)) | :once(name) => name
    :transparent | :blocked | :character(_) => none
  }
}

pub data Layer { name: LayerName, keys: List<Meaning> }

// One key on one layer.
pub data Place { layer: LayerName, key: Key }

pub type Required = Text
  where it.char_count() <= max_required and Set.of(it.char_list()).size == it.char_count(),
    "must have at most 1000 characters, and each only once"

// The layers go from the bottom up, and the first is the base layer.
pub data Layout { layers: List<Layer>, required: Required }
  where 1 <= layers.size <= max_layers, "must have 1 to 16 layers",
    1 <= layers[0].keys.size <= max_keys, "must have 1 to 128 keys",
    every layer in layers { layer.keys.size == layers[0].keys.size },
    "must have the same number of keys on each layer",
    has_unique_names(layers), "must have a different name for each layer",
    has_valid_targets(layers), "must switch only to its own layers, and not to the base layer"

pub Layout is Json

pub fn Layout.key_count(self) -> Size { @layers[0].keys.size }

pub fn Layout.order(self) -> List<LayerName> { @layers.map(layer => layer.name) }

// Returns where the layer that one of this layout's switch keys names is now.
pub fn Layout.target_position(self, name: Str) -> LayerPosition {
  claim result < @layers.size and @layers[result].name == name

  position_of(@layers, name) else panic("a switch key targets one of its layout's layers")
}

fn has_unique_names(layers: [Layer]) -> Bool {
  every i in 0..layers.size {
    every j in 0..i { layers[i].name != layers[j].name }
  }
}

fn has_valid_targets(layers: [Layer]) -> Bool {
  layers.all(layer => layer.keys.all(meaning => has_valid_target(layers, meaning)))
}

// The base layer is always on, so there's no switching to it.
pub fn has_valid_target(layers: [Layer], meaning: Meaning) -> Bool {
  name = meaning.target() else return true
  position_of(layers, name) is some(position) and position > 0
}

pub fn position_of(layers: [Layer], name: Str) -> Size? {
  layers.find_where(layer => layer.name == name)
}

// Returns none if there's no such layer or key.
pub fn meaning_at(layers: [Layer], place: Place) -> Meaning? {
  claim every layer in layers {
    if has_unique_names(layers) and layer.name == place.layer {
      result == layer.keys.get(place.key)
    }
  }

  claim if every layer in layers { layer.name != place.layer } { result is none }

  layers[try position_of(layers, place.layer)].keys.get(place.key)
}

// There's nothing more to a layout than its order, its keys' meanings and its required characters.
pub proof fn same_parts(a: Layout, b: Layout) {
  require a.order() == b.order() and a.required == b.required
  require every place: Place { meaning_at(a.layers, place) == meaning_at(b.layers, place) }
  claim a == b

  prove every i in 0..a.layers.size { a.layers[i] == b.layers[i] } by {
    prove every key: Key { a.layers[i].keys.get(key) == b.layers[i].keys.get(key) } by {
      place = Place { layer: a.layers[i].name, key }
      prove meaning_at(a.layers, place) == a.layers[i].keys.get(key)
      prove meaning_at(b.layers, place) == b.layers[i].keys.get(key)
    }
  }
}
