// Helpers that write layouts, key sequences and changes briefly.
import random
import ./changes { Change, Reorder, SetKey, Swap }
import ./layout { Layer, LayerName, Layout, Meaning, Place }
import ./typing { Step }

// Reads a meaning, where _ is short for transparent, # is for blocked and ␣ is a space.
pub fn meaning_of(word: Str) -> Meaning {
  match word {
    "_" => :transparent
    "#" => :blocked
    else => Meaning.read(word.replace("␣", " ")) else panic("not a meaning")
  }
}

// Each row is a layer's name and then its keys, as in "num 1 2 _".
pub fn layout_of(required: Str, rows: [Str]) -> Layout {
  layers = rows.map(row => {
    words = row.words().list()
    Layer { name: words[0], keys: words[1..].map(word => meaning_of(word)) }
  })

  Layout { layers, required }
}

// "+3 0 -3" holds key 3, taps key 0 and releases key 3.
pub fn steps_of(text: Str) -> List<Step> {
  text.words().map(word => Step {
    action: if word[0] == '+' { :hold } else if word[0] == '-' { :release } else { :tap },
    key: word.trim_chars(ascii_set("+-")).to_int() else panic("not a key"),
  })
}

const small_words = "_ _ _ # a b c hold:x hold:y hold:z toggle:x toggle:y toggle:z"

// A layout of four keys and four layers, about half of whose keys are switches.
pub fn small_layout(edit rng: random.Rng, more_words: Str) -> Layout {
  words = small_words.words().list() + more_words.words().list()
  layers = ["base", "x", "y", "z"].map(name => Layer {
    name,
    keys: List.filled_by(4, _ => meaning_of(words[rng.below(words.size)])),
  })

  Layout { layers, required: "abc" }
}

// "num.2" is key 2 on the layer num.
pub fn place_of(text: Str) -> Place {
  (layer, key) = text.cut('.')
  Place { layer, key: key?.to_int() else panic("not a key") }
}

pub fn set_key(place: Str, meaning: Str) -> Change {
  :set(SetKey { at: place_of(place), meaning: meaning_of(meaning) })
}

pub fn swap_keys(first: Str, second: Str) -> Change {
  :swap(Swap { first: place_of(first), second: place_of(second) })
}

pub fn reorder(names: Str) -> Change {
  :reorder(Reorder { layers: names.words().list().map<LayerName>(name => name) })
}

// One or two changes to a layout of three keys, whose layers are base, x, y and z.
pub fn small_changes(edit rng: random.Rng) -> List<Change> {
  words =
    "_ _ a b c hold:x hold:y toggle:x toggle:z dual:x:a dual:x:b dual:y:a once:x once:z".words()
      .list()
  places = "base.0 base.1 base.2 x.0 x.1 y.0 y.2 z.1".words().list()
  orders = ["base x y z", "base y x z", "base z y x"]
  List.filled_by(1 + rng.below(2), _ => match rng.below(4) {
    0 => reorder(orders[rng.below(orders.size)])
    1 => swap_keys(places[rng.below(places.size)], places[rng.below(places.size)])
    else => set_key(places[rng.below(places.size)], words[rng.below(words.size)])
  })
}
