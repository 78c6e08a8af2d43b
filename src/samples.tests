// Helpers that write layouts briefly.
import ./layout { Layer, LayerName, Layout, Meaning, Required }

// Reads a meaning, where _ is short for transparent and # for blocked.
pub fn meaning_of(word: Str) -> Meaning {
  match word {
    "_" => :transparent
    "#" => :blocked
    else => Meaning.read(word) else panic("not a meaning")
  }
}

// Each row is a layer's name and then its keys, as in "num 1 2 _".
pub fn layout_of(required: Str, rows: [Str]) -> Layout {
  layers = rows.map(row => {
    words = row.words().list()
    Layer { name: words[0], keys: words[1..].map(word => meaning_of(word)) }
  })

  Layout { layers, required }
}
