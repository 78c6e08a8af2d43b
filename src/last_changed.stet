// Remembers when each part of the layout last changed. Comparing two versions can't tell, since a
// change between them may have been taken back.
import ./layout { Layer, LayerName, Layout, Place, max_keys, meaning_at }

// The number of the latest version that changed the order of the layers, and each key, or else 0.
pub data LastChanged { order: Int = 0, keys: Map<LayerName, List<Int>> = Map() }

pub fn LastChanged.at(self, place: Place) -> Int { @keys.get(place.layer)?.get(place.key) else 0 }

// What's different in `newer` last changed at `number`, and the rest when `earlier` says.
pub spec fn LastChanged.follows(
  self,
  earlier: LastChanged,
  older: Layout,
  newer: Layout,
  number: Int,
) -> Bool {
  @order == (if newer.order() == older.order() { earlier.order } else { number })
    and every place: Place {
      if meaning_at(newer.layers, place) is some(meaning) {
        @at(place)
          == if meaning_at(older.layers, place) == meaning { earlier.at(place) } else { number }
      }
    }
}

// Adds the version `number`, whose layout is `newer`, to a history that ends with `older`.
pub fn LastChanged.with_version(self, older: Layout, newer: Layout, number: Int) -> LastChanged {
  claim result.follows(self, older, newer, number)

  var keys = Map<LayerName, List<Int>>()
  for done, layer in newer.layers {
    invariant every i in 0..done {
      keys.get(newer.layers[i].name) == @of_layer(older, newer.layers[i], number)
    }

    keys[layer.name] = @of_layer(older, layer, number)
  }

  LastChanged { order: if newer.order() == older.order() { @order } else { number }, keys }
}

fn LastChanged.of_layer(self, older: Layout, layer: Layer, number: Int) -> List<Int> {
  require layer.keys.size <= max_keys

  List.filled_by(layer.keys.size, key => {
    place = Place { layer: layer.name, key }
    if meaning_at(older.layers, place) == layer.keys[key] { @at(place) } else { number }
  })
}

// What has changed since the version `seen`, even if it has changed back.
pub data Unseen { last_changed: LastChanged = LastChanged {}, seen: Int = 0 }

pub fn Unseen.has_order(self) -> Bool { @last_changed.order > @seen }

pub fn Unseen.has_key(self, place: Place) -> Bool { @last_changed.at(place) > @seen }
