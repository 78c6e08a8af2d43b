// A three-way merge. `original` is the version that an edit was made on, `proposed` is that version
// with the edit, and `current` is what has been accepted since.
import json { Json }
import ./layout { Layer, LayerName, Layout, Meaning, Place, meaning_at }

pub type Side = current | proposed
pub Side is Json

// Both sides changed the same thing, in different ways.
pub type Conflict = key(KeyConflict) | order(OrderConflict)
pub Conflict is Json { tag = :member("type") }

pub data KeyConflict { at: Place, current: Meaning, proposed: Meaning }
pub data OrderConflict { current: List<LayerName>, proposed: List<LayerName> }

pub data Merged { layout: Layout, conflicts: List<Conflict> }

// Layers are matched by name, so an edit to a layer follows it if it has moved. The side to `keep`
// wins each conflict. Returns none unless the layouts have the same keys and layers.
pub fn merge(original: Layout, current: Layout, proposed: Layout, keep: Side) -> Merged? {
  if not (has_same_shape(original, current) and has_same_shape(original, proposed)) { return none }

  var layers = List<Layer>(), conflicts = List<Conflict>()
  orders = Three {
    original: original.order(),
    current: current.order(),
    proposed: proposed.order(),
  }

  if orders.is_conflict() {
    conflicts.push(:order(OrderConflict { current: orders.current, proposed: orders.proposed }))
  }

  for name in orders.merged(keep) {
    var keys = List<Meaning>()
    for key in 0..original.key_count() {
      at = Place { layer: name, key }
      three = Three {
        original: known_meaning(original, at),
        current: known_meaning(current, at),
        proposed: known_meaning(proposed, at),
      }

      if three.is_conflict() {
        conflicts.push(:key(KeyConflict { at, current: three.current, proposed: three.proposed }))
      }

      keys.push(three.merged(keep))
    }

    layers.push(Layer { name, keys })
  }

  Merged { layout: Layout { layers, required: current.required }, conflicts }
}

fn has_same_shape(a: Layout, b: Layout) -> Bool {
  a.key_count() == b.key_count()
    and a.layers[0].name == b.layers[0].name
    and a.layers.all(layer => b.order().has(layer.name))
    and b.layers.all(layer => a.order().has(layer.name))
}

fn known_meaning(layout: Layout, place: Place) -> Meaning {
  meaning_at(layout.layers, place) else panic("the layouts have the same shape")
}

// One thing, as each of the layouts has it.
data Three<T: Equal + Copy> { original: T, current: T, proposed: T }

fn Three.is_conflict(self) -> Bool {
  @current != @original and @proposed != @original and @current != @proposed
}

fn Three.merged(self, keep: Side) -> T {
  if @proposed == @original or (@is_conflict() and keep is :current) { @current } else { @proposed }
}
