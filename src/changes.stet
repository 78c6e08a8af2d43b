// The changes that an edit is made of.
import error
import json { Json }
import ./layout { Layer, LayerName, Layout, Meaning, Place }
import ./layout { has_valid_target, meaning_at, position_of }

pub data SetKey { at: Place, meaning: Meaning }
pub data Swap { first: Place, second: Place }

// Names every layer, from the bottom up.
pub data Reorder { layers: List<LayerName> }

pub type Change = set(SetKey) | swap(Swap) | reorder(Reorder)
pub Change is Json { tag = :member("type") }

pub table Reason | message: error.Sentence {
  no_such_key    | "names a layer or a key that the layout doesn't have"
  bad_target     | "must switch to one of the layout's layers, and not to the base layer"
  bad_order      | "must name each layer once, with the base layer first"
}

// The change at `position` doesn't fit the layout.
pub data Misfit { position: Size, reason: Reason }

// Each key means the same on the layer of each name, so each switch key has the same target.
spec fn have_same_keys(a: [Layer], b: [Layer]) -> Bool {
  every place: Place { meaning_at(a, place) == meaning_at(b, place) }
}

// Makes the changes one after another.
pub fn apply(layout: Layout, changes: [Change]) -> Layout {
  claim if succeeds and changes.all(change => change is :reorder(_)) {
    have_same_keys(result.layers, layout.layers)
  }

  var layers = copy layout.layers
  for position, change in changes {
    make(edit layers, change) catch reason { fail Misfit { position, reason } }
  }

  Layout { layers, required: layout.required }
}

fn make(edit layers: List<Layer>, change: Change) {
  claim if change is :reorder(_) { have_same_keys(layers, old layers) }

  match change {
    :set(SetKey { at, meaning }) => {
      if not has_valid_target(layers, meaning) { fail Reason.bad_target }
      put(edit layers, at, meaning)
    }
    :swap(Swap { first, second }) => {
      first_meaning = meaning_at(layers, first) else fail Reason.no_such_key
      second_meaning = meaning_at(layers, second) else fail Reason.no_such_key
      put(edit layers, first, second_meaning)
      put(edit layers, second, first_meaning)
    }
    :reorder(order) => layers = reordered(layers, order.layers) else fail Reason.bad_order
  }
}

fn put(edit layers: List<Layer>, place: Place, meaning: Meaning) {
  position = position_of(layers, place.layer) else fail Reason.no_such_key
  if place.key >= layers[position].keys.size { fail Reason.no_such_key }
  layers[position].keys[place.key] = meaning
}

fn reordered(layers: [Layer], order: [LayerName]) -> List<Layer>? {
  claim if result is some(moved) { have_same_keys(moved, layers) }
  claim if result is some(moved) { moved.map(layer => layer.name) == order }

  if order.size != layers.size or order[0] != layers[0].name { return none }
  if not layers.all(layer => order.has(layer.name)) { return none }

  var moved = List<Layer>()
  for at, name in order {
    invariant moved.size == at
    invariant every i in 0..at {
      position_of(layers, order[i]) is some(from) and moved[i] == layers[from]
    }

    moved.push(layers[try position_of(layers, name)])
  }

  moved
}
