// The changes that an edit is made of.
part proofs/changes

import error
import json { Json }
import ./layout { Layer, LayerName, Layout, Meaning, Place }
import ./layout { has_valid_target, meaning_at, position_of, same_parts }

pub data SetKey { at: Place, meaning: Meaning }
pub data Swap { first: Place, second: Place }

// Names every layer, from the bottom up.
pub data Reorder { layers: List<LayerName> }

pub type Change = set(SetKey) | swap(Swap) | reorder(Reorder)
pub Change is Json { tag = :member("type") }

pub table Reason | message: error.Sentence {
  no_such_key    | "names a layer or a key that the layout doesn't have"
  bad_target     | "must switch to one of the layout's layers, and not to the base layer"
  bad_order      | "must name each layer once, with the base layer first"
}

// The change at `position` doesn't fit the layout.
pub data Misfit { position: Size, reason: Reason }

// Makes the changes one after another.
pub fn apply(layout: Layout, changes: [Change]) -> Layout {
  claim succeeds == every change in changes { fits(layout.layers, change) }
  claim if succeeds { is_applied(layout, changes, result) }

  // However the layers are reordered, a key that no set or swap names is as it was.
  claim if succeeds {
    every place: Place {
      if every change in changes { not touches(change, place) } {
        meaning_at(result.layers, place) == meaning_at(layout.layers, place)
      }
    }
  }

  var layers = copy layout.layers
  for position, change in changes {
    invariant every done in changes[..position] { fits(layout.layers, done) }
    invariant is_order_of(layout.layers, names(layers))
    invariant every place: Place { has_key(layers, place) == has_key(layout.layers, place) }
    invariant names(layers) == order_after(layout.layers, changes[..position])
    invariant every place: Place {
      meaning_at(layers, place) == meaning_after(layout.layers, changes[..position], place)
    }

    prove fits(layers, change) == fits(layout.layers, change)
    make(edit layers, change) catch reason { fail Misfit { position, reason } }
  }

  Layout { layers, required: layout.required }
}

fn make(edit layers: List<Layer>, change: Change) {
  proved require layers.size > 0
  claim succeeds == fits(old layers, change)
  claim if change is :reorder(_) { have_same_keys(layers, old layers) }
  claim if succeeds { names(layers) == order_after(old layers, [change]) }
  claim if succeeds {
    every place: Place {
      meaning_at(layers, place) == meaning_after(old layers, [change], place)
    }
  }

  match change {
    :set(SetKey { at, meaning }) => {
      if not has_valid_target(layers, meaning) { fail Reason.bad_target }
      put(edit layers, at, meaning)
    }
    :swap(Swap { first, second }) => {
      first_meaning = meaning_at(layers, first) else fail Reason.no_such_key
      second_meaning = meaning_at(layers, second) else fail Reason.no_such_key
      put(edit layers, first, second_meaning)
      put(edit layers, second, first_meaning)
    }
    :reorder(order) => layers = reordered(layers, order.layers) else fail Reason.bad_order
  }
}

fn put(edit layers: List<Layer>, place: Place, meaning: Meaning) {
  claim succeeds == (meaning_at(old layers, place) is not none)
  claim names(layers) == names(old layers)
  claim if succeeds {
    every other: Place {
      meaning_at(layers, other)
        == if other == place { some(meaning) } else { meaning_at(old layers, other) }
    }
  }

  position = position_of(layers, place.layer) else fail Reason.no_such_key
  if place.key >= layers[position].keys.size { fail Reason.no_such_key }
  layers[position].keys[place.key] = meaning
}

fn reordered(layers: [Layer], order: [LayerName]) -> List<Layer>? {
  claim (result is not none) == is_order_of(layers, order)
  claim if result is some(moved) { have_same_keys(moved, layers) }
  claim if result is some(moved) { moved.map(layer => layer.name) == order }

  if order.size != layers.size or order[0] != layers[0].name { return none }
  if not layers.all(layer => order.has(layer.name)) { return none }

  var moved = List<Layer>()
  for at, name in order {
    invariant moved.size == at
    invariant every i in 0..at {
      position_of(layers, order[i]) is some(from) and moved[i] == layers[from]
    }

    moved.push(layers[try position_of(layers, name)])
  }

  moved
}

// Returns a set for each key that's different in `wanted`, and then a reorder if its order is.
// The layouts have the same keys and layers.
pub fn between(layout: Layout, wanted: Layout) -> List<Change> {
  claim every change: Change { result.has(change) == is_needed(layout, wanted, change) }
  claim result.all_distinct(change => change)
  claim every i in 1..result.size { result[i - 1] is :set(_) }

  // Making them gives every key the meaning that's wanted, and the layers their order.
  claim order_after(layout.layers, result) == names(wanted.layers)
  claim every place: Place {
    meaning_after(layout.layers, result, place)
      == (meaning_at(wanted.layers, place) else meaning_at(layout.layers, place))
  } by {
    if meaning_at(wanted.layers, place) is some(meaning) {
      prove result.has(:set(SetKey { at: place, meaning }))
        == (meaning_at(layout.layers, place) != meaning)
    }
  }

  var changes = List<Change>()
  for done, layer in wanted.layers {
    invariant changes.all_distinct(change => change)
    invariant every change: Change {
      changes.has(change)
        == (is_needed(layout, wanted, change)
          and change is :set(set)
          and names(wanted.layers)[..done].has(set.at.layer))
    }

    for key, meaning in layer.keys {
      invariant changes.all_distinct(change => change)
      invariant every change: Change {
        changes.has(change)
          == (is_needed(layout, wanted, change)
            and change is :set(set)
            and (names(wanted.layers)[..done].has(set.at.layer)
              or (set.at.layer == layer.name and set.at.key < key)))
      }

      at = Place { layer: layer.name, key }
      if meaning_at(layout.layers, at) != meaning { changes.push(:set(SetKey { at, meaning })) }
    }
  }

  if layout.order() != wanted.order() { changes.push(:reorder(Reorder { layers: wanted.order() })) }
  proof needed_changes_made(layout, wanted, changes)
  changes
}

// The words in which claims speak of changes.

// Each key means the same on the layer of each name, so each switch key has the same target.
spec fn have_same_keys(a: [Layer], b: [Layer]) -> Bool {
  every place: Place { meaning_at(a, place) == meaning_at(b, place) }
}

// What a key means once the changes are made. It's known by its layer's name, and no reorder has
// any part in it.
spec fn meaning_after(layers: [Layer], changes: [Change], place: Place) -> Meaning? {
  last = changes.last() else return meaning_at(layers, place)
  earlier = changes[..changes.size - 1]
  match last {
    :set(set) if place == set.at => set.meaning
    :swap(swap) if place == swap.first => meaning_after(layers, earlier, swap.second)
    :swap(swap) if place == swap.second => meaning_after(layers, earlier, swap.first)
    else => meaning_after(layers, earlier, place)
  }
}

// The last reorder decides the order.
spec fn order_after(layers: [Layer], changes: [Change]) -> [LayerName] {
  last = changes.last() else return names(layers)
  if last is :reorder(order) {
    order.layers
  } else {
    order_after(layers, changes[..changes.size - 1])
  }
}

spec fn names(layers: [Layer]) -> [LayerName] { layers.map(layer => layer.name) }

spec fn is_applied(layout: Layout, changes: [Change], changed: Layout) -> Bool {
  changed.required == layout.required
    and names(changed.layers) == order_after(layout.layers, changes)
    and every place: Place {
      meaning_at(changed.layers, place) == meaning_after(layout.layers, changes, place)
    }
}

// The change names only keys and layers that are there, doesn't switch to the base layer or move
// it, and if it's a reorder, names each layer once.
spec fn fits(layers: [Layer], change: Change) -> Bool {
  base = layers.first() else return false
  match change {
    :set(set) => has_key(layers, set.at) and match set.meaning {
      :hold(name) | :toggle(name) | :dual((name, _)) | :once(name) =>
        name != base.name and names(layers).has(name)
      else => true
    }
    :swap(swap) => has_key(layers, swap.first) and has_key(layers, swap.second)
    :reorder(order) => is_order_of(layers, order.layers)
  }
}

spec fn has_key(layers: [Layer], place: Place) -> Bool { meaning_at(layers, place) is not none }

spec fn is_order_of(layers: [Layer], order: [LayerName]) -> Bool {
  order.size == layers.size > 0
    and order[0] == layers[0].name
    and (every layer in layers { order.has(layer.name) })
    and every name in order { names(layers).has(name) }
}

// The change gives a key, or the order, what `wanted` has there and `layout` doesn't.
pub spec fn is_needed(layout: Layout, wanted: Layout, change: Change) -> Bool {
  match change {
    :set(set) => meaning_at(wanted.layers, set.at) == set.meaning
      and meaning_at(layout.layers, set.at) != set.meaning
    :swap(_) => false
    :reorder(order) => order.layers == wanted.order() and order.layers != layout.order()
  }
}

pub spec fn touches(change: Change, place: Place) -> Bool {
  match change {
    :set(set) => place == set.at
    :swap(swap) => place == swap.first or place == swap.second
    :reorder(_) => false
  }
}
