// A three-way merge. `original` is the version that an edit was made on, `proposed` is that version
// with the edit, and `current` is what has been accepted since. `unseen` has what changed on the
// way there, so a change that was taken back is still the current side's.
part proofs/merge

import json { Json }
import ./last_changed { Unseen }
import ./layout { Key, Layer, LayerName, Layout, Meaning, Place, meaning_at }

pub type Side = current | proposed
pub Side is Json

// Both sides changed the same thing, in different ways.
pub type Conflict = key(KeyConflict) | order(OrderConflict)
pub Conflict is Json { tag = :member("type") }

pub data KeyConflict { at: Place, current: Meaning, proposed: Meaning }
pub data OrderConflict { current: List<LayerName>, proposed: List<LayerName> }

pub data Merged { layout: Layout, conflicts: List<Conflict> }

// Layers are matched by name, so an edit to a layer follows it if it has moved. The side to `keep`
// wins each conflict. Returns none unless the layouts have the same keys and layers.
pub fn merge(
  original: Layout,
  current: Layout,
  proposed: Layout,
  unseen: Unseen,
  keep: Side,
) -> Merged? {
  claim (result is not none)
    == (has_same_shape(original, current) and has_same_shape(original, proposed))
  claim if result is some(merged) { merged.layout.required == current.required }
  claim if result is some(merged) {
    are_conflicts(original, current, proposed, unseen, merged.conflicts)
  }

  claim if result is some(merged) {
    is_merge(original, current, proposed, unseen, keep, merged.layout)
  }

  claim if result is some(merged) and merged.conflicts.is_empty() {
    undoes_nothing(original, current, unseen, merged.layout)
  }

  if not (has_same_shape(original, current) and has_same_shape(original, proposed)) { return none }

  var layers = List<Layer>(), conflicts = List<Conflict>()
  orders = Three {
    original: original.order(),
    current: current.order(),
    proposed: proposed.order(),
    is_unseen: unseen.has_order(),
  }

  if orders.is_conflict() {
    conflicts.push(:order(OrderConflict { current: orders.current, proposed: orders.proposed }))
  }

  order = orders.merged(keep)
  for done, name in order {
    invariant layers.map(layer => layer.name) == order[..done]
    invariant every layer in layers {
      settles_keys(original, current, proposed, unseen, keep, layer.name, layer.keys)
        and layer.keys.size == original.key_count()
    }

    invariant conflicts.all_distinct(conflict => conflict)
    invariant every conflict: Conflict {
      conflicts.has(conflict)
        == (is_real(original, current, proposed, unseen, conflict)
          and is_passed(conflict, order[..done]))
    }

    var keys = List<Meaning>()
    for key in 0..original.key_count() {
      invariant keys.size == key
      invariant settles_keys(original, current, proposed, unseen, keep, name, keys)
      invariant conflicts.all_distinct(conflict => conflict)
      invariant every conflict: Conflict {
        conflicts.has(conflict)
          == (is_real(original, current, proposed, unseen, conflict)
            and (is_passed(conflict, order[..done])
              or (conflict is :key(found) and found.at.layer == name and found.at.key < key)))
      }

      at = Place { layer: name, key }
      three = Three {
        original: known_meaning(original, at),
        current: known_meaning(current, at),
        proposed: known_meaning(proposed, at),
        is_unseen: unseen.has_key(at),
      }

      if three.is_conflict() {
        conflicts.push(:key(KeyConflict { at, current: three.current, proposed: three.proposed }))
      }

      keys.push(three.merged(keep))
    }

    layers.push(Layer { name, keys })
  }

  layout = Layout { layers, required: current.required }
  proof layers_settle(original, current, proposed, unseen, keep, layout)
  proof clean_has_no_clash(original, current, proposed, unseen, conflicts)
  Merged { layout, conflicts }
}

pub fn has_same_shape(a: Layout, b: Layout) -> Bool {
  // The code and the claims both call this, so only this claim would notice a mistake in it.
  claim result == (a.layers[0].name == b.layers[0].name and have_same_places(a, b))

  proof places_are_shape(a, b)
  a.key_count() == b.key_count()
    and a.layers[0].name == b.layers[0].name
    and a.layers.all(layer => b.order().has(layer.name))
    and b.layers.all(layer => a.order().has(layer.name))
}

fn known_meaning(layout: Layout, place: Place) -> Meaning {
  meaning_at(layout.layers, place) else panic("the layouts have the same shape")
}

// One thing, as each of the layouts has it.
data Three<T: Equal + Copy> { original: T, current: T, proposed: T, is_unseen: Bool }

fn Three.is_conflict(self) -> Bool {
  (@current != @original or @is_unseen) and @proposed != @original and @current != @proposed
}

fn Three.merged(self, keep: Side) -> T {
  if @proposed == @original or (@is_conflict() and keep is :current) { @current } else { @proposed }
}

// The words in which claims speak of a merge.

spec fn have_same_places(a: Layout, b: Layout) -> Bool {
  every at: Place {
    (meaning_at(a.layers, at) is none) == (meaning_at(b.layers, at) is none)
  }
}

// These are all the real conflicts, each once, and no others.
pub spec fn are_conflicts(
  original: Layout,
  current: Layout,
  proposed: Layout,
  unseen: Unseen,
  conflicts: [Conflict],
) -> Bool {
  conflicts.all_distinct(conflict => conflict) and every conflict: Conflict {
    conflicts.has(conflict) == is_real(original, current, proposed, unseen, conflict)
  }
}

// The sides clash there, and the conflict says truly what each has.
spec fn is_real(
  original: Layout,
  current: Layout,
  proposed: Layout,
  unseen: Unseen,
  conflict: Conflict,
) -> Bool {
  match conflict {
    :key(key) => meaning_at(current.layers, key.at) == key.current
      and meaning_at(proposed.layers, key.at) == key.proposed
      and clash(
        meaning_at(original.layers, key.at),
        some(key.current),
        some(key.proposed),
        unseen.has_key(key.at),
      )
    :order(order) => current.order() == order.current
      and proposed.order() == order.proposed
      and clash(original.order(), order.current, order.proposed, unseen.has_order())
  }
}

spec fn clash<T: Exact + Equal>(original: T, current: T, proposed: T, is_unseen: Bool) -> Bool {
  (current != original or is_unseen) and proposed != original and current != proposed
}

pub spec fn is_merge(
  original: Layout,
  current: Layout,
  proposed: Layout,
  unseen: Unseen,
  keep: Side,
  merged: Layout,
) -> Bool {
  settles(
    original.order(),
    current.order(),
    proposed.order(),
    unseen.has_order(),
    keep,
    merged.order(),
  )
    and every at: Place {
      settles_key(original, current, proposed, unseen, keep, at, meaning_at(merged.layers, at))
    }
}

// `keep` decides where the sides clash, and only there.
spec fn settles<T: Exact + Equal>(
  original: T,
  current: T,
  proposed: T,
  is_unseen: Bool,
  keep: Side,
  merged: T,
) -> Bool {
  if not clash(original, current, proposed, is_unseen) {
    return keeps_both(original, current, proposed, merged)
  }

  merged == if keep is :current { current } else { proposed }
}

spec fn settles_key(
  original: Layout,
  current: Layout,
  proposed: Layout,
  unseen: Unseen,
  keep: Side,
  at: Place,
  merged: Meaning?,
) -> Bool {
  settles(
    meaning_at(original.layers, at),
    meaning_at(current.layers, at),
    meaning_at(proposed.layers, at),
    unseen.has_key(at),
    keep,
    merged,
  )
}

// The layout still has all that changed from `older` to `newer`, even where it changed back.
pub spec fn undoes_nothing(older: Layout, newer: Layout, unseen: Unseen, layout: Layout) -> Bool {
  layout.required == newer.required
    and (layout.order() == newer.order()
      or (newer.order() == older.order() and not unseen.has_order()))
    and every place: Place {
      if meaning_at(newer.layers, place) != meaning_at(older.layers, place)
          or unseen.has_key(place) {
        meaning_at(layout.layers, place) == meaning_at(newer.layers, place)
      }
    }
}

// The result has what each side changed, and nothing else that's new.
spec fn keeps_both<T: Exact + Equal>(original: T, current: T, proposed: T, merged: T) -> Bool {
  (current == original or merged == current)
    and (proposed == original or merged == proposed)
    and (merged == current or merged == proposed)
}
