// The lemmas and the loops' terms that merge.stet's claims rest on.
part of merge

spec fn settles_keys(
  original: Layout,
  current: Layout,
  proposed: Layout,
  unseen: Unseen,
  keep: Side,
  layer: LayerName,
  keys: [Meaning],
) -> Bool {
  every key: Key {
    if key < keys.size {
      settles_key(original, current, proposed, unseen, keep, Place { layer, key }, keys[key])
    }
  }
}

spec fn is_passed(conflict: Conflict, layers: [LayerName]) -> Bool {
  if conflict is :key(key) { layers.has(key.at.layer) }
}

// If each of its layers is settled, so is every place, including those that no layout has.
proof fn layers_settle(
  original: Layout,
  current: Layout,
  proposed: Layout,
  unseen: Unseen,
  keep: Side,
  merged: Layout,
) {
  require has_same_shape(original, current) and has_same_shape(original, proposed)
  require merged.order() == current.order() or merged.order() == proposed.order()
  require every layer in merged.layers {
    settles_keys(original, current, proposed, unseen, keep, layer.name, layer.keys)
      and layer.keys.size == original.key_count()
  }

  claim every at: Place {
    settles_key(original, current, proposed, unseen, keep, at, meaning_at(merged.layers, at))
  }

  prove every at: Place {
    settles_key(original, current, proposed, unseen, keep, at, meaning_at(merged.layers, at))
  } by {
    has_place(original, at)
  }
}

proof fn has_place(layout: Layout, at: Place) {
  claim (meaning_at(layout.layers, at) is not none)
    == (layout.order().has(at.layer) and at.key < layout.key_count())
}

// With no conflict, nothing clashes.
proof fn clean_has_no_clash(
  original: Layout,
  current: Layout,
  proposed: Layout,
  unseen: Unseen,
  conflicts: [Conflict],
) {
  require has_same_shape(original, current) and has_same_shape(original, proposed)
  require are_conflicts(original, current, proposed, unseen, conflicts)
  claim every at: Place {
    if conflicts.is_empty() {
      not clash(
        meaning_at(original.layers, at),
        meaning_at(current.layers, at),
        meaning_at(proposed.layers, at),
        unseen.has_key(at),
      )
    }
  } by {
    if meaning_at(current.layers, at) is some(ours)
        and meaning_at(proposed.layers, at) is some(theirs) {
      prove not is_real(original, current, proposed, unseen, :key(KeyConflict {
        at,
        current: ours,
        proposed: theirs,
      }))
    }
  }
}

proof fn places_are_shape(a: Layout, b: Layout) {
  claim have_same_places(a, b)
    == (a.key_count() == b.key_count()
      and (every layer in a.layers { b.order().has(layer.name) })
      and every layer in b.layers { a.order().has(layer.name) })

  if have_same_places(a, b) {
    prove every layer in a.layers {
      b.order().has(layer.name) and a.key_count() <= b.key_count()
    } by {
      has_place(a, Place { layer: layer.name, key: a.key_count() - 1 })
      has_place(b, Place { layer: layer.name, key: a.key_count() - 1 })
    }

    prove every layer in b.layers {
      a.order().has(layer.name) and b.key_count() <= a.key_count()
    } by {
      has_place(a, Place { layer: layer.name, key: b.key_count() - 1 })
      has_place(b, Place { layer: layer.name, key: b.key_count() - 1 })
    }
  } else {
    prove every at: Place {
      (meaning_at(a.layers, at) is not none) == (a.order().has(at.layer) and at.key < a.key_count())
        and (meaning_at(b.layers, at) is not none)
          == (b.order().has(at.layer) and at.key < b.key_count())
    } by {
      has_place(a, at)
      has_place(b, at)
    }
  }
}
