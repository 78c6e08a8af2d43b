// The lemmas about the changes between two layouts.
part of changes

// If the layouts have the same shape and required characters, those changes turn one into the
// other.
pub proof fn between_gives_wanted(layout: Layout, wanted: Layout) {
  require layout.layers[0].name == wanted.layers[0].name and layout.required == wanted.required
  require every place: Place {
    has_key(layout.layers, place) == has_key(wanted.layers, place)
  }

  claim every change in between(layout, wanted) { fits(layout.layers, change) }
  claim if apply(layout, between(layout, wanted)) returns changed { changed == wanted }

  changes = between(layout, wanted)
  prove every layer in layout.layers { wanted.order().has(layer.name) } by {
    prove has_key(layout.layers, Place { layer: layer.name, key: 0 })
  }

  prove every layer in wanted.layers { layout.order().has(layer.name) } by {
    prove has_key(wanted.layers, Place { layer: layer.name, key: 0 })
  }

  pigeonhole(layout.layers, layer => layer.name, wanted.order())
  pigeonhole(wanted.layers, layer => layer.name, layout.order())
  prove is_order_of(layout.layers, wanted.order())
  prove every change in changes { fits(layout.layers, change) } by {
    if change is :set(set) { prove has_valid_target(wanted.layers, set.meaning) }
  }

  if apply(layout, changes) returns changed { same_parts(changed, wanted) }
}

// Needed changes give whatever they name its wanted value, and leave the rest alone.
proof fn needed_changes_made(layout: Layout, wanted: Layout, changes: [Change]) {
  require every change in changes { is_needed(layout, wanted, change) }
  claim order_after(layout.layers, changes)
    == if changes.any(change => change is :reorder(_)) {
      names(wanted.layers)
    } else {
      names(layout.layers)
    }

  claim every place: Place {
    meaning_after(layout.layers, changes, place) == meaning_at(
      if changes.any(change => touches(change, place)) { wanted.layers } else { layout.layers },
      place,
    )
  }

  if changes.size > 0 {
    needed_changes_made(layout, wanted, changes[..changes.size - 1])
  }
}
