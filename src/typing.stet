// What happens as someone types on a layout.
import json { Json }
import ./layout { Key, LayerPosition, Layout, Meaning, max_layers }

pub type Action = tap | hold | release
pub data Step { action: Action, key: Key }
pub Step is Json

// A key that's down, and the layer that it turned on. The key keeps that layer until it's released,
// whatever it has come to mean since.
data HeldKey { key: Key, layer: LayerPosition }

// All that the keyboard remembers. `held` is in the order of its keys, so that holding the same
// keys in another order gives an equal Stance.
pub type Stance { toggled: [Bool; max_layers], held: List<HeldKey> }
pub Stance is Equal

// Nothing is held or toggled, so only the base layer is on.
pub fn at_rest() -> Stance { Stance { toggled: [false; max_layers], held: [] } }

pub fn Stance.is_holding(self, key: Key) -> Bool { @held.any(held => held.key == key) }

pub fn Stance.is_on(self, layer: LayerPosition) -> Bool {
  layer == 0 or @toggled[layer] or @held.any(held => held.layer == layer)
}

// Returns what pressing a key would do, which the highest layer that's on decides, unless the key
// is transparent there. Returns none if the key can't be pressed.
pub fn Stance.meaning(self, layout: Layout, key: Key) -> read Meaning? {
  if key >= layout.key_count() or @is_holding(key) { return none }
  for position in reverse 1..layout.layers.size {
    meaning = layout.layers[position].keys[key]
    if meaning is not :transparent and @is_on(position) { return meaning }
  }

  layout.layers[0].keys[key]
}

// Returns the character that tapping a key would type.
pub fn Stance.character(self, layout: Layout, key: Key) -> Char? {
  if try @meaning(layout, key) is :character(character) { character } else { none }
}

// Returns the stance after a step, or none if the step isn't possible. Only a hold key can be held,
// and only the others can be tapped.
pub fn Stance.after(self, layout: Layout, step: Step) -> Stance? {
  key = step.key
  if step.action is :release { return @releasing(key) }
  match (step.action, try @meaning(layout, key)) {
    (:hold, :hold(name)) => @holding(HeldKey { key, layer: layout.target_position(name) })
    (:hold, _) | (_, :hold(_)) => none
    (_, :toggle(name)) => @toggling(layout.target_position(name))
    else => self
  }
}

fn Stance.holding(self, new: HeldKey) -> Stance {
  var next = copy self
  next.held.insert(@held.count(held => held.key < new.key), new)
  next
}

fn Stance.releasing(self, key: Key) -> Stance? {
  if not @is_holding(key) { return none }
  Stance { toggled: @toggled, held: @held.filter(held => held.key != key) }
}

fn Stance.toggling(self, layer: LayerPosition) -> Stance {
  var next = copy self
  next.toggled[layer] = not @toggled[layer]
  next
}
