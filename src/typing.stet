// What happens as someone types on a layout.
import json { Json }
import ./layout { Key, LayerPosition, Layout, Meaning, max_keys, max_layers }

pub type Action = tap | hold | release
pub data Step { action: Action, key: Key }
pub Step is Json

// A key that's down, and the layer that it turned on. The key keeps that layer until it's released,
// whatever it has come to mean since.
data HeldKey { key: Key, layer: LayerPosition }

// All that the keyboard remembers. `held` is in the order of its keys, so that holding the same
// keys in another order gives an equal Stance. `armed` is on until the next press.
pub type Stance { toggled: [Bool; max_layers], held: List<HeldKey>, armed: LayerPosition? }
  claim every j in 0..@held.size {
    every i in 0..j { @held[i].key < @held[j].key }
  }
  claim @held.size <= max_keys

pub Stance is Equal

pub fn at_rest() -> Stance {
  claim every key: Key { not result.is_holding(key) }
  claim every layer: LayerPosition { result.is_on(layer) == (layer == 0) }

  Stance { toggled: [false; max_layers], held: [], armed: none }
}

pub fn Stance.is_holding(self, key: Key) -> Bool { @held.any(held => held.key == key) }

pub fn Stance.is_on(self, layer: LayerPosition) -> Bool {
  layer == 0 or @toggled[layer] or @armed == layer or @held.any(held => held.layer == layer)
}

// Returns what pressing a key would do, which the highest layer that's on decides, unless the key
// is transparent there. Returns none if the key can't be pressed.
pub fn Stance.meaning(self, layout: Layout, key: Key) -> read Meaning? {
  claim (result is none) == (key >= layout.key_count() or @is_holding(key))
  claim if result is some(meaning) {
    any position in 0..layout.layers.size {
      layout.layers[position].keys[key] == meaning
        and @is_on(position)
        and (position == 0 or meaning is not :transparent)
        and @is_clear_above(layout, key, position)
    }
  }

  if key >= layout.key_count() or @is_holding(key) { return none }
  for position in reverse 1..layout.layers.size {
    meaning = layout.layers[position].keys[key]
    if meaning is not :transparent and @is_on(position) { return meaning }
  }

  layout.layers[0].keys[key]
}

spec fn Stance.is_clear_above(self, layout: Layout, key: Key, position: Int) -> Bool {
  every higher, layer in layout.layers {
    if higher > position and @is_on(higher) { layer.keys.get(key) == :transparent }
  }
}

// Returns the character that tapping a key would type.
pub fn Stance.character(self, layout: Layout, key: Key) -> Char? {
  claim every typed: Char {
    (result == typed)
      == (@meaning(layout, key) is some(:character(shown) | :dual((_, shown))) and shown == typed)
  }

  match try @meaning(layout, key) {
    :character(character) | :dual((_, character)) => character
    else => none
  }
}

// Returns the stance after a step, or none if the step isn't possible.
pub fn Stance.after(self, layout: Layout, step: Step) -> Stance? {
  claim never panics
  claim terminates

  // A key that's held can only be released.
  claim if @is_holding(step.key) and step.action is not :release { result is none }

  // Only a key that's held can be released, and that frees no other and uses no arming up.
  claim if not @is_holding(step.key) and step.action is :release { result is none }
  claim if @is_holding(step.key) and step.action is :release and step.key < layout.key_count() {
    result is some(next)
      and next.toggled == @toggled
      and next.armed == @armed
      and every held: HeldKey {
        next.held.has(held) == (@held.has(held) and held.key != step.key)
      }
  }

  // Any other key can be pressed, in the ways that suit it.
  claim if @meaning(layout, step.key) is some(meaning) {
    (result is not none) == suits(step.action, meaning)
  }

  // Every press uses an arming up, and only a tap of a one-shot key makes a new one.
  claim if result is some(next) and step.action is not :release {
    every position: LayerPosition { (next.armed == position) == @arms(layout, step, position) }
  }

  // That's all that a tap changes, unless it's a toggle's.
  claim if result is some(next)
      and step.action is :tap
      and @meaning(layout, step.key) is not some(:toggle(_)) {
    next.toggled == @toggled and next.held == @held
  }

  // A switch key acts on the layer that it names, wherever that is in the order, and on no other.
  claim if result is some(next) and step.action is :hold {
    @meaning(layout, step.key) is some(:hold(name) | :dual((name, _)) | :once(name))
      and next.is_holding(step.key)
      and every position, layer in layout.layers {
        next.is_on(position) == (@stays_on(position) or layer.name == name)
      }
  }

  claim if result is some(next)
      and step.action is :tap
      and @meaning(layout, step.key) is some(:toggle(name)) {
    next.held == @held and every position: LayerPosition {
      (next.toggled[position] != @toggled[position]) == is_named(layout, position, name)
    }
  }

  // A toggle turns its layer on, or else off unless a key is holding it.
  claim if result is some(next) and @meaning(layout, step.key) is some(:toggle(name)) {
    every position in 1..layout.layers.size {
      if layout.layers[position].name == name {
        next.is_on(position)
          == (not @toggled[position] or any held in @held { held.layer == position })
      }
    }
  }

  // A hold adds its own key. The others stay down on their layers, and no toggle changes.
  claim if result is some(next)
      and step.action is :hold
      and @meaning(layout, step.key) is some(:hold(name) | :dual((name, _)) | :once(name)) {
    next.toggled == @toggled and every held: HeldKey {
      next.held.has(held)
        == (@held.has(held) or (held.key == step.key and is_named(layout, held.layer, name)))
    }
  }

  key = step.key
  if key >= layout.key_count() { return none }
  if step.action is :release { return @releasing(key) }
  match (step.action, try @meaning(layout, key)) {
    (:hold, :hold(name) | :dual((name, _)) | :once(name)) =>
      @disarmed().holding(HeldKey { key, layer: layout.target_position(name) })
    (:hold, _) | (_, :hold(_)) => none
    (_, :toggle(name)) => @disarmed().toggling(layout.target_position(name))
    (_, :once(name)) => Stance { ..self, armed: layout.target_position(name) }
    else => @disarmed()
  }
}

spec fn suits(action: Action, meaning: Meaning) -> Bool {
  match meaning {
    :hold(_) => action is :hold
    :dual(_) | :once(_) => action is :tap | :hold
    :transparent | :blocked | :character(_) | :toggle(_) => action is :tap
  }
}

// The step taps a one-shot key for the layer at this position.
spec fn Stance.arms(self, layout: Layout, step: Step, position: Int) -> Bool {
  step.action is :tap
    and @meaning(layout, step.key) is some(:once(name))
    and is_named(layout, position, name)
}

// The layer would be on even if nothing were armed.
spec fn Stance.stays_on(self, layer: LayerPosition) -> Bool {
  layer == 0 or @toggled[layer] or any held in @held { held.layer == layer }
}

spec fn is_named(layout: Layout, position: Int, name: Str) -> Bool {
  layout.layers.get(position) is some(layer) and layer.name == name
}

pub fn Stance.disarmed(self) -> Stance { Stance { ..self, armed: none } }

fn Stance.holding(take self, new: HeldKey) -> Stance {
  proved require not @is_holding(new.key)

  var next = self
  next.held.insert(next.held.count(held => held.key < new.key), new)
  proof pigeonhole_in_range(next.held, held => held.key, 0, max_keys)
  next
}

fn Stance.releasing(self, key: Key) -> Stance? {
  if not @is_holding(key) { return none }
  Stance { ..self, held: @held.filter(held => held.key != key) }
}

fn Stance.toggling(take self, layer: LayerPosition) -> Stance {
  var next = self
  next.toggled[layer] = not next.toggled[layer]
  next
}

// The words in which claims speak of key sequences.

// The stance that these steps lead to, or none if one of them isn't possible.
pub spec fn play(layout: Layout, start: Stance, steps: [Step]) -> Stance? {
  last = steps.last() else return start
  before = play(layout, start, steps[..steps.size - 1]) else return none
  before.after(layout, last)
}

// The steps can be taken from rest, and the last is a tap that types this character.
pub spec fn types(layout: Layout, steps: [Step], character: Char) -> Bool {
  steps.last() is some(last)
    and last.action is :tap
    and play(layout, at_rest(), steps[..steps.size - 1]) is some(stance)
    and stance.character(layout, last.key) == character
}

// The steps can be taken from rest, and none of them is a tap that types a character.
pub spec fn types_nothing(layout: Layout, steps: [Step]) -> Bool {
  last = steps.last() else return true
  earlier = steps[..steps.size - 1]
  types_nothing(layout, earlier)
    and play(layout, at_rest(), earlier) is some(stance)
    and stance.after(layout, last) is not none
    and (last.action is not :tap or stance.character(layout, last.key) is none)
}

// A sequence of any length.
pub spec data Walk { steps: List<Step> }

pub spec fn can_return(layout: Layout, stance: Stance) -> Bool {
  any walk: Walk { play(layout, stance, walk.steps) == at_rest() }
}

// The steps can be taken from rest, and no others lead back.
pub spec fn traps(layout: Layout, steps: [Step]) -> Bool {
  play(layout, at_rest(), steps) is some(stance) and not can_return(layout, stance)
}

// No sequence that can be played presses a key again between holding it and releasing it.
pub proof fn held_key_is_not_pressed(layout: Layout, start: Stance, steps: [Step], held_at: Size) {
  require held_at < steps.size and steps[held_at].action is :hold
  require every later in held_at + 1..steps.size {
    if steps[later].key == steps[held_at].key { steps[later].action is not :release }
  }

  claim if play(layout, start, steps) is some(stance) {
    stance.is_holding(steps[held_at].key)
      and every later in held_at + 1..steps.size { steps[later].key != steps[held_at].key }
  }

  if held_at < steps.size - 1 {
    held_key_is_not_pressed(layout, start, steps[..steps.size - 1], held_at)
  }
}

// A one-shot acts on the next press, and on no later one. From a press until the next, a layer that
// isn't toggled or held is on just if that press tapped a one-shot key for it.
pub proof fn one_shot_lasts_one_press(
  layout: Layout,
  start: Stance,
  steps: [Step],
  pressed_at: Size,
) {
  require pressed_at < steps.size and steps[pressed_at].action is not :release
  require every later in pressed_at + 1..steps.size { steps[later].action is :release }

  claim if play(layout, start, steps) is some(stance) {
    play(layout, start, steps[..pressed_at]) is some(before) and every position: LayerPosition {
      is_armed = before.arms(layout, steps[pressed_at], position)
      (stance.armed == position) == is_armed
        and stance.is_on(position) == (is_armed or stance.stays_on(position))
    }
  }

  if pressed_at < steps.size - 1 {
    one_shot_lasts_one_press(layout, start, steps[..steps.size - 1], pressed_at)
  }
}

// A step that leaves a layer armed does nothing else, or is a release that needs no arming.
pub proof fn arming_is_separate(layout: Layout, stance: Stance, step: Step) {
  claim if stance.after(layout, step) is some(next) and next != next.disarmed() {
    next.disarmed() == stance.disarmed() or stance.disarmed().after(layout, step) == next.disarmed()
  }
}
