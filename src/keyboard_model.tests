// A plain model of a keyboard, written from the spec's words. It calls none of the code that it
// checks.
import ./layout { Layout, Meaning }
import ./typing { Step }

// `down` has, for each key, the layer that it's holding on, or "". `armed` is a layer too, or "".
pub data Keyboard { toggled: List<Text>, down: List<Text>, armed: Text = "" }

pub fn resting(layout: Layout) -> Keyboard {
  Keyboard { toggled: [], down: layout.layers[0].keys.map<Text>(_ => "") }
}

fn shown(layout: Layout, keyboard: Keyboard, key: Int) -> Meaning {
  var seen = Meaning.blocked
  for position, layer in layout.layers {
    is_on = position == 0
      or keyboard.toggled.has(layer.name)
      or keyboard.down.has(layer.name)
      or keyboard.armed == layer.name
    if is_on and layer.keys[key] != :transparent { seen = layer.keys[key] }
  }

  seen
}

// Something that a finger can do to a key, and what comes of it.
pub data Touch { step: Step, keyboard: Keyboard, typed: Char? }

fn tap(layout: Layout, keyboard: Keyboard, key: Int) -> Touch? {
  var touched = Touch { step: Step { action: :tap, key }, keyboard, typed: none }
  touched.keyboard.armed = ""
  match shown(layout, keyboard, key) {
    :character(character) | :dual((_, character)) => touched.typed = character
    :hold(_) => return none
    :once(name) => touched.keyboard.armed = name
    :toggle(name) => touched.keyboard.toggled = if keyboard.toggled.has(name) {
      keyboard.toggled.filter(other => other != name)
    } else {
      (keyboard.toggled + [name]).sorted()
    }
    :transparent | :blocked => {}
  }

  touched
}

fn hold(layout: Layout, keyboard: Keyboard, key: Int) -> Touch? {
  var touched = Touch { step: Step { action: :hold, key }, keyboard, typed: none }
  touched.keyboard.armed = ""
  match shown(layout, keyboard, key) {
    :hold(name) | :dual((name, _)) | :once(name) => touched.keyboard.down[key] = name
    :transparent | :blocked | :character(_) | :toggle(_) => return none
  }

  touched
}

fn release(keyboard: Keyboard, key: Int) -> Touch {
  var touched = Touch { step: Step { action: :release, key }, keyboard, typed: none }
  touched.keyboard.down[key] = ""
  touched
}

pub fn touches(layout: Layout, keyboard: Keyboard) -> List<Touch> {
  var options = List<Touch>()
  for key, layer in keyboard.down {
    if layer != "" {
      options.push(release(keyboard, key))
      continue
    }

    if tap(layout, keyboard, key) is some(tapped) { options.push(tapped) }
    if hold(layout, keyboard, key) is some(held) { options.push(held) }
  }

  options
}

// Returns the last step's touch, or none if a step isn't possible.
pub fn play(layout: Layout, steps: [Step]) -> Touch? {
  var last: Touch? = none
  for step in steps {
    options = touches(layout, last?.keyboard else resting(layout))
    last = try options.first_where(option => option.step == step)
  }

  last
}

// Returns all that the steps type.
pub fn typed(layout: Layout, steps: [Step]) -> List<Char> {
  List.filled_by(steps.size, last => play(layout, steps[..last + 1])).filter_map(it => it?.typed)
}

// Returns the fewest steps from `start` to a keyboard that's wanted.
pub fn fewest_steps(layout: Layout, start: Keyboard, is_wanted: fn(Keyboard) -> Bool) -> Int? {
  var seen = Set.of([start]), level: List<Keyboard> = [start], count = 0
  while not level.is_empty() {
    if level.any(keyboard => is_wanted(keyboard)) { return count }
    var next = List<Keyboard>()
    for option in level.flat_map(keyboard => touches(layout, keyboard)) {
      if not seen.has(option.keyboard) { next.push(option.keyboard) }
      seen.add(option.keyboard)
    }

    level = next
    count += 1
  }

  none
}

pub fn is_trapped(layout: Layout, keyboard: Keyboard) -> Bool {
  fewest_steps(layout, keyboard, other => other == resting(layout)) is none
}

pub fn fewest_to_type(layout: Layout, character: Char) -> Int? {
  1 + try fewest_steps(layout, resting(layout), keyboard => {
    touches(layout, keyboard).any(option => option.typed == character)
  })
}

pub fn fewest_to_trap(layout: Layout) -> Int? {
  fewest_steps(layout, resting(layout), keyboard => is_trapped(layout, keyboard))
}
