import ./samples { layout_of, steps_of }

// Returns what these steps type, or none if one of them isn't possible.
fn typed(rows: [Str], steps: Str) -> Text? {
  layout = layout_of("", rows)
  var stance = at_rest(), text = ""
  for step in steps_of(steps) {
    if step.action is :tap and stance.character(layout, step.key) is some(character) {
      text.push_char(character)
    }

    stance = try stance.after(layout, step)
  }

  text
}

test "a layer is on while its key is held" {
  expect typed(["base a hold:num", "num 1 _"], "0 +1 0 -1 0") == "a1a"
}

test "a toggled layer is on until it's toggled again" {
  expect typed(["base a toggle:num", "num 1 _"], "0 1 0 0 1 0") == "a11a"
}

test "a key that's held can't be pressed on the layer that it reached" {
  expect typed(["base a hold:num", "num 1 2"], each("+1 1", "+1 +1")) is none
}

test "a second key for the same layer frees the first" {
  expect typed(["base hold:num hold:num", "num 1 _"], "+0 +1 -0 0") == "1"
}

test "a transparent key shows the next layer down that's on, and a blocked key doesn't" {
  rows = ["base a b toggle:num toggle:top", "num 1 2 _ _", "top _ # _ _"]
  expect typed(rows, "3 0 1") == "a"
  expect typed(rows, "2 3 0 1") == "1"
}

test "the higher layer wins, whichever was turned on last" {
  (base, num, nav) = ("base a hold:num hold:nav", "num 1 _ _", "nav < _ _")
  steps = each("+1 +2 0", "+2 +1 0")
  expect typed([base, num, nav], steps) == "<"
  expect typed([base, nav, num], steps) == "1"
}

test "a held key keeps its layer after the layer that it was on goes off" {
  expect typed(["base a hold:num b", "num 1 _ hold:nav", "nav < _ _"], "+1 +2 -1 0 -2 0") == "<a"
}

test "a layer that's held and toggled stays on until both end" {
  expect typed(["base a hold:num b", "num 1 _ toggle:num"], "+1 2 -1 0 2 0") == "1a"
}

test "a step has to suit its key" {
  expect typed(["base a hold:num", "num 1 _"], each("+0", "-0", "1", "-1", "2")) is none
}

test "the order in which keys were held doesn't matter" {
  (first, second) = (HeldKey { key: 1, layer: 2 }, HeldKey { key: 4, layer: 1 })
  expect at_rest().holding(first).holding(second) == at_rest().holding(second).holding(first)
}

test "holding a second key leaves the first held, and the toggles as they were" {
  rows = [
    "base a hold:num hold:nav toggle:top b",
    "num 1 _ _ _ _",
    "nav < x _ _ _",
    "top _ _ _ _ !",
  ]
  expect typed(rows, "3 +1 +2 4 -2 0 4") == "!1!"
  expect typed(rows, "+1 +2 1") is none
}

test "a dual-role key types when it's tapped, and only holds its layer when it's held" {
  rows = ["base a dual:num:z", "num 1 _"]
  expect typed(rows, "1 0") == "za"
  expect typed(rows, "+1 0 -1 0") == "1a"
  expect typed(rows, each("+1 1", "+1 +1", "1 -1")) is none
}

test "a one-shot layer is on for the next press, and no later one" {
  expect typed(["base a once:num", "num 1 _"], "0 1 0 0") == "a1a"
}

test "an armed layer has its usual place in the order" {
  (base, num, nav) = ("base a once:num hold:nav", "num 1 _ _", "nav < _ _")
  expect typed([base, num, nav], "+2 1 0") == "<"
  expect typed([base, nav, num], "+2 1 0") == "1"
}

test "a press of any key uses an arming up" {
  (meaning, press, text) = each(
    ("#", "1", "a"),
    ("_", "1", "ba"),
    ("toggle:nav", "1", "a"),
    ("hold:nav", "+1", "a"),
    ("dual:nav:z", "1", "za"),
    ("dual:nav:z", "+1", "a"),
    ("once:nav", "1", "a"),
    ("once:nav", "+1", "a"),
  )

  expect typed(["base a b once:num", "num 1 {meaning} _", "nav _ _ _"], "2 {press} 0") == text
}

test "a one-shot key that's pressed again gets its meaning with its layer on" {
  expect typed(["base a once:num", "num 1 2"], "1 1 0") == "2a"
  expect typed(["base a once:num", "num 1 _"], "1 1 0 0") == "1a"
  expect typed(["base a once:num", "num 1 _"], "1 +1 -1 0") == "a"
}

test "a release doesn't use an arming up" {
  expect typed(["base a hold:nav b", "num 1 _ _", "nav _ _ once:num"], "+1 2 -1 0 0") == "1a"
}

test "a layer that's toggled or held stays on when its arming is used up" {
  rows = ["base a once:num toggle:num hold:num", "num 1 _ _ _"]
  expect typed(rows, each("2 1 0 0 2 0", "+3 1 0 0 -3 0", "1 2 0 0 2 0")) == "11a"
}

test "a one-shot key that's held is a hold key, and arms nothing" {
  rows = ["base a once:num", "num 1 _"]
  expect typed(rows, "+1 0 0 -1 0") == "11a"
  expect typed(rows, "+1 -1 0") == "a"
  expect typed(rows, each("+1 1", "1 -1")) is none
}
