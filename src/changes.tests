import random
import ./samples { layout_of, reorder, set_key, small_layout, steps_of, swap_keys }
import ./verdict

const base = "base a hold:num toggle:nav"
const num = "num 1 _ _"
const nav = "nav < _ _"

fn changed(changes: [Change]) -> Layout { apply(layout_of("a", [base, num, nav]), changes) }

test "a key can be given any meaning" {
  meaning = each("z", "_", "#", "hold:nav", "toggle:num", "dual:nav:z", "once:nav")
  expect changed([set_key("num.0", meaning)]) == layout_of("a", [base, "num {meaning} _ _", nav])
}

test "keys swap on one layer, across two, or with themselves" {
  expect changed([swap_keys("num.0", "num.2")]) == layout_of("a", [base, "num _ _ 1", nav])
  expect changed([swap_keys("num.0", "nav.0")]) == layout_of("a", [base, "num < _ _", "nav 1 _ _"])
  expect changed([swap_keys("num.0", "num.0")]) == changed([])
}

test "after a reorder, each switch key reaches the layer that it did before" {
  layout = changed([reorder("base nav num")])
  expect layout == layout_of("a", [base, nav, num])

  :sound(sound) = verdict.judge(Layout { ..layout, required: "1<" }) else panic("it's sound")
  expect sound.sequences.map(it => it.steps) == [steps_of("+1 0"), steps_of("2 0")]
}

test "each change sees those before it" {
  expect changed([reorder("base nav num"), set_key("num.1", "2"), swap_keys("num.1", "nav.0")])
    == layout_of("a", [base, "nav 2 _ _", "num 1 < _"])
}

test "a change to a key that isn't there is refused, with its position" {
  place = each("num.3", "sym.0")
  bad = each(set_key(place, "z"), swap_keys(place, "base.0"), swap_keys("base.0", place))
  expect changed([set_key("base.0", "z"), bad]) fails Misfit { position: 1, reason: :no_such_key }
}

test "a switch to the base layer or an unknown one is refused" {
  target = each("base", "sym")
  switch = each("hold:{target}", "toggle:{target}", "dual:{target}:a", "once:{target}")
  bad = set_key("num.0", switch)
  expect changed([bad]) fails Misfit { reason: :bad_target, .. }
}

test "a reorder can't move the base layer, or drop, repeat or add a layer" {
  order = each("", "num base nav", "base num", "base num num", "base num sym", "base num nav nav")
  expect changed([reorder(order)]) fails Misfit { reason: :bad_order, .. }
}

test "a change is read from JSON by its type" {
  text = `
    [{"type":"set","at":{"layer":"num","key":1},"meaning":"transparent"},
    {"type":"swap","first":{"layer":"base","key":0},"second":{"layer":"num","key":2}},
    {"type":"reorder","layers":["base","nav","num"]}]
    `
  expect json.decode<List<Change>>(text)
    == [set_key("num.1", "_"), swap_keys("base.0", "num.2"), reorder("base nav num")]
}

test "between two layouts, each key that differs is set, and then the layers are reordered" {
  first = changed([])
  expect between(first, first) == []
  expect between(first, changed([reorder("base nav num")])) == [reorder("base nav num")]
  expect between(first, changed([reorder("base nav num"), swap_keys("base.0", "num.0")]))
    == [set_key("base.0", "1"), set_key("num.0", "a"), reorder("base nav num")]
}

test "the changes between two layouts turn one into the other" (seed: u64) {
  var rng = random.new(seed)
  order = reorder(each("base x y z", "base z x y"))
  layout = small_layout(edit rng, "dual:x:a once:y")
  wanted = apply(small_layout(edit rng, "dual:x:b once:y"), [order])
  expect apply(layout, between(layout, wanted)) == wanted
}
