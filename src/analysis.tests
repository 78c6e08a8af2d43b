import random
import ./keyboard_model
import ./samples { layout_of, small_layout, steps_of }

fn findings_for(required: Str, rows: [Str]) -> Findings {
  analyze(layout_of(required, rows), Limits {}) else panic("the layout is small")
}

fn sequence(character: Char, steps: Str) -> Sequence {
  Sequence { character, steps: steps_of(steps) }
}

test "each required character gets its shortest sequence" {
  found = findings_for("<1a", ["base a hold:num b", "num 1 _ hold:nav", "nav < _ a"])
  expect found.sequences == [sequence('<', "+1 +2 0"), sequence('1', "+1 0"), sequence('a', "0")]
  expect found.unreachable.is_empty()
}

test "a character under the only key that reaches its layer is unreachable" {
  found = findings_for("12", ["base a hold:num", "num 1 2"])
  expect found.sequences == [sequence('1', "+1 0")] and found.unreachable == ['2']
}

test "a sequence releases a key when that's the way to press it" {
  expect findings_for("1", ["base hold:num a", "num 1 hold:num"]).sequences
    == [sequence('1', "+0 +1 -0 0")]
}

test "a character is unreachable if nothing switches to its layer, or it's on none" {
  expect findings_for("1?", ["base a", "num 1"]).unreachable == ['1', '?']
}

test "a character is unreachable if a higher layer always covers it" {
  (base, gate, num) = ("base toggle:gate a b", "gate # toggle:num x", "num # _ 1")
  expect findings_for("1", [base, gate, num]).unreachable.is_empty()
  expect findings_for("1", [base, num, gate]).unreachable == ['1']
}

test "a dual-role key gives its character and its layer, but not what's under it there" {
  found = findings_for("z12", ["base a dual:num:z", "num 1 2"])
  expect found.sequences == [sequence('z', "1"), sequence('1', "+1 0")]
  expect found.unreachable == ['2']
}

test "a one-shot key reaches what's under it, and a second one can follow it" {
  expect findings_for("1", ["base once:num", "num 1"]).sequences == [sequence('1', "0 0")]
  expect findings_for("x", ["base once:p", "q x", "p once:q"]).sequences == [sequence('x', "0 0 0")]
}

test "an arming is a trap if every way to use it up is" {
  expect findings_for("", ["base once:p", "g a", "p toggle:g"]).trap == steps_of("0")
  expect findings_for("", ["base once:p a", "g b c", "p toggle:g _"]).trap == steps_of("0 0")
  expect findings_for("", ["base once:p", "p once:p"]).trap is none  // It can be held instead.
}

test "a toggled layer that covers its own toggle is a trap" {
  expect findings_for("", ["base a toggle:num", "num 1 2"]).trap == steps_of("1")
  expect findings_for("", ["base a toggle:num", "num 1 _"]).trap is none
}

test "a trap's sequence ends at the step that closes the way back" {
  // The toggle still works while key 0 is down, and key 0 can't be held again once it's up.
  expect findings_for("", ["base hold:fn a", "num 1 2", "fn _ toggle:num"]).trap
    == steps_of("+0 1 -0")
}

test "two layers that are each safe can be a trap together" {
  // Keys 0 and 1 turn a layer on. Keys 2 and 3 turn one off, but each layer covers the other's.
  (num, nav) = ("num # _ _ #", "nav _ # # _")
  base = "base toggle:num toggle:nav toggle:num toggle:nav"
  expect findings_for("", [base, num, "nav _ _ _ _"]).trap is none
  expect findings_for("", [base, "num _ _ _ _", nav]).trap is none
  expect findings_for("", [base, num, nav]).trap == steps_of("0 1")
}

test "the way back may lead through another layer" {
  expect findings_for("", ["base toggle:num a", "num 1 hold:fn", "fn toggle:num _"]).trap is none
}

test "a trap that nothing leads to doesn't count" {
  expect findings_for("", ["base a b", "num 1 toggle:nav", "nav # #"]).trap is none
}

test "the findings agree with a plain model" (seed: u64) {
  var rng = random.new(seed)
  (dual, once) = (each("", "dual:x:a dual:y:b dual:z:c"), each("", "once:x once:y once:z"))
  layout = small_layout(edit rng, "{dual} {once}")
  found = analyze(layout, Limits {}) else panic("the layout is small")

  for character in layout.required.chars {
    steps = found.sequences.first_where(it => it.character == character)?.steps
    expect steps?.size == keyboard_model.fewest_to_type(layout, character)
    expect found.unreachable.has(character) == (steps is none)
    if steps is some(given) {
      expect keyboard_model.play(layout, given)?.typed == character
      expect keyboard_model.typed(layout, given) == [character]
    }
  }

  expect found.trap?.size == keyboard_model.fewest_to_trap(layout)
  if found.trap is some(steps) {
    expect keyboard_model.play(layout, steps) is some(last)
      and keyboard_model.is_trapped(layout, last.keyboard)
  }
}
