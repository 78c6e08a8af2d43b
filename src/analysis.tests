import ./samples { layout_of, steps_of }

fn findings_for(required: Str, rows: [Str]) -> Findings {
  analyze(layout_of(required, rows), Limits {}) else panic("the layout is small")
}

fn sequence(character: Char, steps: Str) -> Sequence {
  Sequence { character, steps: steps_of(steps) }
}

test "each required character gets its shortest sequence" {
  found = findings_for("<1a", ["base a hold:num b", "num 1 _ hold:nav", "nav < _ a"])
  expect found.sequences == [sequence('<', "+1 +2 0"), sequence('1', "+1 0"), sequence('a', "0")]
  expect found.unreachable.is_empty()
}

test "a character under the only key that reaches its layer is unreachable" {
  found = findings_for("12", ["base a hold:num", "num 1 2"])
  expect found.sequences == [sequence('1', "+1 0")] and found.unreachable == ['2']
}

test "a sequence releases a key when that's the way to press it" {
  expect findings_for("1", ["base hold:num a", "num 1 hold:num"]).sequences
    == [sequence('1', "+0 +1 -0 0")]
}

test "a character is unreachable if nothing switches to its layer, or it's on none" {
  expect findings_for("1?", ["base a", "num 1"]).unreachable == ['1', '?']
}

test "a character is unreachable if a higher layer always covers it" {
  (base, gate, num) = ("base toggle:gate a b", "gate # toggle:num x", "num # _ 1")
  expect findings_for("1", [base, gate, num]).unreachable.is_empty()
  expect findings_for("1", [base, num, gate]).unreachable == ['1']
}
