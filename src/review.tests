import ./samples { layout_of, reorder, set_key, steps_of, swap_keys }

// Version 1 is this layout, and version 2 has the accepted changes too.
fn two_versions(required: Str, rows: [Str], accepted: [Change]) -> State {
  var state = State()
  first = layout_of(required, rows)
  for layout in [first, changes.apply(first, accepted)] {
    :sound(sound) = verdict.judge(layout) else panic("both versions are sound")
    _ = state.publish(sound, "ann", Moment.epoch())
  }

  state
}

fn review_of(state: State, edited: [Change], against: Int) -> Review {
  review(state, Proposal { based_on: 1, changes: edited }, against) else panic("same shape")
}

// Expects that the edit is sound by itself, and returns its flaws once it's merged.
fn flaws_when_merged(state: State, edited: [Change]) -> Flaws? {
  expect review_of(state, edited, against: 1).uncontested() is not none
  merged = review_of(state, edited, against: 2)
  expect merged.conflicts.is_empty() and merged.uncontested() is none
  merged.flaws()
}

test "two sound edits can together put a character under the key that reaches it" {
  state = two_versions("1", ["base hold:num a b", "num _ _ 1"], [swap_keys("base.0", "base.1")])
  expect flaws_when_merged(state, [swap_keys("num.1", "num.2")]) == Flaws { unreachable: ['1'] }
}

test "two sound edits can each remove one of two ways back" {
  state = two_versions("", ["base toggle:num a", "num _ toggle:num"], [set_key("num.0", "1")])
  expect flaws_when_merged(state, [set_key("num.1", "2")]) == Flaws { trap: steps_of("0") }
}

test "a reorder and a key that's no longer transparent can together hide a character" {
  rows = ["base toggle:fn a b", "fn _ hold:num _", "num # _ 1"]
  state = two_versions("1", rows, [reorder("base num fn")])
  expect flaws_when_merged(state, [set_key("fn.2", "x")]) == Flaws { unreachable: ['1'] }
}

test "a conflict needs a maintainer, even if the result is sound" {
  state = two_versions("", ["base a"], [set_key("base.0", "b")])
  merged = review_of(state, [set_key("base.0", "c")], against: 2)
  expect merged.verdict is :sound(_) and merged.uncontested() is none
}

test "an edit is made on its own version, and the repairs on the merge" {
  state = two_versions("", ["base a b c"], [set_key("base.2", "x")])
  proposal = Proposal { based_on: 1, changes: [swap_keys("base.0", "base.1")] }
  settlement = Settlement { repairs: [swap_keys("base.1", "base.2")] }
  expect review(state, proposal, 2, settlement)?.layout == layout_of("", ["base b x a"])
}
