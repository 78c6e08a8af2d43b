import ./samples { layout_of, steps_of }

fn flaws_of(layout: Layout) -> Flaws? {
  if judge(layout) is :flawed(flaws) { flaws } else { none }
}

test "either flaw is enough, and both are reported" {
  (open, closed) = ("num 1 _", "num 1 2")
  base = "base a toggle:num"
  expect flaws_of(layout_of("a1", [base, open])) is none
  expect flaws_of(layout_of("a2", [base, open])) == Flaws { unreachable: ['2'] }
  expect flaws_of(layout_of("a1", [base, closed])) == Flaws { trap: steps_of("1") }
  expect flaws_of(layout_of("a3", [base, closed]))
    == Flaws { unreachable: ['3'], trap: steps_of("1") }
}

test "a layout that's too complex to explore isn't sound" {
  set_time_limit(120s)

  // Any of these keys can be down or up, which makes 65,536 stances.
  layout = layout_of("", ["base" + " hold:num".repeat(16), "num" + " _".repeat(16)])
  expect flaws_of(layout) == Flaws { too_complex: true }
}
