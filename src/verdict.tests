import ./samples { layout_of, steps_of }

fn flaws_of(layout: Layout) -> Flaws? {
  if judge(layout) is :flawed(flaws) { flaws } else { none }
}

test "either flaw is enough, and both are reported" {
  (open, closed) = ("num 1 _", "num 1 2")
  base = "base a toggle:num"
  expect flaws_of(layout_of("a1", [base, open])) is none
  expect flaws_of(layout_of("a2", [base, open])) == Flaws { unreachable: ['2'] }
  expect flaws_of(layout_of("a1", [base, closed])) == Flaws { trap: steps_of("1") }
  expect flaws_of(layout_of("a3", [base, closed]))
    == Flaws { unreachable: ['3'], trap: steps_of("1") }
}

test "a layout that's too complex to explore isn't sound" {
  set_time_limit(120s)

  // Any of these keys can be down or up, which makes 65,536 stances.
  layout = layout_of("", ["base" + " hold:num".repeat(16), "num" + " _".repeat(16)])
  expect flaws_of(layout) == Flaws { too_complex: true }
}

// Like the Chinese rings puzzle: a layer can only be toggled while the one before it is the only
// earlier one that's on, so each layer doubles the steps that it takes to reach the last.
fn rings(count: Int) -> Layout {
  rows = List.filled_by(count + 1, layer => {
    keys = List.filled_by(count, key => {
      if key == layer { "toggle:ring-{key + 1}" } else if key > layer { "#" } else { "_" }
    })

    "ring-{layer} {keys.join(" ")}"
  })

  layout_of("", ([rows[0]] + rows[1..].reversed()).map(row => row[..]))
}

test "a layout whose stances take too many steps to reach isn't sound" {
  expect flaws_of(rings(6)) is none  // Its furthest stance takes 63 steps.
  expect flaws_of(rings(7)) == Flaws { too_complex: true }
}
