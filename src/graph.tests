import ./samples { layout_of, steps_of }

fn paths(rows: [Str], limits: Limits = Limits {}) -> List<List<Step>>? {
  graph = try explore(layout_of("", rows), limits)
  List.filled_by(graph.nodes.size, position => graph.path_to(position))
}

test "a layout with no switch keys has one stance" {
  expect paths(["base a b", "num 1 2"]) == [steps_of("")]
}

test "each combination of layers is found once, nearest first" {
  expect paths(["base hold:num toggle:nav", "num _ _", "nav _ _"])
    == ["", "+0", "1", "+0 1"].map(text => steps_of(text))
}

test "a stance that takes a release to reach is found" {
  expect paths(["base hold:num a", "num _ hold:nav", "nav # _"])
    == ["", "+0", "+0 +1", "+0 +1 -0"].map(text => steps_of(text))
}

test "stances that differ in what's armed count separately" {
  expect paths(["base once:num toggle:num", "num _ _"])
    == ["", "0", "+0", "1", "+0 1", "1 0"].map(text => steps_of(text))
}

test "a layout is explored up to each limit, and not past it" {
  rows = ["base toggle:a toggle:b toggle:c", "a _ _ _", "b _ _ _", "c _ _ _"]
  expect paths(rows, Limits { stances: 8, steps: 3 })?.size == 8
  expect paths(rows, each(Limits { stances: 7, steps: 3 }, Limits { stances: 8, steps: 2 })) is none
}

test "two keys that do the same make one move" {
  layout = layout_of("", ["base toggle:num toggle:num", "num _ _"])
  graph = explore(layout, Limits {}) else panic("the layout is small")
  expect graph.nodes.map(node => node.moves_in.size) == [1, 1]
}
