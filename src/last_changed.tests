import ./samples { layout_of, place_of }

// Each list of rows is a version, numbered from 1.
fn after(versions: [List<Str>]) -> LastChanged {
  var last = LastChanged {}
  for at in 1..versions.size {
    last = last.with_version(layout_of("", versions[at - 1]), layout_of("", versions[at]), at + 1)
  }

  last
}

test "a key remembers its last change, through later versions and reorders" {
  last = after([
    ["base a", "x 1", "y 2"],
    ["base a", "x 3", "y 2"],
    ["base a", "x 1", "y 2"],
    ["base a", "y 2", "x 1"],
    ["base b", "y 2", "x 1"],
  ])

  expect ["base.0", "x.0", "y.0"].map(place => last.at(place_of(place))) == [5, 3, 0]
  expect last.order == 4
}

test "a key or a layer that's removed and put back has changed" {
  whole: List<Str> = ["base a b", "x 1 2"]
  last = after([whole, ["base a"], whole])
  expect ["base.0", "base.1", "x.0"].map(place => last.at(place_of(place))) == [0, 3, 3]
}
