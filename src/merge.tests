import ./changes { Change, apply }
import ./samples { layout_of, place_of, reorder, set_key, swap_keys }

fn original() -> Layout {
  layout_of("a", ["base a b hold:x", "x 1 2 _", "y 3 4 _", "z 5 6 _"])
}

fn with_changes(changes: [Change]) -> Layout { apply(original(), changes) }

fn merge_of(accepted: [Change], edited: [Change], keep: Side = :proposed) -> Merged {
  merge(original(), with_changes(accepted), with_changes(edited), Unseen {}, keep)
    else panic("same shape")
}

fn clean(changes: [Change]) -> Merged { Merged { layout: with_changes(changes), conflicts: [] } }

test "changes to different keys are both kept" {
  (first, second) = (swap_keys("base.0", "base.1"), set_key("x.0", "_"))
  expect merge_of([first], [second], each(Side.all)) == clean([first, second])
}

test "the same change on both sides is made once" {
  change = each(swap_keys("base.0", "base.1"), reorder("base z y x"))
  expect merge_of([change], [change], each(Side.all)) == clean([change])
}

test "a change follows its layer through a reorder on the other side" {
  (moved, edited) = (reorder("base z y x"), set_key("x.0", "toggle:z"))
  expect merge_of([moved], [edited]) == clean([edited, moved])
  expect merge_of([edited], [moved]) == clean([edited, moved])
}

test "two meanings for one key conflict, and the rest still merges" {
  (accepted, edited, other) = (set_key("x.0", "p"), set_key("x.0", "q"), set_key("y.0", "r"))
  merged = merge_of([accepted], [edited, other])
  conflict = KeyConflict {
    at: place_of("x.0"),
    current: :character('p'),
    proposed: :character('q'),
  }

  expect merged.conflicts == [:key(conflict)]
  expect merged.layout == with_changes([edited, other])
  expect merge_of([accepted], [edited, other], :current).layout == with_changes([accepted, other])
}

test "a change to a dual-role key's character conflicts with one to its layer" {
  with_key = ["dual:x:a", "dual:x:b", "dual:y:a"].map(it => with_changes([set_key("base.0", it)]))
  conflict = KeyConflict {
    at: place_of("base.0"),
    current: :dual(Box.of(("x", 'b'))),
    proposed: :dual(Box.of(("y", 'a'))),
  }

  expect merge(with_key[0], with_key[1], with_key[2], Unseen {}, :proposed)
    == Merged { layout: with_key[2], conflicts: [:key(conflict)] }
}

test "two swaps that share a key conflict there" {
  merged = merge_of([swap_keys("x.0", "x.1")], [swap_keys("x.1", "y.0")])
  expect merged.conflicts is [:key(conflict)] and conflict.at == place_of("x.1")
}

test "two different orders conflict" {
  (accepted, edited) = (reorder("base y x z"), reorder("base x z y"))
  expect merge_of([accepted], [edited]).conflicts is [:order(_)]
  expect merge_of([accepted], [edited], :proposed).layout == with_changes([edited])
  expect merge_of([accepted], [edited], :current).layout == with_changes([accepted])
}

test "the side to keep decides every conflict, and nothing else" {
  (ours, theirs) = (set_key("z.0", "r"), set_key("z.1", "s"))
  accepted: List<Change> = [reorder("base y x z"), set_key("x.0", "p"), set_key("y.1", "p"), ours]
  edited: List<Change> = [reorder("base x z y"), set_key("x.0", "q"), set_key("y.1", "q"), theirs]
  expect merge_of(accepted, edited, each(Side.all)).conflicts is [:order(_), :key(_), :key(_)]
  expect merge_of(accepted, edited, :current).layout == with_changes(accepted + [theirs])
  expect merge_of(accepted, edited, :proposed).layout == with_changes(edited + [ours])
}

test "the required characters are those of the current layout" {
  current = Layout { ..original(), required: "ab" }
  expect merge(original(), current, original(), Unseen {}, :proposed)?.layout == current
}

test "layouts with other keys or layers don't merge" {
  small = layout_of("", ["base a", "x 1"])
  rows = each<List<Str>>(
    ["base a b", "x 1 2"],
    ["base a"],
    ["base a", "x 1", "y 2"],
    ["base a", "y 1"],
    ["x 1", "base a"],
  )

  expect merge(small, layout_of("", rows), small, Unseen {}, :proposed) is none
}
