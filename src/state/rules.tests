// These tests break each rule in `State.rules` on purpose, which the routes never do.
import server/members
import ../edit_record { Decision, Hold, Status }
import ../merge { KeyConflict }
import ../samples { layout_of, place_of, set_key }
import ../verdict { Flaws }

fn version_of(keys: Str, author: Str = "ann") -> Version {
  Version {
    layout: layout_of("", ["base {keys}"]),
    sequences: [],
    author,
    accepted_at: Moment.epoch(),
  }
}

// It sets the first key of version 1 to x.
fn held_edit(author_id: Str = "ann") -> EditRecord {
  EditRecord {
    author_id,
    author: author_id,
    title: "An edit",
    proposal: Proposal { based_on: 1, changes: [set_key("base.0", "x")] },
    submitted_at: Moment.epoch(),
    status: :held,
    hold: Hold { against: 2, conflicts: [], flaws: Flaws { too_complex: true } },
  }
}

// It also sets the key that version 2 changed.
fn clashing_edit() -> EditRecord {
  conflict = KeyConflict {
    at: place_of("base.1"),
    current: :character('y'),
    proposed: :character('z'),
  }

  EditRecord {
    ..held_edit(),
    proposal: Proposal { based_on: 1, changes: [set_key("base.0", "x"), set_key("base.1", "z")] },
    hold: Hold { against: 2, conflicts: [:key(conflict)], flaws: none },
  }
}

fn decided_edit(status: Status) -> EditRecord {
  version = if status is :accepted { some(3) } else { none }
  decision = Decision { by: "mia", at: Moment.epoch(), note: "" }
  EditRecord { ..held_edit(), status, version, decision }
}

fn accepted_at_once() -> EditRecord {
  EditRecord { ..held_edit(), status: :accepted, version: 3, hold: none }
}

// Returns the first rule that a change breaks, or "". It starts from two versions and four of
// Ann's edits. Mia is the only maintainer.
fn broken_rule(user: Str, change: fn(edit State)) -> Text {
  var before = State {}
  before.versions.put(1, version_of("a b c"))
  before.versions.put(2, version_of("a y c"))
  before.edits.put("held", held_edit())
  before.edits.put("clashing", clashing_edit())
  before.edits.put("rejected", decided_edit(:rejected))
  before.edits.put("accepted", EditRecord {
    ..accepted_at_once(),
    proposal: Proposal { based_on: 1, changes: [set_key("base.1", "y")] },
    version: 2,
  })

  role = if user == "mia" { maintainer_role } else { member_role }
  var after = copy before, tx = saved_state.fake_tx(user, Moment.epoch(), role)
  change(edit after)
  saved_state.run_rules(before, after, edit tx)
  copy tx.broken_rule?.text() else ""
}

// Saves an edit, along with the version that it should make if it's accepted.
fn State.save(edit self, id: Str, record: EditRecord) {
  @edits.put(id, record)
  if record.status is :accepted { @versions.put(3, version_of("x y c")) }
}

// The same as `broken_rule`, for a change that saves an edit and a version with these keys.
fn publishing(user: Str, id: Str, record: EditRecord, keys: Str) -> Text {
  broken_rule(user, state => {
    state.edits.put(id, record)
    state.versions.put(3, version_of(keys))
  })
}

test "versions are added one at a time, and never changed" {
  expect broken_rule("mia", state => state.versions.put(3, version_of("z"))) == ""

  rule = "versions are added one at a time, and never changed"
  expect broken_rule("mia", state => state.versions.put(each(1, 2, 4), version_of("z"))) == rule
  expect broken_rule("mia", state => state.versions.remove(1)) == rule
}

test "an edit is in the name of the member who sent it" {
  expect broken_rule("mia", state => state.save("new", held_edit("mia"))) == ""
  expect broken_rule("mia", state => state.save("new", held_edit("bob")))
    == "an edit is in the name of the member who sent it"
}

test "only a held edit can change" {
  (user, status) = each(("mia", Status.accepted), ("ann", Status.withdrawn))
  expect broken_rule(user, state => state.save("rejected", decided_edit(status)))
    == "only a held edit can change"
}

test "a held edit is decided by a maintainer, or withdrawn by its author" {
  rule = "a held edit is decided by a maintainer, or withdrawn by its author"
  (user, status) = (each("mia", "ann", "bob"), each(Status.accepted, :rejected, :withdrawn))
  decider = if status is :withdrawn { "ann" } else { "mia" }
  expect broken_rule(user, state => state.save("held", decided_edit(status)))
    == if user == decider { "" } else { rule }
  expect broken_rule(user, state => state.edits.remove("held")) == rule
}

test "a new edit is held or accepted, with no decision" {
  bad = each(
    EditRecord { ..held_edit(), status: :rejected },
    EditRecord { ..held_edit(), status: :withdrawn },
    decided_edit(:held),
    decided_edit(:accepted),
  )

  expect broken_rule("ann", state => state.save("new", bad))
    == "a new edit is held or accepted, with no decision"
}

test "a new edit's title isn't blank" {
  expect broken_rule("ann", state => state.save("new", EditRecord { ..held_edit(), title: " \t" }))
    == "a new edit's title isn't blank"
}

test "a decision is recorded, and leaves the edit as it was sent" {
  rejected = decided_edit(:rejected)
  bad = each(
    EditRecord { ..rejected, decision: none },
    EditRecord { ..rejected, title: "Another" },
    EditRecord { ..rejected, author: "bob" },
    EditRecord { ..rejected, hold: none },
    EditRecord { ..rejected, undoes: "accepted" },
    EditRecord { ..rejected, proposal: Proposal { based_on: 2, changes: [] } },
  )

  expect broken_rule("mia", state => state.save("held", bad))
    == "a decision is recorded, and leaves the edit as it was sent"
}

const has_its_version = "an edit is accepted just when its author's version is added"

test "an accepted edit's version can't be missing, an older one, or someone else's" {
  accepted = accepted_at_once()
  expect broken_rule("ann", state => state.save("new", accepted)) == ""

  expect broken_rule("ann", state => state.edits.put("new", accepted)) == has_its_version
  expect broken_rule("ann", state => state.save("new", EditRecord { ..accepted, version: 2 }))
    == has_its_version
  expect has_its_version == broken_rule("ann", state => {
    state.edits.put("new", accepted)
    state.versions.put(3, version_of("x y c", author: "bob"))
  })
}

test "a hold, a rejection or a withdrawal publishes nothing" {
  (user, id, record) = each(
    ("ann", "new", held_edit()),
    ("mia", "held", decided_edit(:rejected)),
    ("ann", "held", decided_edit(:withdrawn)),
  )

  expect publishing(user, id, record, "x y c") == has_its_version
}

test "a version is from one edit, or else from a maintainer" {
  rule = "a version is from one edit, or else from a maintainer"
  expect broken_rule("ann", state => state.versions.put(3, version_of("z"))) == rule
  expect rule == broken_rule("ann", state => {
    for id in ["first", "second"] { state.save(id, accepted_at_once()) }
  })
}

test "only an owner appoints, and only as a maintainer" {
  (by, given) = (each(0..=owner_role), each(0..=owner_role))
  var tx = saved_state.fake_tx("mia", Moment.epoch(), by)
  ann = members.add_account(edit tx, "ann", members.no_password(), database)
  members.set_role(edit tx, ann.id, given, members.allowed_by_app(), database)
  saved_state.run_rules(State {}, State {}, edit tx)
  expect (tx.broken_rule?.text() else "") == match (by, given) {
    (_, 0) | (2, 1) => ""
    else => "only an owner appoints, and only as a maintainer"
  }
}

const is_merged = "an edit is accepted or held by its merge with the current version"

test "an accepted edit's version has the edit, what was accepted since, and nothing else" {
  expect publishing("ann", "new", accepted_at_once(), "x y c") == ""
  expect publishing("ann", "new", accepted_at_once(), each("a y c", "x b c", "x y z")) == is_merged
}

test "an edit that doesn't merge can't be accepted" {
  proposal = each(
    Proposal { based_on: 3, changes: [set_key("base.0", "x")] },
    Proposal { based_on: 1, changes: [set_key("base.0", "x"), set_key("base.3", "x")] },
  )

  expect publishing("ann", "new", EditRecord { ..accepted_at_once(), proposal }, "x y c")
    == is_merged
}

fn settled(record: EditRecord, settlement: Settlement) -> EditRecord {
  decision = Decision { by: "mia", at: Moment.epoch(), note: "", settlement }
  EditRecord { ..record, status: :accepted, version: 3, decision }
}

test "a version has the repairs that were recorded" {
  repaired = settled(held_edit(), Settlement { repairs: [set_key("base.2", "z")] })
  expect publishing("mia", "held", repaired, "x y z") == ""
  expect publishing("mia", "held", repaired, "x y c") == is_merged
}

test "a conflict is settled only by a maintainer, and as they chose" {
  for_current = settled(clashing_edit(), Settlement { keep: :current })
  expect publishing("mia", "clashing", for_current, "x y c") == ""
  expect publishing("mia", "clashing", for_current, "x z c") == is_merged

  keys = each("x y c", "x z c")
  expect publishing("mia", "clashing", settled(clashing_edit(), Settlement {}), keys) == is_merged
  at_once = EditRecord { ..clashing_edit(), status: :accepted, version: 3, hold: none }
  expect publishing("ann", "new", at_once, keys) == is_merged
}

test "an edit is held only with its reasons, against the current version" {
  expect broken_rule("ann", state => state.save("new", clashing_edit())) == ""

  bad = each(
    EditRecord { ..held_edit(), hold: none },
    EditRecord { ..held_edit(), hold: Hold { against: 2, conflicts: [], flaws: none } },
    EditRecord {
      ..held_edit(),
      hold: Hold { against: 1, conflicts: [], flaws: Flaws { too_complex: true } },
    },
    EditRecord { ..held_edit(), hold: clashing_edit().hold },
    EditRecord { ..clashing_edit(), hold: held_edit().hold },
  )

  expect broken_rule("ann", state => state.save("new", bad)) == is_merged
}

// The same as `broken_rule`, for a held undo that gives key 1 this meaning.
fn undoing(id: Str, based_on: Int, meaning: Str) -> Text {
  proposal = Proposal { based_on, changes: [set_key("base.1", meaning)] }
  broken_rule("ann", state => state.save("new", EditRecord { ..held_edit(), proposal, undoes: id }))
}

test "an undo takes back just what an accepted edit's version changed" {
  expect undoing("accepted", 2, "b") == ""

  rule = "an undo takes back just what an accepted edit's version changed"
  expect undoing(each("held", "rejected", "nothing"), 2, "b") == rule
  expect undoing("accepted", 2, "z") == rule and undoing("accepted", 1, "b") == rule
}
