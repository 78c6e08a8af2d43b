// These tests break each rule in `State.rules` on purpose, which the routes never do.
import ./edit_record { Decision, Proposal, Status }
import ./samples { layout_of }

fn sample_version(row: Str) -> Version {
  Version {
    layout: layout_of("", [row]),
    sequences: [],
    author: "mia",
    accepted_at: Moment.epoch(),
  }
}

// Returns whether the rules allow this change to a State with one version and two of Ann's edits.
// Mia is the only maintainer.
fn is_allowed(user: Str, change: fn(edit State)) -> Bool {
  var before = State {}
  before.versions.put(1, sample_version("base a"))
  before.edits.put("held", held_edit("ann"))
  before.edits.put("rejected", decided_edit(:rejected))

  role = if user == "mia" { maintainer_role } else { 0 }
  var after = copy before, tx = saved_state.fake_tx(user, Moment.epoch(), role)
  change(edit after)
  saved_state.run_rules(before, after, edit tx)
  tx.broken_rule is none
}

test "versions are added one at a time, and never changed" {
  expect is_allowed("mia", state => state.versions.put(2, sample_version("base b")))
  expect not is_allowed("mia", state => state.versions.put(3, sample_version("base b")))
  expect not is_allowed("mia", state => state.versions.put(1, sample_version("base b")))
  expect not is_allowed("mia", state => state.versions.remove(1))
}

fn held_edit(author_id: Str) -> EditRecord {
  EditRecord {
    author_id,
    author: author_id,
    title: "An edit",
    proposal: Proposal { based_on: 1, changes: [] },
    submitted_at: Moment.epoch(),
    status: :held,
  }
}

test "an edit is in the name of the member who sent it" {
  expect is_allowed("mia", state => state.edits.put("new", held_edit("mia")))
  expect not is_allowed("mia", state => state.edits.put("new", held_edit("bo")))
}

fn decided_edit(status: Status) -> EditRecord {
  version = if status is :accepted { some(2) } else { none }
  decision = Decision { by: "mia", at: Moment.epoch(), note: "" }
  EditRecord { ..held_edit("ann"), status, version, decision }
}

test "only a held edit can change" {
  expect not is_allowed("mia", state => state.edits.put("rejected", decided_edit(:accepted)))
  expect not is_allowed("ann", state => state.edits.put("rejected", decided_edit(:withdrawn)))
}

test "a held edit is decided by a maintainer, or withdrawn by its author" {
  (user, status) = (each("mia", "ann", "bo"), each(Status.accepted, :rejected, :withdrawn))
  decider = if status is :withdrawn { "ann" } else { "mia" }
  expect is_allowed(user, state => state.edits.put("held", decided_edit(status)))
    == (user == decider)
  expect not is_allowed(user, state => state.edits.remove("held"))
}

test "a new edit is held or accepted, with no decision" {
  bad = each(
    EditRecord { ..held_edit("ann"), status: each(Status.rejected, :withdrawn) },
    EditRecord { ..decided_edit(:rejected), status: :held },
  )

  expect not is_allowed("ann", state => state.edits.put("new", bad))
}

test "a decision is recorded, and leaves the edit as it was sent" {
  rejected = decided_edit(:rejected)
  bad = each(
    EditRecord { ..rejected, decision: none },
    EditRecord { ..rejected, title: "Another" },
    EditRecord { ..rejected, author: "bo" },
    EditRecord { ..rejected, proposal: Proposal { based_on: 2, changes: [] } },
  )

  expect not is_allowed("mia", state => state.edits.put("held", bad))
}
