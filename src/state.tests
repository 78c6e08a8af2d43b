// These tests break each rule in `State.rules` on purpose, which the routes never do.
import ./edit_record { Proposal }
import ./samples { layout_of }

fn sample_version(row: Str) -> Version {
  Version {
    layout: layout_of("", [row]),
    sequences: [],
    author: "mia",
    accepted_at: Moment.epoch(),
  }
}

// Returns whether the rules allow this change to a State that has one version.
fn is_allowed(change: fn(edit State)) -> Bool {
  var before = State {}
  before.versions.put(1, sample_version("base a"))
  var after = copy before, tx = saved_state.fake_tx("mia", Moment.epoch(), maintainer_role)
  change(edit after)
  saved_state.run_rules(before, after, edit tx)
  tx.broken_rule is none
}

test "versions are added one at a time, and never changed" {
  expect is_allowed(state => state.versions.put(2, sample_version("base b")))
  expect not is_allowed(state => state.versions.put(3, sample_version("base b")))
  expect not is_allowed(state => state.versions.put(1, sample_version("base b")))
  expect not is_allowed(state => state.versions.remove(1))
}

fn held_edit(author_id: Str) -> EditRecord {
  EditRecord {
    author_id,
    author: author_id,
    title: "An edit",
    proposal: Proposal { based_on: 1, changes: [] },
    submitted_at: Moment.epoch(),
    status: :held,
  }
}

test "an edit is in the name of the member who sent it" {
  expect is_allowed(state => state.edits.put("new", held_edit("mia")))
  expect not is_allowed(state => state.edits.put("new", held_edit("bo")))
}
