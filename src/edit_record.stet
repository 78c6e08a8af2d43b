// What's stored about an edit.
import json { Json }
import ./changes { Change }
import ./layout { max_keys, max_layers }
import ./merge { Conflict, Side }
import ./verdict { Flaws }

pub type Title = Text where 1 <= it.char_count() <= 200, "must have 1 to 200 characters"

// There's room to set every key of the largest layout.
const max_changes = max_keys * max_layers

pub type Changes = List<Change> where it.size <= max_changes, "must have at most 2048 changes"

pub type ProposedChanges = List<Change>
  where it.size <= max_changes or is_longest_undo(it), "must have at most 2048 changes"

// An undo may have to set every one of those keys, and then reorder the layers as well.
fn is_longest_undo(changes: [Change]) -> Bool {
  changes.size == max_changes + 1
    and changes[..max_changes].all(change => change is :set(_))
    and changes[max_changes] is :reorder(_)
}

// Some changes, and the version that their author made them on.
pub data Proposal { based_on: Int, changes: ProposedChanges }

// Why an edit was held when it was merged into the version `against`. The flaws are those of the
// layout in which the edit wins each conflict.
pub data Hold { against: Int, conflicts: List<Conflict>, flaws: Flaws? }
pub Hold is Json { writes_null = true }

pub type Status = held | accepted | rejected | withdrawn
pub Status is Json

pub type Note = Text where it.char_count() <= 2_000, "must have at most 2000 characters"

// How a maintainer makes a held edit acceptable: which side to keep in every conflict, and what to
// change after the merge.
pub data Settlement { keep: Side? = none, repairs: Changes = [] }

// Who ended an edit's hold. `by` is a member's name, and there's a settlement if they accepted it.
pub data Decision { by: Text, at: Moment, note: Note, settlement: Settlement? = none }
pub Decision is Json

// `version` is the one that the edit became. `hold` and `decision` are none if it was accepted at
// once. `undoes` is the id of the edit that this one takes back, if it's an undo.
pub data EditRecord {
  author_id: Text,
  author: Text,
  title: Title,
  proposal: Proposal,
  submitted_at: Moment,
  status: Status,
  version: Int? = none,
  hold: Hold? = none,
  decision: Decision? = none,
  undoes: Text? = none,
} where (status is :accepted) == (version is not none)

// Returns whether the edit's hold has each of these conflicts, with the same two sides.
pub fn EditRecord.lists_all(self, conflicts: [Conflict]) -> Bool {
  claim result
    == every conflict in conflicts { @hold is some(hold) and hold.conflicts.has(conflict) }

  hold = @hold else return conflicts.is_empty()
  listed = Set.of(hold.conflicts)
  conflicts.all(conflict => listed.has(conflict))
}
