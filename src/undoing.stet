// Works out the changes that take an accepted edit back.
import ./changes { Change }
import ./edit_record { EditRecord, Proposal }
import ./state { State }

// Returns a proposal that takes back all that an edit's version changed, or none if it has no
// version. It's made on that version, so it conflicts with what later ones did to the same keys.
pub fn undo_of(state: State, record: EditRecord) -> Proposal? {
  claim result?.based_on == record.version
  claim if result is some(undo) {
    state.versions.row(undo.based_on) is some(newer)
      and state.versions.row(undo.based_on - 1) is some(older)
      and every change: Change {
        undo.changes.has(change) == changes.is_needed(newer.layout, older.layout, change)
      }
  }

  number = try record.version
  made = state.versions.get(number) else panic("an accepted edit has its version")
  previous = state.versions.get(number - 1) else panic("the first version isn't from an edit")
  Proposal { based_on: number, changes: changes.between(made.layout, previous.layout) }
}
