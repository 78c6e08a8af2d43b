// What comes of reviewing an undo. Nothing calls these, and they're here only to be proved.
part of review

// Undoing the edit that made the current version gives exactly the version before it.
//
// It isn't a `proof fn`, since its proof uses what `apply` and `merge` return partway through. They
// aren't proved to return, and a `proof fn` can't suppose that of the calls in its steps. An
// ordinary function's claim covers just the runs in which they do.
pub fn undo_restores(state: State, record: EditRecord) -> Bool {
  require record.version == state.latest()
  claim succeeds and result

  // An edit's version is a merge into the one before, which `State.rules` checks on every write.
  // So that one is there, and has the same shape and required characters.
  current = state.versions.get(state.latest()) else return true
  previous = (state.versions.get(state.latest() - 1) else return true).layout
  if not merge.has_same_shape(current.layout, previous) { return true }
  if current.layout.required != previous.required { return true }

  proposal = undo_of(state, record) else return false

  // These are the review's own steps, which its claim speaks of.
  proof changes.between_gives_wanted(current.layout, previous)
  edited = changes.apply(current.layout, proposal.changes)
  prove edited == previous
  unseen = current.unseen_since(proposal.based_on)
  merged = merge.merge(current.layout, current.layout, edited, unseen, :proposed) else return false
  repaired = changes.apply(merged.layout, Settlement {}.repairs)
  proof same_parts(repaired, previous)

  review(state, proposal, state.latest())?.layout == previous
}

// If the named edit's version didn't change a key, its undo leaves that key as it is now.
pub proof fn undo_keeps_the_rest(state: State, record: EditRecord, place: Place) {
  claim if undo_of(state, record) is some(proposal)
      and record.version is some(number)
      and state.versions.row(number) is some(made)
      and state.versions.row(number - 1) is some(previous)
      and meaning_at(made.layout.layers, place) == meaning_at(previous.layout.layers, place)
      and state.versions.row(state.latest()) is some(current)
      and review(state, proposal, state.latest()) returns some(reviewed) {
    meaning_at(reviewed.layout.layers, place) == meaning_at(current.layout.layers, place)
  }
}
