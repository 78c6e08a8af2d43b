// Merges an edit a second time as it's saved, for a rule to compare with what's being saved. The
// routes merge before they write, and a proof can't tie that read to the write. It costs little
// beside exploring the result. Keep it apart from review.stet, or one slip would change both.
part of state

// Returns none if the proposal doesn't fit its version, or can't be merged into the current one.
fn State.merged(self, proposal: Proposal, keep: Side) -> Merged? {
  original = (try @versions.get(proposal.based_on)).layout
  current = try @versions.get(@latest())
  proposed = changes.apply(original, proposal.changes) catch _ { return none }
  merge.merge(original, current.layout, proposed, current.unseen_since(proposal.based_on), keep)
}

// The layout is the edit's merge and its repairs, and a maintainer settled any conflict.
fn State.is_merge_of(self, record: EditRecord, layout: Layout) -> Bool {
  settlement = record.decision?.settlement else Settlement {}
  merged = @merged(record.proposal, settlement.keep else :proposed) else return false
  repaired = changes.apply(merged.layout, settlement.repairs) catch _ { return false }
  repaired == layout and (merged.conflicts.is_empty() or settlement.keep is not none)
}

// The hold has the merge's conflicts, and if there are none, a flaw.
fn State.is_rightly_held(self, record: EditRecord) -> Bool {
  hold = record.hold else return false
  hold.against == @latest()
    and @merged(record.proposal, :proposed)?.conflicts == hold.conflicts
    and (not hold.conflicts.is_empty() or hold.flaws is not none)
}
