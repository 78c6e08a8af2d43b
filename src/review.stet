// Works out what would come of an edit: merges it into a version, and judges the result.
part proofs/review

import error
import ./changes { Change, touches }
import ./edit_record { EditRecord, Proposal, Settlement }
import ./last_changed { Unseen }
import ./layout { Layout, Place, meaning_at, same_parts }
import ./merge { Conflict, undoes_nothing }
import ./state { State, Version }
import ./undoing { undo_of }
import ./verdict { Flaws, Sound, Verdict, is_verdict_on }

// `layout` is the result of the merge and any repairs.
pub type Review {
  pub readonly layout: Layout,
  pub readonly conflicts: List<Conflict>,
  pub readonly verdict: Verdict,
}
  claim is_verdict_on(@layout, @verdict)

// Merges a proposal into the version `against`. Returns none if that has other keys or layers than
// the proposal was made for. Versions never change, so neither does the answer.
pub fn review(
  state: State,
  proposal: Proposal,
  against: Int,
  settlement: Settlement = Settlement {},
) -> Review? {
  // The edit is made on its own version, and the repairs on the merge. Nothing else is refused.
  claim if state.versions.row(proposal.based_on) is some(older)
      and state.versions.row(against) is some(newer)
      and changes.apply(older.layout, proposal.changes) returns edited {
    unseen = Unseen { last_changed: newer.last_changed, seen: proposal.based_on }
    match merge.merge(older.layout, newer.layout, edited, unseen, settlement.keep else :proposed) {
      none => succeeds and result is none
      some(both) => if changes.apply(both.layout, settlement.repairs) returns layout {
        succeeds
          and result is some(reviewed)
          and reviewed.layout == layout
          and reviewed.conflicts == both.conflicts
      } else {
        fails
      }
    }
  } else {
    fails
  }

  // A key that neither the edit nor a repair names is as it is now, however old the edit is.
  claim if succeeds and result is some(reviewed) and state.versions.row(against) is some(newer) {
    every place: Place {
      if (every change in proposal.changes { not touches(change, place) })
          and every repair in settlement.repairs { not touches(repair, place) } {
        meaning_at(reviewed.layout.layers, place) == meaning_at(newer.layout.layers, place)
      }
    }
  }

  // What was accepted since the edit was made is undone only by a conflict or a repair.
  claim if succeeds
      and result is some(reviewed)
      and reviewed.conflicts.is_empty()
      and settlement.repairs.is_empty()
      and state.versions.row(proposal.based_on) is some(older)
      and state.versions.row(against) is some(newer) {
    unseen = Unseen { last_changed: newer.last_changed, seen: proposal.based_on }
    undoes_nothing(older.layout, newer.layout, unseen, reviewed.layout)
  }

  original = named_version(state, proposal.based_on, "based_on").layout
  current = named_version(state, against, "against")
  proposed = changed(original, proposal.changes, "changes")
  unseen = current.unseen_since(proposal.based_on)
  merged =
    try merge.merge(original, current.layout, proposed, unseen, settlement.keep else :proposed)
  repaired = changed(merged.layout, settlement.repairs, "repairs")
  Review { layout: repaired, conflicts: merged.conflicts, verdict: verdict.judge(repaired) }
}

// Returns the layout if it can be accepted without a maintainer.
pub fn Review.uncontested(self) -> Sound? {
  claim (result is not none) == (@conflicts.is_empty() and @verdict is :sound(_))
  claim if result is some(sound) { sound.layout == @layout }

  if @conflicts.is_empty() and @verdict is :sound(sound) { sound } else { none }
}

pub fn Review.flaws(self) -> Flaws? {
  if @verdict is :flawed(flaws) { flaws } else { none }
}

// Here and below, `field` is where the request has the value.
fn named_version(state: State, number: Int, field: Literal) -> Version {
  state.versions.get(number)
    else fail error.with_field(error.bad_request("isn't a version", code: "no_such_version"), field)
}

fn changed(layout: Layout, list: [Change], field: Literal) -> Layout {
  changes.apply(layout, list) catch misfit {
    refusal = error.bad_request(misfit.reason.message, code: "bad_change")
    fail error.with_field(refusal, "{field}[{misfit.position}]")
  }
}
