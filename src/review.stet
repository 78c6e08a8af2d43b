// Works out what would come of an edit: merges it into a version, and judges the result.
import error
import ./changes { Change }
import ./edit_record { Proposal, Settlement }
import ./layout { Layout }
import ./merge { Conflict }
import ./state { State, Version }
import ./verdict { Flaws, Sound, Verdict }

// `layout` is the result of the merge and any repairs, and is what the verdict is about.
pub type Review {
  pub readonly layout: Layout,
  pub readonly conflicts: List<Conflict>,
  pub readonly verdict: Verdict,
}

// Merges a proposal into the version `against`. Returns none if that has other keys or layers than
// the proposal was made for. Versions never change, so neither does the answer.
pub fn review(
  state: State,
  proposal: Proposal,
  against: Int,
  settlement: Settlement = Settlement {},
) -> Review? {
  original = named_version(state, proposal.based_on, "based_on").layout
  current = named_version(state, against, "against").layout
  proposed = changed(original, proposal.changes, "changes")
  merged = try merge.merge(original, current, proposed, settlement.keep else :proposed)
  repaired = changed(merged.layout, settlement.repairs, "repairs")
  Review { layout: repaired, conflicts: merged.conflicts, verdict: verdict.judge(repaired) }
}

// Returns the layout if it can be accepted without a maintainer.
pub fn Review.uncontested(self) -> Sound? {
  if @conflicts.is_empty() and @verdict is :sound(sound) { sound } else { none }
}

pub fn Review.flaws(self) -> Flaws? {
  if @verdict is :flawed(flaws) { flaws } else { none }
}

// Here and below, `field` is where the request has the value.
fn named_version(state: State, number: Int, field: Literal) -> Version {
  state.versions.get(number)
    else fail error.with_field(error.bad_request("isn't a version", code: "no_such_version"), field)
}

fn changed(layout: Layout, list: [Change], field: Literal) -> Layout {
  changes.apply(layout, list) catch misfit {
    refusal = error.bad_request(misfit.reason.message, code: "bad_change")
    fail error.with_field(refusal, "{field}[{misfit.position}]")
  }
}
