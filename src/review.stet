// Works out what would come of an edit: merges it into a version, and judges the result.
import error
import ./changes { Change }
import ./edit_record { Proposal }
import ./layout { Layout }
import ./merge { Conflict, Side }
import ./state { State }
import ./verdict { Flaws, Sound, Verdict }

// `layout` is the result of the merge, and is what the verdict is about.
pub type Review {
  pub readonly layout: Layout,
  pub readonly conflicts: List<Conflict>,
  pub readonly verdict: Verdict,
}

// Merges a proposal into the version `against`. Returns none if that has other keys or layers than
// the proposal was made for. Versions never change, so neither does the answer.
pub fn review(state: State, proposal: Proposal, against: Int) -> Review? {
  if not state.versions.has(proposal.based_on) {
    fail error.with_field(error.bad_request("isn't a version", code: "no_such_version"), "based_on")
  }

  original = state.version(proposal.based_on).layout
  proposed = changed(original, proposal.changes, "changes")
  merged = try merge.merge(original, state.version(against).layout, proposed, :proposed)
  Review {
    layout: merged.layout,
    conflicts: merged.conflicts,
    verdict: verdict.judge(merged.layout),
  }
}

// Returns the layout if it can be accepted without a maintainer.
pub fn Review.uncontested(self) -> Sound? {
  if @conflicts.is_empty() and @verdict is :sound(sound) { sound } else { none }
}

pub fn Review.flaws(self) -> Flaws? {
  if @verdict is :flawed(flaws) { flaws } else { none }
}

// `field` is where the request has these changes.
fn changed(layout: Layout, list: [Change], field: Literal) -> Layout {
  changes.apply(layout, list) catch misfit {
    refusal = error.bad_request(misfit.reason.message, code: "bad_change")
    fail error.with_field(refusal, "{field}[{misfit.position}]")
  }
}
