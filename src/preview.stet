// The route that shows what would come of an edit, and saves nothing.
import json { Json }
import server/http { Later, Request, SignedIn, Stream }
import server/rate
import server/verbs { Verbs }
import ./analysis { Sequence }
import ./edit_record { Changes, Proposal, ProposedChanges, Settlement }
import ./layout { Layout }
import ./merge { Conflict, Side }
import ./refusals
import ./request_limits { review_rate }
import ./review
import ./state { database }
import ./turns
import ./verdict { Flaws }

pub fn add_routes(edit router: http.Router<Text>) {
  router.with(request_limits.for_previews, group => group.stream("POST /preview", preview))
}

// With `keep` and `repairs`, a maintainer can try out a way to accept a held edit.
data Trial is Json {
  based_on: Int,
  changes: ProposedChanges,
  keep: Side? = none,
  repairs: Changes = [],
}

// It has either flaws or sequences.
data Preview {
  against: Int,
  conflicts: List<Conflict>,
  flaws: Flaws?,
  layout: Layout,
  sequences: List<Sequence>?,
}

Preview is Json { writes_null = true }

// It's a stream so that its body, which may be large, isn't read until its wait is over.
fn preview(caller: SignedIn<Text>, edit out: Stream, request: Request, body: Later<Trial>) {
  rate.enforce(review_rate, caller.id)
  response = turns.in_queue(:previews, caller.id, () => {
    out.with_full_body(body, trial => http.json_of(200, try_out(request, trial)))
  })

  out.send(response)
}

fn try_out(request: Request, trial: Trial) -> Preview {
  proposal = Proposal { based_on: trial.based_on, changes: trial.changes }
  settlement = Settlement { keep: trial.keep, repairs: trial.repairs }
  database.read(request, state => {
    against = state.latest()
    reviewed = review.review(state, proposal, against, settlement) else fail refusals.reshaped()
    Preview {
      against,
      conflicts: reviewed.conflicts,
      flaws: reviewed.flaws(),
      layout: reviewed.layout,
      sequences: if reviewed.verdict is :sound(sound) { sound.sequences } else { none },
    }
  })
}
