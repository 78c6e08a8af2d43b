// The routes that end an edit's hold.
import json { Json }
import server/http { Request, Response, SignedIn, Staff }
import server/saved_state { Tx }
import server/verbs { Verbs }
import ./accounts
import ./edit_record { Changes, Decision, EditRecord, Note, Settlement, Status }
import ./edits
import ./merge { Side }
import ./refusals
import ./request_limits
import ./review { Review }
import ./state { database, maintainer_role, State }
import ./turns

pub fn add_routes(edit router: http.Router<Text>) {
  router.with(
    request_limits.for_maintainers,
    group => group.write("POST /edits/:id/accept", accept),
  )
  router.write("POST /edits/:id/reject", reject)
  router.write("POST /edits/:id/withdraw", withdraw)
}

// `against` is the version that the maintainer looked at, which has to be the current one still.
// With `confirm`, `keep` also settles conflicts that the edit's hold doesn't list.
data Acceptance is Json {
  against: Int,
  keep: Side? = none,
  confirm: Bool = false,
  repairs: Changes = [],
  note: Note = "",
}

fn Acceptance.settlement(self) -> Settlement { Settlement { keep: @keep, repairs: @repairs } }

// The review can come before the turn, since it's against a version that the request names.
fn accept(caller: Staff<Text>, request: Request, id: Str, given: Acceptance) -> Response {
  turns.in_queue(:writes, caller.id, () => {
    outcome = database.read(request, state => {
      review.review(state, state.find_edit(id).proposal, given.against, given.settlement())
    })

    turns.in_turn(() => database.write(request, caller, (state, tx) => {
      settle(edit state, tx, id, given, outcome)
    }))
  })
}

// Accepts a held edit, given its review against the version that the maintainer named.
fn settle(edit state: State, tx: Tx, id: Str, given: Acceptance, outcome: Review?) -> Response {
  // Unless it's confirmed, a version is added only if the hold lists each conflict just as it is.
  claim if state.latest() != (old state).latest() and not given.confirm {
    outcome is some(found)
      and (old state).edits.row(id) is some(record)
      and every conflict in found.conflicts {
        record.hold is some(hold) and hold.conflicts.has(conflict)
      }
  }

  held = held_edit(state, tx, id, :accepted)
  state.check_is_current(given.against)
  reviewed = outcome else fail refusals.reshaped()
  if given.keep is none and not reviewed.conflicts.is_empty() { fail refusals.conflicts() }
  if not given.confirm and not held.lists_all(reviewed.conflicts) {
    return refusals.new_conflicts(reviewed.conflicts)
  }

  version = match reviewed.verdict {
    :sound(sound) => state.publish(sound, held.author, tx.now)
    :flawed(flaws) => return refusals.unsound(flaws)
  }

  decision = Decision {
    by: accounts.caller_name(tx),
    at: tx.now,
    note: given.note,
    settlement: given.settlement(),
  }

  save(edit state, id, EditRecord { ..held, status: :accepted, version, decision })
}

data Remark is Json { note: Note = "" }

fn reject(caller: Staff<Text>, request: Request, id: Str, remark: Remark) -> Response {
  database.write(request, caller, (state, tx) => close(edit state, tx, id, :rejected, remark.note))
}

fn withdraw(caller: SignedIn<Text>, request: Request, id: Str, remark: Remark) -> Response {
  database.write(request, caller, (state, tx) => close(edit state, tx, id, :withdrawn, remark.note))
}

// Ends a hold, and leaves the layout as it is.
fn close(edit state: State, tx: Tx, id: Str, status: Status, note: Note) -> Response {
  held = held_edit(state, tx, id, status)
  decision = Decision { by: accounts.caller_name(tx), at: tx.now, note }
  save(edit state, id, EditRecord { ..held, status, decision })
}

// Fails unless the caller may give the edit this status now.
fn held_edit(state: State, tx: Tx, id: Str, status: Status) -> EditRecord {
  record = state.find_edit(id)
  if not may_decide(tx, record, status) { fail refusals.not_allowed() }
  if record.status is not :held { fail refusals.not_held() }
  record
}

// Returns whether the member whom a change is for may give a held edit this status.
fn may_decide(tx: Tx, held: EditRecord, status: Status) -> Bool {
  match status {
    :accepted | :rejected => tx.role >= maintainer_role
    :withdrawn => tx.user_id == held.author_id
    :held => false
  }
}

fn save(edit state: State, id: Str, record: EditRecord) -> Response {
  state.edits.put(id, record)
  http.json_of(200, edits.view(id, record))
}
