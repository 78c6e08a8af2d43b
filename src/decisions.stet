// The routes that end an edit's hold.
import error
import json { Json }
import server/http { Request, Response, SignedIn, Staff }
import server/saved_state { Tx }
import server/verbs { Verbs }
import ./accounts
import ./edit_record { Decision, EditRecord, Note, Status }
import ./edits
import ./state { database, may_decide, State }

pub fn add_routes(edit router: http.Router<Text>) {
  router.write("POST /edits/:id/reject", reject)
  router.write("POST /edits/:id/withdraw", withdraw)
}

data Remark is Json { note: Note = "" }

fn reject(caller: Staff<Text>, request: Request, id: Str, remark: Remark) -> Response {
  database.write(request, caller, (state, tx) => close(edit state, tx, id, :rejected, remark.note))
}

fn withdraw(caller: SignedIn<Text>, request: Request, id: Str, remark: Remark) -> Response {
  database.write(request, caller, (state, tx) => close(edit state, tx, id, :withdrawn, remark.note))
}

// Ends a hold, and leaves the layout as it is.
fn close(edit state: State, tx: Tx, id: Str, status: Status, note: Note) -> Response {
  held = held_edit(state, tx, id, status)
  decision = Decision { by: accounts.caller_name(tx), at: tx.now, note }
  save(edit state, id, EditRecord { ..held, status, decision })
}

// Fails unless the caller may give the edit this status now.
fn held_edit(state: State, tx: Tx, id: Str, status: Status) -> EditRecord {
  record = state.find_edit(id)
  if not may_decide(tx, record, status) { fail error.forbidden(code: "not_allowed") }
  if record.status is not :held { fail error.conflict("the edit isn't held", code: "not_held") }
  record
}

fn save(edit state: State, id: Str, record: EditRecord) -> Response {
  state.edits.put(id, record)
  http.json_of(200, edits.view(id, record))
}
