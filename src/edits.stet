// The routes by which members send and undo edits, and anyone reads them.
import json { Json }
import server/http { Anyone, Created, Reply, Request, Response, SignedIn }
import server/rate
import server/saved_state { Tx }
import server/verbs { Verbs }
import ./accounts
import ./changes { Change }
import ./edit_record { Changes, Decision, EditRecord, Hold, Proposal, Status, Title }
import ./refusals
import ./request_limits { review_rate }
import ./review { Review }
import ./state { database, State }
import ./turns
import ./undoing { undo_of }

pub fn add_routes(edit router: http.Router<Text>) {
  router.read("GET /edits", list_edits)
  router.read("GET /edits/:id", show_edit)
  router.write("POST /edits", submit)
  router.write("POST /edits/:id/undo", undo)
}

pub data EditView {
  id: Text,
  title: Text,
  author: Text,
  submitted_at: Moment,
  based_on: Int,
  changes: List<Change>,
  status: Status,
  version: Int?,
  hold: Hold?,
  decision: Decision?,
  undoes: Text?,
}

pub EditView is Json { writes_null = true }

pub fn view(id: Str, record: EditRecord) -> EditView {
  EditView {
    id,
    title: record.title,
    author: record.author,
    submitted_at: record.submitted_at,
    based_on: record.proposal.based_on,
    changes: record.proposal.changes,
    status: record.status,
    version: record.version,
    hold: record.hold,
    decision: record.decision,
    undoes: record.undoes,
  }
}

fn show_edit(_: Anyone, request: Request, id: Str) -> EditView {
  database.read(request, state => view(id, state.find_edit(id)))
}

type PageSize = Int where 1 <= it <= 200
data Wanted is http.Query { status: Status? = none, from: Text = "", limit: PageSize = 50 }

data EditPage { edits: List<EditView>, next: Text? }
EditPage is Json { writes_null = true }

fn list_edits(_: Anyone, request: Request, wanted: Wanted) -> EditPage {
  database.read(request, state => {
    page = if wanted.status is some(status) {
      rows = state.edits.all_with_key(it => it.status, status.name)
      rows.page(wanted.from, wanted.limit, (id, record) => view(id, record))
    } else {
      state.edits.all().page(wanted.from, wanted.limit, (id, record) => view(id, record))
    }

    EditPage { edits: page.items, next: page.next }
  })
}

// A stored Title may be blank, since older edits have those.
type NewTitle = Title where not it.is_blank(), "can't be blank"

data NewEdit is Json { title: NewTitle, based_on: Int, changes: Changes }

fn submit(caller: SignedIn<Text>, request: Request, new: NewEdit) -> Response {
  rate.enforce(review_rate, caller.id)
  send(caller, request, new.title, Proposal { based_on: new.based_on, changes: new.changes })
}

data NewUndo is Json { title: NewTitle }

// An accepted edit and its versions never change, so they can be read before the caller's turn.
fn undo(caller: SignedIn<Text>, request: Request, id: Str, new: NewUndo) -> Response {
  rate.enforce(review_rate, caller.id)
  proposal = database.read(request, state => undo_of(state, state.find_edit(id)))
    else fail refusals.not_accepted()
  send(caller, request, new.title, proposal, undoes: id)
}

// The review is inside the turn, so that it's against the version that's current when it's saved.
// It can take a second, so it's before the write, where it doesn't hold up the store.
fn send(
  caller: SignedIn<Text>,
  request: Request,
  title: NewTitle,
  proposal: Proposal,
  undoes: Text? = none,
) -> Response {
  turns.in_queue(:writes, caller.id, () => turns.in_turn(() => {
    (against, reviewed) = database.read(request, state => {
      (state.latest(), review.review(state, proposal, state.latest()))
    })

    database.write(request, caller, (state, tx) => {
      // A write that ran out of time on a slow disk may have been saved after its turn.
      if state.latest() != against { fail refusals.busy() }

      record =
        admit(edit state, tx, title, proposal, undoes, reviewed else fail refusals.reshaped())
      id = tx.new_id()
      state.edits.insert(id, record)
      Created(view(id, record)).respond()
    })
  }))
}

// Publishes or holds an edit that was reviewed against the current version.
fn admit(
  edit state: State,
  tx: Tx,
  title: Title,
  proposal: Proposal,
  undoes: Text?,
  reviewed: Review,
) -> EditRecord {
  // It's refused only if it would change nothing.
  claim if fails { (old state).is_current_layout(reviewed.layout) }

  // It's held only for a reason, and its hold has what the review found.
  claim if succeeds {
    if reviewed.conflicts.is_empty() and reviewed.verdict is :sound(_) {
      result.status is :accepted and state.versions.row(state.latest())?.layout == reviewed.layout
    } else {
      result.status is :held
        and result.hold is some(given)
        and given.conflicts == reviewed.conflicts
        and match reviewed.verdict {
          :sound(_) => given.flaws is none
          :flawed(flaws) => given.flaws == flaws
        }
    }
  }

  record = EditRecord {
    author_id: tx.user_id,
    author: accounts.caller_name(tx),
    title,
    proposal,
    submitted_at: tx.now,
    status: :held,
    undoes,
  }

  if reviewed.uncontested() is some(sound) {
    version = state.publish(sound, record.author, tx.now)
    return EditRecord { ..record, status: :accepted, version }
  }

  hold = Hold { against: state.latest(), conflicts: reviewed.conflicts, flaws: reviewed.flaws() }
  EditRecord { ..record, hold }
}
