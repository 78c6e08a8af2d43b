// The rules that every change to the stored data follows.
part of state

pub State is saved_state.Stored {
  keeps_members = true

  fn rules(before: State, after: State, edit tx: Tx) {
    // Proved for every route, including any that's added later, and checked at every write. Each
    // has its own `proved require`. If they shared one, a failed proof wouldn't say which rule
    // broke, and `stet review` wouldn't notice that one was no longer proved.
    versions_only_grow(before, after, edit tx)
    edit_is_its_senders(before, after, edit tx)
    only_held_edits_change(before, after, edit tx)
    decider_has_the_right(before, after, edit tx)
    new_edit_is_undecided(before, after, edit tx)
    new_edit_has_a_title(before, after, edit tx)
    decision_leaves_edit_as_sent(before, after, edit tx)
    accepted_edit_has_its_version(before, after, edit tx)
    version_has_one_source(before, after, edit tx)

    // Only checked at every write.
    only_an_owner_appoints(edit tx)
    edit_agrees_with_its_merge(before, after, edit tx)
    undo_takes_back_its_edit(before, after, edit tx)

    // Only checked too. An honest request may break these, so the client gets 409 and a message.
    member_has_few_held_edits(after, edit tx)
    new_edit_fits_in_the_day(before, after, edit tx)

    // Only proved, since no run could test it. The `if` leaves out the tests that break a rule on
    // purpose.
    if not tx.skips_proof {
      proved require if before.is_valid() { after.is_valid() }
    }
  }
}

fn versions_only_grow(before: State, after: State, edit tx: Tx) {
  holds = after.versions.all_changes(before.versions, (number, old_version, _) => {
    old_version is none and number == before.latest() + 1
  })

  kept = tx.keeps_rule("versions are added one at a time, and never changed", holds)
  proved require kept
}

fn edit_is_its_senders(before: State, after: State, edit tx: Tx) {
  holds = after.edits.all_new_values(before.edits, row => row.author_id, id => id == tx.user_id)
  kept = tx.keeps_rule("an edit is in the name of the member who sent it", holds)
  proved require kept
}

fn only_held_edits_change(before: State, after: State, edit tx: Tx) {
  holds = after.edits.all_old_rows(before.edits, row => row.status is :held)
  kept = tx.keeps_rule("only a held edit can change", holds)
  proved require kept
}

fn decider_has_the_right(before: State, after: State, edit tx: Tx) {
  holds = after.edits.all_changes(before.edits, (_, old_row, new_row) => {
    held = old_row else return true
    match new_row?.status {
      some(:accepted | :rejected) => tx.role >= maintainer_role
      some(:withdrawn) => tx.user_id == held.author_id
      some(:held) | none => false
    }
  })

  kept = tx.keeps_rule("a held edit is decided by a maintainer, or withdrawn by its author", holds)
  proved require kept
}

fn new_edit_is_undecided(before: State, after: State, edit tx: Tx) {
  holds = all_new_edits(before, after, sent => {
    sent.status is :held | :accepted and sent.decision is none
  })

  kept = tx.keeps_rule("a new edit is held or accepted, with no decision", holds)
  proved require kept
}

// Older edits may have a blank title.
fn new_edit_has_a_title(before: State, after: State, edit tx: Tx) {
  holds = all_new_edits(before, after, sent => not sent.title.is_blank())
  kept = tx.keeps_rule("a new edit's title isn't blank", holds)
  proved require kept
}

fn decision_leaves_edit_as_sent(before: State, after: State, edit tx: Tx) {
  holds = after.edits.all_changes(before.edits, (_, old_row, new_row) => {
    (some(held), some(decided)) = (old_row, new_row) else return true
    decided.decision is not none
      and held == EditRecord {
        ..decided,
        status: held.status,
        version: held.version,
        decision: held.decision,
      }
  })

  kept = tx.keeps_rule("a decision is recorded, and leaves the edit as it was sent", holds)
  proved require kept
}

// So nothing is published along with a hold, a rejection or a withdrawal.
fn accepted_edit_has_its_version(before: State, after: State, edit tx: Tx) {
  published = added_version(before, after)
  holds = all_saved_edits(before, after, record => {
    record.version == published
      and (published is none or after.versions.get(after.latest())?.author == record.author)
  })

  kept = tx.keeps_rule("an edit is accepted just when its author's version is added", holds)
  proved require kept
}

fn version_has_one_source(before: State, after: State, edit tx: Tx) {
  accepted =
    after.edits.total_change(before.edits, row => if row.status is :accepted { 1 } else { 0 })
  holds = added_version(before, after) is none
    or accepted == 1
    or (accepted == 0 and tx.role >= maintainer_role)
  kept = tx.keeps_rule("a version is from one edit, or else from a maintainer", holds)
  proved require kept
}

// A start adds an owner with their role, and doesn't set it.
fn only_an_owner_appoints(edit tx: Tx) {
  holds = tx.members.new_roles().all(given => {
    given.role == member_role or (given.role == maintainer_role and tx.role >= owner_role)
  })

  tx.guard_rule("only an owner appoints, and only as a maintainer", holds)
}

fn edit_agrees_with_its_merge(before: State, after: State, edit tx: Tx) {
  holds = all_saved_edits(before, after, record => match record.status {
    :accepted =>
      after.versions.get(after.latest()) is some(added) and before.is_merge_of(record, added.layout)
    :held => before.is_rightly_held(record)
    :rejected | :withdrawn => true
  })

  tx.guard_rule("an edit is accepted or held by its merge with the current version", holds)
}

fn undo_takes_back_its_edit(before: State, after: State, edit tx: Tx) {
  holds = all_new_edits(before, after, sent => {
    id = sent.undoes else return true
    before.edits.get(id) is some(named) and undo_of(before, named) == sent.proposal
  })

  tx.guard_rule("an undo takes back just what an accepted edit's version changed", holds)
}

// A rule's words have to be literals, so they repeat this number and the next.
const max_held_edits = 20

fn member_has_few_held_edits(after: State, edit tx: Tx) {
  tx.guard_rule(
    "a member has at most 20 held edits",
    after.edits.count_by(it => it.held_by_author, tx.user_id) <= max_held_edits,
    message: "You have 20 held edits. Withdraw one, or wait for a maintainer.",
  )
}

const max_bytes_per_day = 20_000_000

// Rows are kept for good. Only a new edit is refused, so that a hold can always be ended.
fn new_edit_fits_in_the_day(before: State, after: State, edit tx: Tx) {
  holds = all_new_edits(before, after, sent => {
    after.room_taken(member_day(sent.author, sent.submitted_at)) <= max_bytes_per_day
  })

  tx.guard_rule(
    "a member's edits and versions take at most 20 MB a day",
    holds,
    message: "Your edits would take over 20 MB today. Send this one tomorrow.",
  )
}

// What's true of all the saved rows. It's proved of a new State, and of each change to one.
spec fn State.is_valid(self) -> Bool {
  every number: Int {
    if @versions.row(number) is some(version) { is_sound(version.layout, version.sequences) }
  }
}

pub proof fn new_state_is_valid() { claim State {}.is_valid() }

// Returns whether `rule` is true of each edit that the change adds.
fn all_new_edits(before: State, after: State, rule: fn(EditRecord) -> Bool) -> Bool {
  after.edits.all_changes(before.edits, (_, old_row, new_row) => {
    (none, some(sent)) = (old_row, new_row) else return true
    rule(sent)
  })
}

// The same, for each edit that it adds or changes.
fn all_saved_edits(before: State, after: State, rule: fn(EditRecord) -> Bool) -> Bool {
  after.edits.all_changes(before.edits, (_, _, new_row) => rule(new_row else return true))
}

// Returns the number of the version that the change adds, if it adds one.
fn added_version(before: State, after: State) -> Int? {
  if after.latest() > before.latest() { after.latest() } else { none }
}
