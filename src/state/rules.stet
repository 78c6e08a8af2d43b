// The rules that every change to the stored data follows.
part of state

// What's true of all the saved rows. It's proved of a new State, and of each change to one.
spec fn State.is_valid(self) -> Bool {
  every number: Int {
    if @versions.row(number) is some(version) { is_sound(version.layout, version.sequences) }
  }
}

pub proof fn new_state_is_valid() { claim State {}.is_valid() }

pub State is saved_state.Stored {
  keeps_members = true

  // Each named rule is checked at every write. Those with a `proved require` are also proved for
  // every route, including any that's added later.
  fn rules(before: State, after: State, edit tx: Tx) {
    State { versions, edits } = after

    only_grows = versions.all_changes(before.versions, (number, old_version, _) => {
      old_version is none and number == before.latest() + 1
    })

    kept_only_grows =
      tx.keeps_rule("versions are added one at a time, and never changed", only_grows)
    proved require kept_only_grows

    is_signed = edits.all_new_values(before.edits, row => row.author_id, id => id == tx.user_id)
    kept_is_signed = tx.keeps_rule("an edit is in the name of the member who sent it", is_signed)
    proved require kept_is_signed

    is_final = edits.all_old_rows(before.edits, row => row.status is :held)
    kept_is_final = tx.keeps_rule("only a held edit can change", is_final)
    proved require kept_is_final

    is_allowed = edits.all_changes(
      before.edits,
      (_, old_row, new_row) => match (old_row, new_row?.status) {
        (none, _) => true
        (some(_), some(:accepted | :rejected)) => tx.role >= maintainer_role
        (some(held), some(:withdrawn)) => tx.user_id == held.author_id
        (some(_), some(:held) | none) => false
      },
    )

    kept_is_allowed = tx.keeps_rule(
      "a held edit is decided by a maintainer, or withdrawn by its author",
      is_allowed,
    )
    proved require kept_is_allowed

    starts_undecided = edits.all_changes(before.edits, (_, old_row, new_row) => {
      sent = new_row else return true
      old_row is not none or (sent.status is :held | :accepted and sent.decision is none)
    })

    kept_starts_undecided =
      tx.keeps_rule("a new edit is held or accepted, with no decision", starts_undecided)
    proved require kept_starts_undecided

    // Older edits may have a blank title.
    is_titled = edits.all_changes(before.edits, (_, old_row, new_row) => {
      (none, some(sent)) = (old_row, new_row) else return true
      not sent.title.is_blank()
    })

    kept_is_titled = tx.keeps_rule("a new edit's title isn't blank", is_titled)
    proved require kept_is_titled

    stays_as_sent = edits.all_changes(before.edits, (_, old_row, new_row) => {
      (some(held), some(decided)) = (old_row, new_row) else return true
      decided.decision is not none
        and held == EditRecord {
          ..decided,
          status: held.status,
          version: held.version,
          decision: held.decision,
        }
    })

    kept_stays_as_sent =
      tx.keeps_rule("a decision is recorded, and leaves the edit as it was sent", stays_as_sent)
    proved require kept_stays_as_sent

    // So nothing is published along with a hold, a rejection or a withdrawal.
    published = if after.latest() > before.latest() { some(after.latest()) } else { none }
    has_its_version = edits.all_changes(before.edits, (_, _, new_row) => {
      record = new_row else return true
      record.version == published
        and (published is none or versions.get(after.latest())?.author == record.author)
    })

    kept_has_its_version =
      tx.keeps_rule("an edit is accepted just when its author's version is added", has_its_version)
    proved require kept_has_its_version

    accepted = edits.total_change(before.edits, row => if row.status is :accepted { 1 } else { 0 })
    has_a_source =
      published is none or accepted == 1 or (accepted == 0 and tx.role >= maintainer_role)
    kept_has_a_source =
      tx.keeps_rule("a version is from one edit, or else from a maintainer", has_a_source)
    proved require kept_has_a_source

    // Role 0 is a plain member's. A start adds an owner with their role, and doesn't set it.
    is_appointed = tx.members.new_roles().all(given => {
      given.role == 0 or (given.role == maintainer_role and tx.role >= owner_role)
    })

    tx.guard_rule("only an owner appoints, and only as a maintainer", is_appointed)

    is_merged = edits.all_changes(before.edits, (_, _, new_row) => {
      record = new_row else return true
      match record.status {
        :accepted =>
          versions.get(after.latest()) is some(added) and before.is_merge_of(record, added.layout)
        :held => before.is_rightly_held(record)
        :rejected | :withdrawn => true
      }
    })

    tx.guard_rule("an edit is accepted or held by its merge with the current version", is_merged)

    takes_back = edits.all_changes(before.edits, (_, old_row, new_row) => {
      (none, some(sent)) = (old_row, new_row) else return true
      id = sent.undoes else return true
      before.edits.get(id) is some(named) and undo_of(before, named) == sent.proposal
    })

    tx.guard_rule("an undo takes back just what an accepted edit's version changed", takes_back)

    // A request may break the next two, so they have a message for the client, who gets 409.
    tx.guard_rule(
      "a member has at most 20 held edits",
      edits.count_by(it => it.held_by_author, tx.user_id) <= 20,
      message: "You have 20 held edits. Withdraw one, or wait for a maintainer.",
    )

    // Rows are kept for good. Only a new edit is refused, so that a hold can always be ended.
    has_room = edits.all_changes(before.edits, (_, old_row, new_row) => {
      (none, some(sent)) = (old_row, new_row) else return true
      after.room_taken(member_day(sent.author, sent.submitted_at)) <= 20_000_000
    })

    tx.guard_rule(
      "a member's edits and versions take at most 20 MB a day",
      has_room,
      message: "Your edits would take over 20 MB today. Send this one tomorrow.",
    )

    // No run could test this. The `if` leaves out the tests that break a rule on purpose.
    if not tx.skips_proof {
      proved require if before.is_valid() { after.is_valid() }
    }
  }
}
