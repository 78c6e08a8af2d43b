// The stored data, and the rules that every change to it follows.
import bytes
import error
import server/saved_state { Tx }
import server/store
import ./analysis { Sequence }
import ./changes { Change }
import ./edit_record { EditRecord, Proposal, Settlement }
import ./last_changed { LastChanged, Unseen }
import ./layout { Layout }
import ./merge { Merged, Side }
import ./verdict { Sound, is_sound }

pub const maintainer_role = 1

// The owner is a maintainer who can appoint and dismiss the others.
pub const owner_role = 2

// A layout that was accepted. `author` is a member's name.
pub data Version {
  layout: Layout,
  sequences: List<Sequence>,
  author: Text,
  accepted_at: Moment,
  last_changed: LastChanged = LastChanged {},
}

// Returns what has changed between the version `seen` and this one.
pub fn Version.unseen_since(self, seen: Int) -> Unseen {
  Unseen { last_changed: @last_changed, seen }
}

// A member's name, and the start of a day in UTC.
type MemberDay = (Text, Moment)

fn member_day(name: Str, at: Moment) -> MemberDay { (name, at.round_down(24h)) }

fn room_for<T: Owned>(row: T) -> Size { bytes.memory_size(row) else panic("a row can be measured") }

pub data VersionIndexes { room: store.Index<MemberDay> }

pub VersionIndexes is store.Indexes<Int, Version> {
  fn add_keys(edit self, _number: Int, version: Version) {
    @room.add_amount(member_day(version.author, version.accepted_at), room_for(version))
  }
}

pub data EditIndexes {
  status: store.Index<Text>,
  held_by_author: store.Index<Text>,
  room: store.Index<MemberDay>,
}

pub EditIndexes is store.Indexes<Text, EditRecord> {
  fn add_keys(edit self, _id: Text, record: EditRecord) {
    @status.add(record.status.name)
    if record.status is :held { @held_by_author.add(record.author_id) }
    @room.add_amount(member_day(record.author, record.submitted_at), room_for(record))
  }
}

// Versions are numbered from 1, and the last is the current layout.
pub type State {
  pub readonly versions: store.Table<Int, Version, store.InMemory, VersionIndexes> = store.Table(),
  pub edits: store.Table<Text, EditRecord, store.InMemory, EditIndexes> = store.Table(),
}

pub State is store.Tables

pub const database = saved_state.Database<State>.new()

pub fn State.new() -> State { State {} }

// Returns the current version's number, which is 0 until there's a layout.
pub fn State.latest(self) -> Int { @versions.size() }

pub fn State.version(self, number: Int) -> Version { error.found(@versions.get(number)) }

pub fn State.find_edit(self, id: Str) -> EditRecord { error.found(@edits.get(id)) }

// Whoever replaces a version has to have seen it, or they could undo a change without knowing.
pub fn State.check_is_current(self, number: Int) {
  if number != @latest() {
    fail error.conflict("that isn't the current version", code: "stale")
  }
}

pub spec fn State.is_current_layout(self, layout: Layout) -> Bool {
  @versions.row(@latest()) is some(current) and current.layout == layout
}

// Makes this the current layout, and returns its number. It's the only way to add a version.
pub fn State.publish(edit self, sound: Sound, author: Str, now: Moment) -> Int {
  claim fails == (old self).is_current_layout(sound.layout)
  claim if succeeds {
    result == @latest()
      and @versions.row(result) is some(added)
      and added.layout == sound.layout
      and is_sound(added.layout, added.sequences)
  }

  // It records what it changes, and remembers when the rest last did.
  claim if succeeds and (old self).versions.row(result - 1) is some(older) {
    @versions.row(result) is some(added)
      and added.last_changed.follows(older.last_changed, older.layout, added.layout, result)
  }

  previous = @versions.get(@latest())
  if previous?.layout == sound.layout {
    fail error.conflict("that would leave the layout as it is", code: "no_effect")
  }

  number = @latest() + 1
  last_changed = match previous {
    some(older) => older.last_changed.with_version(older.layout, sound.layout, number)
    none => LastChanged {}
  }

  version = Version {
    layout: sound.layout,
    sequences: sound.sequences,
    author,
    accepted_at: now,
    last_changed,
  }

  @versions.insert(number, version)
  number
}

// Returns a proposal that takes back all that an edit's version changed, or none if it has no
// version. It's made on that version, so it conflicts with what later ones did to the same keys.
pub fn State.undo_of(self, record: EditRecord) -> Proposal? {
  claim result?.based_on == record.version
  claim if result is some(undo) {
    @versions.row(undo.based_on) is some(newer)
      and @versions.row(undo.based_on - 1) is some(older)
      and every change: Change {
        undo.changes.has(change) == changes.is_needed(newer.layout, older.layout, change)
      }
  }

  number = try record.version
  made = @versions.get(number) else panic("an accepted edit has its version")
  previous = @versions.get(number - 1) else panic("the first version isn't from an edit")
  Proposal { based_on: number, changes: changes.between(made.layout, previous.layout) }
}

// Returns none if the proposal doesn't fit its version, or can't be merged into the current one.
fn State.merged(self, proposal: Proposal, keep: Side) -> Merged? {
  original = (try @versions.get(proposal.based_on)).layout
  current = try @versions.get(@latest())
  proposed = changes.apply(original, proposal.changes) catch _ { return none }
  merge.merge(original, current.layout, proposed, current.unseen_since(proposal.based_on), keep)
}

// The layout is the edit's merge and its repairs, and a maintainer settled any conflict.
fn State.is_merge_of(self, record: EditRecord, layout: Layout) -> Bool {
  settlement = record.decision?.settlement else Settlement {}
  merged = @merged(record.proposal, settlement.keep else :proposed) else return false
  repaired = changes.apply(merged.layout, settlement.repairs) catch _ { return false }
  repaired == layout and (merged.conflicts.is_empty() or settlement.keep is not none)
}

// The hold has the merge's conflicts, and if there are none, a flaw.
fn State.is_rightly_held(self, record: EditRecord) -> Bool {
  hold = record.hold else return false
  hold.against == @latest()
    and @merged(record.proposal, :proposed)?.conflicts == hold.conflicts
    and (not hold.conflicts.is_empty() or hold.flaws is not none)
}

// Returns the bytes of memory that a member's edits and versions of one day take.
fn State.room_taken(self, day: MemberDay) -> Int {
  @edits.sum_by(it => it.room, day) + @versions.sum_by(it => it.room, day)
}

// What's true of all the saved rows. It's proved of a new State, and of each change to one.
spec fn State.is_valid(self) -> Bool {
  every number: Int {
    if @versions.row(number) is some(version) { is_sound(version.layout, version.sequences) }
  }
}

pub proof fn new_state_is_valid() { claim State {}.is_valid() }

pub State is saved_state.Stored {
  keeps_members = true

  // Each named rule is checked at every write. Those with a `proved require` are also proved for
  // every route, including any that's added later.
  fn rules(before: State, after: State, edit tx: Tx) {
    State { versions, edits } = after

    only_grows = versions.all_changes(before.versions, (number, old_version, _) => {
      old_version is none and number == before.latest() + 1
    })

    kept_only_grows =
      tx.keeps_rule("versions are added one at a time, and never changed", only_grows)
    proved require kept_only_grows

    is_signed = edits.all_new_values(before.edits, row => row.author_id, id => id == tx.user_id)
    kept_is_signed = tx.keeps_rule("an edit is in the name of the member who sent it", is_signed)
    proved require kept_is_signed

    is_final = edits.all_old_rows(before.edits, row => row.status is :held)
    kept_is_final = tx.keeps_rule("only a held edit can change", is_final)
    proved require kept_is_final

    is_allowed = edits.all_changes(
      before.edits,
      (_, old_row, new_row) => match (old_row, new_row?.status) {
        (none, _) => true
        (some(_), some(:accepted | :rejected)) => tx.role >= maintainer_role
        (some(held), some(:withdrawn)) => tx.user_id == held.author_id
        (some(_), some(:held) | none) => false
      },
    )

    kept_is_allowed = tx.keeps_rule(
      "a held edit is decided by a maintainer, or withdrawn by its author",
      is_allowed,
    )
    proved require kept_is_allowed

    starts_undecided = edits.all_changes(before.edits, (_, old_row, new_row) => {
      sent = new_row else return true
      old_row is not none or (sent.status is :held | :accepted and sent.decision is none)
    })

    kept_starts_undecided =
      tx.keeps_rule("a new edit is held or accepted, with no decision", starts_undecided)
    proved require kept_starts_undecided

    // Older edits may have a blank title.
    is_titled = edits.all_changes(before.edits, (_, old_row, new_row) => {
      (none, some(sent)) = (old_row, new_row) else return true
      not sent.title.is_blank()
    })

    kept_is_titled = tx.keeps_rule("a new edit's title isn't blank", is_titled)
    proved require kept_is_titled

    stays_as_sent = edits.all_changes(before.edits, (_, old_row, new_row) => {
      (some(held), some(decided)) = (old_row, new_row) else return true
      decided.decision is not none
        and held == EditRecord {
          ..decided,
          status: held.status,
          version: held.version,
          decision: held.decision,
        }
    })

    kept_stays_as_sent =
      tx.keeps_rule("a decision is recorded, and leaves the edit as it was sent", stays_as_sent)
    proved require kept_stays_as_sent

    // So nothing is published along with a hold, a rejection or a withdrawal.
    published = if after.latest() > before.latest() { some(after.latest()) } else { none }
    has_its_version = edits.all_changes(before.edits, (_, _, new_row) => {
      record = new_row else return true
      record.version == published
        and (published is none or versions.get(after.latest())?.author == record.author)
    })

    kept_has_its_version =
      tx.keeps_rule("an edit is accepted just when its author's version is added", has_its_version)
    proved require kept_has_its_version

    accepted = edits.total_change(before.edits, row => if row.status is :accepted { 1 } else { 0 })
    has_a_source =
      published is none or accepted == 1 or (accepted == 0 and tx.role >= maintainer_role)
    kept_has_a_source =
      tx.keeps_rule("a version is from one edit, or else from a maintainer", has_a_source)
    proved require kept_has_a_source

    // Role 0 is a plain member's. A start adds an owner with their role, and doesn't set it.
    is_appointed = tx.members.new_roles().all(given => {
      given.role == 0 or (given.role == maintainer_role and tx.role >= owner_role)
    })

    tx.guard_rule("only an owner appoints, and only as a maintainer", is_appointed)

    // The routes merge before they write, and a proof can't tie that read to this State. So the
    // merge is made again here, which costs little beside exploring its result.
    is_merged = edits.all_changes(before.edits, (_, _, new_row) => {
      record = new_row else return true
      match record.status {
        :accepted =>
          versions.get(after.latest()) is some(added) and before.is_merge_of(record, added.layout)
        :held => before.is_rightly_held(record)
        :rejected | :withdrawn => true
      }
    })

    tx.guard_rule("an edit is accepted or held by its merge with the current version", is_merged)

    takes_back = edits.all_changes(before.edits, (_, old_row, new_row) => {
      (none, some(sent)) = (old_row, new_row) else return true
      id = sent.undoes else return true
      before.edits.get(id) is some(named) and before.undo_of(named) == sent.proposal
    })

    tx.guard_rule("an undo takes back just what an accepted edit's version changed", takes_back)

    // A request may break the next two, so they have a message for the client, who gets 409.
    tx.guard_rule(
      "a member has at most 20 held edits",
      edits.count_by(it => it.held_by_author, tx.user_id) <= 20,
      message: "You have 20 held edits. Withdraw one, or wait for a maintainer.",
    )

    // Rows are kept for good. Only a new edit is refused, so that a hold can always be ended.
    has_room = edits.all_changes(before.edits, (_, old_row, new_row) => {
      (none, some(sent)) = (old_row, new_row) else return true
      after.room_taken(member_day(sent.author, sent.submitted_at)) <= 20_000_000
    })

    tx.guard_rule(
      "a member's edits and versions take at most 20 MB a day",
      has_room,
      message: "Your edits would take over 20 MB today. Send this one tomorrow.",
    )

    // No run could test this. The `if` leaves out the tests that break a rule on purpose.
    if not tx.skips_proof {
      proved require if before.is_valid() { after.is_valid() }
    }
  }
}
