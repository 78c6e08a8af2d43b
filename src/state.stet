// The stored data. state/rules.stet has the rules that every change to it follows.
part state/room, state/rules, state/second_merge

import bytes
import error
import server/saved_state { Tx }
import server/store
import ./analysis { Sequence }
import ./changes
import ./edit_record { EditRecord, Proposal, Settlement }
import ./last_changed { LastChanged, Unseen }
import ./layout { Layout }
import ./merge { Merged, Side }
import ./refusals
import ./undoing { undo_of }
import ./verdict { Sound, is_sound }

pub const member_role = 0
pub const maintainer_role = 1

// The owner is a maintainer who can appoint and dismiss the others.
pub const owner_role = 2

// A layout that was accepted. `author` is a member's name.
pub data Version {
  layout: Layout,
  sequences: List<Sequence>,
  author: Text,
  accepted_at: Moment,
  last_changed: LastChanged = LastChanged {},
}

// Returns what has changed between the version `seen` and this one.
pub fn Version.unseen_since(self, seen: Int) -> Unseen {
  Unseen { last_changed: @last_changed, seen }
}

pub data VersionIndexes { room: store.Index<MemberDay> }

pub VersionIndexes is store.Indexes<Int, Version> {
  fn add_keys(edit self, _number: Int, version: Version) {
    @room.add_amount(member_day(version.author, version.accepted_at), room_for(version))
  }
}

pub data EditIndexes {
  status: store.Index<Text>,
  held_by_author: store.Index<Text>,
  room: store.Index<MemberDay>,
}

pub EditIndexes is store.Indexes<Text, EditRecord> {
  fn add_keys(edit self, _id: Text, record: EditRecord) {
    @status.add(record.status.name)
    if record.status is :held { @held_by_author.add(record.author_id) }
    @room.add_amount(member_day(record.author, record.submitted_at), room_for(record))
  }
}

// Versions are numbered from 1, and the last is the current layout.
pub type State {
  pub readonly versions: store.Table<Int, Version, store.InMemory, VersionIndexes> = store.Table(),
  pub edits: store.Table<Text, EditRecord, store.InMemory, EditIndexes> = store.Table(),
}

pub State is store.Tables

pub const database = saved_state.Database<State>.new()

pub fn State.new() -> State { State {} }

// Returns the current version's number, which is 0 until there's a layout.
pub fn State.latest(self) -> Int { @versions.size() }

pub fn State.version(self, number: Int) -> Version { error.found(@versions.get(number)) }

pub fn State.find_edit(self, id: Str) -> EditRecord { error.found(@edits.get(id)) }

// Whoever replaces a version has to have seen it, or they could undo a change without knowing.
pub fn State.check_is_current(self, number: Int) {
  if number != @latest() { fail refusals.stale() }
}

pub spec fn State.is_current_layout(self, layout: Layout) -> Bool {
  @versions.row(@latest()) is some(current) and current.layout == layout
}

// Makes this the current layout, and returns its number. It's the only way to add a version.
pub fn State.publish(edit self, sound: Sound, author: Str, now: Moment) -> Int {
  claim fails == (old self).is_current_layout(sound.layout)
  claim if succeeds {
    result == @latest()
      and @versions.row(result) is some(added)
      and added.layout == sound.layout
      and is_sound(added.layout, added.sequences)
  }

  // It records what it changes, and remembers when the rest last did.
  claim if succeeds and (old self).versions.row(result - 1) is some(older) {
    @versions.row(result) is some(added)
      and added.last_changed.follows(older.last_changed, older.layout, added.layout, result)
  }

  previous = @versions.get(@latest())
  if previous?.layout == sound.layout { fail refusals.no_effect() }

  number = @latest() + 1
  last_changed = match previous {
    some(older) => older.last_changed.with_version(older.layout, sound.layout, number)
    none => LastChanged {}
  }

  version = Version {
    layout: sound.layout,
    sequences: sound.sequences,
    author,
    accepted_at: now,
    last_changed,
  }

  @versions.insert(number, version)
  number
}
