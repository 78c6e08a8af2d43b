// The stored data, and the rules that every change to it follows.
import error
import server/saved_state { Tx }
import server/store
import ./layout { Layout }

pub const maintainer_role = 1

// A layout that was accepted. `author` is a member's name.
pub data Version { layout: Layout, author: Text, accepted_at: Moment }

// Versions are numbered from 1, and the last is the current layout.
pub type State { pub readonly versions: store.Table<Int, Version> = store.Table() }
pub State is store.Tables

pub const database = saved_state.Database<State>.new()

// Returns the current version's number, which is 0 until there's a layout.
pub fn State.latest(self) -> Int { @versions.size() }

pub fn State.version(self, number: Int) -> Version { error.found(@versions.get(number)) }

// Makes this the current layout, and returns its number.
pub fn State.publish(edit self, layout: Layout, author: Str, now: Moment) -> Int {
  number = @latest() + 1
  @versions.insert(number, Version { layout, author, accepted_at: now })
  number
}

pub State is saved_state.Stored {
  keeps_members = true

  fn rules(before: State, after: State, edit tx: Tx) {
    State { versions } = after

    only_grows = versions.all_changes(before.versions, (number, old_version, _) => {
      old_version is none and number == before.latest() + 1
    })

    tx.guard_rule("versions are added one at a time, and never changed", only_grows)
  }
}
