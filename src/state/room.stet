// Counts the memory that each member's edits and versions take, day by day.
part of state

// A member's name, and the start of a day in UTC.
type MemberDay = (Text, Moment)

fn member_day(name: Str, at: Moment) -> MemberDay { (name, at.round_down(24h)) }

fn room_for<T: Owned>(row: T) -> Size { bytes.memory_size(row) else panic("a row can be measured") }

// Returns the bytes of memory that a member's edits and versions of one day take.
fn State.room_taken(self, day: MemberDay) -> Int {
  @edits.sum_by(it => it.room, day) + @versions.sum_by(it => it.room, day)
}
