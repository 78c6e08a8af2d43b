// A request that explores a layout may wait twice:
// 1. In its member's queue, for their earlier requests. Exploring takes memory, so each member does
//    one at a time.
// 2. For its turn, if it may add a version. Only one request in the server has a turn at a time.
//
// An edit or an undo is merged into whichever version is current, so it's explored inside its turn,
// where that can't change. An acceptance or a whole layout names the version that it's for, and is
// `stale` if that's no longer current. So it's explored before its turn, and holds up nobody else
// meanwhile. A preview saves nothing, and takes no turn.
import error
import server/http { Response }
import server/slots
import ./refusals

// A member has one of each, so that their previews don't hold up their edits.
pub type Queue = previews | writes

// Runs `f` once the member's earlier requests in this queue have ended.
pub fn in_queue(queue: Queue, member_id: Str, f: fn() -> Response fails error.Error) -> Response {
  alone("{queue.name} of {member_id}", f)
}

// Runs `f` while nobody else can add a version. It's called from a member's queue, so however many
// requests they send, they hold up each other member for only one.
pub fn in_turn(f: fn() -> Response fails error.Error) -> Response { alone("versions", f) }

fn alone(key: Str, f: fn() -> Response fails error.Error) -> Response {
  slots.run_when_free(key, () => 1, 25s, f) else fail refusals.busy()
}
