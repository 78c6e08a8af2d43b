// Requests that may add a version take turns, so that an edit's review is still true when it's
// saved. Each member's requests also wait for each other, since exploring a layout takes memory.
import error
import server/http { Options, Response }
import server/slots
import ./refusals

// A member has one of each, so that their previews don't hold up their edits.
pub type Queue = previews | writes

// For a maintainer's routes. A request that holds a place in a queue may compute for only 40 times
// its `cpu`, so this lets one go on until its time limit.
pub const queued = Options { cpu: 1s }

// Runs `f` once the member's earlier requests in this queue have ended.
pub fn in_queue(queue: Queue, member_id: Str, f: fn() -> Response fails error.Error) -> Response {
  alone("{queue.name} of {member_id}", f)
}

// Runs `f` while nobody else can add a version. It's called from a member's queue, so however many
// requests they send, they hold up each other member for only one.
pub fn in_turn(f: fn() -> Response fails error.Error) -> Response { alone("versions", f) }

fn alone(key: Str, f: fn() -> Response fails error.Error) -> Response {
  slots.run_when_free(key, () => 1, 25s, f) else fail refusals.busy()
}
