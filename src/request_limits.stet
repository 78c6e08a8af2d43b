// How much a member's requests may ask of the server.
import server/http { Options }
import server/rate

// In bytes, for any route but a preview. There's room for the most sets or swaps, with the longest
// names.
pub const max_body = 524_288

// Each review takes CPU time, and each edit is kept for good, so a member can only ask for so many.
// Edits, undos and previews all count.
pub const review_rate = rate.Rate { name: "reviews", n: 300, per: 1h }

// A request that holds a place in a queue (turns.stet) may compute for 40 times its `cpu`. Edits
// and undos keep the default, which gives them 10 seconds. They shouldn't have more, since they
// compute in a turn that everyone else waits for.

// An acceptance or a whole layout is explored before its turn, so it may go on until its time
// limit.
pub const for_maintainers = Options { cpu: 1s }

// Its body has both an edit's changes and an acceptance's repairs. A stream can't go past its
// `cpu`, so that's as long as other requests have in all.
pub const for_previews = Options { max_body: 2 * max_body, stream_body: true, cpu: 30s }
