# Reviews

## 2027-01-07, of commit 7a77baa

### Bugs

**1. A member whose name is like an email address can never be made a maintainer.**
- Input: `POST /join` with the name `ann@example.com`, which gets 200. She can log in, and her edits
  are accepted in that name. The owner then sends `PUT /maintainers/ann@example.com`.
- Right answer: 204, and she's a maintainer. README.md says that anyone may join, and that this
  route appoints a member. Neither it nor NOTES.md leaves any name out. If such names aren't meant
  to work, the join should have been refused.
- What happened: 404 `not_found`, as if she had no account, and she stays a plain member. Writing
  `%40` for the `@` makes no difference, and no route renames her. `DELETE` gets 404 too. It's the
  same for `ann@home`, `ann@` and `ann @ home`. `@ann` can be appointed, and so can a former owner
  called `pia@example.com`.

### For the owner to decide

- **May an undo take back a change that someone else asked for too?** On version 1, ann sets key 3
  of base to `x`, which makes version 2. Also on version 1, bob sets that key to `x` and a key of
  num to `y`, which is accepted as version 3. ann undoes her edit. That's accepted at once, and
  bob's `x` is gone, with no conflict. It follows the ticket, since version 3 didn't change that
  key, but bob could fairly expect rule 5 to protect him.
- **Should a member be able to run many previews at once?** One new account sent 300 together, each
  making 19 keys `hold:num` on a layout of 20 keys and two layers. The server went from 21 MB to 507
  MB, so it could run out on a small machine. With 200 previews of the largest layout it reached 1
  GB, and another member's edits took 8 s instead of 1. Reads stayed quick.
- **Should a member who has used up the day's 20 MB be able to undo their last edit?** After 66
  edits that each set 2,048 keys, the author's undo of the last got 409. Another member's was
  accepted. The ticket gives an undo the same limits as any edit, but rule 12 has no such exception.
- **Does the gap in rule 5 for old data matter?** On data from the first build, a key went from `c`
  to `x` and back. Today's build accepted an edit from before both that set it to `x` again, and
  didn't hold it. NOTES.md names this gap.
- **Is the limit on combinations high enough for dual-role keys?** Take eight home-row dual-role
  keys for four layers, two more on the thumbs, two one-shot keys and a toggle, over eight mostly
  transparent layers. That's accepted. With two more toggles it's `too_complex`.

### Tried, with no other bug found

- 6,000 random edits and undos, with acceptances, repairs, reshaped layouts and restarts, against a
  model written apart from the tests. Merges, conflicts, flaws, traps, sequences and pages all
  agreed.
- Odd characters, titles, names, numbers and cursors, malformed bodies, and repeats with an
  idempotency key, one of them after a restart.
- The largest layout, 2,047 reorders as both an edit and its repairs, and the edges of the limits on
  combinations, held edits, reviews and room. No request took over a second by itself.
- 100 edits at once, and then two undos of each accepted one at once. Killing and stopping the
  server while it was busy lost nothing that was acknowledged.
- Handovers, and undoing and accepting edits on data from the first build. Data behind a link opens.
  A second server on the same data, or a data file that's cut short, is refused at the start.

Two small things: with 100 slow edits queued, 47 got 503 `busy` as NOTES.md says, and one got 503
`unavailable` after 30 s. None of them was saved. And a restart gives every member a new 300 reviews
for the hour.
