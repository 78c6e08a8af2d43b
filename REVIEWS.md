# Reviews

## 2027-01-07, of commit 7a77baa

### Bugs

**1. A member whose name is like an email address can never be made a maintainer.**
- Input: `POST /join` with the name `ann@example.com`, which gets 200. She can log in, and her edits
  are accepted in that name. The owner then sends `PUT /maintainers/ann@example.com`.
- Right answer: 204, and she's a maintainer. README.md says that anyone may join, and that this
  route appoints a member. Neither it nor NOTES.md leaves any name out. If such names aren't meant
  to work, the join should have been refused.
- What happened: 404 `not_found`, as if she had no account, and she stays a plain member. Writing
  `%40` for the `@` makes no difference, and no route renames her. `DELETE` gets 404 too. It's the
  same for `ann@home`, `ann@` and `ann @ home`. `@ann` can be appointed, and so can a former owner
  called `pia@example.com`.

### For the owner to decide

- **May an undo take back a change that someone else asked for too?** On version 1, ann sets key 3
  of base to `x`, which makes version 2. Also on version 1, bob sets that key to `x` and a key of
  num to `y`, which is accepted as version 3. ann undoes her edit. That's accepted at once, and
  bob's `x` is gone, with no conflict. It follows the ticket, since version 3 didn't change that
  key, but bob could fairly expect rule 5 to protect him.
- **Should a member be able to run many previews at once?** One new account sent 300 together, each
  making 19 keys `hold:num` on a layout of 20 keys and two layers. The server went from 21 MB to 507
  MB, so it could run out on a small machine. With 200 previews of the largest layout it reached 1
  GB, and another member's edits took 8 s instead of 1. Reads stayed quick.
- **Should a member who has used up the day's 20 MB be able to undo their last edit?** After 66
  edits that each set 2,048 keys, the author's undo of the last got 409. Another member's was
  accepted. The ticket gives an undo the same limits as any edit, but rule 12 has no such exception.
- **Does the gap in rule 5 for old data matter?** On data from the first build, a key went from `c`
  to `x` and back. Today's build accepted an edit from before both that set it to `x` again, and
  didn't hold it. NOTES.md names this gap.
- **Is the limit on combinations high enough for dual-role keys?** Take eight home-row dual-role
  keys for four layers, two more on the thumbs, two one-shot keys and a toggle, over eight mostly
  transparent layers. That's accepted. With two more toggles it's `too_complex`.

### Tried, with no other bug found

- 6,000 random edits and undos, with acceptances, repairs, reshaped layouts and restarts, against a
  model written apart from the tests. Merges, conflicts, flaws, traps, sequences and pages all
  agreed.
- Odd characters, titles, names, numbers and cursors, malformed bodies, and repeats with an
  idempotency key, one of them after a restart.
- The largest layout, 2,047 reorders as both an edit and its repairs, and the edges of the limits on
  combinations, held edits, reviews and room. No request took over a second by itself.
- 100 edits at once, and then two undos of each accepted one at once. Killing and stopping the
  server while it was busy lost nothing that was acknowledged.
- Handovers, and undoing and accepting edits on data from the first build. Data behind a link opens.
  A second server on the same data, or a data file that's cut short, is refused at the start.

Two small things: with 100 slow edits queued, 47 got 503 `busy` as NOTES.md says, and one got 503
`unavailable` after 30 s. None of them was saved. And a restart gives every member a new 300 reviews
for the hour.

## 2027-01-07, second review, of commit b33dd36

The code is the same as in the review above, so its bug and its questions are still open.

### Bugs

**1. A join or a login whose body can't be read blames the name, and gives no sentence.** It's a
small one, and nothing is lost.
- Input: `POST /login` with `{"name":"olga","password":"a long password",}`, which has a stray
  comma. The name and the password are right.
- Right answer: 400, with a sentence that says that the body isn't JSON. README.md says that a
  refusal is "a code and a sentence", and lists that as tested. A withdrawal whose body isn't JSON
  gets "must be JSON, but has a syntax error at byte 0".
- What happened: 400 `{"error":"bad_name","message":"name: bad_name","field":"name"}`. That only
  repeats the code, and points at a field that's fine. It's the same for `POST /join`, and for a
  password with an unescaped `"` or `\`, as when someone puts their own into README.md's example.
  An empty body, `username` for `name`, and a name that's a number get that message too.

### For the owner to decide

- **Should `keep` settle a conflict that the held edit doesn't list?** On version 1, ann sets key 3
  of base to `x`, which makes version 2. Also on version 1, bob sets that key to `y`, and key 1 of
  num to `7`. He's held with one conflict, on base. Then ann sets key 1 of num to `2`, which makes
  version 3. olga reads bob's edit, which still lists one conflict, and accepts it against version 3
  with `"keep":"proposed"`. ann's `2` is overwritten too, and neither the reply nor the stored edit
  shows a second conflict. NOTES.md allows that, and a preview would show it. But olga gets no
  warning unless she asks for one, and ann could fairly expect rule 5 to protect her.
- **Should `"keep":"current"` keep half of a swap?** Keys 0 and 1 of sym are `p` and `q`. ann sets
  key 0 to `r`, and bob, who hasn't seen that, swaps the two. Accepting his edit with `current`
  gives `r` and `p`. So `q` is gone, though neither of them removed it. That follows NOTES.md, which
  compares an edit by its result, and can't lose a required character.
- **Is a limit for each account enough, when one stranger can make many?** README.md names this gap.
  - With `STET_MEMORY=256M` and the largest layout, 18 new accounts from one address filled the
    store with held edits in 11 s. Another member's one-key edit then got 507, and a join got 503.
    Reads, and the owner's login and edits, still worked. Rejecting all 356 edits let that small one
    through, but the server still took 190 MB, and no route removes an edit.
  - On a layout of 42 keys and four layers, 300 new accounts each sent one slow edit. Another
    member's edit, and the owner's `PUT /layout`, each waited 23 s for a turn.

### Tried, with no other bug found

- 48 odd names, with slashes, percent signs, invisible characters and other scripts. Each was
  refused, or could log in, be appointed and be dismissed. Nobody can join under an owner's name
  that's an email address, and a start that names a member by their address hands nothing over.
- Going back to older builds, after a stop and after a kill. They refuse data with an undo or a new
  meaning, as README.md says, even one in a held edit or a repair, and leave it as it was.
- The limit of 64 steps, on layouts whose toggles interlock. One that needs 64 is accepted, and one
  that needs 65 is `too_complex` as a layout, an edit and an acceptance. Ten layouts with up to 127
  switch keys each took under a second.
- Paging through 241 edits of 2,048 changes, most with about 1,800 conflicts, and 60 with 2,048
  repairs. None was skipped or repeated, and 100 readers at once were served. A restart took 1 s.
- Hanging up while an edit waits and then repeating it, which saves it once. A logout or a dismissal
  while a request waits, which refuses it.
- 290 slow previews at once with `STET_MEMORY` at 256M and at 64M. Some were refused, the server
  stayed up, and another member could still read and edit.
- A data file that can't grow, or is replaced or deleted while in use: writes are refused. Each data
  file removed, emptied or given a flipped bit: the server either has every edit or won't start.
- README.md's example as it's written, missing and null fields, and odd paths and methods.

Two small things. Moving the data folder away while the server runs, and putting a copy in its
place, is noticed only after a few seconds. Two edits got 201 meanwhile, and weren't in the copy.
And the build from before dual-role keys won't start on data from today's build even if it has
neither new meaning, which README.md doesn't say.
