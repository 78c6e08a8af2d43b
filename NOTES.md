# Notes

## Rules that must always hold
1. I can type every required character on an accepted layout.
2. Whatever I press on an accepted layout, I can get back to the base layer.
3. A sequence that I'm shown types its character once, and nothing else. No shorter one types it,
   and it never has me press a key that I'm holding.
4. Reordering layers never changes which layer a switch key targets.
5. Nobody's accepted change is silently undone by an edit that was made without seeing it. Accepting
   a held edit never settles a conflict that its hold doesn't list, unless I confirm it.
6. Only a maintainer decides on a held edit, and a decision is final.
7. An accepted edit has a version of its own, which is its merge with any repairs. An edit that's
   held, rejected or withdrawn publishes nothing. No edit or version is rewritten, so an edit that's
   undone stays accepted.
8. The list of maintainers is exactly those who can decide on a held edit. I get on it only if the
   owner appoints me or a start makes me the owner, and the owner can appoint or dismiss me whatever
   my name is. Once I'm dismissed, or my ownership is handed over, I can't decide, put a layout or
   appoint until I'm given that right again.
9. A one-shot acts on my next press, and on no later one.
10. If I undo the edit that made the current version, I get exactly the layout of the version before
    it. My limits as a member apply to that undo too, and another member can send it instead.
11. A refusal's message tells me what's wrong, and never only repeats its code.

## Other rules
Accounts
- A name may look like an email address. Nothing checks that the address is the member's.
- A join or a login whose body isn't a JSON object, such as a form, gets 400 `bad_request`. If its
  `name` or its `password` is missing or isn't text, it gets 400 `bad_name` or `bad_password`. Other
  fields are ignored.
- A refused appointment or dismissal is 403 `forbidden` for a plain member, and otherwise
  `outranked`. A maintainer who dismisses a plain member gets 204, since nothing has to change.
- No owner can be appointed or dismissed, even by an owner. Only a handover changes their rights,
  so data from before there were handovers may have several owners until the next one.

Typing
- A sequence starts with only the base layer on. Each hold, tap and release counts as one step, and
  the releases after the last tap aren't part of it.
- A typist can hold any number of keys. The service doesn't model hands or fingers.
- Being back at the base layer means that nothing is held, toggled or armed. The way back may type
  something, as when that's the only way to use up an arming.
- A trap's sequence ends at the step after which there's no way back, which may be a release.
- A layer stays on while it's toggled or armed, or any key holds it, even if the layer that the key
  was on goes off. So a second key for a layer lets the typist release the first, and then press it
  there.
- The base layer is always on, and always at the bottom, so it can't be reordered. Nothing can
  switch to it, and a transparent key on it does nothing.
- A character is one Unicode code point. There's no built-in shift, so capitals need keys of their
  own.

Merging
- An edit is compared by its result. It conflicts where it changes a key, or the order of the
  layers, that any later version changed, unless the current version has the same as the edit. That
  includes a change that was taken back, as from `a` to `b` to `a`, except among old versions that
  were saved with no record of what they changed.
- A key's whole meaning is compared. So an edit to a dual-role key's character conflicts with one to
  its layer, and setting a key to what it already means isn't a change.
- An undo is made on the named edit's version, which is its `based_on`. Its `changes` leave out
  whatever lost a conflict or was already there, and include any key that has its old meaning again.
- An edit can't be merged if the number of keys, the layers' names or the base layer differ from the
  version that it was made on. It gets 409 `reshaped`, and has to be sent again.
- Anything that would publish the same layout again gets 409 `no_effect`.
- A held edit keeps the reasons that it was held for, and is never accepted by itself later. A
  preview shows how it would merge now.
- If an edit has conflicts, its flaws are those of the layout in which it wins them all.
- `keep` settles all of an edit's conflicts the same way, and `repairs` are made after that.
- An acceptance gets `conflicts` before `new_conflicts`, and that before `unsound` and `no_effect`.
  `confirm` skips only `new_conflicts`, and isn't recorded in the decision.
- A maintainer who names a version that's no longer current gets 409 `stale`, unless their layout is
  unsound or their repairs don't fit that version.
- A maintainer may decide on their own edit. An accepted edit's version is credited to its author.

Waiting
- Edits, acceptances and whole layouts are saved one at a time, and members take turns.
- A member's previews run one at a time. They don't hold up that member's edits, or anyone else's
  previews.
- A request that waits about 25 seconds gets 503 `busy`, saves nothing, and can be sent again.

Limits
- A layout has at most 128 keys, 16 layers and 1,000 required characters. A layer's name is 1 to 32
  lower-case letters, digits, - or _.
- A layout is `too_complex`, and can't be accepted, if it can reach over 50,000 combinations of held
  keys, toggled layers and what's armed, or one that takes over 64 steps to reach. So five layers
  above the base, each with two hold keys and a toggle, can be accepted. Six can't, nor eight with
  one of each.
- An edit has at most 2,048 changes and a title of 200 characters. A note has at most 2,000.
- An undo may have 2,049 changes, which are 2,048 sets and then a reorder. So may a preview, so that
  any held undo can be previewed.
- A new edit's title gets 400 if it's only white space, which includes Unicode's spaces and the
  zero-width ones. Any other is kept as it was sent.
- A request's body has at most 512 KiB, or 1 MiB for a preview. A larger one gets 413.
- A member has at most 20 held edits.
- A member can send 300 edits, undos and previews an hour. That counts a preview that gets `busy` or
  whose body can't be read, and an undo that gets 404 or `not_accepted`.
- A member's new edit gets 409 if their edits and versions of that day, in UTC, would then take over
  20 MB of memory. That's about 900 small edits to an ordinary layout. A hold can still be ended,
  and a maintainer can still put a layout.
- Versions, edits and accounts are kept for good, and members' names are public.
