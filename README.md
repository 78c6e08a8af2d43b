# Community Keyboard Layout

An HTTP service for a layered keyboard layout that a community edits together. It merges each edit
with what has been accepted since, and explores every combination of layers that the result can
reach. A layout is *sound* if it can type every required character and can always return to its base
layer. An edit that merges cleanly into a sound layout is accepted at once. Any other is held for a
maintainer, with its conflicts, the characters that it loses, or a sequence that shows its trap.

## Running it

    stet build
    OWNER_NAME=olga OWNER_PASSWORD='a long password' tmp/main

It listens on 127.0.0.1:8080 and keeps its data in data/. Set HOST, PORT or DATA to change those.
The owner is the first maintainer, and is created on the first start. Only the owner appoints and
dismisses the others.

Anyone may join, and there are no invitations or bans. Names that only look alike, such as olga with
a Latin and with a Cyrillic "o", are different members. The limits in NOTES.md are for each account,
so someone with many accounts has that many allowances.

### Handing over

To replace the owner, as when their password is stolen, stop the server and start it with a new name
and password:

    OWNER_NAME=pia OWNER_PASSWORD='another long password' tmp/main

The name has to be new: it can't be that of any account, whatever its case. Every earlier owner
becomes a plain member at once, even with a token from before, and the new owner may appoint them
like anyone else. Other maintainers, and all edits, decisions and versions, stay as they are.

A start with no OWNER_NAME, or with a name that has an account, changes nobody's rights. Nor does
one whose name or password is refused, and the server still starts. So log in as the new owner and
check `GET /maintainers`, which also shows anyone whom a thief appointed.

## An example

The owner puts the first layout. The reply has a shortest sequence for each required character, such
as `[{"action":"hold","key":0},{"action":"tap","key":2}]` for `1`.

    token() { sed 's/.*"token":"\([^"]*\)".*/Authorization: Bearer \1/'; }
    olga=$(curl -s 127.0.0.1:8080/login --json '{"name":"olga","password":"a long password"}' | token)
    curl -X PUT 127.0.0.1:8080/layout -H "$olga" --json '{"based_on": 0, "layout": {
      "required": "ab1",
      "layers": [{"name": "base", "keys": ["hold:num", "a", "b"]},
                 {"name": "num", "keys": ["transparent", "transparent", "1"]}]}}'

A member sends two edits to version 1, each of which is sound by itself. The first is accepted. The
second is held with `"unreachable":["1"]`, since `1` would now be under the key that reaches it.

    ann=$(curl -s 127.0.0.1:8080/join --json '{"name":"ann","password":"another password"}' | token)
    curl 127.0.0.1:8080/edits -H "$ann" --json '{"title": "Center the layer key", "based_on": 1,
      "changes": [{"type": "swap", "first": {"layer": "base", "key": 0},
                                   "second": {"layer": "base", "key": 1}}]}'
    curl 127.0.0.1:8080/edits -H "$ann" --json '{"title": "Center the digit", "based_on": 1,
      "changes": [{"type": "swap", "first": {"layer": "num", "key": 1},
                                   "second": {"layer": "num", "key": 2}}]}'

The owner repairs the held edit and accepts it.

    id=$(curl -s '127.0.0.1:8080/edits?status=held' | cut -d '"' -f 6)
    curl 127.0.0.1:8080/edits/$id/accept -H "$olga" --json '{"against": 2,
      "repairs": [{"type": "set", "at": {"layer": "num", "key": 0}, "meaning": "1"}]}'

Any member can undo an accepted edit. This takes back that one and its repair, so version 4 has the
layout of version 2. An undo is a new edit, which is merged and judged like any other. So it's held
if it would lose a character, make a trap or overwrite a later change.

    curl 127.0.0.1:8080/edits/$id/undo -H "$ann" --json '{"title": "Put the digit back"}'

## Layouts and changes

Layers are listed from the bottom up, and the first is the base layer. Keys are numbered from 0. The
highest layer that's on decides what a key means, which is one of these:

| Meaning | What the key does |
|-|-|
| Any one character | Types it |
| `transparent` | What it does on the next layer down that's on |
| `blocked` | Nothing |
| `hold:NAME` | Keeps that layer on until the key is released |
| `toggle:NAME` | Turns that layer on, or off again |
| `dual:NAME:C` | Types the character C if it's tapped, and is `hold:NAME` if it's held |
| `once:NAME` | Turns that layer on for the next press if it's tapped, and is `hold:NAME` if it's held |

A `hold:` key can only be held, a `dual:` or `once:` key can be tapped or held, and any other can
only be tapped. A key such as Backspace can be written as a symbol, such as ⌫, and required like any
character.

A change is a `set` or a `swap`, as above, or `{"type": "reorder", "layers": [every name]}`.

### Dual-role and one-shot keys

    {"required": "a 1A⌫", "layers": [
      {"name": "base",  "keys": ["dual:num: ",  "once:shift",  "a"]},
      {"name": "num",   "keys": ["transparent", "⌫",           "1"]},
      {"name": "shift", "keys": ["transparent", "transparent", "A"]}]}

Key 0 is a *dual-role* key, whose character is a space. It may be any one character, even a colon.
Tapping the key types it, and turns no layer on. Holding the key reaches num, so `1` is hold 0,
tap 2. Neither the hold nor its release types anything, and the key can't be tapped while it's held.

Key 1 is a *one-shot* key. Tapping it types nothing, and *arms* shift, which is then on in its usual
place in the order. The next tap or hold of any key gets its meaning with shift on, and uses the
arming up. A release doesn't. So `A` is tap 1, tap 2, and another tap of key 2 types `a`. Holding
the key reaches shift too, and arms nothing. One layer at most is armed, and arming it or using that
up leaves the toggles and the held keys alone.

Timing isn't modeled: the typist always gets the tap or the hold that they meant.

Once a version or an edit with either meaning is saved, a build from before them won't start on
that data.

### Settling conflicts

`keep` works key by key, even where that splits a swap. Say that one edit changes a `p` to `r`, and
a held one swaps that `p` with a `q`. Keeping `current` gives `r` and `p`, so the `q` is gone. Send
the edit to `POST /preview` with your `keep` to see the result first, and add `repairs` to mend it.

A hold lists the conflicts that its edit had when it was sent, and later versions may bring more. If
the edit now has one that its hold doesn't list with the same `current` and `proposed`, accepting it
gets 409 `new_conflicts` and saves nothing. That refusal has all of the edit's present `conflicts`.
Check them, and then send the acceptance again with `"confirm": true`. A conflict whose key has since
changed and changed back isn't new.

## Routes

Bodies are JSON, and fields in brackets are optional. A refusal is `{"error", "message"}`, a code
and a sentence. A 422 for an unsound layout also has `flaws`: `unreachable`, `trap` and
`too_complex`. A 409 `new_conflicts` also has `conflicts`. An edit's `undoes` is the id of the edit
that it takes back, or null if it isn't an undo.

| Route | Who | What it takes or gives |
|-|-|-|
| `POST /join`, `POST /login` | anyone | `name`, `password`. Gives a bearer token, which `POST /logout` ends |
| `GET /layout`, `GET /versions/:number` | anyone | A version, with its `layout` and `sequences` |
| `GET /edits`, `GET /edits/:id` | anyone | Edits, oldest first. Query: [`status`], [`limit`], [`from`, a page's `next`] |
| `POST /edits` | members | `title`, `based_on`, `changes`. Gives 201, with the `status` accepted or held |
| `POST /edits/:id/undo` | members | `title`. Sends an edit that sets each key, and then the order, back to what it was before the named edit's version changed it. Replies as `POST /edits` does, or with 409 `not_accepted` |
| `POST /preview` | members | `based_on`, `changes`, [`keep`], [`repairs`]. Gives the merged layout, its conflicts, and its flaws or sequences. Saves nothing. A member's previews run one at a time |
| `POST /edits/:id/withdraw` | its author | [`note`] |
| `POST /edits/:id/reject` | maintainers | [`note`] |
| `POST /edits/:id/accept` | maintainers | `against` (the current version), [`repairs`], [`note`], and if there are conflicts, which side to `keep`: `current` or `proposed`. [`confirm`] lets that settle new conflicts too |
| `PUT /layout` | maintainers | `based_on` (the current version, or 0), `layout`. This is how to change the required characters, or add or remove keys and layers |
| `GET /maintainers` | maintainers | `maintainers`: everyone who may decide on a held edit, each with a `name` and whether they're the `owner`, in the code point order of their names |
| `PUT /maintainers/:name` | the owner | Appoints a member |
| `DELETE /maintainers/:name` | the owner | Dismisses a maintainer |

Once an undo is saved, a build from before there were undos won't start on that data.

## What's proved, and what isn't

A *review* works out what would come of an edit: it merges the edit, and judges whether the result
is sound.

### Proved, for every layout and edit

Typing
- Each sequence that's found types its character once and nothing else, and no shorter one types it.
  A character is called unreachable only if no sequence types it.
- A trap's sequence leaves no way back, and no shorter one does that.
- A layout is called too complex only if it's past a limit in NOTES.md.
- No sequence presses a key between holding it and releasing it. A hold or a release leaves the
  other held keys and the toggles alone. Apart from using an arming up, a switch key acts only on
  the layer that it names.
- A toggle turns its layer on, and off again unless a key is holding it.
- Tapping a dual-role key types its character, and turns no layer on. Holding a dual-role or a
  one-shot key does just what holding a hold key does.
- A one-shot's layer is on from its tap until the next press, whatever is released between them.
  After that press it's on only if it's toggled, held or armed again. Arming a layer, and using that
  up, leave the toggles and the held keys alone.

Changes
- A set gives a key its meaning, a swap exchanges two, and the last reorder gives the order. Every
  other key, and the required characters, stay as they were. So no reorder changes a switch key's
  target, whatever other changes come with it.
- Changes are refused just when one names a key or a layer that isn't there, switches to the base
  layer, or has a bad order.

Merging
- Layouts are merged just when they have the same keys, layers and base layer.
- The conflicts are exactly where both sides changed a key, or the order, to different things, and
  each is reported once. `keep` decides those alone, and all else that either side changed is kept.
- A review makes the edit's changes on the version that it's based on, merges that into the version
  that it's `against`, and then makes any repairs. The resulting layout is the one that's judged.
- Unless there's a conflict or a repair, a review keeps all that has changed in the layout since the
  version that the edit is based on.
- A new edit that has no conflicts and gives a sound layout is accepted, unless it would change
  nothing. Any other that merges is held, with its conflicts and flaws. The limits on a member still
  apply.
- Unless it's confirmed, accepting a held edit adds a version only if its hold lists each of the
  review's conflicts, with the same two sides. That it's given the right review, and that only a new
  conflict gets `new_conflicts`, is only tested.
- Each new version correctly updates a record of when each key, and the order, last changed. The
  rules above need that record to notice a change that was later taken back. That they do notice one
  is only tested.

Undoing
- An undo sets each key that the named edit's version changed back to its meaning in the version
  before, and does the same for the order. It has no other changes.
- Merging an undo leaves every other key as it is now.
- If the named edit made the current version, merging its undo gives exactly the layout of the
  version before. The proof assumes that the edit added or removed no key, layer or required
  character, which is checked on every write. That the undo is then accepted at once is only tested.

Requests
- A request explores one layout at most, however many others arrive with it.
- A request explores its layout only from inside a member's queue. That it's the caller's queue, and
  runs one request at a time, is only tested.
- A request waits for its turn before it adds a version. That turns don't overlap, and are fair, is
  only tested.
- Only an owner can make a member a maintainer, and nobody can make a member an owner. That's also
  checked on every write. That everyone joins as a plain member is only tested.

### Proved of the saved data, for every route

- Every version has a shortest sequence for each required character, in their order, and a way back
  to its base layer after any key sequence.
- Versions are added one at a time, and never change. Each is from one edit, or from a maintainer.
- An edit is accepted just when a new version in its author's name is added with it. Holding,
  rejecting or withdrawing an edit publishes nothing.
- A new edit belongs to its sender's account, and has a title that isn't blank, and no decision.
- Only a maintainer accepts or rejects a held edit, and only its author withdraws it. The decision
  is recorded, leaves the edit as it was sent, and is final.
- An edit that's accepted never changes, so it stays accepted when it's undone.

All but the first are also checked on every write. The proofs are about writes: they trust Stet's
store and its sign-in, and nothing judges a stored version again when it's read.

### Checked on every write, and not proved

- An accepted edit's version is its merge with the version before, with the recorded repairs, and a
  maintainer chose a side if there was a conflict.
- A newly held edit lists the conflicts of its merge with the current version, or else some flaw.
- An undo names an accepted edit, is made on that edit's version, and has the changes that take it
  back.
- A member has at most 20 held edits, and a new edit fits in their 20 MB for the day.

### Only tested

- That the routes use what was asked for, and send what was found or stored. The server is compared
  with a separate, plain model on random edits, undos, previews and decisions, and so is the search
  on random layouts.
- That the name shown as an `author`, or as a decision's `by`, is that of the member who acted.
- That a layout past a limit is refused, and that a maintainer's stale request is.
- That a review ends in time, and doesn't panic. The proofs are about calls that return.
- Accounts, and the limit on reviews. That any member can be appointed and dismissed is tried on
  random names.
- That one member's previews take little memory when they're sent together, and don't hold up
  anyone else. A script measures the built server, and does the same for the memory of a
  maintainer's acceptances and whole layouts.
- That a dismissal or a handover ends someone's rights, and that the list of maintainers is exactly
  those who can decide. Those are compared with a plain model on random steps.
- That a refusal has a sentence, even for a randomly damaged body, and that a blank title gets 400.
- That what's counted toward a member's 20 MB is what they really take.
- What happens when requests race, or the server or its disk fails.
