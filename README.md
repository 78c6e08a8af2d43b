# Community Keyboard Layout

This is an HTTP service that lets a community edit one keyboard layout together. Small keyboards use
layers, which give the keys other meanings while some key is held or toggled. Two edits that are
each fine can together make a character impossible to type, or trap the typist in a layer.

So the service merges each edit with what has been accepted since, and explores every combination of
layers that the result can reach. A layout is *sound* if it can type every required character and
can always return to its base layer. An edit that merges cleanly into a sound layout is accepted at
once. Any other is *held* for a maintainer, with its conflicts, the characters that it loses, or a
sequence that shows its trap.

## Running it

Build the server, and start it with a name and a password for its owner.

    stet build
    OWNER_NAME=olga OWNER_PASSWORD='a long password' tmp/main

It listens on 127.0.0.1:8080 and keeps its data in data/. Set HOST, PORT or DATA to change those.
The owner is the first maintainer, and is created on the first start. Only the owner appoints and
dismisses the others.

Anyone may join, and there are no invitations or bans. Names that only look alike, such as olga with
a Latin and with a Cyrillic "o", are different members. The limits in NOTES.md are for each account,
so someone with many accounts has that many allowances.

## An example

Leave a new server running as above, and type these commands in a second terminal.

The owner puts the first layout. The reply has a shortest sequence for each required character, such
as `[{"action":"hold","key":0},{"action":"tap","key":2}]` for `1`.

    token() { sed 's/.*"token":"\([^"]*\)".*/Authorization: Bearer \1/'; }
    olga=$(curl -s 127.0.0.1:8080/login --json '{"name":"olga","password":"a long password"}' | token)
    curl -X PUT 127.0.0.1:8080/layout -H "$olga" --json '{"based_on": 0, "layout": {
      "required": "ab1",
      "layers": [{"name": "base", "keys": ["hold:num", "a", "b"]},
                 {"name": "num", "keys": ["transparent", "transparent", "1"]}]}}'

A member sends two edits to version 1, each of which is sound by itself. The first is accepted.

    ann=$(curl -s 127.0.0.1:8080/join --json '{"name":"ann","password":"another password"}' | token)
    curl 127.0.0.1:8080/edits -H "$ann" --json '{"title": "Center the layer key", "based_on": 1,
      "changes": [{"type": "swap", "first": {"layer": "base", "key": 0},
                                   "second": {"layer": "base", "key": 1}}]}'
    curl 127.0.0.1:8080/edits -H "$ann" --json '{"title": "Center the digit", "based_on": 1,
      "changes": [{"type": "swap", "first": {"layer": "num", "key": 1},
                                   "second": {"layer": "num", "key": 2}}]}'

The second is held, since `1` would now be under the key that reaches it. This part of its reply
says that it was merged into version 2 with no conflicts, and which character it loses:

    "status":"held","version":null,"hold":{"against":2,"conflicts":[],
      "flaws":{"unreachable":["1"],"trap":null,"too_complex":false}}

The owner repairs the held edit and accepts it.

    id=$(curl -s '127.0.0.1:8080/edits?status=held' | cut -d '"' -f 6)
    curl 127.0.0.1:8080/edits/$id/accept -H "$olga" --json '{"against": 2,
      "repairs": [{"type": "set", "at": {"layer": "num", "key": 0}, "meaning": "1"}]}'

Any member can undo an accepted edit. This takes back that one and its repair, so version 4 has the
layout of version 2. An undo is a new edit, which is merged and judged like any other. So it's held
if it would lose a character, make a trap or overwrite a later change.

    curl 127.0.0.1:8080/edits/$id/undo -H "$ann" --json '{"title": "Put the digit back"}'

## Layouts and changes

Layers are listed from the bottom up, and the first is the base layer. Keys are numbered from 0. The
highest layer that's on decides what a key means, which is one of these:

| Meaning | What the key does |
|-|-|
| Any one character | Types it |
| `transparent` | What it does on the next layer down that's on |
| `blocked` | Nothing |
| `hold:NAME` | Keeps that layer on until the key is released |
| `toggle:NAME` | Turns that layer on, or off again |
| `dual:NAME:C` | Types the character C if it's tapped, and is `hold:NAME` if it's held |
| `once:NAME` | Turns that layer on for the next press if it's tapped, and is `hold:NAME` if it's held |

A `hold:` key can only be held, a `dual:` or `once:` key can be tapped or held, and any other can
only be tapped. A key such as Backspace can be written as a symbol, such as ⌫, and required like any
character.

A change is a `set` or a `swap`, as above, or `{"type": "reorder", "layers": [every name]}`.

### Dual-role and one-shot keys

    {"required": "a 1A⌫", "layers": [
      {"name": "base",  "keys": ["dual:num: ",  "once:shift",  "a"]},
      {"name": "num",   "keys": ["transparent", "⌫",           "1"]},
      {"name": "shift", "keys": ["transparent", "transparent", "A"]}]}

Key 0 is a *dual-role* key, whose character is a space. It may be any one character, even a colon.
Tapping the key types it, and turns no layer on. Holding the key reaches num, so `1` is hold 0,
tap 2. Neither the hold nor its release types anything, and the key can't be tapped while it's held.

Key 1 is a *one-shot* key. Tapping it types nothing, and *arms* shift, which is then on in its usual
place in the order. The next tap or hold of any key gets its meaning with shift on, and uses the
arming up. A release doesn't. So `A` is tap 1, tap 2, and another tap of key 2 types `a`. Holding
the key reaches shift too, and arms nothing. One layer at most is armed, and arming it or using that
up leaves the toggles and the held keys alone.

Timing isn't modeled: the typist always gets the tap or the hold that they meant.

### Settling conflicts

`keep` works key by key, even where that splits a swap. Say that one edit changes a `p` to `r`, and
a held one swaps that `p` with a `q`. Keeping `current` gives `r` and `p`, so the `q` is gone. Send
the edit to `POST /preview` with your `keep` to see the result first, and add `repairs` to mend it.

A hold lists the conflicts that its edit had when it was sent, and later versions may bring more. If
the edit now has one that its hold doesn't list with the same `current` and `proposed`, accepting it
gets 409 `new_conflicts` and saves nothing. That refusal has all of the edit's present `conflicts`.
Check them, and then send the acceptance again with `"confirm": true`. A conflict whose key has
since changed and changed back isn't new.

## Routes

Bodies are JSON, and fields in brackets are optional. A refusal is `{"error", "message"}`, a code
and a sentence. A 422 for an unsound layout also has `flaws`: `unreachable`, `trap` and
`too_complex`. A 409 `new_conflicts` also has `conflicts`. An edit's `undoes` is the id of the edit
that it takes back, or null if it isn't an undo.

| Route | Who | What it takes or gives |
|-|-|-|
| `POST /join`, `POST /login` | anyone | `name`, `password`. Gives a bearer token, which `POST /logout` ends |
| `GET /layout`, `GET /versions/:number` | anyone | A version, with its `layout` and `sequences` |
| `GET /edits`, `GET /edits/:id` | anyone | Edits, oldest first. Query: [`status`], [`limit`], [`from`, a page's `next`] |
| `POST /edits` | members | `title`, `based_on`, `changes`. Gives 201, with the `status` accepted or held |
| `POST /edits/:id/undo` | members | `title`. Sends an edit that sets each key, and then the order, back to what it was before the named edit's version changed it. Replies as `POST /edits` does, or with 409 `not_accepted` |
| `POST /preview` | members | `based_on`, `changes`, [`keep`], [`repairs`]. Gives the merged layout, its conflicts, and its flaws or sequences. Saves nothing |
| `POST /edits/:id/withdraw` | its author | [`note`] |
| `POST /edits/:id/reject` | maintainers | [`note`] |
| `POST /edits/:id/accept` | maintainers | `against` (the current version), [`repairs`], [`note`], and if there are conflicts, which side to `keep`: `current` or `proposed`. [`confirm`] lets that settle new conflicts too |
| `PUT /layout` | maintainers | `based_on` (the current version, or 0), `layout`. This is how to change the required characters, or add or remove keys and layers |
| `GET /maintainers` | maintainers | `maintainers`: everyone who may decide on a held edit, each with a `name` and whether they're the `owner`, in the code point order of their names |
| `PUT /maintainers/:name` | the owner | Appoints a member |
| `DELETE /maintainers/:name` | the owner | Dismisses a maintainer |

## Handing over

To replace the owner, as when their password is stolen, stop the server and start it with a new name
and password:

    OWNER_NAME=pia OWNER_PASSWORD='another long password' tmp/main

The name has to be new: it can't be that of any account, whatever its case. Every earlier owner
becomes a plain member at once, even with a token from before, and the new owner may appoint them
like anyone else. Other maintainers, and all edits, decisions and versions, stay as they are.

A start with no OWNER_NAME, or with a name that has an account, changes nobody's rights. Nor does
one whose name or password is refused, and the server still starts. So log in as the new owner and
check `GET /maintainers`, which also shows anyone whom a thief appointed.

## Going back to an older build

A build from before dual-role and one-shot keys won't start on today's data, even if that has
neither of those meanings. One that has those keys but no undos won't start once an undo is saved.

## What's proved, and what isn't

The proofs cover every layout and every edit, but only the calls that return. That the server
answers in time, and doesn't panic, is only tested. They trust Stet's store and its sign-in, and
they're about what's written, so nothing checks a stored version again when it's read.

### Proved

- **Every version is sound,** whichever route saved it. It has a sequence for each required
  character, and a way back to its base layer after any keys.
- **The sequences are right.** Each types its character once and nothing else, never presses a key
  that's being held, and is as short as any. A character is called unreachable only if nothing types
  it, and a trap's sequence is a shortest one that leaves no way back. A layout is called too
  complex only if it's past a limit in NOTES.md.
- **A switch key acts only on the layer that it names,** apart from using an arming up. A toggle
  turns that layer on and off, a dual-role key types when it's tapped and reaches it when it's held,
  and a one-shot arms it for the next press and no later one.
- **A change does just what it says,** and is refused only if it doesn't fit the layout. So
  reordering the layers never changes which one a switch key targets.
- **A merge loses nobody's change.** Its conflicts are exactly where both sides changed a key, or
  the order, to different things. `keep` decides those alone, and everything else that either side
  changed is kept, unless a repair replaces it. That a change is still noticed after it was taken
  back is only tested.
- **A new edit with no conflicts and a sound result is accepted at once,** unless it would change
  nothing. Any other that merges is held, with its conflicts and flaws. The limits on a member still
  apply.
- **Accepting a held edit settles only the conflicts that its hold lists,** unless it's confirmed.
  That this check is given the edit's present conflicts, and that only a new one gets
  `new_conflicts`, is only tested.
- **An undo takes back what one version changed, and leaves every other key alone.** If that's the
  current version, merging the undo gives exactly the layout before it. That proof assumes that the
  edit added or removed no key, layer or required character, which is checked on every write. That
  the undo is then accepted at once is only tested.
- **History is only added to.** Versions and accepted edits never change. Each version is from a
  maintainer, or from one edit that's accepted with it, so holding, rejecting or withdrawing an edit
  publishes nothing. A new edit belongs to its sender's account, and its title isn't blank.
- **Only a maintainer accepts or rejects a held edit, and only its author withdraws it.** The
  decision is recorded, leaves the edit as it was sent, and is final.
- **Only an owner makes a member a maintainer,** and nobody can make a member an owner. That
  everyone joins as a plain member is only tested.
- **One request explores one layout at most,** however many others arrive with it.

### Checked on every write, and not proved

- An accepted edit's version is its merge with the version before, with the recorded repairs, and a
  maintainer chose a side if there was a conflict.
- A newly held edit lists the conflicts of its merge with the current version, or else some flaw.
- An undo names an accepted edit, is made on that edit's version, and has the changes that take it
  back.
- A member has at most 20 held edits, and a new edit fits in their 20 MB for the day. That this
  count is the memory that they really take is only tested.

### Only tested

- The routes use what was asked for, and send what was found or stored, with the name of the member
  who acted. The server is compared with a separate, plain model on random edits, undos, previews
  and decisions, and so is the search on random layouts.
- A layout past a limit is refused, and so is a maintainer's stale request, or a member's 301st edit
  or preview in an hour.
- Joining and logging in work, and any member can be appointed and dismissed. A dismissal or a
  handover ends someone's rights, and the list of maintainers is exactly those who can decide.
- Every refusal has a sentence, even for a randomly damaged body, and a blank title gets 400.
- Edits that arrive together are saved one at a time, and members are served fairly.
- One member's previews, acceptances or whole layouts take little memory when they're sent together,
  and their previews hold up nobody else.
- A crash or a failing disk loses no edit that was acknowledged, and a repeat with the same
  `idempotency-key` header doesn't save it twice.
