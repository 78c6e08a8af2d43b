// Runs the server beside the plain model in history_model.tests, on random requests.
import json
import random
import server/scenarios { Reply, TestClient, anonymous, kill, start }
import ../analysis { Sequence }
import ../changes { Change }
import ../history_model { Edit, History, Outcome, Published }
import ../keyboard_model
import ../layout { Layout }
import ../main { with_server }
import ../merge { Conflict, Side }
import ../samples { layout_of, reorder, set_key, small_changes, swap_keys }
import ../verdict { Flaws }
import ./helpers {
  accept, current_layout, current_version, expect_refusal, id_of, log_in, preview, put_layout,
  read_edit, reject, sign_up, submit, undo, withdraw,
}

with scenarios

fn expect_same_conflicts(shown: Str, outcome: Outcome) {
  conflicts = json.decode<List<Conflict>>(shown)
  expect conflicts.size == outcome.conflicts.size and outcome.conflicts.all(it => conflicts.has(it))
}

fn expect_same_flaws(shown: Str, outcome: Outcome) {
  expect (shown == "null") == outcome.is_sound()
  if outcome.is_sound() { return }
  flaws = json.decode<Flaws>(shown)
  expect flaws.unreachable == outcome.unreachable and flaws.trap?.size == outcome.trap_size
  if flaws.trap is some(steps) {
    expect keyboard_model.play(outcome.layout, steps) is some(last)
      and keyboard_model.is_trapped(outcome.layout, last.keyboard)
  }
}

fn expect_sequences(shown: Str, layout: Layout) {
  sequences = json.decode<List<Sequence>>(shown)
  expect sequences.map(it => it.character) == layout.required.char_list()
  for sequence in sequences {
    expect keyboard_model.play(layout, sequence.steps)?.typed == sequence.character
    expect keyboard_model.typed(layout, sequence.steps) == [sequence.character]
    expect sequence.steps.size == keyboard_model.fewest_to_type(layout, sequence.character)
  }
}

// Adds an edit to the model, and expects that the server's reply to it agrees.
fn expect_sent(edit plain: History, sent: Edit, reply: Reply) {
  outcome = plain.outcome(sent)
  var saved = copy sent
  if outcome.conflicts.is_empty() and outcome.is_sound() {
    saved = plain.accept(sent, outcome.layout) else {
      expect reply.text_at("error") == "no_effect"
      return
    }
  } else {
    expect reply.int_at("hold.against") == plain.versions.size
    expect_same_conflicts(reply.json_at("hold.conflicts"), outcome)
    expect_same_flaws(reply.json_at("hold.flaws"), outcome)
    saved.listed = outcome.conflicts
  }

  expect reply.text_at("status") == saved.status
  plain.edits.push(Edit { ..saved, id: id_of(reply) })
}

fn undo_in_both(edit plain: History, bob: TestClient, at: Size) {
  named = plain.edits[at]
  reply = undo(bob, named.id)
  based_on = named.version else return expect_refusal(reply, 409, "not_accepted")
  if based_on == plain.versions.size {
    expect current_layout() == plain.versions[based_on - 2].layout
  }

  list = plain.taking_back(based_on)
  sent = Edit { id: "", author: "bob", based_on, changes: list, status: "held", undoes: named.id }
  expect_sent(edit plain, sent, reply)
}

data Choice { keep: Side?, repairs: List<Change> }

// A maintainer previews an edit, and then tries to accept it.
fn accept_in_both(edit plain: History, olga: TestClient, at: Size, choice: Choice, confirm: Bool) {
  sent = plain.edits[at]
  (against, outcome) = (plain.versions.size, plain.outcome(sent, choice.keep, choice.repairs))
  shown = preview(olga, sent.based_on, sent.changes, choice.keep?.name, choice.repairs)
  expect shown.int_at("against") == against
    and shown.json_at("layout") == json.encode(outcome.layout)
  expect_same_conflicts(shown.json_at("conflicts"), outcome)
  expect_same_flaws(shown.json_at("flaws"), outcome)
  if outcome.is_sound() { expect_sequences(shown.json_at("sequences"), outcome.layout) }

  reply = accept(olga, sent.id, against, choice.keep?.name, confirm, choice.repairs)
  if sent.status != "held" {
    expect reply.text_at("error") == "not_held"
  } else if choice.keep is none and not outcome.conflicts.is_empty() {
    expect reply.text_at("error") == "conflicts"
  } else if not confirm and outcome.conflicts.any(it => not sent.listed.has(it)) {
    expect_refusal(reply, 409, "new_conflicts")
    expect reply.json_at("conflicts") == shown.json_at("conflicts")
  } else if not outcome.is_sound() {
    expect_same_flaws(reply.json_at("flaws"), outcome)
  } else if plain.accept(sent, outcome.layout) is some(accepted) {
    expect reply.int_at("version") == accepted.version
    plain.edits[at] = accepted
  } else {
    expect reply.text_at("error") == "no_effect"
  }
}

fn close_in_both(edit plain: History, client: TestClient, at: Size, status: Str) {
  id = plain.edits[at].id
  reply = if status == "rejected" { reject(client, id) } else { withdraw(client, id) }
  expect reply.status() == if plain.edits[at].status == "held" { 200 } else { 409 }
  if reply.status() == 200 { plain.edits[at].status = status }
}

fn expect_history(plain: History) {
  expect current_version() == plain.versions.size
  for at, version in plain.versions {
    shown = anonymous().get("/versions/{at + 1}")
    expect shown.json_at("layout") == json.encode(version.layout)
      and shown.text_at("author") == version.author
    expect_sequences(shown.json_at("sequences"), version.layout)
  }

  expect anonymous().get("/edits").int_at("edits.size") == plain.edits.size
  for sent in plain.edits {
    shown = read_edit(sent.id)
    expect shown.text_at("status") == sent.status
      and shown.json_at("version") == json.encode(sent.version)
      and shown.json_at("undoes") == json.encode(sent.undoes)
    expect shown.int_at("based_on") == sent.based_on
      and shown.json_at("changes") == json.encode(sent.changes)
  }
}

test "the server agrees with a plain model of edits and decisions" (seed: u64) {
  set_time_limit(120s)
  with_server(() => {
    (olga, ann, bob) = (log_in("olga"), sign_up("ann"), sign_up("bob"))
    first = layout_of("ab", ["base a hold:x toggle:y", "x b _ _", "y _ c _", "z b _ a"])
    _ = put_layout(olga, 0, first)

    var rng = random.new(seed)
    var plain = History { versions: [Published { layout: first, author: "olga" }] }
    for _ in 0..40 {
      has_room = plain.edits.count(it => it.status == "held") < 20
      if has_room and not plain.edits.is_empty() and rng.below(3) == 0 {
        recent = max(plain.edits.size - 1 - rng.below(6), 0)
        undo_in_both(edit plain, bob, recent)
      }

      if plain.edits.is_empty() or (has_room and rng.below(2) == 0) {
        based_on = 1 + rng.below(plain.versions.size)
        sent = Edit {
          id: "",
          author: "ann",
          based_on,
          changes: small_changes(edit rng),
          status: "held",
        }

        expect_sent(edit plain, sent, submit(ann, based_on, sent.changes))
        continue
      }

      // It's usually the latest edit that's held.
      held = plain.edits.find_last_where(it => it.status == "held")
      at = if held is some(latest) and rng.below(4) > 0 {
        latest
      } else {
        rng.below(plain.edits.size)
      }

      match rng.below(8) {
        0 => close_in_both(edit plain, olga, at, "rejected")
        1 => {
          author = if plain.edits[at].author == "bob" { bob } else { ann }
          close_in_both(edit plain, author, at, "withdrawn")
        }
        else => {
          keep = Side.all.get(rng.below(3))
          repairs = if rng.below(2) == 0 { small_changes(edit rng) } else { [] }
          accept_in_both(edit plain, olga, at, Choice { keep, repairs }, confirm: rng.below(3) == 0)
        }
      }
    }

    kill()
    start([])
    expect_history(plain)
  })
}

test "no edit that's accepted at once undoes a change that its author hadn't seen" (seed: u64) {
  set_time_limit(120s)
  with_server(() => {
    olga = log_in("olga")
    first = layout_of("", ["base a b", "x a b", "y a b"])
    _ = put_layout(olga, 0, first)

    // There are so few choices that changes are often taken back, by an edit or a whole layout.
    choices = [reorder("base x y"), reorder("base y x"), swap_keys("base.0", "x.1")]
      + ["a", "b", "c"].flat_map(to => [set_key("base.0", to), set_key("x.1", to)])

    var rng = random.new(seed)
    var plain = History { versions: [Published { layout: first, author: "olga" }] }
    for _ in 0..20 {
      (change, latest) = (choices[rng.below(choices.size)], plain.versions.size)
      if rng.below(4) == 0 {
        _ = put_layout(olga, latest, changes.apply(plain.current(), [change]))
      } else {
        based_on = 1 + rng.below(latest)
        _ = submit(olga, based_on, [change])
        expect plain.overwritten(based_on, current_layout()) == []
      }

      if current_version() > latest {
        plain.versions.push(Published { layout: current_layout(), author: "olga" })
      }
    }
  })
}

test "an acceptance that isn't confirmed overwrites only what its hold lists" (seed: u64) {
  set_time_limit(120s)
  with_server(() => {
    olga = log_in("olga")
    first = layout_of("a", ["base a a", "x # #", "y # #", "z # #"])
    _ = put_layout(olga, 0, first)

    // There are so few choices that a held edit's conflicts often come, go and change.
    choices = ["base x y z", "base y x z", "base z y x", "base x z y"].map(it => reorder(it))
      + ["a", "b", "c", "d"].flat_map(to => [set_key("base.0", to), set_key("base.1", to)])

    var rng = random.new(seed)
    var plain = History { versions: [Published { layout: first, author: "olga" }] }
    for _ in 0..30 {
      held =
        List.filled_by(plain.edits.size, at => at).filter(at => plain.edits[at].status == "held")
      if held.is_empty() or (held.size < 5 and rng.below(3) > 0) {
        based_on = max(plain.versions.size - rng.below(3), 1)
        list = List.filled_by(2, _ => choices[rng.below(choices.size)])
        sent = Edit { id: "", author: "olga", based_on, changes: list, status: "held" }
        expect_sent(edit plain, sent, submit(olga, based_on, list))
        continue
      }

      (at, earlier, confirm) = (held[0], copy plain, rng.below(3) == 0)
      choice = Choice { keep: Side.all[rng.below(2)], repairs: [] }
      accept_in_both(edit plain, olga, at, choice, confirm)

      sent = plain.edits[at]
      lost = earlier.overwritten(sent.based_on, current_layout())
      expect confirm or lost.all(it => sent.listed.has(it))
      close_in_both(edit plain, olga, at, "rejected")
    }
  })
}
