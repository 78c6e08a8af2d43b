// Accepting, rejecting and withdrawing a held edit.
import json
import tasks
import server/scenarios { Reply, anonymous, kill, start }
import ../changes { Change }
import ../main { with_server }
import ../merge { Conflict, KeyConflict, OrderConflict }
import ../samples { layout_of, meaning_of, place_of, reorder, set_key }
import ./helpers {
  accept, current_layout, current_version, expect_accepted, expect_refusal, first_layout, id_of,
  log_in, put_layout, read_edit, reject, sign_up, submit, submit_trap, unexplained, with_layout,
  withdraw,
}

with scenarios

fn conflict_at(place: Str, current: Str, proposed: Str) -> Conflict {
  :key(KeyConflict {
    at: place_of(place),
    current: meaning_of(current),
    proposed: meaning_of(proposed),
  })
}

fn expect_new_conflicts(reply: Reply, conflicts: List<Conflict>) {
  expect_refusal(reply, 409, "new_conflicts")
  expect reply.json_at("conflicts") == json.encode(conflicts)
}

test "only a maintainer can reject a held edit, and that's final" {
  with_layout(olga => {
    ann = sign_up("ann")
    id = submit_trap(ann)
    expect reject(ann, id).status() == 403
    expect reject(olga, id, "No way out").text_at("status") == "rejected"

    shown = read_edit(id)
    expect shown.text_at("decision.by") == "olga" and shown.text_at("decision.note") == "No way out"
    expect withdraw(ann, id).text_at("error") == "not_held"
    expect anonymous().get("/edits?status=held").int_at("edits.size") == 0
  })
}

test "only its author can withdraw a held edit" {
  with_layout(olga => {
    ann = sign_up("ann")
    id = submit_trap(ann)
    for other in [olga, sign_up("bob")] { expect withdraw(other, id).status() == 403 }

    expect withdraw(ann, id).text_at("status") == "withdrawn"
    expect reject(olga, id).text_at("error") == "not_held"
  })
}

test "a held edit is accepted only once it's been repaired" {
  with_layout(olga => {
    ann = sign_up("ann")
    id = submit_trap(ann)
    refusal = accept(olga, id, against: 1)
    expect refusal.status() == 422 and refusal.int_at("flaws.trap.size") == 1

    repairs: List<Change> = [set_key("nav.2", "toggle:nav")]
    expect accept(ann, id, against: 1, repairs: repairs).status() == 403
    accepted = accept(olga, id, against: 1, repairs: repairs)
    expect accepted.int_at("version") == 2
    expect accepted.json_at("decision.settlement.repairs") == json.encode(repairs)

    expect anonymous().get("/layout").text_at("author") == "ann"
    expect current_layout() == changes.apply(first_layout(), repairs + [set_key("nav.4", "x")])
    expect reject(olga, id).text_at("error") == "not_held"
  })
}

test "a held edit can be accepted as it is, once a later one has made it sound" {
  with_layout(olga => {
    ann = sign_up("ann")
    id = submit_trap(ann)
    _ = submit(ann, 1, [set_key("nav.2", "toggle:nav")])
    expect accept(olga, id, against: 1).text_at("error") == "stale"
    expect accept(olga, id, against: 3).text_at("field") == "against"
    expect accept(olga, id, against: 2).int_at("version") == 3
  })
}

test "a maintainer has to choose which side of a conflict to keep" {
  (keep, kept) = each(("current", "x"), ("proposed", "y"))
  with_layout(olga => {
    ann = sign_up("ann")
    _ = submit(ann, 1, [set_key("base.2", "x")])
    id = id_of(submit(ann, 1, [set_key("base.2", "y"), set_key("nav.2", "z")]))
    expect_refusal(accept(olga, id, against: 2), 409, "conflicts")

    expect accept(olga, id, against: 2, keep: keep).status() == 200
    expect current_layout()
      == changes.apply(first_layout(), [set_key("base.2", kept), set_key("nav.2", "z")])
  })
}

test "a conflict that arose after an edit was held is settled only if that's confirmed" {
  with_server(() => {
    (olga, ann, bob) = (log_in("olga"), sign_up("ann"), sign_up("bob"))
    _ = put_layout(olga, 0, layout_of("ab1", ["base hold:num a b c", "num _ _ 1 _"]))

    // Another of its keys has changed since.
    expect_accepted(submit(ann, 1, [set_key("base.3", "x")]), 2)
    held = submit(bob, 1, [set_key("base.3", "y"), set_key("num.1", "7")])
    expect held.text_at("status") == "held" and held.int_at("hold.conflicts.size") == 1
    first = id_of(held)
    expect_accepted(submit(ann, 2, [set_key("num.1", "2")]), 3)
    expect_refusal(accept(olga, first, against: 3), 409, "conflicts")
    both = [conflict_at("base.3", "x", "y"), conflict_at("num.1", "2", "7")]
    expect_new_conflicts(accept(olga, first, against: 3, keep: "proposed"), both)
    expect_new_conflicts(accept(olga, first, against: 3, keep: "current"), both)
    expect current_version() == 3 and read_edit(first).body == held.body

    // Confirming skips no other refusal, and leaves the hold as it was.
    expect_refusal(accept(olga, first, against: 2, keep: "proposed", confirm: true), 409, "stale")
    expect_refusal(accept(olga, first, against: 3, confirm: true), 409, "conflicts")
    confirmed = accept(olga, first, against: 3, keep: "proposed", confirm: true)
    expect confirmed.int_at("version") == 4 and confirmed.json_at("hold") == held.json_at("hold")
    expect current_layout() == layout_of("ab1", ["base hold:num a b y", "num _ 7 1 _"])

    // The key that its hold lists has changed again.
    expect_accepted(submit(ann, 4, [set_key("base.3", "d")]), 5)
    second = id_of(submit(bob, 4, [set_key("base.3", "e")]))
    expect_accepted(submit(ann, 5, [set_key("base.3", "f")]), 6)
    kill()
    start([])
    refusal = accept(olga, second, against: 6, keep: "proposed")
    expect_new_conflicts(refusal, [conflict_at("base.3", "f", "e")])
    expect accept(olga, second, against: 6, keep: "proposed", confirm: true).int_at("version") == 7

    // Only a key that it leaves alone has changed.
    expect_accepted(submit(ann, 7, [set_key("base.3", "g")]), 8)
    third = id_of(submit(bob, 7, [set_key("base.3", "h")]))
    expect_accepted(submit(ann, 8, [set_key("num.3", "3")]), 9)
    expect accept(olga, third, against: 9, keep: "proposed").int_at("version") == 10
    expect current_layout() == layout_of("ab1", ["base hold:num a b h", "num _ 7 1 3"])
  })
}

test "a new conflict in the order is refused before a flaw is, and can be confirmed on a retry" {
  with_server(() => {
    olga = log_in("olga")
    _ = put_layout(olga, 0, layout_of("a", ["base a", "x _", "y _", "z _"]))
    held = submit(olga, 1, [reorder("base z y x"), set_key("base.0", "b")])
    expect held.json_at("hold.conflicts") == "[]"
    expect_accepted(submit(olga, 1, [reorder("base y x z")]), 2)

    (retrying, id) = (olga.with_header("idempotency-key", "accept"), id_of(held))
    refusal = accept(retrying, id, against: 2, keep: "proposed")
    order = OrderConflict { current: ["base", "y", "x", "z"], proposed: ["base", "z", "y", "x"] }
    expect_new_conflicts(refusal, [:order(order)])
    expect unexplained([refusal]) == []

    confirmed = accept(retrying, id, against: 2, keep: "proposed", confirm: true)
    expect_refusal(confirmed, 422, "unsound")
    repairs: List<Change> = [set_key("base.0", "a")]
    repaired = accept(retrying, id, against: 2, keep: "proposed", confirm: true, repairs: repairs)
    expect repaired.int_at("version") == 3
  })
}

test "an edit that arrives with an acceptance is never overwritten by it" {
  with_layout(olga => {
    ann = sign_up("ann")
    _ = submit(ann, 1, [set_key("base.2", "x")])
    id = id_of(submit(ann, 1, [set_key("base.2", "y"), set_key("nav.0", "y")]))
    replies = simulate(only: [], () => {
      tasks.map_index(3, i => match i {
        0 => submit(ann, 2, [set_key("nav.0", "z")])
        else => accept(olga, id, against: i + 1, keep: "proposed")
      })
    })

    // Whichever came second was held or refused.
    expect current_version() == 3
    expect (replies[0].text_at("status") == "accepted") == (replies[1].status() == 409)
  })
}

test "of an acceptance and a withdrawal that arrive together, only one counts" {
  with_layout(olga => {
    ann = sign_up("ann")
    id = submit_trap(ann)
    _ = submit(ann, 1, [set_key("nav.2", "toggle:nav")])
    statuses = simulate(only: [], () => {
      tasks.map_index(2, i => match i {
        0 => accept(olga, id, against: 2).status()
        else => withdraw(ann, id).status()
      })
    })

    expect statuses.sorted() == [200, 409]
    expect current_version() == if statuses[0] == 200 { 3 } else { 2 }
  })
}
