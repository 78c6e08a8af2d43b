// Undoing an accepted edit.
import json
import tasks
import server/scenarios { Reply, anonymous, kill, start }
import ../changes { Change }
import ../layout { Layout }
import ../main { with_server }
import ../samples { layout_of, reorder, set_key, swap_keys }
import ./helpers {
  accept, current_layout, current_version, expect_accepted, expect_refusal, first_layout, id_of,
  log_in, preview, put_layout, read_edit, reject, sign_up, submit, submit_trap, undo, with_layout,
  withdraw,
}

with scenarios

fn changes_of(reply: Reply) -> List<Change> { json.decode<List<Change>>(reply.json_at("changes")) }

fn layout_at(number: Int) -> Layout {
  json.decode<Layout>(anonymous().get("/versions/{number}").json_at("layout"))
}

test "members undo swaps, undos, reorders and repairs, one after another" {
  with_server(() => {
    (olga, ann, bob) = (log_in("olga"), sign_up("ann"), sign_up("bob"))
    _ = put_layout(olga, 0, layout_of("ab1", ["base hold:num a b c", "num _ _ 1 _", "sym _ _ _ _"]))

    // An undo is a new edit in its sender's name.
    swapped = submit(ann, 1, [swap_keys("base.1", "base.2")])
    expect_accepted(swapped, 2)
    put_back = undo(bob, id_of(swapped), "Put a back")
    expect_accepted(put_back, 3)
    expect put_back.text_at("title") == "Put a back" and put_back.text_at("author") == "bob"
    expect put_back.text_at("undoes") == id_of(swapped)
    expect changes_of(put_back) == [set_key("base.1", "a"), set_key("base.2", "b")]
    expect anonymous().get("/versions/3").text_at("author") == "bob"
    expect layout_at(3) == layout_at(1)
    expect read_edit(id_of(swapped)).body == swapped.body and swapped.json_at("undoes") == "null"

    // Sending it twice does nothing, and it can be undone itself.
    expect_refusal(undo(bob, id_of(swapped)), 409, "no_effect")
    expect_accepted(undo(ann, id_of(put_back)), 4)
    expect layout_at(4) == layout_at(2)

    // It takes a reorder back, and keeps what came later.
    reordered = submit(ann, 4, [reorder("base sym num")])
    expect_accepted(reordered, 5)
    expect_accepted(submit(bob, 5, [set_key("base.3", "d")]), 6)
    order_back = undo(ann, id_of(reordered))
    expect_accepted(order_back, 7)
    expect changes_of(order_back) == [reorder("base num sym")]
    expect layout_at(7) == layout_of("ab1", ["base hold:num b a d", "num _ _ 1 _", "sym _ _ _ _"])

    // A held edit can be undone once it's accepted, and its repairs go with it.
    blocked = submit(ann, 7, [set_key("num.2", "#")])
    expect blocked.text_at("status") == "held"
    expect blocked.json_at("hold.flaws.unreachable") == `["1"]`
    expect_refusal(undo(bob, id_of(blocked)), 409, "not_accepted")
    repaired = accept(olga, id_of(blocked), against: 7, repairs: [set_key("num.3", "1")])
    expect repaired.int_at("version") == 8
    kill()
    start([])
    expect_accepted(undo(bob, id_of(blocked)), 9)
    expect layout_at(9) == layout_at(7)
    expect read_edit(id_of(put_back)).text_at("undoes") == id_of(swapped)

    // It's held if it would lose a character.
    doubled = submit(ann, 9, [set_key("num.1", "1")])
    expect_accepted(doubled, 10)
    expect_accepted(submit(bob, 10, [set_key("num.2", "2")]), 11)
    held = undo(ann, id_of(doubled))
    expect held.status() == 201 and held.text_at("status") == "held" and current_version() == 11
    expect held.json_at("hold.flaws.unreachable") == `["1"]`
    expect held.json_at("hold.conflicts") == "[]"

    // A refused undo saves nothing.
    listed = anonymous().get("/edits").body
    expect undo(ann, "nothing").status() == 404
    expect undo(anonymous(), id_of(swapped)).status() == 401
    expect undo(ann, id_of(swapped), " ").status() == 400
    without_sym = layout_of("ab1", ["base hold:num b a d", "num _ 1 2 _"])
    expect put_layout(olga, 11, without_sym).int_at("version") == 12
    expect_refusal(undo(ann, id_of(swapped)), 409, "reshaped")
    expect anonymous().get("/edits").body == listed
  })
}

test "an undo is held if it would overwrite a later change, even one that was taken back" {
  later: List<Text> = each(["y"], ["y", "x"])
  with_layout(olga => {
    ann = sign_up("ann")
    named = id_of(submit(ann, 1, [set_key("base.2", "x"), reorder("base nav num")]))
    for meaning in later {
      _ = submit(olga, current_version(), [set_key("base.2", meaning)])
    }

    (against, held) = (current_version(), undo(ann, named))
    expect held.text_at("status") == "held" and current_version() == against
    expect held.int_at("based_on") == 2 and held.int_at("hold.conflicts.size") == 1
    expect held.text_at("hold.conflicts.0.proposed") == "c"

    expect accept(olga, id_of(held), against, keep: "current").text_at("undoes") == named
    expect current_layout()
      == changes.apply(first_layout(), [set_key("base.2", later[later.size - 1])])
  })
}

test "an undo leaves alone what the named edit asked for, but found already done" {
  with_layout(olga => {
    ann = sign_up("ann")
    shared_changes: List<Change> = [set_key("base.2", "x"), reorder("base nav num")]
    _ = submit(olga, 1, shared_changes)
    reply = undo(ann, id_of(submit(ann, 1, shared_changes + [set_key("nav.0", "y")])))
    expect changes_of(reply) == [set_key("nav.0", "<")] and current_layout() == layout_at(2)
  })
}

test "a rejected or withdrawn edit can't be undone" {
  is_rejected = each(true, false)
  with_layout(olga => {
    id = submit_trap(olga)
    closed = if is_rejected { reject(olga, id) } else { withdraw(olga, id) }
    expect closed.status() == 200
    expect_refusal(undo(olga, id), 409, "not_accepted")
    expect anonymous().get("/edits").int_at("edits.size") == 1
  })
}

test "an undo's body has only a title, under the rules for any new edit's" {
  with_layout(olga => {
    named = id_of(submit(olga, 1, [set_key("base.2", "x")]))
    for title in ["", "\u{200b}", "x".repeat(201)] {
      refusal = undo(olga, named, title)
      expect refusal.status() == 400 and refusal.text_at("field") == "title"
    }

    for body in [`{}`, `{"title":"x","based_on":2}`] {
      expect olga.post("/edits/{named}/undo", body).status() == 400
    }

    expect undo(olga, named, "x".pad_start(200)).text_at("title") == "x".pad_start(200)
  })
}

test "an edit that changed every key of the largest layout, and its order, can be undone" {
  with_layout(olga => {
    names = List.filled_by(16, layer => "l{layer}")
    rows = names.map(name => name + " a b".repeat(64))
    largest = layout_of("", rows.map(row => row[..]))
    _ = put_layout(olga, 1, largest)
    swaps = names.flat_map(name => {
      List.filled_by(64, i => swap_keys("{name}.{2 * i}", "{name}.{2 * i + 1}"))
    })

    named = id_of(submit(olga, 2, swaps + [reorder("l0 " + names[1..].reversed().join(" "))]))
    list = changes_of(undo(olga, named))
    expect list.size == 2_049 and current_layout() == largest

    // A held one can be previewed and accepted, even after a restart.
    expect_accepted(submit(olga, 4, [set_key("l0.0", "x")]), 5)
    held = undo(olga, named)
    kill()
    start([])
    shown = preview(olga, 3, list)
    expect shown.json_at("conflicts") == held.json_at("hold.conflicts")
    expect accept(olga, id_of(held), against: 5, keep: "proposed").status() == 200
    expect current_layout() == largest

    // Nothing else may be that long.
    expect submit(olga, 3, list).text_at("field") == "changes"
    for other in [list[..2_048] + [list[0]], list[1..] + [list[2_048]], list + [list[2_048]]] {
      expect preview(olga, 3, other).text_at("field") == "changes"
    }
  })
}

test "of two undos that arrive with another edit, one counts, and that edit is kept" {
  with_layout(olga => {
    (members, change) = ([sign_up("ann"), sign_up("bob")], set_key("nav.0", "y"))
    named = id_of(submit(olga, 1, [set_key("base.2", "x")]))
    statuses = simulate(only: [], () => {
      tasks.map_index(3, i => match i {
        2 => submit(olga, 2, [change]).status()
        else => undo(members[i], named).status()
      })
    })

    expect statuses is [201, 409, 201] | [409, 201, 201]
    expect current_layout() == changes.apply(first_layout(), [change]) and current_version() == 4
  })
}

test "whatever fails, an acknowledged undo is kept and a retry doesn't save it twice" {
  with_layout(olga => {
    named = id_of(submit(olga, 1, [set_key("base.2", "x")]))
    retrying = olga.with_header("idempotency-key", "undo")
    first = simulate(() => undo(retrying, named))

    again = undo(retrying, named)
    expect_accepted(again, 3)
    if first.end is :status(201) { expect again.body == first.body }
    expect current_layout() == first_layout()
    expect anonymous().get("/edits").int_at("edits.size") == 2
  })
}
