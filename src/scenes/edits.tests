// Sending an edit, which is merged and then accepted or held, and listing the edits.
import tasks
import server/scenarios { Reply, TestClient, anonymous, kill, start }
import ../changes
import ../samples { layout_of, reorder, set_key, swap_keys }
import ./helpers {
  accept, current_layout, current_version, expect_refusal, first_layout, id_of, put_layout,
  read_edit, sign_up, submit, with_layout,
}

with scenarios

test "edits that merge into a sound layout are accepted at once" {
  with_layout(_ => {
    (ann, bob) = (sign_up("ann"), sign_up("bob"))
    first = submit(ann, 1, [reorder("base nav num")])
    expect first.status() == 201 and first.text_at("status") == "accepted"
    expect submit(bob, 1, [swap_keys("num.0", "num.2")]).int_at("version") == 3

    expect anonymous().get("/layout").text_at("author") == "bob"
    expect current_layout()
      == layout_of("ab12", ["base a b c hold:num toggle:nav", "nav < > _ _ _", "num _ 2 1 _ _"])
  })
}

test "an edit is held if the merge loses a character" {
  with_layout(_ => {
    ann = sign_up("ann")
    expect submit(ann, 1, [swap_keys("base.2", "base.3")]).text_at("status") == "accepted"
    reply = submit(ann, 1, [swap_keys("num.0", "num.2")])
    expect reply.status() == 201 and reply.text_at("status") == "held"
    expect reply.json_at("hold.flaws.unreachable") == `["1"]` and reply.int_at("hold.against") == 2
    expect current_version() == 2
  })
}

test "an edit that makes a trap is held, with the sequence that shows it" {
  with_layout(_ => {
    reply = submit(sign_up("ann"), 1, [set_key("nav.4", "x")])
    expect reply.text_at("status") == "held" and current_version() == 1
    expect reply.json_at("hold.flaws.trap") == `[{"action":"tap","key":4}]`
  })
}

test "an edit that would undo an accepted one is held" {
  with_layout(_ => {
    ann = sign_up("ann")
    _ = submit(ann, 1, [set_key("base.2", "x")])
    reply = submit(ann, 1, [set_key("base.2", "y")])
    expect reply.text_at("status") == "held" and current_version() == 2
    expect reply.json_at("hold.conflicts")
      == `[{"type":"key","at":{"layer":"base","key":2},"current":"x","proposed":"y"}]`
  })
}

test "an edit is held if it would redo a change that was taken back" {
  (change, undo) = each(
    (set_key("base.2", "x"), set_key("base.2", "c")),
    (reorder("base nav num"), reorder("base num nav")),
  )

  with_layout(olga => {
    ann = sign_up("ann")
    _ = submit(ann, 1, [change])
    _ = submit(olga, 2, [undo])
    kill()
    start([])

    reply = submit(ann, 1, [change])
    expect reply.text_at("status") == "held" and reply.int_at("hold.conflicts.size") == 1
    expect current_layout() == first_layout()

    expect_refusal(accept(olga, id_of(reply), against: 3), 409, "conflicts")
    expect_refusal(accept(olga, id_of(reply), against: 3, keep: "current"), 409, "no_effect")

    // Someone who has seen it taken back may make it again.
    expect submit(ann, 3, [change]).text_at("status") == "accepted"
  })
}

test "an edit that can't be merged at all is refused" {
  with_layout(olga => {
    (ann, change) = (sign_up("ann"), set_key("base.2", "x"))
    expect submit(anonymous(), 1, [change]).status() == 401
    expect submit(ann, 2, [change]).text_at("error") == "no_such_version"
    expect submit(ann, 1, [change, set_key("sym.0", "x")]).text_at("field") == "changes[1]"
    expect submit(ann, 1, [set_key("base.2", "c")]).text_at("error") == "no_effect"

    _ = put_layout(olga, 1, layout_of("a", ["base a b c"]))
    expect submit(ann, 1, [change]).text_at("error") == "reshaped"
  })
}

test "a blank title gets 400, and any other is kept as it was sent" {
  with_layout(_ => {
    (cy, drop_a) = (sign_up("cy"), set_key("base.0", "#"))
    for title in ["", " ", "\t\n", "\u{b}\u{a0}\u{3000}", "\u{200b}", "x".repeat(201)] {
      refusal = submit(cy, 1, [drop_a], title)
      expect refusal.status() == 400 and refusal.text_at("field") == "title"
    }

    expect anonymous().get("/edits").int_at("edits.size") == 0

    for title in [" Drop a ", "\n.\u{3000}", "x".pad_start(200)] {
      reply = submit(cy, 1, [drop_a], title)
      expect reply.status() == 201 and reply.json_at("hold.flaws.unreachable") == `["a"]`
      expect read_edit(id_of(reply)).text_at("title") == title
    }
  })
}

test "anyone can list edits, oldest first, by status and in pages" {
  with_layout(_ => {
    ann = sign_up("ann")
    ids = ["base.0", "base.2", "base.1"].map(place => id_of(submit(ann, 1, [set_key(place, "x")])))

    expect anonymous().get("/edits").int_at("edits.size") == 3
    expect read_edit(ids[1]).text_at("status") == "accepted"
    expect read_edit("nothing").status() == 404

    first = anonymous().get("/edits?status=held&limit=1")
    second = anonymous().get("/edits?status=held&limit=1&from={first.text_at("next")}")
    expect first.text_at("edits.0.id") == ids[0] and second.text_at("edits.0.id") == ids[2]
    expect second.json_at("next") == "null"
  })
}

test "edits that arrive together are all merged" {
  with_layout(_ => {
    ann = sign_up("ann")
    numbers = simulate(only: [], () => {
      tasks.map_index(3, i => submit(ann, 1, [set_key("nav.{i}", "{i}")]).int_at("version"))
    })

    expect numbers.sorted() == [2, 3, 4]
    expect current_layout().layers[2] == layout_of("", ["nav 0 1 2 _ _"]).layers[0]
  })
}

test "of two edits that arrive together and are unsound together, one is held" {
  with_layout(_ => {
    ann = sign_up("ann")
    pair = [swap_keys("base.2", "base.3"), swap_keys("num.0", "num.2")]
    statuses = simulate(only: [], () => {
      tasks.map_index(2, i => submit(ann, 1, [pair[i]]).text_at("status"))
    })

    expect statuses.sorted() == ["accepted", "held"] and current_version() == 2
  })
}

test "an edit that arrives with a maintainer's layout is merged into whichever is current" {
  with_layout(olga => {
    (ann, change) = (sign_up("ann"), set_key("base.2", "x"))
    replacement = changes.apply(first_layout(), [set_key("nav.0", "y")])
    statuses = simulate(only: [], () => {
      tasks.map_index(2, i => match i {
        0 => put_layout(olga, 1, replacement).status()
        else => submit(ann, 1, [change]).status()
      })
    })

    expect statuses is [200 | 409, 201]
    expect current_layout()
      == changes.apply(if statuses[0] == 200 { replacement } else { first_layout() }, [change])
  })
}

fn submit_with_key(client: TestClient, i: Int) -> Reply {
  submit(client.with_header("idempotency-key", "key-{i}"), 1, [set_key("nav.{i}", "{i}")])
}

// This runs many times, with a crash, a power loss or a disk fault at each point in turn.
test "whatever fails, an acknowledged edit is kept and a retry doesn't save it twice" {
  with_layout(_ => {
    ann = sign_up("ann")
    replies = simulate(() => tasks.map_index(2, i => submit_with_key(ann, i)))

    saved = anonymous().get("/edits")
    for reply in replies {
      if reply.end is :status(201) { expect saved.contains(id_of(reply)) }
    }

    expect current_version() == 1 + saved.int_at("edits.size")

    for i in 0..2 {
      expect submit_with_key(ann, i).text_at("status") == "accepted"
    }

    expect anonymous().get("/edits").int_at("edits.size") == 2 and current_version() == 3
  })
}
