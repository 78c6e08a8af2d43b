// Requests that wait for each other.
import tasks
import server/scenarios { anonymous, set_disk_fault, wait }
import ../samples { layout_of, set_key }
import ./helpers {
  current_version, expect_refusal, id_of, preview, put_layout, sign_up, submit, unexplained,
  with_layout,
}

with scenarios

test "a member's backlog doesn't hold up another, and what waits too long isn't saved" {
  with_layout(_ => {
    (ann, bob) = (sign_up("ann"), sign_up("bob"))
    set_disk_fault(:slow(2s))
    (backlog, other) = tasks.all(
      () => tasks.map_index(20, _ => submit(ann, 1, [set_key("nav.4", "x")]).status()),
      () => {
        wait(100ms)
        submit(bob, 1, [set_key("base.2", "x")])
      },
    )

    set_disk_fault(:ok)
    saved = anonymous().get("/edits")
    expect saved.text_at("edits.1.id") == id_of(other)
    expect Set.of(backlog) == Set.of([201, 503])
    expect saved.int_at("edits.size") == backlog.count(status => status == 201) + 1
  })
}

test "a member's previews wait for each other for about 25 seconds, and hold up nothing else" {
  with_layout(_ => {
    (ann, bob) = (sign_up("ann"), sign_up("bob"))

    // The first takes 40 seconds, and the last is sent 20 seconds into those.
    started = Clock.monotonic()
    outcomes = tasks.map_index(6, i => {
      wait([0s, 1s, 2s, 2s, 2s, 20s][i])
      reply = match i {
        0 => preview(ann.with_slow_body(40s), 1, [])
        2 => preview(bob, 1, [])
        3 => submit(bob, 1, [set_key("nav.0", "x")])
        4 => submit(ann, 1, [set_key("nav.1", "y")])
        else => preview(ann, 1, [])
      }

      if reply.status() == 503 { expect_refusal(reply, 503, "busy", "other requests") }
      (reply.status(), (Clock.monotonic() - started).seconds())
    })

    expect outcomes == [(200, 40), (503, 26), (200, 2), (201, 2), (201, 2), (200, 40)]
  })
}

test "a maintainer who is dismissed while they wait their turn is told more than a code" {
  with_layout(olga => {
    (ann, bob) = (sign_up("ann"), sign_up("bob"))
    _ = olga.put("/maintainers/ann", "")
    set_disk_fault(:slow(2s))
    replies = tasks.map_index(3, i => {
      wait(100ms * i)
      match i {
        0 => submit(bob, 1, [set_key("nav.4", "x")])
        1 => put_layout(ann, 1, layout_of("x", ["base x"]))
        else => olga.delete("/maintainers/ann")
      }
    })

    expect replies.map(it => it.status()) == [201, 403, 204] and current_version() == 1
    expect replies[1].text_at("error") == "right_ended" and unexplained(replies) == []
  })
}
