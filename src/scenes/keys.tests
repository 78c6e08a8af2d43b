// Dual-role and one-shot keys, and symbols for keys such as Backspace.
import json
import server/scenarios { TestClient, anonymous, kill, start }
import ../analysis { Sequence }
import ../changes { Change }
import ../main { with_server }
import ../samples { layout_of, reorder, set_key, steps_of, swap_keys }
import ../verdict { Flaws }
import ./helpers {
  accept, current_layout, current_version, expect_refusal, id_of, log_in, put_layout, sign_up,
  submit,
}

with scenarios

// Expects that the current version shows these steps for a character.
fn expect_steps(character: Char, steps: Str) {
  sequences = json.decode<List<Sequence>>(anonymous().get("/layout").json_at("sequences"))
  expect sequences.first_where(it => it.character == character)?.steps == steps_of(steps)
}

// Runs a scene whose version 1 has a dual-role thumb key, and passes it the owner and a member.
fn with_thumb_key(scene: fn(TestClient, TestClient)) {
  with_server(() => {
    olga = log_in("olga")
    layout = layout_of("a 1", ["base dual:num:␣ a b", "num _ _ 1"])
    expect put_layout(olga, 0, layout).status() == 200
    scene(olga, sign_up("ann"))
  })
}

test "a dual-role key types a space and reaches a layer, and edits can't lose either" {
  with_thumb_key((_, ann) => {
    expect anonymous().get("/layout").json_at("layout.layers.0.keys") == `["dual:num: ","a","b"]`
    expect_steps(' ', "0")
    expect_steps('1', "+0 2")

    covered = submit(ann, 1, [swap_keys("num.0", "num.2")])
    expect covered.text_at("status") == "held"
    expect covered.json_at("hold.flaws.unreachable") == `["1"]`

    only_held = submit(ann, 1, [set_key("base.0", "hold:num")])
    expect only_held.text_at("status") == "held"
    expect only_held.json_at("hold.flaws.unreachable") == `[" "]`
  })
}

test "a conflict between a one-shot and a dual-role key is settled after a restart" {
  with_thumb_key((olga, ann) => {
    list = [swap_keys("num.0", "num.2"), set_key("base.0", "once:num"), set_key("base.2", "␣")]
    expect submit(ann, 1, list).int_at("version") == 2
    expect_steps('1', "0 0")

    held = submit(ann, 1, [set_key("base.0", "dual:num::")])
    expect held.text_at("status") == "held" and held.json_at("hold.flaws.unreachable") == `["1"]`
    expect held.json_at("hold.conflicts")
      == `[{"type":"key","at":{"layer":"base","key":0},`
        + `"current":"once:num","proposed":"dual:num::"}]`

    kill()
    start([])
    repairs: List<Change> = [set_key("num.2", "1")]
    accepted = accept(olga, id_of(held), against: 2, keep: "proposed", repairs: repairs)
    expect accepted.int_at("version") == 3
    expect current_layout() == layout_of("a 1", ["base dual:num:: a ␣", "num 1 _ 1"])
    expect_steps('1', "+0 2")
  })
}

test "a dual-role or one-shot key that's malformed, or has a bad target, gets 400" {
  with_thumb_key((_, ann) => {
    // No Change can have these meanings, so the body is written by hand.
    opening = `{"title":"x","based_on":1,"changes":[{"type":"set","at":{"layer":"num","key":1},`
    for meaning in ["dual:num", "dual:num:", "dual:num:ab", "once:"] {
      refusal = ann.post("/edits", opening + `"meaning":` + json.quote(meaning) + `}]}`)
      expect_refusal(refusal, 400, "bad_request", "toggle:LAYER, dual:LAYER:C or once:LAYER")
    }

    for meaning in ["once:base", "dual:nav:a"] {
      expect_refusal(submit(ann, 1, [set_key("num.1", meaning)]), 400, "bad_change")
    }

    expect current_version() == 1 and anonymous().get("/edits").int_at("edits.size") == 0
  })
}

test "one-shot keys keep their targets through a reorder" {
  with_server(() => {
    layout = layout_of("x", ["base once:p", "q x", "p once:q"])
    expect put_layout(log_in("olga"), 0, layout).status() == 200
    expect_steps('x', "0 0 0")

    expect submit(sign_up("ann"), 1, [reorder("base p q")]).int_at("version") == 2
    expect_steps('x', "0 0 0")
  })
}

test "a sequence may release a key after a one-shot, or hold the key that it shows" {
  with_server(() => {
    olga = log_in("olga")
    released = layout_of("x", ["base hold:p #", "q # x", "p _ once:q"])
    expect put_layout(olga, 0, released).status() == 200
    expect_steps('x', "+0 1 -0 1")

    held = layout_of("x", ["base once:p #", "q # x", "p hold:q #"])
    expect put_layout(olga, 1, held).status() == 200
    expect_steps('x', "0 +0 1")
  })
}

test "a trap behind a one-shot key is refused, with the sequence that shows it" {
  (layout, trap) = each(
    (layout_of("", ["base once:p a", "g b c", "p _ toggle:g"]), "0 1"),
    (layout_of("", ["base once:p", "g a", "p toggle:g"]), "0"),
  )

  with_server(() => {
    reply = put_layout(log_in("olga"), 0, layout)
    expect reply.status() == 422
    expect json.decode<Flaws>(reply.json_at("flaws")) == Flaws { trap: steps_of(trap) }
  })
}

test "a symbol for a key such as Backspace is required like any character" {
  with_server(() => {
    _ = put_layout(log_in("olga"), 0, layout_of("⌫", ["base a dual:num:⌫", "num 1 _"]))
    expect_steps('⌫', "1")

    reply = submit(sign_up("ann"), 1, [set_key("base.1", "once:num")])
    expect reply.json_at("hold.flaws.unreachable") == `["⌫"]`
  })
}
