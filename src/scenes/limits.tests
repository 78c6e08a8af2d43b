// The limits on combinations, and on a member's held edits, reviews and room.
import bytes
import json
import server/scenarios { Reply, anonymous, kill, start, wait }
import ../analysis { Sequence }
import ../changes { Change }
import ../layout { Layout }
import ../main { with_server }
import ../samples { layout_of, reorder, set_key, swap_keys }
import ./helpers {
  accept, current_layout, current_version, id_of, log_in, preview, put_layout, reject, sign_up,
  submit, submit_trap, undo, with_layout, withdraw,
}

with scenarios

// The base layer has a toggle for each of the others, and one-shot keys for the first of them.
fn toggles_and_one_shots(toggles: Int, one_shots: Int) -> Layout {
  keys = List.filled_by(toggles, i => "toggle:l{i}").join(" ") + " once:l0".repeat(one_shots)
  upper = List.filled_by(toggles, i => "l{i}" + " _".repeat(toggles + one_shots))
  layout_of("", (["base " + keys] + upper).map(row => row[..]))
}

test "what's armed counts toward the limit on combinations" {
  set_time_limit(120s)
  with_server(() => {
    olga = log_in("olga")
    expect put_layout(olga, 0, toggles_and_one_shots(14, 1)).status() == 200  // It has 49,152.

    refusal = put_layout(olga, 1, toggles_and_one_shots(13, 2))  // It has 57,344.
    expect refusal.status() == 422 and refusal.json_at("flaws.too_complex") == "true"
  })
}

test "a preview and an acceptance have time to explore that many combinations" {
  set_time_limit(120s)
  with_server(() => {
    (olga, layout) = (log_in("olga"), toggles_and_one_shots(14, 1))
    repairs = List.filled_by(14, i => set_key("base.{i}", "toggle:l{i}"))
    blocks = List.filled_by(14, i => set_key("base.{i}", "#"))
    _ = put_layout(olga, 0, changes.apply(layout, blocks))

    expect preview(olga, 1, repairs).json_at("flaws") == "null"

    held = submit(olga, 1, [set_key("base.0", "toggle:l0"), set_key("l0.0", "#")])
    accepted = accept(olga, id_of(held), against: 1, repairs: repairs + [set_key("l0.0", "_")])
    expect accepted.status() == 200 and current_layout() == layout
  })
}

test "a member can have 20 held edits, and still send one that's accepted" {
  with_layout(_ => {
    ann = sign_up("ann")
    ids = List.filled_by(20, _ => submit_trap(ann))
    refusal = submit(ann, 1, [set_key("nav.4", "x")])
    expect refusal.status() == 409 and refusal.contains("20 held edits")
    expect submit(ann, 1, [set_key("base.2", "x")]).text_at("status") == "accepted"
    _ = submit_trap(sign_up("bob"))

    _ = withdraw(ann, ids[0])
    _ = submit_trap(ann)
  })
}

test "a member can ask for 300 reviews an hour" {
  with_layout(_ => {
    ann = sign_up("ann")
    for _ in 0..300 { expect preview(ann, 1, []).status() == 200 }
    expect preview(ann, 1, []).status() == 429
    expect submit(ann, 1, [set_key("base.2", "x")]).status() == 429
    expect preview(sign_up("bob"), 1, []).status() == 200

    wait(2h)
    expect submit(ann, 1, [set_key("base.2", "x")]).status() == 201
  })
}

test "undos count toward a member's held edits and reviews" {
  with_layout(olga => {
    (ann, named) = (sign_up("ann"), id_of(submit(olga, 1, [set_key("base.2", "x")])))
    later = id_of(submit(olga, 2, [set_key("base.2", "y")]))
    for _ in 0..20 { expect undo(ann, named).text_at("status") == "held" }
    expect undo(ann, named).contains("20 held edits")

    for _ in 21..300 { expect preview(ann, 1, []).status() == 200 }

    expect undo(ann, later).status() == 429
    expect anonymous().get("/edits?status=held").int_at("edits.size") == 20
  })
}

// Each of its 8 upper layers has a key that holds it, and 120 required characters.
fn large_layout() -> Layout {
  characters = List.filled_by(960, i => "{Char.of(u32(0x4e00 + i)) else panic("a character")}")
  base = "base " + List.filled_by(8, layer => "hold:l{layer}").join(" ") + " #".repeat(120)
  upper = List.filled_by(8, layer => {
    "l{layer} " + "# ".repeat(8) + characters[layer * 120..][..120].join(" ")
  })

  layout_of(characters.join(""), ([base] + upper).map(row => row[..]))
}

// Returns the memory that an edit's changes take, and the current version if the edit made it.
fn kept_for(reply: Reply) -> Int {
  sent = json.decode<List<Change>>(reply.json_at("changes"))
  if reply.text_at("status") != "accepted" { return bytes.memory_size(sent) else panic("a size") }
  sequences = json.decode<List<Sequence>>(anonymous().get("/layout").json_at("sequences"))
  layout = current_layout()
  last_changed = layout.layers.map(layer => layer.keys.map(_ => 0))
  bytes.memory_size((sent, layout, sequences, last_changed)) else panic("a size")
}

type Bulk = accepted_changes | withdrawn_changes | versions

test "whatever makes them large, a member's edits take up to 20 MB a day" {
  set_time_limit(5m)
  bulk = each(Bulk.all)
  with_layout(olga => {
    ann = sign_up("ann")
    if bulk is :versions { _ = put_layout(olga, 1, large_layout()) }
    padding = List.filled(if bulk is :versions { 0 } else { 2_047 }, reorder("base num nav"))
    place = match bulk {
      :accepted_changes => "base.2"
      :withdrawn_changes => "nav.4"
      :versions => "base.9"
    }

    var kept = 0, version = current_version()
    for i in 0..290 {
      reply = submit(ann, version, padding + [set_key(place, "{i % 2}")])
      if reply.status() != 201 {
        expect reply.status() == 409 and reply.contains("20 MB")
        break
      }

      kept += kept_for(reply)
      expect kept <= 20_000_000
      if bulk is :withdrawn_changes {
        expect withdraw(ann, id_of(reply)).status() == 200
      } else {
        version += 1
      }
    }

    expect kept > 19_000_000

    // A restart doesn't give the member more. Others have their own room, and so does the next day.
    kill()
    start([])
    another = padding + [set_key(place, "x")]
    expect submit(ann, version, another).status() == 409
    expect submit(sign_up("bob"), version, padding + [set_key(place, "y")]).status() == 201
    wait(24h)
    expect submit(ann, version, another).status() == 201
  })
}

test "a hold can be ended when its author has no room left" {
  set_time_limit(120s)
  with_layout(olga => {
    (ann, padding) = (sign_up("ann"), List.filled(2_047, reorder("base num nav")))
    (first, second, third) = (submit_trap(ann), submit_trap(ann), submit_trap(ann))
    while submit(ann, current_version(), padding + [swap_keys("base.0", "base.1")]).status()
      == 201 {}

    repairs = padding + [set_key("nav.2", "toggle:nav")]
    expect accept(olga, first, against: current_version(), repairs: repairs).status() == 200
    expect submit(ann, 1, [set_key("base.2", "x")]).contains("20 MB")
    expect undo(ann, first).contains("20 MB")
    expect reject(olga, second).status() == 200
    expect withdraw(ann, third).status() == 200
  })
}

// Returns changes that give each key on the large layout's upper layers this meaning.
fn set_upper_keys(meaning: Str) -> List<Change> {
  List.filled_by(8 * 128, cell => set_key("l{cell / 128}.{cell % 128}", meaning))
}

test "a member has room to rewrite a large layout 20 times, and be held 20 times" {
  set_time_limit(120s)
  with_layout(olga => {
    ann = sign_up("ann")
    _ = put_layout(olga, 1, Layout { ..large_layout(), required: "" })
    for i in 0..20 {
      expect submit(ann, 2 + i, set_upper_keys("{i % 2}")).text_at("status") == "accepted"
      expect submit(ann, 2, set_upper_keys("x")).int_at("hold.conflicts.size") == 1_024
    }
  })
}
