// Who is a maintainer: appointing, dismissing and listing them, and handing the server over.
import random
import tasks
import unicode
import server/scenarios { TestClient, anonymous, kill, start, wait }
import ../main { with_server, with_two_owners }
import ../samples { layout_of }
import ./helpers {
  accept, current_version, expect_refusal, first_layout, log_in, put_layout, read_edit, reject,
  send_login, sign_up, submit_trap, with_layout, withdraw,
}

with scenarios

// Returns the maintainers' names as they're listed, with a * after an owner's.
fn listed_for(client: TestClient) -> Text {
  reply = client.get("/maintainers")
  names = List.filled_by(reply.int_at("maintainers.size"), i => {
    mark = if reply.json_at("maintainers.{i}.owner") == "true" { "*" } else { "" }
    reply.text_at("maintainers.{i}.name") + mark
  })

  names.join(" ")
}

test "only the owner can appoint a maintainer, or dismiss one" {
  with_layout(olga => {
    (ann, bob) = (sign_up("ann"), sign_up("bob"))
    (first, second) = (submit_trap(ann), submit_trap(ann))
    expect ann.put("/maintainers/ann", "").status() == 403
    expect olga.put("/maintainers/nobody", "").status() == 404
    expect olga.put("/maintainers/ann", "").status() == 204
    expect ann.put("/maintainers/bob", "").status() == 403
    expect olga.put("/maintainers/bob", "").status() == 204
    expect reject(bob, first).status() == 200

    for name in ["bob", "olga"] { expect ann.delete("/maintainers/{name}").status() == 403 }
    expect ann.put("/maintainers/olga", "").status() == 403
    expect olga.delete("/maintainers/bob").status() == 204
    expect reject(bob, second).status() == 403
  })
}

test "a maintainer can't appoint, so one who is dismissed stays dismissed" {
  with_layout(olga => {
    (ann, bob) = (sign_up("ann"), sign_up("bob"))
    expect olga.put("/maintainers/ann", "").status() == 204
    expect ann.put("/maintainers/bob", "").status() == 403
    expect listed_for(ann) == "ann olga*"

    expect olga.put("/maintainers/bob", "").status() == 204
    expect olga.delete("/maintainers/ann").status() == 204
    for name in ["ann", "bob", "olga", "nobody"] {
      expect_refusal(bob.put("/maintainers/{name}", ""), 403, "outranked")
    }

    expect put_layout(ann, 1, layout_of("x", ["base x"])).status() == 403
    expect listed_for(olga) == "bob olga*"
  })
}

test "only a maintainer can list the maintainers" {
  with_layout(olga => {
    (ann, bob) = (sign_up("ann"), sign_up("bob"))
    expect olga.put("/maintainers/ann", "").status() == 204
    expect ann.get("/maintainers").body
      == `{"maintainers":[{"name":"ann","owner":false},{"name":"olga","owner":true}]}`
    expect bob.get("/maintainers").status() == 403
    expect anonymous().get("/maintainers").status() == 401

    expect olga.delete("/maintainers/ann").status() == 204
    expect ann.get("/maintainers").status() == 403 and listed_for(olga) == "olga*"
  })
}

test "maintainers are listed in code point order, and names that look alike differ" {
  with_layout(olga => {
    // The third begins with a Cyrillic letter, and UTF-16 would put the first before the second.
    for name in ["\u{20000}", "\u{ff5a}", "\u{43e}lga", "émile", "ann", "Zed"] {
      _ = sign_up(name)
      expect olga.put("/maintainers/{name.percent_encode()}", "").status() == 204
    }

    expect listed_for(olga) == "Zed ann olga* émile \u{43e}lga \u{ff5a} \u{20000}"
  })
}

test "a maintainer is listed however many members joined before them" {
  set_time_limit(120s)
  with_layout(olga => {
    for i in 0..1_001 {
      if i == 500 { wait(1h) }  // An address may sign up 600 an hour.
      _ = sign_up("member{i}")
    }

    for i in 998..1_001 { _ = olga.put("/maintainers/member{i}", "") }
    expect listed_for(olga) == "member1000 member998 member999 olga*"
  })
}

fn maintainer_path(name: Str) -> Text { "/maintainers/{name.percent_encode()}" }

test "a member whose name is like an email address can be appointed and dismissed" {
  with_layout(olga => {
    names = ["cy@example.com", "cy@", "cy @ home"]
    clients = names.map(name => sign_up(name))
    kill()
    start([])
    for name in names { expect olga.put(maintainer_path(name), "").status() == 204 }
    expect listed_for(clients[0]) == "cy @ home cy@ cy@example.com olga*"

    expect olga.delete("/maintainers/CY@example.com").status() == 204
    expect listed_for(olga) == "cy @ home cy@ olga*"
    expect clients[0].get("/maintainers").status() == 403
    expect olga.put("/maintainers/nobody@example.com", "").status() == 404
  })
}

test "whoever can join can be appointed and dismissed, in any case" (seed: u64) {
  set_time_limit(120s)
  pieces = [
    "cy", "É", "я", "@", "@", "example.com", ".", " ", "/", "\\", "%", "%40", "+", "?", "#", ":",
  ]
  with_server(() => {
    var rng = random.new(seed)
    olga = log_in("olga")
    for _ in 0..20 {
      name = List.filled_by(1 + rng.below(4), _ => pieces[rng.below(pieces.size)]).join("")
      if send_login("/join", name).status() != 200 { continue }

      expect olga.put(maintainer_path(unicode.upper(name)), "").status() == 204
      expect listed_for(olga) == [name, "olga*"].sorted().join(" ")
      expect olga.delete(maintainer_path(unicode.lower(name))).status() == 204
      expect listed_for(olga) == "olga*"
    }
  })
}

test "a maintainer who is dismissed meanwhile publishes a layout or gets 403" {
  with_layout(olga => {
    ann = sign_up("ann")
    _ = olga.put("/maintainers/ann", "")
    statuses = simulate(only: [], () => {
      tasks.map_index(2, i => match i {
        0 => put_layout(ann, 1, layout_of("x", ["base x"])).status()
        else => olga.delete("/maintainers/ann").status()
      })
    })

    expect statuses == [if current_version() == 2 { 200 } else { 403 }, 204]
  })
}

// Starts the server again with this OWNER_NAME, or with none if it's empty.
fn restart_as(name: Str) {
  start(["OWNER_NAME={name}", "OWNER_PASSWORD={name} password"])
}

test "a start with a new name hands the server over, and no other start does" {
  with_layout(olga => {
    (_, bob, cy) = (sign_up("ann"), sign_up("bob"), sign_up("cy"))
    _ = olga.put("/maintainers/bob", "")
    id = submit_trap(cy)
    for name in ["cy", "CY", "bob", ""] {
      restart_as(name)
      expect listed_for(bob) == "bob olga*"
    }

    start(["OWNER_NAME=pia", "OWNER_PASSWORD=short"])
    expect listed_for(bob) == "bob olga*"

    stored = (read_edit(id).body, anonymous().get("/versions/1").body)
    restart_as("pia")
    pia = log_in("pia")
    expect listed_for(pia) == "bob pia*"
    expect reject(olga, id).status() == 403
    expect put_layout(olga, 1, layout_of("x", ["base x"])).status() == 403
    expect olga.put("/maintainers/ann", "").status() == 403
    expect (read_edit(id).body, anonymous().get("/versions/1").body) == stored

    restart_as("olga")
    expect listed_for(pia) == "bob pia*"
    expect pia.put("/maintainers/olga", "").status() == 204
    expect reject(olga, id).status() == 200
    expect olga.delete("/maintainers/bob").status() == 403
    expect listed_for(olga) == "bob olga pia*"
  })
}

test "whatever fails during a handover, there's one owner" {
  with_layout(olga => {
    bob = sign_up("bob")
    _ = olga.put("/maintainers/bob", "")
    simulate(() => restart_as("pia"))
    expect listed_for(bob) is "bob olga*" | "bob pia*"

    restart_as("pia")
    expect listed_for(bob) == "bob pia*"
  })
}

type Rank = member | maintainer | owner

// Everyone tries each right with the first token that they had. Only the rejection can save.
fn expect_rights(ranks: Map<Text, Rank>, clients: Map<Text, TestClient>) {
  listed = ranks.keys().sorted().filter_map(name => match ranks[name] {
    :member => none
    :maintainer => some(name)
    :owner => some("{name}*")
  })

  for name, client in clients {
    (id, decides) = (submit_trap(client), ranks[name] is not :member)
    statuses = [
      put_layout(client, 1, first_layout()).status(),
      accept(client, id, against: 1).status(),
      reject(client, id).status(),
      withdraw(client, id).status(),
      client.get("/maintainers").status(),
    ]

    expect statuses == if decides { [409, 422, 200, 409, 200] } else { [403, 403, 403, 200, 403] }
    if decides { expect listed_for(client) == listed.join(" ") }
    expect client.put("/maintainers/nobody", "").status()
      == if ranks[name] is :owner { 404 } else { 403 }
  }
}

test "after any appointments, dismissals and starts, everyone has just their rights" (seed: u64) {
  set_time_limit(120s)
  with_two_owners(() => {
    var ranks = Map<Text, Rank>.of_pairs([("olga", :owner), ("otto", :owner), ("ann", :member)])
    _ = sign_up("ann")
    var clients = Map.of(ranks.keys(), name => (name, log_in(name)))
    _ = put_layout(clients["olga"], 0, first_layout())

    var rng = random.new(seed)
    for step in 0..12 {
      names = ranks.keys()
      (by, name) = (names[rng.below(names.size)], names[rng.below(names.size)])
      match rng.below(8) {
        0 => {
          restart_as("new{step}")
          for other in names {
            if ranks[other] is :owner { ranks[other] = :member }
          }

          ranks["new{step}"] = :owner
          clients["new{step}"] = log_in("new{step}")
        }
        1 => restart_as(name)
        2 => restart_as("")
        3 | 4 => {
          _ = clients[by].delete("/maintainers/{name}")
          if ranks[by] is :owner and ranks[name] is not :owner { ranks[name] = :member }
        }
        else => {
          _ = clients[by].put("/maintainers/{name}", "")
          if ranks[by] is :owner and ranks[name] is not :owner { ranks[name] = :maintainer }
        }
      }

      expect_rights(ranks, clients)
    }
  })
}
