// Each refusal says what's wrong.
import json
import random
import tasks
import server/scenarios { Reply, anonymous }
import ../main { with_server }
import ../samples { set_key }
import ./helpers {
  expect_refusal, first_layout, read_edit, sign_up, submit_trap, unexplained, with_layout, withdraw,
}

with scenarios

test "a refused withdrawal, appointment or dismissal says who may do it" {
  with_layout(olga => {
    (ann, bob, cy) = (sign_up("ann"), sign_up("bob"), sign_up("cy"))
    for name in ["ann", "bob"] { _ = olga.put("/maintainers/{name}", "") }
    id = submit_trap(cy)
    expect_refusal(withdraw(bob, id), 403, "not_allowed", "only its author may")
    expect read_edit(id).text_at("status") == "held"

    for (method, verb) in [("PUT", "appoint"), ("DELETE", "dismiss")] {
      words = "only the owner may {verb}"
      expect_refusal(ann.call(method, "/maintainers/bob", ""), 403, "outranked", words)
      expect_refusal(cy.call(method, "/maintainers/bob", ""), 403, "forbidden", words)
      of_owner = olga.call(method, "/maintainers/olga", "")
      expect_refusal(of_owner, 403, "outranked", "{verb} an owner")
    }
  })
}

test "a login or a join that can't be read is told what's wrong with it" {
  path = each("/login", "/join")
  with_server(() => {
    stray_comma = `{"name":"olga","password":"olga password",}`
    for body in [stray_comma, "", `{"name":7,}`, `{"name":"\ud800",}`, "null"] {
      expect_refusal(anonymous().post(path, body), 400, "bad_request", "must be JSON")
    }

    form = anonymous().post(path, "name=olga&password=olga+password", :form)
    latin1 = anonymous().call_with_bytes("POST", path, concat([`{"name":"`, [0xe9], `"}`]))
    for reply in [form, latin1] { expect_refusal(reply, 400, "bad_request", "must be JSON") }

    for (body, code, words) in [
      (`{"username":"olga","password":"olga password"}`, "bad_name", "name: is needed"),
      (`{"name":7,"password":"olga password"}`, "bad_name", "name: must be"),
      (`{"name":"olga"}`, "bad_password", "password"),
    ] {
      expect_refusal(anonymous().post(path, body), 400, code, words)
    }

    right = `{"name":"olga","password":"olga password","remember":true}`
    expect anonymous().post("/login", right).text_at("name") == "olga"
    expect anonymous().post("/login", right.replace("olga p", "wrong p")).status() == 401
  })
}

test "whoever is refused, by whichever route, is told more than a code" {
  with_layout(olga => {
    (ann, bob) = (sign_up("ann"), sign_up("bob"))
    id = submit_trap(sign_up("cy"))
    paths = ["/join", "/login", "/layout", "/versions/9", "/edits", "/preview", "/maintainers"]
      + ["olga", "ann", "nobody"].map(name => "/maintainers/{name}")
      + ["undo", "withdraw", "accept", "reject"].map(verb => "/edits/{id}/{verb}")
    bodies = [
      "",
      `{}`,
      `{"against":0}`,
      `{"title":"x"}`,
      `{"name":"ann","password":"a wrong password"}`,
      `{"based_on":9,"changes":[]}`,
      `{"title":"x","based_on":1,"changes":[]}`,
    ]

    var replies = List<Reply>()
    for client in [anonymous(), bob, ann, olga, olga.with_header("idempotency-key", "reused")] {
      _ = olga.put("/maintainers/ann", "")
      for method in ["GET", "POST", "PUT", "DELETE"] {
        for target in paths {
          for body in bodies { replies.push(client.call(method, target, body)) }
        }
      }
    }

    expect unexplained(replies) == []
  })
}

// Replaces up to three bytes of an ASCII body with something that JSON cares about.
fn damaged(edit rng: random.Rng, body: Str) -> Text {
  pieces = ["", ",", `"`, `\`, ":", "[", `{`, `}`, "7", " ", `\u0000`, `\ud800`, `"name":null,`]
  at = rng.below(body.size)
  body[..at] + pieces[rng.below(pieces.size)] + body[min(at + rng.below(4), body.size)..]
}

test "whichever route gets a damaged body says what's wrong with it" (seed: u64) {
  set_time_limit(120s)
  with_layout(olga => {
    id = submit_trap(olga)
    sent = `"based_on":1,"changes":[` + json.encode(set_key("nav.0", "x")) + "]\}"
    requests: List<(Text, Text, Text)> = [
      ("POST", "/login", `{"name":"olga","password":"olga password"}`),
      ("POST", "/join", `{"name":"ann","password":"a long password"}`),
      ("PUT", "/layout", json.object().put("based_on", 0).put("layout", first_layout()).finish()),
      ("POST", "/preview", "\{" + sent),
      ("POST", "/edits", `{"title":"x",` + sent),
      ("POST", "/edits/{id}/undo", `{"title":"x"}`),
      ("POST", "/edits/{id}/accept", `{"against":1,"keep":"current","confirm":true}`),
      ("POST", "/edits/{id}/reject", `{"note":"x"}`),
      ("POST", "/edits/{id}/withdraw", `{"note":"x"}`),
    ]

    var rng = random.new(seed)
    for (method, path, whole) in requests {
      for _ in 0..10 {
        body = damaged(edit rng, whole)
        reply = olga.call(method, path, body)
        expect reply.status() < 500 and unexplained([reply]) == []
        _ = json.parse(body) catch _ {
          expect_refusal(reply, 400, "bad_request")
          continue
        }
      }
    }
  })
}

test "whoever is past a limit is told more than a code, and when to try again" {
  set_time_limit(120s)
  path = each("/preview", "/login", "/join")
  with_layout(olga => {
    // Wrong passwords are only slowed down if they come one at a time.
    replies = tasks.map_index(700, i => olga.post(path, match path {
      "/preview" => `{"based_on":1,"changes":[]}`
      "/login" => `{"name":"olga","password":"a wrong password"}`
      else => json.object().put("name", "member{i}").put("password", "a long password").finish()
    }))

    expect replies.first_where(it => it.status() == 429) is some(refusal)
      and refusal.text_at("error") == "too_many"
      and (refusal.header("retry-after").to_int() else 0) > 0
    expect unexplained(replies) == []
  })
}
