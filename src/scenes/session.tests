// One long session on one server, which tries the finer points of several rules in a row.
import server/scenarios { TestClient, anonymous, kill, start }
import ../main { with_server }
import ../samples { layout_of, set_key, swap_keys }
import ./helpers {
  accept, current_layout, expect_accepted, expect_refusal, id_of, log_in, preview, put_layout,
  send_login, sign_up, submit, undo, withdraw,
}

with scenarios

test "a session of conflicts, undos, withdrawals, logins and limits gets the right answers" {
  with_server(() => {
    (olga, ann, bob) = (log_in("olga"), sign_up("ann"), sign_up("bob"))
    _ = put_layout(olga, 0, layout_of("ab1", ["base hold:num a b c", "num _ p 1 q"]))

    keep_half_a_swap(olga, ann, bob)
    accept_after_a_change_back(olga, ann, bob)
    undo_a_shared_change(ann, bob)
    id = lose_a_newly_required_character(olga, bob)
    withdraw_with_the_longest_note(bob, id)
    end_one_of_two_logins(ann)
    use_up_reviews_on_refusals(bob)
  })
}

fn keep_half_a_swap(olga: TestClient, ann: TestClient, bob: TestClient) {
  expect_accepted(submit(ann, 1, [set_key("num.1", "r")]), 2)
  held = submit(bob, 1, [swap_keys("num.1", "num.3")])
  expect held.text_at("status") == "held" and held.int_at("hold.conflicts.size") == 1
  expect accept(olga, id_of(held), against: 2, keep: "current").int_at("version") == 3
  expect current_layout() == layout_of("ab1", ["base hold:num a b c", "num _ r 1 p"])
}

// The conflict is again as its hold lists it, so it isn't new.
fn accept_after_a_change_back(olga: TestClient, ann: TestClient, bob: TestClient) {
  expect_accepted(submit(ann, 3, [set_key("base.3", "x")]), 4)
  held = submit(bob, 3, [set_key("base.3", "y")])
  expect held.text_at("status") == "held"
  expect_accepted(submit(ann, 4, [set_key("base.3", "z")]), 5)
  expect_accepted(submit(ann, 5, [set_key("base.3", "x")]), 6)
  expect accept(olga, id_of(held), against: 6, keep: "proposed").int_at("version") == 7
  expect current_layout() == layout_of("ab1", ["base hold:num a b y", "num _ r 1 p"])
}

// bob asks for ann's change too, but his version doesn't change that key.
fn undo_a_shared_change(ann: TestClient, bob: TestClient) {
  named = submit(ann, 7, [set_key("base.3", "d")])
  expect_accepted(named, 8)
  expect_accepted(submit(bob, 7, [set_key("base.3", "d"), set_key("num.3", "e")]), 9)
  expect_accepted(undo(ann, id_of(named)), 10)
  expect current_layout() == layout_of("ab1", ["base hold:num a b y", "num _ r 1 e"])
}

// Returns the id of the edit that's held for it.
fn lose_a_newly_required_character(olga: TestClient, bob: TestClient) -> Text {
  with_r = layout_of("ab1r", ["base hold:num a b y", "num _ r 1 e"])
  expect put_layout(olga, 10, with_r).int_at("version") == 11
  held = submit(bob, 10, [set_key("num.1", "s")])
  expect held.text_at("status") == "held" and held.int_at("hold.against") == 11
  expect held.json_at("hold.conflicts") == "[]"
    and held.json_at("hold.flaws.unreachable") == `["r"]`
  id_of(held)
}

fn withdraw_with_the_longest_note(bob: TestClient, id: Str) {
  refusal = withdraw(bob, id, "é".repeat(2_001))
  expect refusal.status() == 400 and refusal.text_at("field") == "note"
  reply = withdraw(bob, id, "é".repeat(2_000))
  expect reply.status() == 200 and reply.text_at("decision.by") == "bob"
  expect reply.text_at("decision.note") == "é".repeat(2_000)

  withdrawn = anonymous().get("/edits?status=withdrawn")
  expect withdrawn.int_at("edits.size") == 1 and withdrawn.text_at("edits.0.id") == id
  expect anonymous().get("/edits?limit=200").int_at("edits.size") == 10
  for query in ["limit=0", "limit=201", "status=open"] {
    expect anonymous().get("/edits?{query}").status() == 400
  }
}

fn end_one_of_two_logins(ann: TestClient) {
  expect_refusal(send_login("/join", "ANN"), 409, "taken")
  second = log_in("ann")
  expect ann.post("/logout", "").status() == 204
  kill()
  start([])
  expect preview(ann, 11, []).status() == 401
  expect preview(second, 11, []).status() == 200
}

fn use_up_reviews_on_refusals(bob: TestClient) {
  cy = sign_up("cy")
  for _ in 0..150 { expect cy.post("/preview", `{,}`).status() == 400 }
  for _ in 0..150 { expect undo(cy, "nothing").status() == 404 }
  expect_refusal(preview(cy, 11, []), 429, "too_many")
  expect preview(bob, 11, []).status() == 200
}
