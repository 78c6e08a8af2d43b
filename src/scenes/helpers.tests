// What the scenes share: a first layout, the requests that members send, and checks of the replies.
import json { Json }
import server/scenarios { Reply, TestClient, anonymous, as_user }
import ../changes { Change }
import ../layout { Layout }
import ../main { with_server }
import ../samples { layout_of, set_key }

pub fn first_layout() -> Layout {
  layout_of("ab12", ["base a b c hold:num toggle:nav", "num 1 2 _ _ _", "nav < > _ _ _"])
}

// Runs a scene in which the first layout is version 1, and passes it the owner.
pub fn with_layout(scene: fn(TestClient)) {
  with_server(() => {
    olga = log_in("olga")
    expect put_layout(olga, 0, first_layout()).status() == 200
    scene(olga)
  })
}

pub fn send_login(path: Str, name: Str) -> Reply {
  anonymous()
    .post(path, json.object().put("name", name).put("password", "{name} password").finish())
}

pub fn sign_up(name: Str) -> TestClient { as_user(name).with_login(send_login("/join", name)) }

pub fn log_in(name: Str) -> TestClient { as_user(name).with_login(send_login("/login", name)) }

pub fn put_layout(client: TestClient, based_on: Int, layout: Layout) -> Reply {
  client.put("/layout", json.object().put("based_on", based_on).put("layout", layout).finish())
}

pub fn current_version() -> Int { anonymous().get("/layout").int_at("version") }

pub fn current_layout() -> Layout {
  json.decode<Layout>(anonymous().get("/layout").json_at("layout"))
}

pub fn submit(
  client: TestClient,
  based_on: Int,
  list: List<Change>,
  title: Str = "An edit",
) -> Reply {
  body = json.object().put("title", title).put("based_on", based_on).put("changes", list)
  client.post("/edits", body.finish())
}

// The helpers below name an edit by its id.
pub fn id_of(reply: Reply) -> Text { reply.text_at("id") }

// Sends an edit that makes a trap, and returns its id.
pub fn submit_trap(client: TestClient, based_on: Int = 1) -> Text {
  reply = submit(client, based_on, [set_key("nav.4", "x")])
  expect reply.text_at("status") == "held"
  id_of(reply)
}

pub fn read_edit(id: Str) -> Reply { anonymous().get("/edits/{id}") }

// A field that's none isn't sent, so the server's default is used.
data Acceptance is Json { against: Int, keep: Text?, confirm: Bool?, repairs: List<Change>? }
data Remark is Json { note: Text? }
data Trial is Json { based_on: Int, changes: List<Change>, keep: Text?, repairs: List<Change>? }

pub fn accept(
  client: TestClient,
  id: Str,
  against: Int,
  keep: Text? = none,
  confirm: Bool? = none,
  repairs: List<Change>? = none,
) -> Reply {
  client.post("/edits/{id}/accept", json.encode(Acceptance { against, keep, confirm, repairs }))
}

pub fn reject(client: TestClient, id: Str, note: Text? = none) -> Reply {
  client.post("/edits/{id}/reject", json.encode(Remark { note }))
}

pub fn withdraw(client: TestClient, id: Str, note: Text? = none) -> Reply {
  client.post("/edits/{id}/withdraw", json.encode(Remark { note }))
}

pub fn undo(client: TestClient, id: Str, title: Str = "An undo") -> Reply {
  client.post("/edits/{id}/undo", json.object().put("title", title).finish())
}

pub fn preview(
  client: TestClient,
  based_on: Int,
  list: List<Change>,
  keep: Text? = none,
  repairs: List<Change>? = none,
) -> Reply {
  client.post("/preview", json.encode(Trial { based_on, changes: list, keep, repairs }))
}

pub fn expect_accepted(reply: Reply, version: Int) {
  expect reply.status() == 201 and reply.text_at("status") == "accepted"
  expect reply.int_at("version") == version and current_version() == version
}

// Expects this status and code, and a message that has these words.
pub fn expect_refusal(reply: Reply, status: Int, code: Str, words: Str = "") {
  expect reply.status() == status and reply.text_at("error") == code
  expect reply.text_at("message").contains(words)
}

// Apart from any field that it's about, the message has several words, which aren't just its code.
fn is_explained(refusal: Reply) -> Bool {
  message = refusal.text_at("message")
  reason = message.cut_text(": ").1 else message
  reason.contains(" ") and reason.replace(" ", "_") != refusal.text_at("error")
}

// Returns the codes of the refusals that explain nothing.
pub fn unexplained(replies: [Reply]) -> List<Text> {
  refusals = replies.filter(it => it.status() >= 400 and not is_explained(it))
  Set.of(refusals.map(it => it.text_at("error"))).keys()
}
