// Signing up, logging in and out, and choosing the maintainers.
import error { Error }
import json { Json }
import server/account
import server/http { Anyone, NoLimit, Request, Response, SignedIn, Staff }
import server/members { Login, Member, Members }
import server/saved_state { Tx }
import server/verbs { Verbs }
import ./refusals
import ./state { database, maintainer_role, member_role, owner_role }

const appoint_route = "PUT /maintainers/:name"
const dismiss_route = "DELETE /maintainers/:name"

pub fn add_routes(edit router: http.Router<Text>) {
  router.write("POST /logout", log_out)
  router.read("GET /maintainers", list_maintainers)
  router.write(appoint_route, appoint)
  router.write(dismiss_route, dismiss)

  // These hash a password, so they get a longer time limit.
  router.with(members.slow, group => {
    group.write("POST /join", join)
    group.write("POST /login", log_in)
  })
}

// If OWNER_NAME has no account yet, adds it as the only owner. That's one change, so a crash can't
// leave two owners, or none.
pub fn add_owner_from_env() {
  members.add_admin_from_env_with(
    "OWNER_NAME",
    "OWNER_PASSWORD",
    database,
    role: owner_role,
    (draft, added) => {
      for owner in with_role(draft.tx.members, owner_role) {
        if owner.id != added.id {
          give_role(edit draft.tx, owner.id, member_role, members.allowed_by_app())
        }
      }
    },
  )
}

// Returns the name of the member whom a change is made for.
pub fn caller_name(tx: Tx) -> Text {
  member = tx.members.get(tx.user_id) else panic("a signed-in caller is a member")
  member.name
}

// The whole body has been parsed by now, so a mistake in its JSON is never blamed on a field.
fn read_login(sent: json.Doc) -> Login {
  if sent.root().as_object() is none {
    fail error.bad_request("must be JSON for an object, with a name and a password")
  }

  name = text_in(sent, "name", code: "bad_name")
  Login(name, account.Password.new(text_in(sent, "password", code: "bad_password")))
}

fn text_in(sent: json.Doc, field: Literal, code: error.Sentence) -> Text {
  sent.at(field).text() catch e {
    fail error.with_field(error.bad_request(e.reason_as_sentence(), code), field)
  }
}

// server/members limits the rate of these two itself.
fn join(_: Anyone<NoLimit>, request: Request, body: json.Doc) -> Response {
  members.sign_up_and_log_in(request, read_login(body), database, (_, added) => {
    added.to_member().to_response()
  })
}

fn log_in(_: Anyone<NoLimit>, request: Request, body: json.Doc) -> Response {
  members.log_in(request, read_login(body), database, (_, member) => member.to_response())
}

fn log_out(caller: SignedIn<Text>, request: Request) -> Response {
  members.log_out(request, caller, database)
}

// Returns the members whose role is at least `least`. Anyone may join, so it reads a page at a
// time.
fn with_role(everyone: Members, least: Int) -> List<Member> {
  var found = List<Member>(), after = ""
  loop {
    page = everyone.list(after, 1_000)
    found.append(page.items.filter(member => member.role >= least))
    after = page.next else return found
  }
}

data Maintainer { name: Text, owner: Bool }
data Maintainers is Json { maintainers: List<Maintainer> }

fn list_maintainers(_: Staff<Text>, request: Request) -> Maintainers {
  everyone = database.members()
  found = request.compute(() => with_role(everyone, maintainer_role))
  maintainers =
    found.map(member => Maintainer { name: member.name, owner: member.role >= owner_role })

  // The order of UTF-8's bytes is that of its code points.
  Maintainers { maintainers: maintainers.sorted_by(it => it.name[..]) }
}

// Here and below, `as_staff` only covers members whose role is lower than the caller's, and refuses
// the rest with no sentence.
fn appoint(caller: Staff<Text>, request: Request, name: Str) -> Response {
  database.write(request, caller, (_, tx) => {
    if tx.role < owner_role { fail refusals.cannot_appoint("outranked") }
    (id, permission) = (named(tx, name).id, members.as_staff(caller))
    give_role(edit tx, id, maintainer_role, permission) catch Error { code: "outranked", .. } {
      fail refusals.cannot_appoint("outranked")
    }

    http.empty(204)
  })
}

fn dismiss(caller: Staff<Text>, request: Request, name: Str) -> Response {
  database.write(request, caller, (_, tx) => {
    (id, permission) = (named(tx, name).id, members.as_staff(caller))
    give_role(edit tx, id, member_role, permission) catch Error { code: "outranked", .. } {
      fail refusals.cannot_dismiss("outranked")
    }

    http.empty(204)
  })
}

// A plain member gets a bare 403 before either of those runs, and only the server's `errors`
// function sees it. This adds the route's sentence, and returns any other failure as it is.
pub fn explain_forbidden(request: Request, failure: Error) -> Error {
  if failure.status != 403 or failure.code != "" { return failure }
  match "{request.method} {request.route()}" {
    accounts.appoint_route => refusals.cannot_appoint("")
    accounts.dismiss_route => refusals.cannot_dismiss("")
    else => failure
  }
}

// A name is only a name here, even if it looks like an email address. Nothing confirms those, so
// `by_name` wouldn't find one.
fn named(tx: Tx, name: Str) -> Member { error.found(tx.members.any_by_name(name)) }

// It's the only way to change a member's role.
fn give_role(edit tx: Tx, id: Str, role: Int, permission: members.Permission) {
  proved require role == member_role or (role == maintainer_role and tx.role >= owner_role)

  members.set_role(edit tx, id, role, permission, database)
}
