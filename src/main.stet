// A service for a keyboard layout that a community edits together. NOTES.md has the rules that must
// always hold, and README.md says what checks each of them.

import cores
import error
import settings
import system
import server/auth
import server/config
import server/http
import server/members
import server/saved_state
import ./accounts
import ./decisions
import ./edits
import ./preview
import ./refusals
import ./request_limits
import ./state { database, maintainer_role }
import ./turns
import ./verdict
import ./versions

// A request explores one layout at most, so a member's limit on reviews is a limit on their work.
claim before verdict.judge(_) inside edits.submit,
    edits.undo,
    preview.preview,
    decisions.accept,
    versions.replace_layout {
  not verdict.judge called
}

// A member's requests explore their layouts one after another, so they can't use up the memory.
claim before verdict.judge(_) inside turns.in_queue { true }

// So a member has one place at most among those who wait for a turn.
claim before turns.in_turn(_) inside turns.in_queue { true }

// No route adds a version while an edit is being reviewed.
claim before state.State.publish(_, _, _, _) inside turns.in_turn { true }

// So whatever changes a role has to prove that an owner makes each appointment.
claim never uses members.set_role except [accounts.give_role]

fn add_routes(edit router: http.Router<Text>) {
  accounts.add_routes(edit router)
  versions.add_routes(edit router)
  edits.add_routes(edit router)
  decisions.add_routes(edit router)
  preview.add_routes(edit router)
  router.health("/healthz", () => true)
}

fn sign_in(request: http.SignInRequest) -> auth.SignIn<Text> {
  members.identify_caller(request, database.members())
}

fn refuse(request: http.Request, failure: error.Error) -> http.Response {
  refusals.respond(request, accounts.explain_forbidden(request, failure))
}

fn main() {
  system.private_file_modes()
  host = settings.host("HOST") else "127.0.0.1"
  port = settings.port("PORT") else 8080
  http_config = http.Config { max_body: request_limits.max_body, staff_role: maintainer_role }

  // Check the settings first, since opening the data may upgrade it, and that can't be undone.
  http_config.validate(host)
  with saved_state.Store = database.open() {
    accounts.add_owner_from_env()
    cores.each(config.core_count(port), _ => {
      http.serve(host, port, http_config, sign_in, refuse, add_routes, store: database.upkeep())
    })
  }
}
