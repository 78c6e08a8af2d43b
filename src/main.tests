// Starts the real server on a simulated network, disk and clock, and tests it as a whole: on older
// data, and by searching all of its routes. scenes/ has a file for each other subject.
import server/access_test { Customer }
import server/request_search
import server/rules
import server/scenarios
import server/store
import ./changes { Change }
import ./edit_record { EditRecord, Proposal }
import ./samples { reorder, set_key, swap_keys }
import ./scenes/helpers {
  accept, current_version, first_layout, id_of, log_in, put_layout, read_edit, reject, sign_up,
  submit, submit_trap, undo, with_layout, withdraw,
}
import ./verdict

const first_owner: [Str] = ["OWNER_NAME=olga", "OWNER_PASSWORD=olga password"]

pub fn with_server(scene: fn()) { scenarios.run(main, settings: first_owner, scene) }

// The same tables as State's with no rules, so that it can save what only an earlier build would.
type OldState {
  versions: store.Table<Int, state.Version> = store.Table(),
  edits: store.Table<Text, EditRecord> = store.Table(),
}

OldState is store.Tables

OldState is saved_state.Stored {
  keeps_members = true
  fn rules(_before: OldState, _after: OldState, edit _tx: saved_state.Tx) {}
}

// Saves the first layout, and three held edits of the owner's.
fn save_blank_titles() {
  old_database = saved_state.Database<OldState>.new()
  :sound(sound) = verdict.judge(first_layout()) else panic("the first layout is sound")
  with saved_state.Store = old_database.open() {
    members.add_admin_from_env("OWNER_NAME", "OWNER_PASSWORD", old_database, role: state.owner_role)
    old_database.change(rules.no_caller(), (saved, tx) => {
      saved.versions.put(1, state.Version {
        layout: sound.layout,
        sequences: sound.sequences,
        author: "olga",
        accepted_at: tx.now,
      })

      for id in ["first", "second", "third"] {
        saved.edits.put(id, EditRecord {
          author_id: tx.members.by_name("olga")?.id else panic("olga was added"),
          author: "olga",
          title: " ",
          proposal: Proposal { based_on: 1, changes: [set_key("base.2", "x")] },
          submitted_at: tx.now,
          status: :held,
        })
      }
    })

    old_database.close()
  }
}

fn main_with_blank_titles() -> u8 {
  save_blank_titles() catch e { panic("{e}") }
  main()
}

test "stored edits with blank titles still open, and can be decided" with scenarios {
  scenarios.run(main_with_blank_titles, settings: first_owner, () => {
    olga = log_in("olga")
    for reply in [
      read_edit("first"),
      accept(olga, "first", against: 1),
      reject(olga, "second"),
      withdraw(olga, "third"),
    ] {
      expect reply.status() == 200 and reply.text_at("title") == " "
      expect reply.json_at("undoes") == "null"
    }
  })
}

// Gives the data two owners before the server first opens it, as an earlier build could.
fn add_two_owners() {
  with saved_state.Store = database.open() {
    members.add_admin_from_env("FIRST_NAME", "FIRST_PASSWORD", database, role: state.owner_role)
    members.add_admin_from_env("SECOND_NAME", "SECOND_PASSWORD", database, role: state.owner_role)
    database.close()
  }
}

fn main_with_two_owners() -> u8 {
  add_two_owners() catch e { panic("{e}") }
  main()
}

// Runs a scene in which olga and otto are both owners.
pub fn with_two_owners(scene: fn()) {
  old_owners = [
    "FIRST_NAME=olga",
    "FIRST_PASSWORD=olga password",
    "SECOND_NAME=otto",
    "SECOND_PASSWORD=otto password",
  ]

  scenarios.run(main_with_two_owners, settings: old_owners, scene)
}

// Sends each route a request that works, for the next two tests to copy and vary.
fn set_up_member(name: Str) -> Customer {
  (member, spare, olga) = (sign_up(name), log_in(name), log_in("olga"))
  list: List<Change> = [
    set_key("base.2", "x"),
    swap_keys("num.0", "num.1"),
    reorder("base nav num"),
  ]
  _ = helpers.preview(member, current_version(), list, repairs: list)

  // The first is held, so it can be sent again. The second would then have no effect.
  _ = submit(member, current_version(), list + [set_key("nav.4", "x")])
  _ = submit(member, current_version(), list)

  // Once the first layout is back, this undo conflicts with it, so it can be sent again too.
  _ = undo(member, id_of(submit(member, current_version(), [set_key("base.2", "y")])))

  against = current_version()
  _ = withdraw(member, submit_trap(member, against))
  _ = reject(olga, submit_trap(member, against), "No")
  _ = accept(olga, submit_trap(member, against), against, repairs: [set_key("nav.2", "toggle:nav")])
  _ = put_layout(olga, current_version(), first_layout())
  _ = submit_trap(member, current_version())
  _ = olga.put("/maintainers/{name}", "")
  _ = olga.delete("/maintainers/{name}")

  Customer {
    people: [member],
    staff: [olga],
    staff_only: ["PUT /layout", "/edits/:id/accept", "/edits/:id/reject", "/maintainers/*"],
    leavers: [(spare, spare.new_request("POST", "/logout", ""))],
  }
}

fn with_first_version(scene: fn()) { with_layout(_ => scene()) }

test "members can't use a maintainer's routes, or withdraw each other's edits" with scenarios {
  set_time_limit(5m)
  access_test.run(with_first_version, set_up_member, [
    :shared("GET /layout"),
    :shared("GET /versions/:number"),
    :shared("GET /edits"),
    :shared("GET /edits/:id"),
    :shared_reply("POST /preview"),               // It shows the layout, which is everyone's.
    :shared_input("POST /edits", "based_on"),     // An edit may be made on anyone's version.
    :shared_input("POST /edits/:id/undo", "id"),  // A member may undo anyone's edit.
  ])
}

test "no sequence of requests breaks a rule or gets a 500" (seed: request_search.Seed)
    with scenarios {
  request_search.run(with_first_version, seed, set_up_member, except: ["POST /preview"])
}
