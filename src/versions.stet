// The routes for the accepted layout.
import json { Json }
import server/http { Anyone, Request, Response, Staff }
import server/verbs { Verbs }
import ./accounts
import ./analysis { Sequence }
import ./layout { Layout }
import ./refusals
import ./request_limits
import ./state { database, State }
import ./turns
import ./verdict

pub fn add_routes(edit router: http.Router<Text>) {
  router.read("GET /layout", show_current)
  router.read("GET /versions/:number", show_version)
  router.with(request_limits.for_maintainers, group => group.write("PUT /layout", replace_layout))
}

data VersionView is Json {
  version: Int,
  author: Text,
  accepted_at: Moment,
  layout: Layout,
  sequences: List<Sequence>,
}

fn view(state: State, number: Int) -> VersionView {
  version = state.version(number)
  VersionView {
    version: number,
    author: version.author,
    accepted_at: version.accepted_at,
    layout: version.layout,
    sequences: version.sequences,
  }
}

fn show_current(_: Anyone, request: Request) -> VersionView {
  database.read(request, state => view(state, state.latest()))
}

fn show_version(_: Anyone, request: Request, number: Int) -> VersionView {
  database.read(request, state => view(state, number))
}

// `based_on` is the version that's being replaced, or 0 for the first layout.
data Replacement is Json { based_on: Size, layout: Layout }

// The layout can be explored before the turn, since it's merged with nothing.
fn replace_layout(caller: Staff<Text>, request: Request, new: Replacement) -> Response {
  turns.in_queue(:writes, caller.id, () => {
    sound = match request.compute(() => verdict.judge(new.layout)) {
      :sound(found) => found
      :flawed(flaws) => return refusals.unsound(flaws)
    }

    turns.in_turn(() => database.write(request, caller, (state, tx) => {
      state.check_is_current(new.based_on)
      number = state.publish(sound, accounts.caller_name(tx), tx.now)
      http.json_of(200, view(state, number))
    }))
  })
}
