// Moves a grant's end.
import error
import json { Json }
import time { Date }
import server/http { Request, Response, SignedIn }
import server/verbs { Verbs }
import ./conflicts
import ./contracts
import ./registry { Collision }
import ./state { database }

pub fn add_routes(edit router: http.Router<Text>) {
  // A longer grant is compared with all the others for its title, which can take seconds.
  router.with(http.Options { cpu: 30s }, group => {
    group.write("PUT /contracts/:id/grants/:line/end", set_end)
  })
}

data NewEnd is Json { end: Date }

fn set_end(manager: SignedIn<Text>, request: Request, id: Str, line: Int, new: NewEnd) -> Response {
  database.write(request, manager, (state, tx) => {
    (key, grant) = error.found(state.registry.grant_on(id, line))
    if new.end <= grant.window.start {
      fail error.bad_request("the end must be after the grant's start")
    }

    if state.log.airing_left_out(key, new.end) is some(last) {
      return conflicts.accepted_usage(last)
    }

    if state.registry.move_end(key, new.end, tx.user_id, tx.now) is some(other) {
      return conflicts.colliding_move(Collision { line, other })
    }

    http.json_of(200, contracts.view(state.registry, id))
  })
}
