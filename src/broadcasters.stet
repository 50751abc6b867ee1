// The broadcasters who report their usage.
import json { Json }
import server/http { Created, Reply, Request, Response, SignedIn }
import server/verbs { Verbs }
import ./state { Broadcaster, BroadcasterName, database }

pub fn add_routes(edit router: http.Router<Text>) { router.write("POST /broadcasters", add) }

data NewBroadcaster is Json { name: BroadcasterName }
data BroadcasterView is Json { id: Text, name: Text }

fn add(manager: SignedIn<Text>, request: Request, new: NewBroadcaster) -> Response {
  database.write(request, manager, (state, tx) => {
    id = tx.new_id()
    state.broadcasters.insert(id, Broadcaster { name: new.name })
    Created(BroadcasterView { id, name: new.name }).respond()
  })
}
