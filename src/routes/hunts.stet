// Hunts, and the people in them.
import json { Json }
import server/http { Created, Reply, Request, Response, SignedIn }
import server/verbs { Verbs }
import /src/state/state { database, Title }

pub fn add_routes(edit router: http.Router<Text>) { router.write("POST /hunts", found_hunt) }

data NewHunt is Json { name: Title }
data HuntView is Json { id: Text, name: Text }

fn found_hunt(caller: SignedIn<Text>, request: Request, new: NewHunt) -> Response {
  database.write(request, caller, (state, tx) => {
    id = state.found_hunt(edit tx, new.name)
    Created(HuntView { id, name: new.name }).respond()
  })
}
