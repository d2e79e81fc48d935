// A hunt's secrets. Only editors see their names, which may themselves give a trick away.
import error
import json { Json }
import server/http { Request, Response, SignedIn }
import server/verbs { Verbs }
import /src/state/state { database, SecretNames }
import ./hunts { person_view }
import ./paging { Listing }
import ./retries { write_in }

pub fn add_routes(edit router: http.Router<Text>) {
  router.read("GET /hunts/:hunt/secrets", list_secrets)
  router.write("POST /hunts/:hunt/secrets", add_secrets)
  router.write("POST /hunts/:hunt/leaks", record_leak)
  router.write("POST /hunts/:hunt/leaks/retract", retract_leak)
}

data Named is Json { secrets: SecretNames }

fn list_secrets(caller: SignedIn<Text>, request: Request, hunt: Str) -> Listing<Text> {
  database.read(request, state => Listing {
    items: state.secrets_of(state.editor(hunt, caller.id)),
  })
}

fn add_secrets(caller: SignedIn<Text>, request: Request, hunt: Str, named: Named) -> Response {
  write_in(hunt, request, caller, (state, tx) => {
    editor = state.editor(hunt, tx.user_id)
    state.add_secrets(editor, named.secrets)
    http.empty(204)
  })
}

data Leak is Json { name: Text, secrets: SecretNames }

fn record_leak(caller: SignedIn<Text>, request: Request, hunt: Str, leak: Leak) -> Response {
  write_in(hunt, request, caller, (state, tx) => {
    editor = state.editor(hunt, tx.user_id)
    id = error.found(state.account_named(tx, editor, leak.name)).id
    person = state.record_leak(editor, id, leak.secrets)
    http.json_of(200, person_view(state, editor, id, person))
  })
}

fn retract_leak(caller: SignedIn<Text>, request: Request, hunt: Str, leak: Leak) -> Response {
  write_in(hunt, request, caller, (state, tx) => {
    editor = state.editor(hunt, tx.user_id)
    id = error.found(state.account_named(tx, editor, leak.name)).id
    person = state.retract_leak(editor, id, leak.secrets)
    http.json_of(200, person_view(state, editor, id, person))
  })
}
