// Hunts, and the people in them.
import error
import json { Json }
import server/http { Created, Reply, Request, Response, SignedIn }
import server/verbs { Verbs }
import /src/state/state { database, Editor, Person, Role, State, Title }
import ./paging { Listing, Wanted, listing }
import ./retries { write_departure, write_enrollment, write_founding }

pub fn add_routes(edit router: http.Router<Text>) {
  router.read("GET /hunts", list_hunts)
  router.write("POST /hunts", found_hunt)
  router.read("GET /hunts/:hunt/people", list_people)
  router.write("POST /hunts/:hunt/people", enroll)
  router.write("DELETE /hunts/:hunt/me", leave)
}

data HuntView is Json { id: Text, name: Text, role: Role }
pub data PersonView is Json { id: Text, name: Text, role: Role, seen: List<Text> }

pub fn person_view(state: State, editor: Editor, id: Str, person: Person) -> PersonView {
  seen = state.secret_names(editor, person.seen.keys())
  PersonView { id, name: person.name, role: person.role, seen }
}

fn list_hunts(caller: SignedIn<Text>, request: Request, wanted: Wanted) -> Listing<HuntView> {
  database.read(request, state => {
    page = state.hunts_of(caller.id, wanted.from, wanted.limit)
    listing(page, hunt => HuntView { id: hunt.id, name: hunt.name, role: hunt.role })
  })
}

data NewHunt is Json { name: Title }

fn found_hunt(caller: SignedIn<Text>, request: Request, new: NewHunt) -> Response {
  write_founding(request, caller, (state, tx) => {
    id = state.found_hunt(edit tx, new.name)
    Created(HuntView { id, name: new.name, role: :editor }).respond()
  })
}

fn list_people(
  caller: SignedIn<Text>,
  request: Request,
  hunt: Str,
  wanted: Wanted,
) -> Listing<PersonView> {
  database.read(request, state => {
    editor = state.editor(hunt, caller.id)
    page = state.roster(editor, wanted.from, wanted.limit)
    listing(page, ((id, person)) => person_view(state, editor, id, person))
  })
}

data Enrollment is Json { name: Text, role: Role }

fn enroll(caller: SignedIn<Text>, request: Request, hunt: Str, wanted: Enrollment) -> Response {
  write_enrollment(hunt, request, caller, (state, tx) => {
    editor = state.editor(hunt, tx.user_id)
    named = state.account_named(tx, editor, wanted.name)
    account = error.check_field("name", named, "has no account")
    person = state.enroll(editor, account, wanted.role)
    http.json_of(200, person_view(state, editor, account.id, person))
  })
}

fn leave(caller: SignedIn<Text>, request: Request, hunt: Str) -> Response {
  write_departure(request, caller, (state, tx) => {
    member = state.member(hunt, tx.user_id)
    state.leave_hunt(member)
    http.empty(204)
  })
}
