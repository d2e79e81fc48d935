// Claiming tests and taking them.
import json { Json }
import server/http { Accepted, Created, Reply, Request, Response, SignedIn }
import server/verbs { Verbs }
import /src/state/state { database, Handout, Report, State }
import ./paging { Listing, Wanted, listing }
import ./retries { write_in }

pub fn add_routes(edit router: http.Router<Text>) {
  // In a hunt at its limits, a claim takes about as long as the default allows.
  router.with(http.Options { cpu: 2s }, group => group.write("POST /hunts/:hunt/tests", claim_test))
  router.read("GET /hunts/:hunt/tests", list_tests)
  router.read("GET /hunts/:hunt/puzzles/:id/tests", list_tests_of_puzzle)
  router.read("GET /hunts/:hunt/tests/:id", show_test)
  router.write("PUT /hunts/:hunt/tests/:id/hints/:number", take_hint)
  router.write("POST /hunts/:hunt/tests/:id/abandon", abandon)

  // allow(mass-assignment): a solver writes every field of a report
  router.write("POST /hunts/:hunt/tests/:id/report", report)
}

type Status = open | reported | abandoned

data TestView is Json {
  id: Text,
  puzzle: Text,
  revision: Int,
  title: Text,
  content: Text,
  hints: List<Text>,
  hints_left: Int,
  solvers: List<Text>,
  started_at: Moment,
  status: Status,
  report: Report?,
}

fn test_view(handout: Handout) -> TestView {
  test = handout.test
  (status, sent): (Status, Report?) = match test.progress {
    :open => (:open, none)
    :reported(given) => (:reported, some(given))
    :abandoned => (:abandoned, none)
  }

  TestView {
    id: handout.id,
    puzzle: test.puzzle,
    revision: test.revision,
    title: test.title,
    content: handout.content,
    hints: handout.hints,
    hints_left: handout.hints_left,
    solvers: handout.solver_names,
    started_at: test.started_at,
    status,
    report: sent,
  }
}

fn view_for(state: State, hunt: Str, viewer: Str, id: Str) -> TestView {
  test_view(state.handout(state.member(hunt, viewer), id))
}

data Waiting is Json { consent: Text }

fn claim_test(caller: SignedIn<Text>, request: Request, hunt: Str) -> Response {
  write_in(hunt, request, caller, (state, tx) => {
    volunteer = state.volunteer(hunt, tx.user_id)
    match state.claim_test(edit tx, volunteer) {
      :began(id) => Created(view_for(state, hunt, tx.user_id, id)).respond()
      :awaits_consent(id) => Accepted(Waiting { consent: id }).respond()
    }
  })
}

fn list_tests(
  caller: SignedIn<Text>,
  request: Request,
  hunt: Str,
  wanted: Wanted,
) -> Listing<TestView> {
  database.read(request, state => {
    listing(state.tests_for(state.member(hunt, caller.id), wanted.from, wanted.limit), test_view)
  })
}

fn list_tests_of_puzzle(
  caller: SignedIn<Text>,
  request: Request,
  hunt: Str,
  id: Str,
  wanted: Wanted,
) -> Listing<TestView> {
  database.read(request, state => {
    editor = state.editor(hunt, caller.id)
    listing(state.tests_of_puzzle(editor, id, wanted.from, wanted.limit), test_view)
  })
}

fn show_test(caller: SignedIn<Text>, request: Request, hunt: Str, id: Str) -> TestView {
  database.read(request, state => view_for(state, hunt, caller.id, id))
}

fn take_hint(
  caller: SignedIn<Text>,
  request: Request,
  hunt: Str,
  id: Str,
  number: Int,
) -> Response {
  write_in(hunt, request, caller, (state, tx) => {
    volunteer = state.volunteer(hunt, tx.user_id)
    state.take_hint(volunteer, id, number)
    http.json_of(200, view_for(state, hunt, tx.user_id, id))
  })
}

fn report(caller: SignedIn<Text>, request: Request, hunt: Str, id: Str, sent: Report) -> Response {
  write_in(hunt, request, caller, (state, tx) => {
    volunteer = state.volunteer(hunt, tx.user_id)
    state.report(volunteer, id, sent)
    http.json_of(200, view_for(state, hunt, tx.user_id, id))
  })
}

fn abandon(caller: SignedIn<Text>, request: Request, hunt: Str, id: Str) -> Response {
  write_in(hunt, request, caller, (state, tx) => {
    member = state.member(hunt, tx.user_id)
    state.abandon(member, id)
    http.json_of(200, view_for(state, hunt, tx.user_id, id))
  })
}
