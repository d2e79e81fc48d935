// Editors' routes for reading requests for consent, and answering them.
import json { Json }
import server/http { Request, Response, SignedIn }
import server/verbs { Verbs }
import /src/state/state { database, Consent, ConsentStatus, Decision, Editor, State }
import ./paging { Listing, PageSize, listing }
import ./retries { write_in }

pub fn add_routes(edit router: http.Router<Text>) {
  router.read("GET /hunts/:hunt/consents", list_consents)
  router.write("PUT /hunts/:hunt/consents/:id", decide)
}

data ShortfallView { puzzle: Text, title: Text, reserve: Int, fresh_solvers_left: Int }

data ConsentView is Json {
  id: Text,
  puzzle: Text,
  title: Text,
  revision: Int,
  solvers: List<Text>,
  shortfalls: List<ShortfallView>,
  asked_at: Moment,
  status: ConsentStatus,
  decided_by: Text?,
}

fn consent_view(state: State, editor: Editor, id: Str, consent: Consent) -> ConsentView {
  terms = consent.terms
  shortfalls = terms.shortfalls.map(shortfall => {
    plan = state.plan_of(editor, shortfall.puzzle)
    ShortfallView {
      puzzle: shortfall.puzzle,
      title: plan.title,
      reserve: plan.counted_reserve(),
      fresh_solvers_left: shortfall.left,
    }
  })

  ConsentView {
    id,
    puzzle: terms.puzzle,
    title: state.plan_of(editor, terms.puzzle).title,
    revision: terms.revision,
    solvers: terms.solvers.map(solver => state.name_of(editor, solver)),
    shortfalls,
    asked_at: consent.asked_at,
    status: consent.status,
    decided_by: consent.decided_by.map(decider => state.name_of(editor, decider)),
  }
}

data WantedConsents is http.Query {
  status: ConsentStatus = :waiting,
  from: Text = "",
  limit: PageSize = 50,
}

fn list_consents(
  caller: SignedIn<Text>,
  request: Request,
  hunt: Str,
  wanted: WantedConsents,
) -> Listing<ConsentView> {
  database.read(request, state => {
    editor = state.editor(hunt, caller.id)
    page = state.consents_with(editor, wanted.status, wanted.from, wanted.limit)
    listing(page, ((id, consent)) => consent_view(state, editor, id, consent))
  })
}

data Answer is Json { decision: Decision }

fn decide(
  caller: SignedIn<Text>,
  request: Request,
  hunt: Str,
  id: Str,
  answer: Answer,
) -> Response {
  write_in(hunt, request, caller, (state, tx) => {
    editor = state.editor(hunt, tx.user_id)
    state.decide(editor, id, answer.decision)
    http.empty(204)
  })
}
