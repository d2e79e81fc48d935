// Editors' routes for each puzzle's supply of fresh solvers, and warnings that it's running out.
import json { Json }
import server/http { Request, SignedIn }
import server/verbs { Verbs }
import /src/state/state { database }
import /src/warnings { Warning }
import ./paging { Listing }

pub fn add_routes(edit router: http.Router<Text>) {
  router.read("GET /hunts/:hunt/supply", list_supply)
  router.read("GET /hunts/:hunt/warnings", list_warnings)
}

data SupplyView is Json {
  puzzle: Text,
  title: Text,
  fresh_solvers: Int,
  fresh_teams: Int,
  reserve: Int,
  future_tests: Int,
  warning: Warning?,
}

fn list_supply(caller: SignedIn<Text>, request: Request, hunt: Str) -> Listing<SupplyView> {
  database.read(request, state => {
    editor = state.editor(hunt, caller.id)
    items = state.supplies(editor).map(supply => SupplyView {
      puzzle: supply.puzzle,
      title: state.plan_of(editor, supply.puzzle).title,
      fresh_solvers: supply.fresh_solvers,
      fresh_teams: supply.fresh_teams,
      reserve: supply.counted_reserve,
      future_tests: supply.future_tests,
      warning: supply.warning,
    })

    Listing { items }
  })
}

fn list_warnings(caller: SignedIn<Text>, request: Request, hunt: Str) -> Listing<SupplyView> {
  Listing { items: most_urgent_first(list_supply(caller, request, hunt).items) }
}

// It keeps just those that have a warning.
fn most_urgent_first(supplies: [SupplyView]) -> List<SupplyView> {
  claim every supply in result { supply.warning is not none and supplies.has(supply) }
  claim every supply in supplies { supply.warning is none or result.has(supply) }

  Warning.all.flat_map(warning => supplies.filter(supply => supply.warning == warning))
}
