// A volunteer's team, and editors' view of them all. Forming or joining one leaves the last.
import json { Json }
import server/http { Created, Reply, Request, Response, SignedIn }
import server/verbs { Verbs }
import /src/state/state { database, Standing, Team }
import ./paging { Listing }
import ./retries { write_in }

pub fn add_routes(edit router: http.Router<Text>) {
  router.read("GET /hunts/:hunt/me/team", show_team)
  router.write("POST /hunts/:hunt/me/team", form_team)
  router.write("PUT /hunts/:hunt/me/team", join_team)
  router.write("DELETE /hunts/:hunt/me/team", leave_team)
  router.read("GET /hunts/:hunt/puzzles/:id/teams", list_teams)
}

data TeamView is Json { id: Text, members: List<Text> }

fn team_view(team: Team) -> TeamView { TeamView { id: team.id, members: team.names } }

fn show_team(caller: SignedIn<Text>, request: Request, hunt: Str) -> TeamView {
  database.read(request, state => team_view(state.team(state.volunteer(hunt, caller.id))))
}

fn form_team(caller: SignedIn<Text>, request: Request, hunt: Str) -> Response {
  write_in(hunt, request, caller, (state, tx) => {
    volunteer = state.volunteer(hunt, tx.user_id)
    state.form_team(edit tx, volunteer)
    Created(team_view(state.team(volunteer))).respond()
  })
}

data ChosenTeam is Json { id: Text }

fn join_team(caller: SignedIn<Text>, request: Request, hunt: Str, team: ChosenTeam) -> Response {
  write_in(hunt, request, caller, (state, tx) => {
    volunteer = state.volunteer(hunt, tx.user_id)
    state.join_team(volunteer, team.id)
    http.json_of(200, team_view(state.team(volunteer)))
  })
}

fn leave_team(caller: SignedIn<Text>, request: Request, hunt: Str) -> Response {
  write_in(hunt, request, caller, (state, tx) => {
    volunteer = state.volunteer(hunt, tx.user_id)
    state.leave_team(volunteer)
    http.empty(204)
  })
}

fn list_teams(caller: SignedIn<Text>, request: Request, hunt: Str, id: Str) -> Listing<Standing> {
  database.read(request, state => Listing {
    items: state.standings(state.editor(hunt, caller.id), id),
  })
}
