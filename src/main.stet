// Fresh Eyes for Puzzles: a test-solving queue that saves unspoiled solvers for the puzzles that
// will need them. routes/ has the HTTP API, and state/ has the stored data and its rules.
//
// What must never happen, and what stops it:
// - Someone tests a puzzle whose secret they or a teammate have seen, or what they saw is
//   forgotten. The rules in state/rules.stet refuse that, and it's proved that no route tries.
// - Someone who isn't an editor takes back a leak, or a retraction erases more than the leaks that
//   it names. Those rules let only an editor erase only a leak. `State.retract_leak` claims which.
// - A team tests a puzzle that it doesn't fit, or without consent breaks a reserve or uses up the
//   solvers of that puzzle's later tests. The same rules refuse that.
// - A spoiled test is reported, a grant outlasts the puzzles that it was about, or a stranger
//   founds a hunt. Those rules cover that too, except for a leak, which `State.record_leak` claims.
// - Someone who isn't an editor changes a puzzle, or undoes a refusal. The rules refuse that too.
// - A revision loses reveals or hints by leaving them out. `State.revise` claims that none does.
// - A test spoils more than it has to. `State.claim_test` claims that it doesn't.
// - A puzzle runs out of solvers or teams unnoticed. `State.supplies` claims when it has a warning.
// - A volunteer reads a puzzle or a hint that they weren't given. State's tables are private, and
//   only a `Handout` shows part of a puzzle without an `Editor`. state/privacy.stet proves that one
//   gives nothing else away.
// - A retry shows what a former role could read, or is refused over a role in another hunt. The
//   rules count each hunt's changes of role, and routes/retries.stet answers by that count.

import cores
import settings
import system
import server/auth
import server/config
import server/http
import server/members
import server/saved_state
import ./routes/accounts
import ./routes/consents
import ./routes/hunts
import ./routes/puzzles
import ./routes/secrets
import ./routes/solving
import ./routes/supply
import ./routes/teams
import ./state/state { database, Founders }

fn add_routes(edit router: http.Router<Text>) {
  accounts.add_routes(edit router)
  hunts.add_routes(edit router)
  secrets.add_routes(edit router)
  puzzles.add_routes(edit router)
  teams.add_routes(edit router)
  solving.add_routes(edit router)
  supply.add_routes(edit router)
  consents.add_routes(edit router)
  router.health("/healthz", () => true)
}

fn sign_in(request: http.SignInRequest) -> auth.SignIn<Text> {
  members.identify_caller(request, database.members())
}

fn read_founders() -> Founders {
  // To `settings`, an empty variable isn't set, but here it means nobody.
  if Env.get("FOUNDERS") is none { return Founders { names: none } }
  Founders { names: some(settings.list("FOUNDERS") else []) }
}

pub fn main() {
  system.private_file_modes()  // so that this machine's other users can't read the puzzles
  host = settings.host("HOST") else "127.0.0.1"
  port = settings.port("PORT") else 8080
  founders = read_founders()
  http_config = http.Config { max_body: 512 << 10, logged_params: ["hunt", "id"] }

  // Check the settings first, since opening the data may upgrade it, and that can't be undone.
  http_config.validate(host)
  with settings.Given = settings.give(founders), saved_state.Store = database.open() {
    cores.each(config.core_count(port), _ => {
      http.serve(
        host,
        port,
        http_config,
        sign_in,
        http.coded_errors,
        add_routes,
        store: database.upkeep(),
      )
    })
  }
}
