// What a retry with the same Idempotency-Key gets. A route that founds a hunt or writes to one
// calls a function here, and package.stet lets no other module call `database.write`.
//
// The library stores a write's answer, and sends it again without asking who may read it now. So an
// answer is stamped with how often its sender's role in that hunt had changed, and is withheld once
// that count has moved on. The library itself refuses a key that's reused for another write, and a
// retry whose answer it had no room to store.
import error
import json { Json }
import server/http { Request, Response, SignedIn }
import server/saved_state { Edit }
import /src/state/state { database, State }

const stamp_header = "x-role-changes"

// This is for every write but the three special cases below.
pub fn write_in(
  hunt: Str,
  request: Request,
  caller: SignedIn<Text>,
  change: Edit<State, Response>,
) -> Response {
  answer = database.write(request, caller, (state, tx) => {
    // It's read first, since the write may be the one that changes their role.
    stamp = state.role_changes(hunt, tx.user_id)
    change(edit state, edit tx).header(stamp_header, "{stamp}")
  })

  if not answer.is_repeat { return answer }

  // Only an older version's answer has no stamp, and no change of role had been counted then.
  stamp = (answer.get_header(stamp_header) else "0").to_int()
  if is_current(stamp, hunt, caller) { answer } else { already_done(request) }
}

fn is_current(stamp: Int?, hunt: Str, caller: SignedIn<Text>) -> Bool {
  stamp == database.state().role_changes(hunt, caller.id)
}

fn already_done(request: Request) -> Response {
  refusal = error.conflict(
    "this write was already done, and your role has changed since. Fetch the current state instead",
    code: "already_done",
  )

  http.coded_errors(request, refusal).header("x-already-done", "1")
}

// ## Special cases

data Founded is Json { id: Text }

// Founding a hunt. The request names no hunt, so a retry goes by the `id` in its first answer. That
// answer needs no stamp, since a founder's count always begins at 0.
pub fn write_founding(
  request: Request,
  caller: SignedIn<Text>,
  change: Edit<State, Response>,
) -> Response {
  answer = database.write(request, caller, change)
  if not answer.is_repeat { return answer }

  body = answer.bytes()?.utf8() else panic("the answer is JSON")
  founded = json.try_decode<Founded>(body) else panic("the answer is a hunt")
  if is_current(0, founded.id, caller) { answer } else { already_done(request) }
}

// Giving someone a role. An older version may have stored an editor's answer to stepping down,
// which names every secret. It looks current, since that change of role was never counted.
pub fn write_enrollment(
  hunt: Str,
  request: Request,
  caller: SignedIn<Text>,
  change: Edit<State, Response>,
) -> Response {
  answer = write_in(hunt, request, caller, change)

  // The call is here to fail, with 403 or 404, if the sender is no longer an editor.
  if answer.is_repeat { _ = database.state().editor(hunt, caller.id) }
  answer
}

// Leaving a hunt. Its answer shows nothing, so a retry gets it whatever the sender's role is by
// then.
pub fn write_departure(
  request: Request,
  caller: SignedIn<Text>,
  change: Edit<State, Response>,
) -> Response {
  database.write(request, caller, change)
}
