// Writes to a hunt, and what their retries get. The library stores a write's answer, and sends it
// again without asking who may read it now. So an answer is stamped with how often its sender's
// role in that hunt had changed, and is withheld once that count has moved on.
import error
import server/http { Request, Response, SignedIn }
import server/saved_state { Edit }
import /src/state/state { database, State }

// Use this in place of `database.write`.
pub fn write_in(
  hunt: Str,
  request: Request,
  caller: SignedIn<Text>,
  change: Edit<State, Response>,
) -> Response {
  answer = database.write(request, caller, (state, tx) => {
    // It's read first, since the write may be the one that changes their role.
    stamp = state.role_changes(hunt, tx.user_id)
    change(edit state, edit tx).header("x-role-changes", "{stamp}")
  })

  unless_stale(answer, hunt, request, caller)
}

// An answer with no stamp is from before any change of role was counted.
pub fn unless_stale(
  take answer: Response,
  hunt: Str,
  request: Request,
  caller: SignedIn<Text>,
) -> Response {
  if not answer.is_repeat { return answer }
  stamp = answer.get_header("x-role-changes") else "0"
  if stamp.to_int() == database.state().role_changes(hunt, caller.id) { return answer }

  refusal = error.conflict(
    "this write was already done, and your role has changed since. Fetch the current state instead",
    code: "already_done",
  )

  http.coded_errors(request, refusal).header("x-already-done", "1")
}
