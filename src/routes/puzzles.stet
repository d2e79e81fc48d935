// Editors' routes for puzzles and their revisions.
import format { Flat }
import json { Json }
import server/http { Created, Reply, Request, Response, SignedIn }
import server/verbs { Verbs }
import /src/state/state { database, Plan, Puzzle, Revision }
import ./paging { Listing }

pub fn add_routes(edit router: http.Router<Text>) {
  router.read("GET /hunts/:hunt/puzzles", list_puzzles)

  // allow(mass-assignment): an editor writes every field of a revision
  router.write("POST /hunts/:hunt/puzzles", add_puzzle)
  router.write("PATCH /hunts/:hunt/puzzles/:id", replan)

  // allow(mass-assignment): an editor writes every field of a revision
  router.write("POST /hunts/:hunt/puzzles/:id/revisions", revise)
  router.read("GET /hunts/:hunt/puzzles/:id/revisions/:number", show_revision)
}

data PuzzleView is Json { id: Text, plan: Flat<Plan>, revision: Int }

fn puzzle_view(id: Str, puzzle: Puzzle) -> PuzzleView {
  PuzzleView { id, plan: Flat { value: puzzle.plan }, revision: puzzle.revision }
}

fn list_puzzles(caller: SignedIn<Text>, request: Request, hunt: Str) -> Listing<PuzzleView> {
  database.read(request, state => {
    puzzles = state.puzzles_of(state.editor(hunt, caller.id))
    Listing { items: puzzles.map(((id, puzzle)) => puzzle_view(id, puzzle)) }
  })
}

data NewPuzzle is Json { plan: Flat<Plan>, first: Flat<Revision> }

fn add_puzzle(caller: SignedIn<Text>, request: Request, hunt: Str, new: NewPuzzle) -> Response {
  database.write(request, caller, (state, tx) => {
    editor = state.editor(hunt, tx.user_id)
    id = state.add_puzzle(edit tx, editor, new.plan.value, new.first.value)
    Created(puzzle_view(id, state.puzzle(editor, id))).respond()
  })
}

fn replan(
  caller: SignedIn<Text>,
  request: Request,
  hunt: Str,
  id: Str,
  patch: http.Patch<Plan>,
) -> Response {
  database.write(request, caller, (state, tx) => {
    editor = state.editor(hunt, tx.user_id)
    state.replan(editor, id, patch.applied_to(state.puzzle(editor, id).plan))
    http.json_of(200, puzzle_view(id, state.puzzle(editor, id)))
  })
}

fn revise(
  caller: SignedIn<Text>,
  request: Request,
  hunt: Str,
  id: Str,
  next: Revision,
) -> Response {
  database.write(request, caller, (state, tx) => {
    editor = state.editor(hunt, tx.user_id)
    state.revise(editor, id, next)
    Created(puzzle_view(id, state.puzzle(editor, id))).respond()
  })
}

fn show_revision(
  caller: SignedIn<Text>,
  request: Request,
  hunt: Str,
  id: Str,
  number: Int,
) -> Revision {
  database.read(request, state => state.revision(state.editor(hunt, caller.id), id, number))
}
