// Editors' routes for puzzles and their revisions.
import format { Flat }
import json { Json }
import server/http { Created, Reply, Request, Response, SignedIn }
import server/verbs { Verbs }
import /src/state/state {
  database, Editor, Hint, Plan, Puzzle, Revision, SecretName, SecretNames, State, Submission,
}
import ./paging { Listing }
import ./retries { write_in }

pub fn add_routes(edit router: http.Router<Text>) {
  router.read("GET /hunts/:hunt/puzzles", list_puzzles)
  router.write("POST /hunts/:hunt/puzzles", add_puzzle)
  router.read("GET /hunts/:hunt/puzzles/:id/revisions/:number", show_revision)

  // Withdrawing all the requests that a hunt may have takes over half of what the default allows.
  router.with(http.Options { cpu: 2s }, group => {
    group.write("PATCH /hunts/:hunt/puzzles/:id", replan)
    group.write("POST /hunts/:hunt/puzzles/:id/revisions", revise)
  })
}

type Content = Text where not it.is_blank() and it.size <= 20_000
type OwnSecrets = List<SecretName> where 1 <= it.size <= 20
type HintText = Text where not it.is_blank() and it.size <= 2_000
type HintSecrets = List<SecretName> where it.size <= 10
data WrittenHint { text: HintText, reveals: HintSecrets = [] }
type WrittenHints = List<WrittenHint> where it.size <= 20

// A revision as editors write and read it, with its secrets by name.
data Written {
  content: Content,
  relies_on: OwnSecrets,
  reveals: SecretNames?,
  hints: WrittenHints?,
}

Written is Json { null_is_none = false }

fn Written.to_submission(self, state: State, editor: Editor) -> Submission {
  Submission {
    content: @content,
    relies_on: state.secrets_named(editor, @relies_on, "relies_on"),
    reveals: @reveals.map(names => state.secrets_named(editor, names, "reveals")),
    hints: @hints.map(written => to_hints(written, state, editor)),
  }
}

fn to_hints(written: [WrittenHint], state: State, editor: Editor) -> List<Hint> {
  var hints = List<Hint>()
  for at, hint in written {
    hinted = state.secrets_named(editor, hint.reveals, "hints[{at}].reveals")
    hints.push(Hint { text: hint.text, reveals: hinted })
  }

  hints
}

fn Written.from_revision(revision: Revision, state: State, editor: Editor) -> Written {
  Written {
    content: revision.content,
    relies_on: state.secret_names(editor, revision.relies_on),
    reveals: state.secret_names(editor, revision.reveals),
    hints: revision.hints.map(hint => WrittenHint {
      text: hint.text,
      reveals: state.secret_names(editor, hint.reveals),
    }),
  }
}

data PuzzleView is Json { id: Text, plan: Flat<Plan>, revision: Int }

fn puzzle_view(id: Str, puzzle: Puzzle) -> PuzzleView {
  PuzzleView { id, plan: Flat { value: puzzle.plan }, revision: puzzle.revision }
}

fn list_puzzles(caller: SignedIn<Text>, request: Request, hunt: Str) -> Listing<PuzzleView> {
  database.read(request, state => {
    puzzles = state.puzzles_of(state.editor(hunt, caller.id))
    Listing { items: puzzles.map(((id, puzzle)) => puzzle_view(id, puzzle)) }
  })
}

data NewPuzzle is Json { plan: Flat<Plan>, first: Flat<Written> }

fn add_puzzle(caller: SignedIn<Text>, request: Request, hunt: Str, new: NewPuzzle) -> Response {
  write_in(hunt, request, caller, (state, tx) => {
    editor = state.editor(hunt, tx.user_id)
    first = new.first.value.to_submission(state, editor)
    id = state.add_puzzle(edit tx, editor, new.plan.value, first)
    Created(puzzle_view(id, state.puzzle(editor, id))).respond()
  })
}

fn replan(
  caller: SignedIn<Text>,
  request: Request,
  hunt: Str,
  id: Str,
  patch: http.Patch<Plan>,
) -> Response {
  write_in(hunt, request, caller, (state, tx) => {
    editor = state.editor(hunt, tx.user_id)
    state.replan(editor, id, patch.applied_to(state.puzzle(editor, id).plan))
    http.json_of(200, puzzle_view(id, state.puzzle(editor, id)))
  })
}

fn revise(caller: SignedIn<Text>, request: Request, hunt: Str, id: Str, next: Written) -> Response {
  write_in(hunt, request, caller, (state, tx) => {
    editor = state.editor(hunt, tx.user_id)
    state.revise(editor, id, next.to_submission(state, editor))
    Created(puzzle_view(id, state.puzzle(editor, id))).respond()
  })
}

fn show_revision(
  caller: SignedIn<Text>,
  request: Request,
  hunt: Str,
  id: Str,
  number: Int,
) -> Written {
  database.read(request, state => {
    editor = state.editor(hunt, caller.id)
    Written.from_revision(state.revision(editor, id, number), state, editor)
  })
}
