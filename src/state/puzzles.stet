// Puzzles and their revisions. A revision never changes, so a test always names what it showed.
part of state

const max_puzzles = 500
const max_revisions = 50

// A draft isn't handed out yet, but solvers are saved for it. None are saved for one that's done.
pub type Stage = draft | testing | done

pub type Reserve = Int where 0 <= it <= max_people
pub type TestCount = Int where 1 <= it <= 100
pub type RevisionNumber = Int where 1 <= it <= max_revisions

// What editors may change about a puzzle without revising it.
pub data Plan is Json {
  title: Title,
  stage: Stage = :testing,
  reserve: Reserve = 2,  // as it was set. What counts is `counted_reserve`
  tests_per_revision: TestCount = 2,
  expected_revisions: RevisionNumber = 1,  // in all, counting those that already exist
  min_solvers: TeamSize = 1,
  max_solvers: TeamSize = max_team_size,
} where min_solvers <= max_solvers, "min_solvers can't be above max_solvers"

fn Plan.fits(self, team_size: Size) -> Bool { @min_solvers <= team_size <= @max_solvers }

// The reserve that consent and warnings go by. Fewer solvers than a team couldn't test the puzzle.
pub fn Plan.counted_reserve(self) -> Size {
  if @reserve == 0 { 0 } else { max(@reserve, @min_solvers) }
}

pub data Puzzle { plan: Plan, revision: RevisionNumber = 1 }

pub data Hint { text: Text, reveals: List<Secret> = [] }

pub data Revision {
  content: Text,
  relies_on: List<Secret>,
  reveals: List<Secret> = [],
  hints: List<Hint> = [],
}

// A revision as an editor sent it. A list that they left out is none.
pub data Submission {
  content: Text,
  relies_on: List<Secret>,
  reveals: List<Secret>?,
  hints: List<Hint>?,
}

fn Submission.to_revision(self) -> Revision {
  Revision {
    content: @content,
    relies_on: @relies_on,
    reveals: @reveals else [],
    hints: @hints else [],
  }
}

// The secrets that a solver counts as having seen once they've been handed the revision.
fn Revision.shown(self) -> List<Secret> { @relies_on + @reveals }

fn Revision.hinted(self) -> List<Secret> {
  claim every secret: Secret { result.has(secret) == @hints_at(secret) }

  @hints.flat_map(hint => hint.reveals)
}

fn State.saved_puzzle(self, hunt: Str, id: Str) -> Puzzle {
  @puzzles.get((hunt, id)) else panic("a puzzle is never removed")
}

fn State.saved_revision(self, hunt: Str, puzzle: Str, number: Int) -> Revision {
  @revisions.get((hunt, puzzle, number)) else panic("a revision is never removed")
}

pub fn State.puzzles_of(self, editor: Editor) -> List<(Text, Puzzle)> { @all_puzzles(editor.hunt) }

// The oldest comes first.
fn State.all_puzzles(self, hunt: Str) -> List<(Text, Puzzle)> {
  claim every (id, puzzle) in result { @puzzles.row((hunt, id)) == puzzle }
  claim every id: Text {
    if @puzzles.row((hunt, id)) is some(puzzle) { result.has((id, puzzle)) }
  }

  @puzzles.all().under(hunt).to_list().map(((key, puzzle)) => (key.1, puzzle))
}

pub fn State.puzzle(self, editor: Editor, id: Str) -> Puzzle {
  error.found(@puzzles.get((editor.hunt, id)))
}

// For an id from a stored row, which always has a puzzle.
pub fn State.plan_of(self, editor: Editor, id: Str) -> Plan { @saved_puzzle(editor.hunt, id).plan }

pub fn State.revision(self, editor: Editor, puzzle: Str, number: Int) -> Revision {
  error.found(@revisions.get((editor.hunt, puzzle, number)))
}

// Returns the new puzzle's id.
pub fn State.add_puzzle(
  edit self,
  edit tx: Tx,
  editor: Editor,
  take plan: Plan,
  first: Submission,
) -> Text {
  if @puzzles.count_under(editor.hunt) >= max_puzzles {
    fail error.conflict("this hunt has too many puzzles", code: "quota")
  }

  id = tx.new_id()
  @puzzles.insert((editor.hunt, id), Puzzle { plan })
  @revisions.insert((editor.hunt, id, 1), first.to_revision())
  id
}

pub fn State.replan(edit self, editor: Editor, id: Str, take plan: Plan) {
  was = @puzzle(editor, id)
  @withdraw_for_plan(editor.hunt, id, was.plan, plan)
  @puzzles.put((editor.hunt, id), Puzzle { ..was, plan })
}

// Tests that are under way keep the revision that they began with.
pub fn State.revise(edit self, editor: Editor, id: Str, next: Submission) {
  // Reveals and hints change only to what the editor sent, so leaving them out loses nothing.
  claim if succeeds and (old self).latest_revision(editor.hunt, id) is some(was) {
    @latest_revision(editor.hunt, id) is some(now)
      and now.reveals == (next.reveals else was.reveals)
      and now.hints == (next.hints else was.hints)
  }

  claim if fails { identical(self, old self) }

  var puzzle = @puzzle(editor, id)
  latest = @saved_revision(editor.hunt, id, puzzle.revision)
  if next.reveals is none and not latest.reveals.is_empty() { fail left_out("reveals") }
  if next.hints is none and not latest.hints.is_empty() { fail left_out("hints") }

  puzzle.revision = RevisionNumber.of(puzzle.revision + 1)
    else fail error.conflict("this puzzle has too many revisions", code: "quota")

  @withdraw_for_revision(editor.hunt, id)
  @revisions.insert((editor.hunt, id, puzzle.revision), next.to_revision())
  @puzzles.put((editor.hunt, id), puzzle)
}

fn left_out(field: Str) -> error.Error {
  refusal = error.bad_request("the latest revision has some, so send them, or [] to clear them")
  error.with_field(refusal, field)
}
