// Tests of puzzles, from when they're handed out until they end.
part of state

pub type Minutes = Int where 1 <= it <= 100_000
pub type Feedback = Text where it.size <= 10_000

pub data Report is Json { minutes: Minutes, solved: Bool, feedback: Feedback = "" }

pub type Progress = open | reported(Report) | abandoned

pub data Test {
  puzzle: Text,
  revision: RevisionNumber,
  title: Text,  // as it was then, since a later title may give away a later trick
  solvers: List<Text>,
  started_at: Moment,
  hints_taken: Size = 0,
  progress: Progress = :open,
}

data TestIndexes {
  solver: Index<InHunt>,
  busy_solver: Index<InHunt>,
  puzzle: Index<InHunt>,
  place: Index<(Text, Text, Int)>,  // the tests that count toward what a revision needs
}

TestIndexes is Indexes<InHunt, Test> {
  fn add_keys(edit self, key: InHunt, test: Test) {
    claim every wanted: (Text, Text, Int) {
      @place.has(wanted)
        == ((old @place).has(wanted)
          or (test.progress is not :abandoned and wanted == (key.0, test.puzzle, test.revision)))
    }

    claim every wanted: InHunt {
      @busy_solver.has(wanted)
        == ((old @busy_solver).has(wanted)
          or (test.progress is :open and wanted.0 == key.0 and test.solvers.has(wanted.1)))
    }

    hunt = key.0
    @puzzle.add((hunt, test.puzzle))
    if test.progress is not :abandoned { @place.add((hunt, test.puzzle, test.revision)) }
    for id in test.solvers {
      @solver.add((hunt, id))
      if test.progress is :open { @busy_solver.add_unique((hunt, id)) }
    }
  }
}

fn State.open_test(self, hunt: Str, solver: Str) -> (InHunt, Test)? {
  claim if result is some((key, test)) {
    key.0 == hunt and @tests.row(key) == test and test.occupies(solver)
  }

  claim every key: InHunt {
    if key.0 == hunt and @tests.row(key) is some(test) and test.occupies(solver) {
      result == some((key, test))
    }
  }

  @tests.find(it => it.busy_solver, (hunt, solver))
}

fn State.check_idle(self, hunt: Str, solvers: [Text]) {
  if solvers.any(id => @open_test(hunt, id) is not none) {
    fail error.conflict("a test is still under way", code: "already_testing")
  }
}

// The solvers count as having seen the secrets from now on, however far they get.
fn State.begin_test(edit self, edit tx: Tx, hunt: Str, puzzle: Str, solvers: [Text]) -> Text {
  claim @latest_revision(hunt, puzzle) is some(shown)
    and spoils_only(old self, self, hunt, solvers, shown)
  claim every key: InHunt { is_spoiled_only_by_test(old self, self, key) }
  claim every key: InHunt { @people.row(key)?.role == (old self).people.row(key)?.role }

  Puzzle { plan, revision } = @saved_puzzle(hunt, puzzle)
  id = tx.new_id()
  test = Test { puzzle, revision, title: plan.title, solvers, started_at: tx.now }
  @show_secrets(hunt, solvers, @saved_revision(hunt, puzzle, revision).shown())
  @tests.insert((hunt, id), test)
  id
}

// An editor may see any test, and a volunteer only their own.
fn State.visible_test(self, member: Member, id: Str) -> Test {
  claim if succeeds { member.role == :editor or result.solvers.has(member.id) }

  test = error.found(@tests.get((member.hunt, id)))
  if member.role != :editor and not test.solvers.has(member.id) { fail error.not_found() }
  test
}

fn Test.check_open(self) {
  if @progress is not :open { fail error.conflict("that test is over", code: "test_over") }
}

// Hints are numbered from 1, and taken in order. Asking by number means that two teammates who ask
// at once don't take two.
pub fn State.take_hint(edit self, volunteer: Volunteer, id: Str, number: Int) {
  hunt = volunteer.hunt
  var test = @visible_test(volunteer.as_member(), id)
  revision = @saved_revision(hunt, test.puzzle, test.revision)
  if not 1 <= number <= revision.hints.size { fail error.not_found() }
  if number <= test.hints_taken { return }
  test.check_open()
  if number > test.hints_taken + 1 {
    fail error.conflict("take the earlier hints first", code: "hint_out_of_order")
  }

  @show_secrets(hunt, test.solvers, revision.hints[number - 1].reveals)
  test.hints_taken = number
  @tests.put((hunt, id), test)
}

pub fn State.report(edit self, volunteer: Volunteer, id: Str, take report: Report) {
  test = @visible_test(volunteer.as_member(), id)
  test.check_open()

  // Older data may have a test that stayed open when a solver was made an editor.
  if test.solvers.any(solver => @has_role(volunteer.hunt, solver, :editor)) {
    fail error.conflict("one of its solvers is an editor, so abandon it", code: "test_over")
  }

  @tests.put((volunteer.hunt, id), Test { ..test, progress: :reported(report) })
}

// An editor may do this too, to free the place of solvers who have gone quiet.
pub fn State.abandon(edit self, member: Member, id: Str) {
  test = @visible_test(member, id)
  test.check_open()
  @tests.put((member.hunt, id), Test { ..test, progress: :abandoned })
}

// Abandons the person's open test if none of its solvers is still a volunteer.
fn State.abandon_if_deserted(edit self, hunt: Str, solver: Str) {
  (_, test) = @open_test(hunt, solver) else return
  if not test.solvers.any(id => @has_role(hunt, id, :volunteer)) { @abandon_test_of(hunt, solver) }
}

// Abandons the person's open test if its own revision relies on one of these secrets.
fn State.abandon_if_spoiled(edit self, hunt: Str, solver: Str, leaked: [Secret]) {
  (_, test) = @open_test(hunt, solver) else return
  relies_on = @saved_revision(hunt, test.puzzle, test.revision).relies_on
  if relies_on.any(secret => leaked.has(secret)) { @abandon_test_of(hunt, solver) }
}

fn State.abandon_test_of(edit self, hunt: Str, solver: Str) {
  (key, test) = @open_test(hunt, solver) else return
  @tests.put(key, Test { ..test, progress: :abandoned })
}

// ## Reading tests

// A test, with just the part of its puzzle that its solvers may see. It names no secret.
pub data Handout {
  id: Text,
  test: Test,
  solver_names: List<Text>,
  content: Text,
  hints: List<Text>,
  hints_left: Int,
}

pub fn State.handout(self, member: Member, id: Str) -> Handout {
  claim succeeds == (@tests.row((member.hunt, id)) is some(test) and member.may_see(test))
  claim if succeeds { result.id == id and @is_fair_handout(result, member) }

  test = @visible_test(member, id)
  revision = @saved_revision(member.hunt, test.puzzle, test.revision)
  solver_names = test.solvers.map(solver => @name((member.hunt, solver)))
  hints = revision.hints[..test.hints_taken].map(hint => hint.text)
  hints_left = revision.hints.size - test.hints_taken
  Handout { id, test, solver_names, content: revision.content, hints, hints_left }
}

pub fn State.tests_for(self, member: Member, cursor: Str, limit: Int) -> Page<Handout> {
  if member.role == :editor {
    return @tests.all()
      .under(member.hunt)
      .reversed()
      .page(cursor, limit, (key, _) => @handout(member, key.1))
  }

  own = @tests.all_with_key(it => it.solver, (member.hunt, member.id))
  own.reversed().page(cursor, limit, (key, _) => @handout(member, key.1))
}

pub fn State.tests_of_puzzle(
  self,
  editor: Editor,
  id: Str,
  cursor: Str,
  limit: Int,
) -> Page<Handout> {
  _ = @puzzle(editor, id)
  member = @member(editor.hunt, editor.id)
  tests = @tests.all_with_key(it => it.puzzle, (editor.hunt, id))
  tests.reversed().page(cursor, limit, (key, _) => @handout(member, key.1))
}
