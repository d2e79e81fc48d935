// Handing out tests. This describes the hunt to the planner, and acts on its choice.
part of state

// The id of the test that began, or of the request that editors have to answer.
pub type Claimed = began(Text) | awaits_consent(Text)

// Claims the next test for the volunteer and their team.
pub fn State.claim_test(edit self, edit tx: Tx, volunteer: Volunteer) -> Claimed {
  hunt = volunteer.hunt
  solvers = @solvers_with(volunteer)
  @check_idle(hunt, solvers)

  var needs = @needs(hunt)
  for edit need in needs { need.ruling = @ruling(hunt, need.puzzle, solvers) }
  team = solvers.map(id => @person(hunt, id).seen)
  match planner.choose(needs, team, @pool(hunt, except: solvers)) {
    :assign(at) => {
      @settle_consents(hunt, needs[at].puzzle, solvers)
      :began(@begin_test(edit tx, hunt, needs[at].puzzle, solvers))
    }
    :ask(at, shortfalls) => {
      puzzle = needs[at].puzzle
      terms = Terms { puzzle, revision: @saved_puzzle(hunt, puzzle).revision, solvers, shortfalls }
      :awaits_consent(@ask_consent(edit tx, hunt, terms))
    }
    :nothing => fail error.conflict("there's no test for you now", code: "nothing_to_test")
  }
}

pub data Supply { puzzle: Text, fresh_solvers: Size, future_tests: Int, warning: Warning? }

// How each unfinished puzzle stands.
pub fn State.supplies(self, editor: Editor) -> List<Supply> {
  pool = @pool(editor.hunt)
  @needs(editor.hunt).map(need => {
    fresh_solvers = planner.count_fresh(pool, need.relies_on)
    Supply {
      puzzle: need.puzzle,
      fresh_solvers,
      future_tests: need.future_tests,
      warning: need.warning(fresh_solvers),
    }
  })
}

// The puzzles that solvers are saved for, oldest first.
fn State.needs(self, hunt: Str) -> List<Need> {
  unfinished = @all_puzzles(hunt).filter(((_, puzzle)) => puzzle.plan.stage != :done)
  unfinished.map(((id, puzzle)) => @need(hunt, id, puzzle))
}

fn State.need(self, hunt: Str, id: Str, puzzle: Puzzle) -> Need {
  plan = puzzle.plan
  revision = @saved_revision(hunt, id, puzzle.revision)
  filled = @tests.count_by(it => it.place, (hunt, id, puzzle.revision))
  unfilled = max(plan.tests_per_revision - filled, 0)
  revisions_to_come = max(plan.expected_revisions - puzzle.revision, 0)
  Need {
    puzzle: id,
    relies_on: revision.relies_on,
    exposes: Set.of(revision.shown() + revision.hinted()),
    is_open: plan.stage == :testing and unfilled > 0,
    future_tests: u16(unfilled + revisions_to_come * plan.tests_per_revision),
    reserve: plan.reserve,
  }
}

// What each of the hunt's volunteers has seen, or may yet see in the hints of an open test.
// Counting those now means that taking a hint never costs a puzzle a solver whom it was relying on.
fn State.pool(self, hunt: Str, except: [Text] = []) -> List<Solver> {
  var pool = List<Solver>()
  for row in @people.all().under(hunt) {
    id = row.key().1
    var person = row.value()
    if person.role != :volunteer or except.has(id) { continue }
    if @open_test(hunt, id) is some((_, test)) {
      person.seen.extend(@saved_revision(hunt, test.puzzle, test.revision).hinted())
    }

    pool.push(person.seen)
  }

  pool
}
