// A hunt's puzzles and volunteers, as the plain values that choices and warnings are made from.
part of state

// The puzzles that solvers are saved for, oldest first, with any rulings about `solvers`.
fn State.needs(self, hunt: Str, solvers: [Text] = []) -> List<Need> {
  claim @are_needs(result, hunt, solvers)

  keys = @puzzles.keys_in(:under(hunt))
  unfinished = keys.filter(key => @saved_puzzle(hunt, key.1).plan.stage != :done)
  needs = unfinished.map(key => @need(hunt, key.1, solvers))

  // The proof is many times slower without these steps.
  proof {
    prove unfinished == @unfinished(hunt)
    prove every need in needs { @is_unfinished(hunt, need.puzzle) }
    prove every need in needs { @is_true_of_rows(need, hunt, solvers) }
    prove every id: Text {
      if @is_unfinished(hunt, id) { unfinished.has((hunt, id)) }
    }

    prove every id: Text {
      if @is_unfinished(hunt, id) {
        any need in needs { need.puzzle == id }
      }
    }
  }

  needs
}

fn State.need(self, hunt: Str, id: Str, solvers: [Text]) -> Need {
  claim result.puzzle == id and @is_true_of_rows(result, hunt, solvers)

  puzzle = @saved_puzzle(hunt, id)
  plan = puzzle.plan
  revision = @saved_revision(hunt, id, puzzle.revision)
  filled = @tests.count_by(it => it.place, (hunt, id, puzzle.revision))
  unfilled = max(plan.tests_per_revision - filled, 0)
  revisions_to_come = max(plan.expected_revisions - puzzle.revision, 0)
  Need {
    puzzle: id,
    relies_on: revision.relies_on,
    exposes: Set.of(revision.shown() + revision.hinted()),
    is_open: plan.stage == :testing and unfilled > 0,
    future_tests: u16(unfilled + revisions_to_come * plan.tests_per_revision),
    counted_reserve: plan.counted_reserve(),
    min_solvers: plan.min_solvers,
    max_solvers: plan.max_solvers,
    ruling: @ruling(hunt, id, solvers),
  }
}

// Those of these people who are volunteers, as the planner sees them.
fn State.pool(self, people: [InHunt]) -> List<Solver> {
  claim result.size == people.count(key => @people.row(key)?.role == :volunteer)
  claim every relies_on: List<Secret> {
    planner.count_fresh(result, relies_on) == @fresh_among(people, relies_on)
  }

  var pool = List<Solver>()
  for at, key in people {
    invariant every relies_on: List<Secret> {
      planner.count_fresh(pool, relies_on) == @fresh_among(people[..at], relies_on)
    }

    pool.push(@as_solver(key) else continue)
  }

  pool
}

// What a volunteer has seen, or may yet see in the hints of an open test. Counting those now means
// that taking a hint never costs a puzzle a solver whom it was relying on.
fn State.as_solver(self, key: InHunt) -> Solver? {
  claim every relies_on: List<Secret> {
    @is_fresh_solver(key, relies_on)
      == (result is some(solver) and planner.is_fresh(solver, relies_on))
  }

  (hunt, id) = key
  var seen = @read_person(key, person => person.seen)
  if not @has_role(hunt, id, :volunteer) { return none }
  if @open_test(hunt, id) is some((_, test)) {
    seen.extend(@saved_revision(hunt, test.puzzle, test.revision).hinted())
  }

  prove every secret: Secret {
    seen.has(secret) == (@person(hunt, id).seen.has(secret) or @may_yet_see(key, secret))
  }

  seen
}
