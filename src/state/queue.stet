// Handing out tests. This describes the hunt to the planner, and acts on its choice.
part of state

// The id of the test that began, or of the request that editors have to answer.
pub type Claimed = began(Text) | awaits_consent(Text)

// Claims the next test for the volunteer and their team.
pub fn State.claim_test(edit self, edit tx: Tx, volunteer: Volunteer) -> Claimed {
  claim every key: InHunt {
    if (old self).tests.row(key) is none and @tests.row(key) is some(test) {
      (old self).is_best_test(key.0, test)
        and (old self).are_fresh(key.0, test.solvers, test.puzzle, test.revision)
        and keeps_enough(old self, self, key.0, test.puzzle, test.solvers)
    }
  }

  claim every key: InHunt {
    if (old self).consents.row(key) is none and @consents.row(key) is some(consent) {
      (old self).are_true_terms(key.0, consent.terms)
    }
  }

  // It uses up only its own test's grant, spoils only by that test, and changes nobody's role.
  claim every key: InHunt {
    if @consents.row(key) is some(consent)
        and consent.status == :used
        and (old self).consents.row(key) != consent {
      key.0 == volunteer.hunt
        and succeeds
        and result is :began(id)
        and @tests.row((key.0, id)) is some(test)
        and test.occupies(volunteer.id)
        and consent.terms.are_for(test)
    }
  }

  claim every key: InHunt { is_spoiled_only_by_test(old self, self, key) }
  claim every key: InHunt { @people.row(key)?.role == (old self).people.row(key)?.role }

  // A team that isn't testing is never turned away from a test that it may begin.
  claim every id: Text {
    team = (old self).solvers_with(volunteer)
    if (old self).are_idle(volunteer.hunt, team)
        and (old self).may_begin(volunteer.hunt, id, team) {
      succeeds and result is :began(test) and @tests.row((volunteer.hunt, test))?.solvers == team
    }
  }

  hunt = volunteer.hunt
  solvers = @solvers_with(volunteer)
  @check_idle(hunt, solvers)
  (puzzle, shortfalls) = @next_puzzle(hunt, solvers)
  if shortfalls is some(losses) {
    terms = Terms {
      puzzle,
      revision: @saved_puzzle(hunt, puzzle).revision,
      solvers,
      shortfalls: losses,
    }

    return :awaits_consent(@ask_consent(edit tx, hunt, terms))
  }

  @settle_consents(hunt, puzzle, solvers)
  id = @begin_test(edit tx, hunt, puzzle, solvers)

  // The proof is many times slower without this step.
  prove @tests.row((hunt, id)) is some(test) and (old self).is_best_test(hunt, test)
  proof affordable_test_keeps_enough(old self, self, hunt, puzzle, solvers)
  :began(id)
}

// The planner's choice, with its shortfalls if editors have yet to consent to them.
fn State.next_puzzle(self, hunt: Str, solvers: [Text]) -> (Text, List<Shortfall>?) {
  claim if succeeds { @may_take(hunt, result.0, solvers) }
  claim if succeeds {
    @puzzles.row((hunt, result.0)) is some(puzzle)
      and @are_fresh(hunt, solvers, result.0, puzzle.revision)
  }

  // They get a test whenever they may begin one, and none of those spoils less.
  claim if succeeds and result.1 is none { @can_afford(hunt, result.0, solvers) }
  claim every id: Text {
    if @may_begin(hunt, id, solvers) {
      succeeds and result.1 is none and @cost(hunt, result.0, solvers) <= @cost(hunt, id, solvers)
    }
  }

  // Otherwise editors are told the true loss of a test that they haven't refused, if there is one.
  claim every id: Text {
    if @may_ask(hunt, id, solvers) { succeeds }
  }

  claim if succeeds and result.1 is some(shortfalls) {
    @may_ask(hunt, result.0, solvers) and @are_shortfalls(shortfalls, hunt, result.0, solvers)
  }

  needs = @needs(hunt, solvers)
  team = solvers.map(id => @person(hunt, id).seen)
  others = @pool(@everyone(hunt).filter(key => not solvers.has(key.1)))
  spec told = Briefing { hunt, solvers, needs, team, others }
  proof judged_alike(self, told)
  match planner.choose(needs, team, others) {
    :assign(at) => (needs[at].puzzle, none)
    :ask(at, shortfalls) => {
      proof shortfalls_alike(self, told, needs[at], shortfalls)
      (needs[at].puzzle, some(shortfalls))
    }
    :nothing => fail no_test_error(planner.obstacle(needs, team))
  }
}

// It names no puzzle and no size, since the volunteer hasn't been given that puzzle.
fn no_test_error(obstacle: Obstacle) -> error.Error {
  match obstacle {
    :team_too_large => error.conflict("a puzzle wants a smaller team", code: "team_too_large")
    :team_too_small => error.conflict("a puzzle wants a larger team", code: "team_too_small")
    :nothing_to_test => error.conflict("there's no test for you now", code: "nothing_to_test")
  }
}

pub data Supply {
  puzzle: Text,
  fresh_solvers: Size,
  fresh_teams: Size,
  reserve: Size,
  future_tests: Int,
  warning: Warning?,
}

// How each unfinished puzzle stands.
pub fn State.supplies(self, editor: Editor) -> List<Supply> {
  claim every id: Text {
    @is_unfinished(editor.hunt, id) == any supply in result { supply.puzzle == id }
  }

  claim every supply in result { @is_true_supply(supply, editor.hunt, @teams(editor.hunt)) }

  teams = @teams(editor.hunt)
  pools = teams.map(team => @pool(team))
  @needs(editor.hunt).map(need => {
    fresh = need.fresh_in(pools)
    proof fresh_alike(self, editor.hunt, teams, pools, need)
    Supply {
      puzzle: need.puzzle,
      fresh_solvers: fresh.solvers,
      fresh_teams: fresh.teams,
      reserve: need.reserve,
      future_tests: need.future_tests,
      warning: need.warning(fresh),
    }
  })
}

// How a team stands toward one puzzle. `spoiled` are the members who aren't fresh solvers of it.
pub data Standing is Json { members: List<Text>, spoiled: List<Text>, fits: Bool }

// Every team's standing, in the order of their first members' names.
pub fn State.standings(self, editor: Editor, id: Str) -> List<Standing> {
  hunt = editor.hunt
  Puzzle { plan, revision } = @puzzle(editor, id)
  relies_on = @saved_revision(hunt, id, revision).relies_on
  standings = @teams(hunt).map(team => {
    spoiled = team.filter(
      key => not (@as_solver(key) is some(solver) and planner.is_fresh(solver, relies_on))
    )
    Standing {
      members: @sorted_names(team),
      spoiled: @sorted_names(spoiled),
      fits: plan.fits(team.size),
    }
  })

  standings.sorted_by(standing => standing.members[0])
}

// The puzzles that solvers are saved for, oldest first, with any rulings about `solvers`.
fn State.needs(self, hunt: Str, solvers: [Text] = []) -> List<Need> {
  claim @are_needs(result, hunt, solvers)

  keys = @puzzles.keys_in(:under(hunt))
  unfinished = keys.filter(key => @saved_puzzle(hunt, key.1).plan.stage != :done)
  needs = unfinished.map(key => @need(hunt, key.1, solvers))

  // The proof is many times slower without these steps.
  proof {
    prove unfinished == @unfinished(hunt)
    prove every need in needs { @is_unfinished(hunt, need.puzzle) }
    prove every need in needs { @is_true_of_rows(need, hunt, solvers) }
    prove every id: Text {
      if @is_unfinished(hunt, id) { unfinished.has((hunt, id)) }
    }

    prove every id: Text {
      if @is_unfinished(hunt, id) {
        any need in needs { need.puzzle == id }
      }
    }
  }

  needs
}

fn State.need(self, hunt: Str, id: Str, solvers: [Text]) -> Need {
  claim result.puzzle == id and @is_true_of_rows(result, hunt, solvers)

  puzzle = @saved_puzzle(hunt, id)
  plan = puzzle.plan
  revision = @saved_revision(hunt, id, puzzle.revision)
  filled = @tests.count_by(it => it.place, (hunt, id, puzzle.revision))
  unfilled = max(plan.tests_per_revision - filled, 0)
  revisions_to_come = max(plan.expected_revisions - puzzle.revision, 0)
  Need {
    puzzle: id,
    relies_on: revision.relies_on,
    exposes: Set.of(revision.shown() + revision.hinted()),
    is_open: plan.stage == :testing and unfilled > 0,
    future_tests: u16(unfilled + revisions_to_come * plan.tests_per_revision),
    reserve: plan.counted_reserve(),
    min_solvers: plan.min_solvers,
    max_solvers: plan.max_solvers,
    ruling: @ruling(hunt, id, solvers),
  }
}

// Those of these people who are volunteers, as the planner sees them.
fn State.pool(self, people: [InHunt]) -> List<Solver> {
  claim result.size == people.count(key => @people.row(key)?.role == :volunteer)
  claim every relies_on: List<Secret> {
    planner.count_fresh(result, relies_on) == @fresh_among(people, relies_on)
  }

  var pool = List<Solver>()
  for at, key in people {
    invariant every relies_on: List<Secret> {
      planner.count_fresh(pool, relies_on) == @fresh_among(people[..at], relies_on)
    }

    pool.push(@as_solver(key) else continue)
  }

  pool
}

// What a volunteer has seen, or may yet see in the hints of an open test. Counting those now means
// that taking a hint never costs a puzzle a solver whom it was relying on.
fn State.as_solver(self, key: InHunt) -> Solver? {
  claim every relies_on: List<Secret> {
    @is_fresh_solver(key, relies_on)
      == (result is some(solver) and planner.is_fresh(solver, relies_on))
  }

  (hunt, id) = key
  var seen = @people.read(key, person => person.seen) else panic("a person's row is never removed")
  if not @has_role(hunt, id, :volunteer) { return none }
  if @open_test(hunt, id) is some((_, test)) {
    seen.extend(@saved_revision(hunt, test.puzzle, test.revision).hinted())
  }

  prove every secret: Secret {
    seen.has(secret) == (@person(hunt, id).seen.has(secret) or @may_yet_see(key, secret))
  }

  seen
}
