// Handing out tests. This describes the hunt to the planner, and acts on its choice.
part of state

// The id of the test that began, or of the request that editors have to answer.
pub type Claimed = began(Text) | awaits_consent(Text)

// Claims the next test for the volunteer and their team.
pub fn State.claim_test(edit self, edit tx: Tx, volunteer: Volunteer) -> Claimed {
  claim every key: InHunt {
    if (old self).tests.row(key) is none and @tests.row(key) is some(test) {
      (old self).is_best_test(key.0, test)
        and (old self).are_fresh(key.0, test.solvers, test.puzzle, test.revision)
        and keeps_enough(old self, self, key.0, test.puzzle, test.solvers)
    }
  }

  claim every key: InHunt {
    if (old self).consents.row(key) is none and @consents.row(key) is some(consent) {
      (old self).are_true_terms(key.0, consent.terms)
    }
  }

  // It uses up only its own test's grant, spoils only by that test, and changes nobody's role.
  claim every key: InHunt {
    if @consents.row(key) is some(consent)
        and consent.status == :used
        and (old self).consents.row(key) != consent {
      key.0 == volunteer.hunt
        and succeeds
        and result is :began(id)
        and @tests.row((key.0, id)) is some(test)
        and test.occupies(volunteer.id)
        and consent.terms.are_for(test)
    }
  }

  claim every key: InHunt { is_spoiled_only_by_test(old self, self, key) }
  claim every key: InHunt { @people.row(key)?.role == (old self).people.row(key)?.role }

  // A team that isn't testing is never turned away from a test that it may begin.
  claim every id: Text {
    team = (old self).solvers_with(volunteer)
    if (old self).are_idle(volunteer.hunt, team)
        and (old self).may_begin(volunteer.hunt, id, team) {
      succeeds and result is :began(test) and @tests.row((volunteer.hunt, test))?.solvers == team
    }
  }

  hunt = volunteer.hunt
  solvers = @solvers_with(volunteer)
  @check_idle(hunt, solvers)
  (puzzle, to_ask) = @next_puzzle(hunt, solvers)
  if to_ask is some(shortfalls) {
    terms = Terms { puzzle, revision: @saved_puzzle(hunt, puzzle).revision, solvers, shortfalls }
    return :awaits_consent(@ask_consent(edit tx, hunt, terms))
  }

  @settle_consents(hunt, puzzle, solvers)
  id = @begin_test(edit tx, hunt, puzzle, solvers)

  // The proof is many times slower without this step.
  prove @tests.row((hunt, id)) is some(test) and (old self).is_best_test(hunt, test)
  proof affordable_test_keeps_enough(old self, self, hunt, puzzle, solvers)
  :began(id)
}

// The planner's choice, with its shortfalls if editors have yet to consent to them.
fn State.next_puzzle(self, hunt: Str, solvers: [Text]) -> (Text, List<Shortfall>?) {
  claim if succeeds { @may_take(hunt, result.0, solvers) }
  claim if succeeds {
    @puzzles.row((hunt, result.0)) is some(puzzle)
      and @are_fresh(hunt, solvers, result.0, puzzle.revision)
  }

  // They get a test whenever they may begin one, and none of those spoils less.
  claim if succeeds and result.1 is none { @can_afford(hunt, result.0, solvers) }
  claim every id: Text {
    if @may_begin(hunt, id, solvers) {
      succeeds and result.1 is none and @cost(hunt, result.0, solvers) <= @cost(hunt, id, solvers)
    }
  }

  // Otherwise editors are told the true shortfalls of a test that they haven't refused, if there is
  // one.
  claim every id: Text {
    if @may_ask(hunt, id, solvers) { succeeds }
  }

  claim if succeeds and result.1 is some(shortfalls) {
    @may_ask(hunt, result.0, solvers) and @are_shortfalls(shortfalls, hunt, result.0, solvers)
  }

  needs = @needs(hunt, solvers)
  team = solvers.map(id => @person(hunt, id).seen)
  others = @pool(@everyone(hunt).filter(key => not solvers.has(key.1)))
  spec told = Briefing { hunt, solvers, needs, team, others }
  proof judged_alike(self, told)
  match planner.choose(needs, team, others) {
    :assign(at) => (needs[at].puzzle, none)
    :ask(at, shortfalls) => {
      proof shortfalls_alike(self, told, needs[at], shortfalls)
      (needs[at].puzzle, some(shortfalls))
    }
    :nothing => fail no_test_error(planner.obstacle(needs, team))
  }
}

// It names no puzzle and no size, since the volunteer hasn't been given that puzzle.
fn no_test_error(obstacle: Obstacle) -> error.Error {
  match obstacle {
    :team_too_large => error.conflict("a puzzle wants a smaller team", code: "team_too_large")
    :team_too_small => error.conflict("a puzzle wants a larger team", code: "team_too_small")
    :nothing_to_test => error.conflict("there's no test for you now", code: "nothing_to_test")
  }
}
