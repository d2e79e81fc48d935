// The terms of this module's claims. They read the stored rows themselves, and call none of the
// code that they judge, so that a slip there can't change what's claimed too.
part of state

// ## Solvers

spec fn Test.occupies(self, solver: Str) -> Bool { @progress is :open and @solvers.has(solver) }

spec fn State.are_idle(self, hunt: Str, solvers: [Text]) -> Bool {
  every key: InHunt {
    if key.0 == hunt and @tests.row(key) is some(test) {
      every id in solvers { not test.occupies(id) }
    }
  }
}

spec fn State.leaves_no_teammate_out(self, hunt: Str, solvers: [Text]) -> Bool {
  every id in solvers {
    @people.row((hunt, id)) is some(person) and person.role == :volunteer and every other: Text {
      if person.team is some(team) and @people.row((hunt, other))?.team == team {
        solvers.has(other)
      }
    }
  }
}

// Whether a hint of the person's open test reveals the secret.
spec fn State.may_yet_see(self, person: InHunt, secret: Secret) -> Bool {
  (hunt, id) = person
  any key: InHunt {
    key.0 == hunt
      and @tests.row(key) is some(test)
      and test.occupies(id)
      and @revisions.row((hunt, test.puzzle, test.revision)) is some(revision)
      and revision.hints_at(secret)
  }
}

spec fn State.knows(self, key: InHunt, secret: Secret) -> Bool {
  @people.row(key) is some(person) and person.seen.has(secret)
}

// Whether the person's open test, or the last hint that it took, shows the secret.
spec fn State.is_just_shown(self, person: InHunt, secret: Secret) -> Bool {
  (hunt, id) = person
  any key: InHunt {
    key.0 == hunt
      and @tests.row(key) is some(test)
      and test.occupies(id)
      and @revisions.row((hunt, test.puzzle, test.revision)) is some(revision)
      and (revision.relies_on.has(secret)
        or revision.reveals.has(secret)
        or (revision.hints.get(test.hints_taken - 1) is some(hint) and hint.reveals.has(secret)))
  }
}

spec fn is_spoiled_only_by_test(before: State, after: State, key: InHunt) -> Bool {
  every secret: Secret {
    if after.knows(key, secret) {
      before.knows(key, secret) or after.is_just_shown(key, secret)
    }
  }
}

// Whether the solver is taking this test, and its own revision relies on one of the named secrets.
spec fn State.leak_spoils(self, hunt: Str, solver: Str, names: [Text], test: Test) -> Bool {
  revision = @revisions.row((hunt, test.puzzle, test.revision)) else return false
  test.occupies(solver) and any name in names {
    @secrets.row((hunt, name)) is some(secret) and revision.relies_on.has(secret)
  }
}

spec fn State.knows_none(self, hunt: Str, id: Str, secrets: [Secret]) -> Bool {
  @people.row((hunt, id)) is some(person)
    and every secret in secrets { not person.seen.has(secret) }
}

spec fn State.is_fresh_solver(self, key: InHunt, relies_on: [Secret]) -> Bool {
  person = @people.row(key) else return false
  person.role == :volunteer and every secret in relies_on {
    not person.seen.has(secret) and not @may_yet_see(key, secret)
  }
}

spec fn State.fresh_among(self, people: [InHunt], relies_on: [Secret]) -> Int {
  people.count(key => @is_fresh_solver(key, relies_on))
}

// ## Taking back a leak

type Knowledge = unseen | leaked | seen_for_good

spec fn State.knowledge(self, key: InHunt, secret: Secret) -> Knowledge {
  person = @people.row(key) else return :unseen
  if not person.seen.has(secret) { return :unseen }
  if person.only_leaked.has(secret) { :leaked } else { :seen_for_good }
}

spec fn State.is_named(self, hunt: Str, names: [Text], secret: Secret) -> Bool {
  any name in names { @secrets.row((hunt, name)) == secret }
}

spec fn State.is_valid_leak(self, hunt: Str, id: Str, names: [Text]) -> Bool {
  @people.row((hunt, id)) is not none
    and every name in names { @secrets.row((hunt, name)) is not none }
}

// ## Teams

spec fn State.is_volunteer_in(self, hunt: Str, key: InHunt) -> Bool {
  key.0 == hunt and @people.row(key)?.role == :volunteer
}

spec fn State.test_together(self, hunt: Str, one: InHunt, other: InHunt) -> Bool {
  team = @people.row(one)?.team
  @is_volunteer_in(hunt, one)
    and @is_volunteer_in(hunt, other)
    and (one == other or (team is not none and @people.row(other)?.team == team))
}

// Whether each is a whole team, and together they have each volunteer just once.
spec fn State.are_teams(self, teams: [List<InHunt>], hunt: Str) -> Bool {
  are_whole = every team in teams {
    not team.is_empty() and team.all_distinct(key => key) and every member in team {
      every other: InHunt { team.has(other) == @test_together(hunt, member, other) }
    }
  }

  are_apart = every at, team in teams {
    every earlier in 0..at {
      every member in team { not teams[earlier].has(member) }
    }
  }

  are_whole and are_apart and every key: InHunt {
    if @is_volunteer_in(hunt, key) {
      any team in teams { team.has(key) }
    }
  }
}

spec fn State.is_fresh_team(self, hunt: Str, puzzle: Str, team: [InHunt]) -> Bool {
  revision = @latest_revision(hunt, puzzle) else return false
  @fits(hunt, puzzle, team.size) and every key in team { @is_fresh_solver(key, revision.relies_on) }
}

// ## Consent

// The consent with this id, if it's about just these solvers taking the puzzle's latest revision.
spec fn State.on_file(self, hunt: Str, id: Str, puzzle: Str, solvers: [Text]) -> Consent? {
  consent = try @consents.row((hunt, id))
  is_about_them = consent.terms.puzzle == puzzle
    and @puzzles.row((hunt, puzzle))?.revision == consent.terms.revision
    and consent.terms.solvers == solvers
  if is_about_them { consent } else { none }
}

// A grant lapses while whoever made it isn't an editor.
spec fn State.is_in_force(self, hunt: Str, consent: Consent) -> Bool {
  consent.status == :granted
    and consent.decided_by is some(id)
    and @people.row((hunt, id))?.role == :editor
}

spec fn Terms.has_floors(self, floors: Map<Text, Size>) -> Bool {
  are_all_listed = every shortfall in @shortfalls { floors.get(shortfall.puzzle) == shortfall.left }
  are_all_listed and every puzzle, left in floors { @shortfalls.has(Shortfall { puzzle, left }) }
}

spec fn State.is_ruling(self, ruling: Ruling, hunt: Str, puzzle: Str, solvers: [Text]) -> Bool {
  is_on_file = any id: Text { @on_file(hunt, id, puzzle, solvers) is not none }
  (is_on_file or ruling is :undecided) and every id: Text {
    if @on_file(hunt, id, puzzle, solvers) is some(consent) {
      match ruling {
        :refused => consent.status == :refused
        :granted(floors) => @is_in_force(hunt, consent) and consent.terms.has_floors(floors)
        :undecided => consent.status != :refused and not @is_in_force(hunt, consent)
      }
    }
  }
}

// ## What a puzzle needs

spec fn State.is_unfinished(self, hunt: Str, id: Str) -> Bool {
  @puzzles.row((hunt, id)) is some(puzzle) and puzzle.plan.stage != :done
}

spec fn State.unfinished(self, hunt: Str) -> [InHunt] {
  @puzzles.keys_in(:under(hunt)).filter(key => @is_unfinished(hunt, key.1))
}

spec fn Revision.hints_at(self, secret: Secret) -> Bool {
  any hint in @hints { hint.reveals.has(secret) }
}

spec fn Revision.could_show(self, secret: Secret) -> Bool {
  @relies_on.has(secret) or @reveals.has(secret) or @hints_at(secret)
}

spec fn State.latest_revision(self, hunt: Str, id: Str) -> Revision? {
  puzzle = try @puzzles.row((hunt, id))
  @revisions.row((hunt, id, puzzle.revision))
}

// The latest revision's tests that weren't abandoned, as `TestIndexes.add_keys` claims.
spec fn State.tests_held(self, hunt: Str, id: Str, puzzle: Puzzle) -> Int {
  @tests.rows_with(it => it.place, (hunt, id, puzzle.revision)).size()
}

spec fn State.wants_test(self, hunt: Str, id: Str) -> Bool {
  puzzle = @puzzles.row((hunt, id)) else return false
  puzzle.plan.stage == :testing and @tests_held(hunt, id, puzzle) < puzzle.plan.tests_per_revision
}

spec fn State.fits(self, hunt: Str, id: Str, team_size: Int) -> Bool {
  puzzle = @puzzles.row((hunt, id)) else return false
  puzzle.plan.min_solvers <= team_size <= puzzle.plan.max_solvers
}

spec fn State.tests_to_come(self, hunt: Str, id: Str, puzzle: Puzzle) -> Int {
  wanted = puzzle.plan.tests_per_revision
  revisions = max(puzzle.plan.expected_revisions, puzzle.revision) - puzzle.revision + 1
  revisions * wanted - min(@tests_held(hunt, id, puzzle), wanted)
}

spec fn Puzzle.solvers_reserved(self) -> Int {
  if 0 < @plan.reserve < @plan.min_solvers { @plan.min_solvers } else { @plan.reserve }
}

spec fn State.is_true_of_rows(self, need: Need, hunt: Str, solvers: [Text]) -> Bool {
  puzzle = @puzzles.row((hunt, need.puzzle)) else return false
  revision = @latest_revision(hunt, need.puzzle) else return false
  need.relies_on == revision.relies_on
    and need.counted_reserve == puzzle.solvers_reserved()
    and need.min_solvers == puzzle.plan.min_solvers
    and need.max_solvers == puzzle.plan.max_solvers
    and need.is_open == @wants_test(hunt, need.puzzle)
    and need.future_tests == @tests_to_come(hunt, need.puzzle, puzzle)
    and @is_ruling(need.ruling, hunt, need.puzzle, solvers)
    and every secret: Secret { need.exposes.has(secret) == revision.could_show(secret) }
}

// Whether there's one need for each unfinished puzzle, and no others.
spec fn State.are_needs(self, needs: [Need], hunt: Str, solvers: [Text]) -> Bool {
  unfinished = @unfinished(hunt)
  are_in_order = needs.size == unfinished.size
    and every at, key in unfinished { needs[at].puzzle == key.1 }
  are_true = every need in needs {
    @is_unfinished(hunt, need.puzzle) and @is_true_of_rows(need, hunt, solvers)
  }

  are_in_order and are_true and every id: Text {
    if @is_unfinished(hunt, id) {
      any need in needs { need.puzzle == id }
    }
  }
}

spec fn State.is_true_supply(self, supply: Supply, hunt: Str, teams: [List<InHunt>]) -> Bool {
  puzzle = @puzzles.row((hunt, supply.puzzle)) else return false
  revision = @latest_revision(hunt, supply.puzzle) else return false
  fresh = @fresh_among(@people.keys_in(:under(hunt)), revision.relies_on)
  reserve = puzzle.solvers_reserved()
  wanted = reserve + puzzle.plan.min_solvers * supply.future_tests
  lacks_teams = supply.fresh_teams < supply.future_tests
  supply.fresh_solvers == fresh
    and supply.counted_reserve == reserve
    and supply.fresh_teams == teams.count(team => @is_fresh_team(hunt, supply.puzzle, team))
    and supply.future_tests == @tests_to_come(hunt, supply.puzzle, puzzle)
    and match supply.warning {
      none => not lacks_teams and (fresh > wanted or wanted == 0)
      some(:running_low) => not lacks_teams and max(reserve, 1) <= fresh <= wanted
      some(:too_few_teams) => lacks_teams and max(reserve, 1) <= fresh
      some(:below_reserve) => 0 < fresh < reserve
      some(:none_left) => fresh == 0 and wanted > 0
    }
}

// ## Shortfalls

// How many fresh solvers a test has to leave `other`, unless an editor consents. For the tested
// puzzle, that's enough for its later tests, if the team is larger than its minimum.
spec fn State.solvers_to_keep(self, hunt: Str, tested: Str, team_size: Int, other: Str) -> Int {
  puzzle = @puzzles.row((hunt, other)) else return 0
  if other != tested { return puzzle.solvers_reserved() }
  if team_size <= puzzle.plan.min_solvers { return 0 }
  puzzle.plan.min_solvers * (@tests_to_come(hunt, other, puzzle) - 1)
}

spec fn covers(shortfalls: [Shortfall], puzzle: Str, left: Int) -> Bool {
  any shortfall in shortfalls { shortfall.puzzle == puzzle and left >= shortfall.left }
}

// Whether an editor agreed that these solvers' test may leave `other` so few fresh solvers.
spec fn State.has_consent(
  self,
  hunt: Str,
  tested: Str,
  solvers: [Text],
  other: Str,
  left: Int,
) -> Bool {
  any id: Text {
    @on_file(hunt, id, tested, solvers) is some(consent)
      and @is_in_force(hunt, consent)
      and covers(consent.terms.shortfalls, other, left)
  }
}

// Rule 3 of NOTES.md, for a change in which these solvers begin a test.
spec fn keeps_enough(before: State, after: State, hunt: Str, tested: Str, solvers: [Text]) -> Bool {
  everyone = before.people.keys_in(:under(hunt))
  every other: Text {
    if before.puzzles.row((hunt, other)) is some(puzzle)
        and puzzle.plan.stage != :done
        and before.latest_revision(hunt, other) is some(revision) {
      had = before.fresh_among(everyone, revision.relies_on)
      left = after.fresh_among(everyone, revision.relies_on)
      left >= min(had, before.solvers_to_keep(hunt, tested, solvers.size, other))
        or before.has_consent(hunt, tested, solvers, other, left)
    }
  }
}

// Whether a test of `shown` would cost a puzzle that relies on these secrets none of the solvers.
spec fn State.costs_nobody(
  self,
  hunt: Str,
  solvers: [Text],
  shown: Revision,
  relies_on: [Secret],
) -> Bool {
  is_unrelated = every secret in relies_on { not shown.could_show(secret) }
  is_unrelated or every id in solvers { not @knows_none(hunt, id, relies_on) }
}

spec fn State.fresh_outside(self, people: [InHunt], solvers: [Text], relies_on: [Secret]) -> Int {
  people.count(key => not solvers.has(key.1) and @is_fresh_solver(key, relies_on))
}

// How many fresh solvers these solvers' test would leave `other`, if that's too few.
spec fn State.shortfall(self, hunt: Str, tested: Str, solvers: [Text], other: Str) -> Int? {
  if not @is_unfinished(hunt, other) { return none }
  shown = try @latest_revision(hunt, tested)
  wanted = @solvers_to_keep(hunt, tested, solvers.size, other)
  relies_on = (try @latest_revision(hunt, other)).relies_on
  left = @fresh_outside(@people.keys_in(:under(hunt)), solvers, relies_on)
  if left >= wanted or @costs_nobody(hunt, solvers, shown, relies_on) { none } else { left }
}

spec fn State.spares(self, hunt: Str, tested: Str, solvers: [Text], other: Str) -> Bool {
  left = @shortfall(hunt, tested, solvers, other) else return true
  @has_consent(hunt, tested, solvers, other, left)
}

spec fn State.can_afford(self, hunt: Str, tested: Str, solvers: [Text]) -> Bool {
  every other: Text { @spares(hunt, tested, solvers, other) }
}

// Whether the change spoils nobody but the solvers, and them only by what `shown` could show.
spec fn spoils_only(
  before: State,
  after: State,
  hunt: Str,
  solvers: [Text],
  shown: Revision,
) -> Bool {
  every key: InHunt {
    every relies_on: List<Secret> {
      if before.is_fresh_solver(key, relies_on) and not after.is_fresh_solver(key, relies_on) {
        key.0 == hunt
          and solvers.has(key.1)
          and any secret in relies_on { shown.could_show(secret) }
      }
    }
  }
}

// ## Choosing a test

spec fn State.may_take(self, hunt: Str, tested: Str, solvers: [Text]) -> Bool {
  revision = @latest_revision(hunt, tested) else return false
  @wants_test(hunt, tested)
    and @fits(hunt, tested, solvers.size)
    and every id in solvers { @knows_none(hunt, id, revision.relies_on) }
}

spec fn State.may_begin(self, hunt: Str, tested: Str, solvers: [Text]) -> Bool {
  @may_take(hunt, tested, solvers) and @can_afford(hunt, tested, solvers)
}

spec fn State.may_ask(self, hunt: Str, tested: Str, solvers: [Text]) -> Bool {
  @may_take(hunt, tested, solvers)
    and every id: Text { @on_file(hunt, id, tested, solvers)?.status != :refused }
}

spec fn State.are_shortfalls(
  self,
  shortfalls: [Shortfall],
  hunt: Str,
  tested: Str,
  solvers: [Text],
) -> Bool {
  are_real = every listed in shortfalls {
    @shortfall(hunt, tested, solvers, listed.puzzle) == listed.left
  }

  are_real and every other: Text {
    if @shortfall(hunt, tested, solvers, other) is not none {
      any listed in shortfalls { listed.puzzle == other }
    }
  }
}

// Each future test of `other` counts once for each solver who could no longer take it. For the
// tested puzzle, that leaves out this test and one of its solvers.
spec fn State.cost_to(self, hunt: Str, tested: Str, solvers: [Text], other: Str) -> Int {
  shown = @latest_revision(hunt, tested) else return 0
  puzzle = @puzzles.row((hunt, other)) else return 0
  revision = @latest_revision(hunt, other) else return 0
  is_spoiled = any secret in revision.relies_on { shown.could_show(secret) }
  if not is_spoiled { return 0 }
  tests = @tests_to_come(hunt, other, puzzle)
  lost = solvers.count(id => @knows_none(hunt, id, revision.relies_on))
  if other == tested { max(tests - 1, 0) * max(lost - 1, 0) } else { tests * lost }
}

spec fn State.cost(self, hunt: Str, tested: Str, solvers: [Text]) -> Int {
  @unfinished(hunt).sum(key => @cost_to(hunt, tested, solvers, key.1))
}

// Whether it's of a latest revision that its solvers may begin, and no other such costs less.
spec fn State.is_best_test(self, hunt: Str, test: Test) -> Bool {
  @puzzles.row((hunt, test.puzzle))?.revision == test.revision
    and @may_begin(hunt, test.puzzle, test.solvers)
    and every id: Text {
      if @may_begin(hunt, id, test.solvers) {
        @cost(hunt, test.puzzle, test.solvers) <= @cost(hunt, id, test.solvers)
      }
    }
}

spec fn State.are_true_terms(self, hunt: Str, terms: Terms) -> Bool {
  @puzzles.row((hunt, terms.puzzle))?.revision == terms.revision
    and @may_ask(hunt, terms.puzzle, terms.solvers)
    and @are_shortfalls(terms.shortfalls, hunt, terms.puzzle, terms.solvers)
}

// ## What a solver is shown

spec fn Member.may_see(self, test: Test) -> Bool { @role == :editor or test.solvers.has(@id) }

// Whether it has the revision that the test began with, and just the hints that were taken.
spec fn State.is_fair_handout(self, handout: Handout, member: Member) -> Bool {
  test = @tests.row((member.hunt, handout.id)) else return false
  revision = @revisions.row((member.hunt, test.puzzle, test.revision)) else return false
  member.may_see(test)
    and handout.test == test
    and handout.content == revision.content
    and handout.hints.size == test.hints_taken
    and every at, text in handout.hints { revision.hints.get(at)?.text == text }
}
