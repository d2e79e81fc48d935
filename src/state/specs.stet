// The terms of this module's claims. They read the stored rows themselves, and call none of the
// code that they judge, so that a slip there can't change what's claimed too.
part of state

// ## Solvers

spec fn Test.occupies(self, solver: Str) -> Bool { @progress is :open and @solvers.has(solver) }

spec fn State.leaves_no_teammate_out(self, hunt: Str, solvers: [Text]) -> Bool {
  every id in solvers {
    @people.row((hunt, id)) is some(person) and person.role == :volunteer and every other: Text {
      if person.team is some(team) and @people.row((hunt, other))?.team == team {
        solvers.has(other)
      }
    }
  }
}

// Whether a hint of the person's open test reveals the secret.
spec fn State.may_yet_see(self, person: InHunt, secret: Secret) -> Bool {
  (hunt, id) = person
  any key: InHunt {
    key.0 == hunt
      and @tests.row(key) is some(test)
      and test.occupies(id)
      and @revisions.row((hunt, test.puzzle, test.revision)) is some(revision)
      and revision.hints_at(secret)
  }
}

spec fn State.knows_none(self, hunt: Str, id: Str, secrets: [Secret]) -> Bool {
  @people.row((hunt, id)) is some(person)
    and every secret in secrets { not person.seen.has(secret) }
}

spec fn State.is_fresh_solver(self, key: InHunt, relies_on: [Secret]) -> Bool {
  person = @people.row(key) else return false
  person.role == :volunteer and every secret in relies_on {
    not person.seen.has(secret) and not @may_yet_see(key, secret)
  }
}

spec fn State.fresh_among(self, people: [InHunt], relies_on: [Secret]) -> Int {
  people.count(key => @is_fresh_solver(key, relies_on))
}

// ## Consent

// The consent with this id, if it's about just these solvers taking the puzzle's latest revision.
spec fn State.on_file(self, hunt: Str, id: Str, puzzle: Str, solvers: [Text]) -> Consent? {
  consent = try @consents.row((hunt, id))
  is_about_them = consent.terms.puzzle == puzzle
    and @puzzles.row((hunt, puzzle))?.revision == consent.terms.revision
    and consent.terms.solvers == solvers
  if is_about_them { consent } else { none }
}

// A grant lapses while whoever made it isn't an editor.
spec fn State.is_in_force(self, hunt: Str, consent: Consent) -> Bool {
  consent.status == :granted
    and consent.decided_by is some(id)
    and @people.row((hunt, id))?.role == :editor
}

spec fn Terms.has_floors(self, floors: Map<Text, Size>) -> Bool {
  are_all_listed = every shortfall in @shortfalls { floors.has(shortfall.puzzle) }
  are_all_listed and every puzzle, left in floors { @shortfalls.has(Shortfall { puzzle, left }) }
}

spec fn State.is_ruling(self, ruling: Ruling, hunt: Str, puzzle: Str, solvers: [Text]) -> Bool {
  is_refused = any id: Text { @on_file(hunt, id, puzzle, solvers)?.status == :refused }
  match ruling {
    :refused => is_refused
    :granted(floors) => not is_refused and any id: Text {
      @on_file(hunt, id, puzzle, solvers) is some(consent)
        and @is_in_force(hunt, consent)
        and consent.terms.has_floors(floors)
    }
    :undecided => not is_refused and every id: Text {
      if @on_file(hunt, id, puzzle, solvers) is some(consent) { not @is_in_force(hunt, consent) }
    }
  }
}

// ## What a puzzle needs

spec fn State.is_unfinished(self, hunt: Str, id: Str) -> Bool {
  @puzzles.row((hunt, id)) is some(puzzle) and puzzle.plan.stage != :done
}

spec fn Revision.hints_at(self, secret: Secret) -> Bool {
  any hint in @hints { hint.reveals.has(secret) }
}

spec fn Revision.could_show(self, secret: Secret) -> Bool {
  @relies_on.has(secret) or @reveals.has(secret) or @hints_at(secret)
}

spec fn State.latest_revision(self, hunt: Str, id: Str) -> Revision? {
  puzzle = try @puzzles.row((hunt, id))
  @revisions.row((hunt, id, puzzle.revision))
}

// The latest revision's tests that weren't abandoned, as `TestIndexes.add_keys` claims.
spec fn State.tests_held(self, hunt: Str, id: Str, puzzle: Puzzle) -> Int {
  @tests.rows_with(it => it.place, (hunt, id, puzzle.revision)).size()
}

spec fn State.tests_to_come(self, hunt: Str, id: Str, puzzle: Puzzle) -> Int {
  wanted = puzzle.plan.tests_per_revision
  revisions = max(puzzle.plan.expected_revisions, puzzle.revision) - puzzle.revision + 1
  revisions * wanted - min(@tests_held(hunt, id, puzzle), wanted)
}

spec fn State.is_true_of_rows(self, need: Need, hunt: Str, solvers: [Text]) -> Bool {
  puzzle = @puzzles.row((hunt, need.puzzle)) else return false
  revision = @latest_revision(hunt, need.puzzle) else return false
  has_room = @tests_held(hunt, need.puzzle, puzzle) < puzzle.plan.tests_per_revision
  need.relies_on == revision.relies_on
    and need.reserve == puzzle.plan.reserve
    and need.is_open == (puzzle.plan.stage == :testing and has_room)
    and need.future_tests == @tests_to_come(hunt, need.puzzle, puzzle)
    and @is_ruling(need.ruling, hunt, need.puzzle, solvers)
    and every secret: Secret { need.exposes.has(secret) == revision.could_show(secret) }
}

spec fn State.is_true_supply(self, supply: Supply, hunt: Str) -> Bool {
  puzzle = @puzzles.row((hunt, supply.puzzle)) else return false
  revision = @latest_revision(hunt, supply.puzzle) else return false
  fresh = @fresh_among(@people.keys_in(:under(hunt)), revision.relies_on)
  wanted = puzzle.plan.reserve + supply.future_tests
  supply.fresh_solvers == fresh
    and supply.future_tests == @tests_to_come(hunt, supply.puzzle, puzzle)
    and match supply.warning {
      none => fresh > wanted or wanted == 0
      some(:running_low) => max(puzzle.plan.reserve, 1) <= fresh <= wanted
      some(:below_reserve) => 0 < fresh < puzzle.plan.reserve
      some(:none_left) => fresh == 0 and wanted > 0
    }
}

// ## Reserves

spec fn covers(shortfalls: [Shortfall], puzzle: Str, left: Int) -> Bool {
  any shortfall in shortfalls { shortfall.puzzle == puzzle and left >= shortfall.left }
}

// Whether an editor agreed that these solvers' test may leave `other` so few fresh solvers.
spec fn State.has_consent(
  self,
  hunt: Str,
  tested: Str,
  solvers: [Text],
  other: Str,
  left: Int,
) -> Bool {
  any id: Text {
    @on_file(hunt, id, tested, solvers) is some(consent)
      and @is_in_force(hunt, consent)
      and covers(consent.terms.shortfalls, other, left)
  }
}

// The brief's rule, for a change in which these solvers begin a test.
spec fn keeps_reserves(
  before: State,
  after: State,
  hunt: Str,
  tested: Str,
  solvers: [Text],
) -> Bool {
  everyone = before.people.keys_in(:under(hunt))
  every other: Text {
    if other != tested
        and before.puzzles.row((hunt, other)) is some(puzzle)
        and puzzle.plan.stage != :done
        and before.latest_revision(hunt, other) is some(revision) {
      had = before.fresh_among(everyone, revision.relies_on)
      left = after.fresh_among(everyone, revision.relies_on)
      left >= min(had, puzzle.plan.reserve)
        or before.has_consent(hunt, tested, solvers, other, left)
    }
  }
}

// Whether a test of `shown` would cost a puzzle that relies on these secrets none of the solvers.
spec fn State.costs_nobody(
  self,
  hunt: Str,
  solvers: [Text],
  shown: Revision,
  relies_on: [Secret],
) -> Bool {
  is_unrelated = every secret in relies_on { not shown.could_show(secret) }
  is_unrelated or every id in solvers { not @knows_none(hunt, id, relies_on) }
}

spec fn State.fresh_outside(self, people: [InHunt], solvers: [Text], relies_on: [Secret]) -> Int {
  people.count(key => not solvers.has(key.1) and @is_fresh_solver(key, relies_on))
}

// How many fresh solvers these solvers' test would leave `other`, if it would drop below its
// reserve.
spec fn State.shortfall(self, hunt: Str, tested: Str, solvers: [Text], other: Str) -> Int? {
  shown = try @latest_revision(hunt, tested)
  plan = (try @puzzles.row((hunt, other))).plan
  relies_on = (try @latest_revision(hunt, other)).relies_on
  left = @fresh_outside(@people.keys_in(:under(hunt)), solvers, relies_on)
  is_safe = other == tested
    or plan.stage == :done
    or left >= plan.reserve
    or @costs_nobody(hunt, solvers, shown, relies_on)
  if is_safe { none } else { left }
}

spec fn State.spares(self, hunt: Str, tested: Str, solvers: [Text], other: Str) -> Bool {
  left = @shortfall(hunt, tested, solvers, other) else return true
  @has_consent(hunt, tested, solvers, other, left)
}

spec fn State.can_afford(self, hunt: Str, tested: Str, solvers: [Text]) -> Bool {
  every other: Text { @spares(hunt, tested, solvers, other) }
}

// Whether the change spoils nobody but the solvers, and them only by what `shown` could show.
spec fn spoils_only(
  before: State,
  after: State,
  hunt: Str,
  solvers: [Text],
  shown: Revision,
) -> Bool {
  every key: InHunt {
    every relies_on: List<Secret> {
      if before.is_fresh_solver(key, relies_on) and not after.is_fresh_solver(key, relies_on) {
        key.0 == hunt
          and solvers.has(key.1)
          and any secret in relies_on { shown.could_show(secret) }
      }
    }
  }
}
