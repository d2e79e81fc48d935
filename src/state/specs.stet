// The terms of this module's claims. They read the stored rows themselves, and call none of the
// code that they judge, so that a slip there can't change what's claimed too.
part of state

// ## Solvers

spec fn Test.occupies(self, solver: Str) -> Bool { @progress is :open and @solvers.has(solver) }

spec fn State.leaves_no_teammate_out(self, hunt: Str, solvers: [Text]) -> Bool {
  every id in solvers {
    @people.row((hunt, id)) is some(person) and person.role == :volunteer and every other: Text {
      if person.team is some(team) and @people.row((hunt, other))?.team == team {
        solvers.has(other)
      }
    }
  }
}

// ## Consent

// The consent with this id, if it's about just these solvers taking the puzzle's latest revision.
spec fn State.on_file(self, hunt: Str, id: Str, puzzle: Str, solvers: [Text]) -> Consent? {
  consent = try @consents.row((hunt, id))
  is_about_them = consent.terms.puzzle == puzzle
    and @puzzles.row((hunt, puzzle))?.revision == consent.terms.revision
    and consent.terms.solvers == solvers
  if is_about_them { consent } else { none }
}

// A grant lapses while whoever made it isn't an editor.
spec fn State.is_in_force(self, hunt: Str, consent: Consent) -> Bool {
  consent.status == :granted
    and consent.decided_by is some(id)
    and @people.row((hunt, id))?.role == :editor
}

spec fn Terms.has_floors(self, floors: Map<Text, Size>) -> Bool {
  are_all_listed = every shortfall in @shortfalls { floors.has(shortfall.puzzle) }
  are_all_listed and every puzzle, left in floors { @shortfalls.has(Shortfall { puzzle, left }) }
}

spec fn State.is_ruling(self, ruling: Ruling, hunt: Str, puzzle: Str, solvers: [Text]) -> Bool {
  is_refused = any id: Text { @on_file(hunt, id, puzzle, solvers)?.status == :refused }
  match ruling {
    :refused => is_refused
    :granted(floors) => not is_refused and any id: Text {
      @on_file(hunt, id, puzzle, solvers) is some(consent)
        and @is_in_force(hunt, consent)
        and consent.terms.has_floors(floors)
    }
    :undecided => not is_refused and every id: Text {
      if @on_file(hunt, id, puzzle, solvers) is some(consent) { not @is_in_force(hunt, consent) }
    }
  }
}

// ## What a puzzle needs

spec fn State.is_unfinished(self, hunt: Str, id: Str) -> Bool {
  @puzzles.row((hunt, id)) is some(puzzle) and puzzle.plan.stage != :done
}

spec fn Revision.hints_at(self, secret: Secret) -> Bool {
  any hint in @hints { hint.reveals.has(secret) }
}

spec fn Revision.could_show(self, secret: Secret) -> Bool {
  @relies_on.has(secret) or @reveals.has(secret) or @hints_at(secret)
}

// Whether each of the need's fields is what the rows say. `add_keys` claims which tests hold a
// place.
spec fn State.is_true_of_rows(self, need: Need, hunt: Str, solvers: [Text]) -> Bool {
  puzzle = @puzzles.row((hunt, need.puzzle)) else return false
  revision = @revisions.row((hunt, need.puzzle, puzzle.revision)) else return false
  plan = puzzle.plan
  held = @tests.rows_with(it => it.place, (hunt, need.puzzle, puzzle.revision)).size()
  revisions_to_test = max(plan.expected_revisions, puzzle.revision) - puzzle.revision + 1
  need.relies_on == revision.relies_on
    and need.reserve == plan.reserve
    and need.is_open == (plan.stage == :testing and held < plan.tests_per_revision)
    and need.future_tests
      == revisions_to_test * plan.tests_per_revision - min(held, plan.tests_per_revision)
    and @is_ruling(need.ruling, hunt, need.puzzle, solvers)
    and every secret: Secret { need.exposes.has(secret) == revision.could_show(secret) }
}
