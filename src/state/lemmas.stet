// Why a test that the planner chose keeps the reserves once it has begun. The planner foresees what
// the test will cost, and the rule counts what it did cost.
part of state

proof fn others_stay_fresh(
  before: State,
  after: State,
  hunt: Str,
  solvers: [Text],
  shown: Revision,
  people: [InHunt],
  other: Revision,
) {
  require spoils_only(before, after, hunt, solvers, shown)
  claim after.fresh_among(people, other.relies_on)
    >= before.fresh_outside(people, solvers, other.relies_on)
  claim if before.costs_nobody(hunt, solvers, shown, other.relies_on) {
    after.fresh_among(people, other.relies_on) >= before.fresh_among(people, other.relies_on)
  }
}

proof fn affordable_test_keeps_reserves(
  before: State,
  after: State,
  hunt: Str,
  tested: Str,
  solvers: [Text],
) {
  require before.can_afford(hunt, tested, solvers)
  require before.latest_revision(hunt, tested) is some(shown)
    and spoils_only(before, after, hunt, solvers, shown)
  claim keeps_reserves(before, after, hunt, tested, solvers)

  shown = before.latest_revision(hunt, tested) else return
  everyone = before.people.keys_in(:under(hunt))
  prove every other: Revision {
    left = after.fresh_among(everyone, other.relies_on)
    left >= before.fresh_outside(everyone, solvers, other.relies_on)
      and if before.costs_nobody(hunt, solvers, shown, other.relies_on) {
        left >= before.fresh_among(everyone, other.relies_on)
      }
  } by {
    others_stay_fresh(before, after, hunt, solvers, shown, everyone, other)
  }
}

// ## From the planner's terms to the stored rows

spec fn State.is_team(self, team: [Solver], hunt: Str, solvers: [Text]) -> Bool {
  team.size == solvers.size and every at, id in solvers {
    @people.row((hunt, id)) is some(person) and identical(team[at], person.seen)
  }
}

spec fn State.are_others(self, others: [Solver], hunt: Str, solvers: [Text]) -> Bool {
  every relies_on: List<Secret> {
    planner.count_fresh(others, relies_on)
      == @fresh_outside(@people.keys_in(:under(hunt)), solvers, relies_on)
  }
}

proof fn drops_alike(
  state: State,
  hunt: Str,
  solvers: [Text],
  team: [Solver],
  others: [Solver],
  tested: Need,
  other: Need,
) {
  require state.is_team(team, hunt, solvers), state.are_others(others, hunt, solvers)
  require state.is_true_of_rows(tested, hunt, solvers)

  spec left = state.fresh_outside(state.people.keys_in(:under(hunt)), solvers, other.relies_on)
  claim planner.drops_below_reserve(team, others, tested, other)
    == (other.puzzle != tested.puzzle
      and left < other.reserve
      and state.latest_revision(hunt, tested.puzzle) is some(shown)
      and not state.costs_nobody(hunt, solvers, shown, other.relies_on))
  claim if planner.drops_below_reserve(team, others, tested, other) {
    planner.left_fresh(team, others, tested, other) == left
  }

  planner.all_or_none_are_spoiled(team, tested, other)
  prove (planner.count_fresh(team, other.relies_on) == 0)
    == every id in solvers { not state.knows_none(hunt, id, other.relies_on) }
}

proof fn grants_alike(state: State, hunt: Str, solvers: [Text], tested: Need) {
  require state.is_ruling(tested.ruling, hunt, tested.puzzle, solvers)
  claim every other: Text {
    every left: Size {
      if tested.ruling.allows(other, left) {
        state.has_consent(hunt, tested.puzzle, solvers, other, left)
      }
    }
  }
}

proof fn affords_alike(
  state: State,
  hunt: Str,
  solvers: [Text],
  team: [Solver],
  others: [Solver],
  tested: Need,
  needs: [Need],
) {
  require state.is_team(team, hunt, solvers), state.are_others(others, hunt, solvers)
  require state.is_true_of_rows(tested, hunt, solvers)
  require every need in needs { state.is_true_of_rows(need, hunt, solvers) }
  require every id: Text {
    if state.is_unfinished(hunt, id) {
      any need in needs { need.puzzle == id }
    }
  }

  require planner.keeps_reserves(team, others, tested, needs)
  claim state.can_afford(hunt, tested.puzzle, solvers)

  prove every other in needs { state.spares(hunt, tested.puzzle, solvers, other.puzzle) } by {
    drops_alike(state, hunt, solvers, team, others, tested, other)
    grants_alike(state, hunt, solvers, tested)
  }
}
