// Lemmas that carry the planner's claims over to the stored rows.
part of state

// ## From what a test will cost to what it did cost

proof fn others_stay_fresh(
  before: State,
  after: State,
  hunt: Str,
  solvers: [Text],
  shown: Revision,
  people: [InHunt],
  other: Revision,
) {
  require spoils_only(before, after, hunt, solvers, shown)
  claim after.fresh_among(people, other.relies_on)
    >= before.fresh_outside(people, solvers, other.relies_on)
  claim if before.costs_nobody(hunt, solvers, shown, other.relies_on) {
    after.fresh_among(people, other.relies_on) >= before.fresh_among(people, other.relies_on)
  }
}

proof fn affordable_test_keeps_enough(
  before: State,
  after: State,
  hunt: Str,
  tested: Str,
  solvers: [Text],
) {
  require before.can_afford(hunt, tested, solvers)
  require before.latest_revision(hunt, tested) is some(shown)
    and spoils_only(before, after, hunt, solvers, shown)
  claim keeps_enough(before, after, hunt, tested, solvers)

  shown = before.latest_revision(hunt, tested) else return
  everyone = before.people.keys_in(:under(hunt))
  prove every other: Revision {
    left = after.fresh_among(everyone, other.relies_on)
    left >= before.fresh_outside(everyone, solvers, other.relies_on)
      and if before.costs_nobody(hunt, solvers, shown, other.relies_on) {
        left >= before.fresh_among(everyone, other.relies_on)
      }
  } by {
    others_stay_fresh(before, after, hunt, solvers, shown, everyone, other)
  }
}

// ## What a reserve is for

// Rule 3 of NOTES.md, as to a puzzle's smallest team. The store's rules let a test begin only if it
// keeps enough, so this covers every test.
pub proof fn reserves_keep_a_team(
  before: State,
  after: State,
  hunt: Str,
  tested: Str,
  solvers: [Text],
) {
  require keeps_enough(before, after, hunt, tested, solvers)
  claim every other: Text {
    if other != tested
        and before.is_unfinished(hunt, other)
        and before.puzzles.row((hunt, other)) is some(puzzle)
        and puzzle.plan.reserve > 0
        and before.latest_revision(hunt, other) is some(revision) {
      everyone = before.people.keys_in(:under(hunt))
      left = after.fresh_among(everyone, revision.relies_on)
      left >= puzzle.plan.min_solvers
        or left >= before.fresh_among(everyone, revision.relies_on)
        or before.has_consent(hunt, tested, solvers, other, left)
    }
  }
}

// ## From the planner's terms to the stored rows

// What the planner is told when these solvers claim a test.
type Briefing { hunt: Str, solvers: [Text], needs: [Need], team: [Solver], others: [Solver] }

spec fn Briefing.has_true_team(self, state: State) -> Bool {
  @team.size == @solvers.size and every at, id in @solvers {
    state.people.row((@hunt, id)) is some(person) and identical(@team[at], person.seen)
  }
}

spec fn Briefing.has_true_others(self, state: State) -> Bool {
  every relies_on: List<Secret> {
    planner.count_fresh(@others, relies_on)
      == state.fresh_outside(state.people.keys_in(:under(@hunt)), @solvers, relies_on)
  }
}

spec fn Briefing.is_true(self, state: State) -> Bool {
  @has_true_team(state) and @has_true_others(state) and state.are_needs(@needs, @hunt, @solvers)
}

// The planner's terms and those of specs.stet agree about each puzzle.
proof fn judged_alike(state: State, told: Briefing) {
  require state.people.keys_in(:under(told.hunt)) returns _
  require told.is_true(state)
  claim every need in told.needs {
    planner.may_take(told.team, need) == state.may_take(told.hunt, need.puzzle, told.solvers)
  }

  claim every need in told.needs {
    planner.can_afford(told.team, told.others, need, told.needs)
      == state.can_afford(told.hunt, need.puzzle, told.solvers)
  } by {
    affords_alike(state, told, need)
  }

  claim every need in told.needs {
    planner.spoiled_by(told.team, need, told.needs)
      == state.cost(told.hunt, need.puzzle, told.solvers)
  } by {
    costs_alike(state, told, need)
  }
}

proof fn affords_alike(state: State, told: Briefing, tested: Need) {
  require state.people.keys_in(:under(told.hunt)) returns _
  require told.is_true(state), state.is_true_of_rows(tested, told.hunt, told.solvers)
  claim planner.can_afford(told.team, told.others, tested, told.needs)
    == state.can_afford(told.hunt, tested.puzzle, told.solvers)

  prove every other in told.needs {
    planner.spares(told.team, told.others, tested, other)
      == state.spares(told.hunt, tested.puzzle, told.solvers, other.puzzle)
  } by {
    leaves_short_alike(state, told, tested, other)
    grants_alike(state, told.hunt, told.solvers, tested)
  }
}

proof fn shortfalls_alike(state: State, told: Briefing, tested: Need, shortfalls: [Shortfall]) {
  require state.people.keys_in(:under(told.hunt)) returns _
  require told.is_true(state), state.is_true_of_rows(tested, told.hunt, told.solvers)
  require planner.are_shortfalls(shortfalls, told.team, told.others, tested, told.needs)
  claim state.are_shortfalls(shortfalls, told.hunt, tested.puzzle, told.solvers)

  prove every other in told.needs {
    is_short = planner.leaves_short(told.team, told.others, tested, other)
    match state.shortfall(told.hunt, tested.puzzle, told.solvers, other.puzzle) {
      some(left) => is_short and left == planner.left_fresh(told.team, told.others, tested, other)
      none => not is_short
    }
  } by {
    leaves_short_alike(state, told, tested, other)
  }
}

proof fn leaves_short_alike(state: State, told: Briefing, tested: Need, other: Need) {
  require told.has_true_team(state), told.has_true_others(state)
  require state.is_true_of_rows(tested, told.hunt, told.solvers)
  require state.is_true_of_rows(other, told.hunt, told.solvers)

  spec is_short = planner.leaves_short(told.team, told.others, tested, other)
  spec left =
    state.fresh_outside(state.people.keys_in(:under(told.hunt)), told.solvers, other.relies_on)
  claim is_short
    == (left < state.solvers_to_keep(told.hunt, tested.puzzle, told.solvers.size, other.puzzle)
      and state.latest_revision(told.hunt, tested.puzzle) is some(shown)
      and not state.costs_nobody(told.hunt, told.solvers, shown, other.relies_on))
  claim if is_short {
    planner.left_fresh(told.team, told.others, tested, other) == left
  }

  planner.all_or_none_are_spoiled(told.team, tested, other)
  prove (planner.count_fresh(told.team, other.relies_on) == 0)
    == every id in told.solvers { not state.knows_none(told.hunt, id, other.relies_on) }
}

proof fn grants_alike(state: State, hunt: Str, solvers: [Text], tested: Need) {
  require state.is_ruling(tested.ruling, hunt, tested.puzzle, solvers)
  claim every other: Text {
    every left: Size {
      tested.ruling.allows(other, left)
        == state.has_consent(hunt, tested.puzzle, solvers, other, left)
    }
  }
}

proof fn costs_alike(state: State, told: Briefing, tested: Need) {
  require told.has_true_team(state), state.are_needs(told.needs, told.hunt, told.solvers)
  require state.is_true_of_rows(tested, told.hunt, told.solvers)
  claim planner.spoiled_by(told.team, tested, told.needs)
    == state.cost(told.hunt, tested.puzzle, told.solvers)

  prove every other in told.needs {
    planner.cost_to(told.team, tested, other)
      == state.cost_to(told.hunt, tested.puzzle, told.solvers, other.puzzle)
  } by {
    planner.all_or_none_are_spoiled(told.team, tested, other)
    team_counts_alike(state, told, other)
  }

  // The two sums have the same terms, in the same order.
  prove told.needs.map(other => planner.cost_to(told.team, tested, other))
    == state.unfinished(told.hunt)
      .map(key => state.cost_to(told.hunt, tested.puzzle, told.solvers, key.1))
}

proof fn team_counts_alike(state: State, told: Briefing, need: Need) {
  require told.has_true_team(state)
  claim planner.count_fresh(told.team, need.relies_on)
    == told.solvers.count(id => state.knows_none(told.hunt, id, need.relies_on))
}

// ## From groups of volunteers to teams

spec fn State.team_of(self, person: InHunt) -> TeamKey {
  if @people.row(person)?.team is some(id) { :joined(id) } else { :alone(person) }
}

type Groups = Map<TeamKey, List<InHunt>>

spec fn State.are_grouped(self, people: [InHunt], groups: Groups) -> Bool {
  have_everyone = every key in people { groups.has(@team_of(key)) }
  have_everyone and every team, group in groups {
    not group.is_empty() and identical(group, people.filter(key => @team_of(key) == team))
  }
}

proof fn groups_are_teams(state: State, hunt: Str, volunteers: [InHunt], groups: Groups) {
  require every key: InHunt { volunteers.has(key) == state.is_volunteer_in(hunt, key) }
  require volunteers.all_distinct(key => key), state.are_grouped(volunteers, groups)
  claim state.are_teams(groups.values(), hunt)

  prove every team, group in groups {
    every key: InHunt {
      group.has(key) == (volunteers.has(key) and state.team_of(key) == team)
    }
  }

  prove every _, group in groups { group.all_distinct(key => key) }
}

proof fn groups_have_all_fresh(
  state: State,
  everyone: [InHunt],
  volunteers: [InHunt],
  groups: Groups,
) {
  require volunteers == everyone.filter(key => state.people.row(key)?.role == :volunteer)
  require state.are_grouped(volunteers, groups)
  claim every relies_on: List<Secret> {
    groups.values().sum(team => state.fresh_among(team, relies_on))
      == state.fresh_among(everyone, relies_on)
  } by {
    sum_by_groups(
      volunteers,
      key => state.team_of(key),
      groups,
      key => if state.is_fresh_solver(key, relies_on) { 1 } else { 0 },
    )
    prove state.fresh_among(volunteers, relies_on) == state.fresh_among(everyone, relies_on)
  }
}

proof fn fresh_alike(
  state: State,
  hunt: Str,
  teams: [List<InHunt>],
  pools: [List<Solver>],
  need: Need,
) {
  require state.is_true_of_rows(need, hunt, [])
  require pools.size == teams.size and every at, team in teams {
    pools[at].size == team.size and every relies_on: List<Secret> {
      planner.count_fresh(pools[at], relies_on) == state.fresh_among(team, relies_on)
    }
  }

  claim pools.sum(pool => planner.count_fresh(pool, need.relies_on))
    == teams.sum(team => state.fresh_among(team, need.relies_on))
  claim pools.count(pool => warnings.is_fresh_team(pool, need))
    == teams.count(team => state.is_fresh_team(hunt, need.puzzle, team))

  prove every at, team in teams {
    warnings.is_fresh_team(pools[at], need) == state.is_fresh_team(hunt, need.puzzle, team)
  }
}
