// Decides when to warn editors that a puzzle is running out of fresh solvers or teams.
import ./planner { Need, Solver, count_fresh }

// A puzzle's fresh solvers, and the teams that fit it and have only those.
pub data Fresh { solvers: Size, teams: Size }

// Looking at each solver just once keeps this fast in a large hunt.
pub fn fresh_for(need: Need, teams: [List<Solver>]) -> Fresh {
  claim result.solvers == teams.sum(team => count_fresh(team, need.relies_on))
  claim result.teams == teams.count(team => is_fresh_team(team, need))

  var fresh = Fresh { solvers: 0, teams: 0 }
  for team in teams {
    in_team = count_fresh(team, need.relies_on)
    fresh.solvers += in_team
    if in_team == team.size and need.fits(team.size) { fresh.teams += 1 }
  }

  fresh
}

// The most urgent comes first.
pub type Warning = none_left | below_reserve | too_few_teams | running_low

// A puzzle is running low if it would have nobody to spare above its reserve, even were each of its
// future tests to take just its minimum.
pub fn warning(need: Need, fresh: Fresh) -> Warning? {
  spec has_plenty = fresh.solvers > need.counted_reserve + need.min_solvers * need.future_tests
    and fresh.teams >= need.future_tests
  claim (result is none) == (has_plenty or need.counted_reserve + need.future_tests == 0)

  claim if result is some(level) {
    (level == :none_left) == (fresh.solvers == 0)
      and (level == :below_reserve) == (0 < fresh.solvers < need.counted_reserve)
      and (level == :too_few_teams)
        == (fresh.solvers >= max(need.counted_reserve, 1) and fresh.teams < need.future_tests)
  }

  if need.counted_reserve == 0 and need.future_tests == 0 { return none }
  if fresh.solvers == 0 { return :none_left }
  if fresh.solvers < need.counted_reserve { return :below_reserve }
  if fresh.teams < need.future_tests { return :too_few_teams }
  wanted = need.counted_reserve + need.min_solvers * Int(need.future_tests)
  if fresh.solvers <= wanted { :running_low } else { none }
}

pub spec fn is_fresh_team(team: [Solver], need: Need) -> Bool {
  need.min_solvers <= team.size <= need.max_solvers
    and count_fresh(team, need.relies_on) == team.size
}

// ## What a warning is for

// Editors hear once losing one solver would break a reserve, and whenever there are fewer solvers
// or teams than tests to come. That follows from the thresholds in `warning`, and has to whenever
// they change.
pub proof fn no_shortage_goes_unwarned(need: Need, fresh: Fresh) {
  claim if warning(need, fresh) is none {
    (need.counted_reserve == 0 or fresh.solvers > need.counted_reserve)
      and min(fresh.solvers, fresh.teams) >= need.future_tests
  }
}
