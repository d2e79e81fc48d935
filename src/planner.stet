// Chooses the test that a team should take next. Here a solver is just the secrets that they've
// seen, and someone who tests alone is a team of one.

pub type Solver = Set<Text>

// A puzzle's latest revision, and what it still needs.
pub data Need {
  puzzle: Text,
  relies_on: List<Text>,
  exposes: Set<Text>,  // every secret that a test of it could show
  is_open: Bool,       // whether it wants a test now
  future_tests: u16,   // of this revision and of those to come
}

pub fn is_fresh(solver: Solver, relies_on: [Text]) -> Bool {
  claim result == every secret in relies_on { not solver.has(secret) }

  not relies_on.any(secret => solver.has(secret))
}

pub fn count_fresh(solvers: [Solver], relies_on: [Text]) -> Size {
  solvers.count(solver => is_fresh(solver, relies_on))
}

// A test that the team could take. `at` is its place among the needs.
pub data Offer { at: Size, tests_spoiled: Int, fresh_elsewhere: Size }

// `others` are the volunteers outside the team. A tie goes to the puzzle that the fewest of them
// could test, and then to the first.
pub fn choose(needs: [Need], team: [Solver], others: [Solver]) -> Offer? {
  claim (result is none) == every need in needs { not may_take(team, need) }
  claim if result is some(offer) {
    offer.at < needs.size and may_take(team, needs[offer.at]) and every need in needs {
      if may_take(team, need) {
        spoiled_by(team, needs[offer.at], needs) <= spoiled_by(team, need, needs)
      }
    }
  }

  census = Census(needs, team, others)
  var offers = List<Offer>()
  for at, need in needs {
    invariant every offer in offers {
      offer.at < at
        and may_take(team, needs[offer.at])
        and offer.tests_spoiled == spoiled_by(team, needs[offer.at], needs)
    }

    invariant every i in 0..at {
      if may_take(team, needs[i]) {
        any offer in offers { offer.at == i }
      }
    }

    if need.is_open and census.in_team[at] == team.size { offers.push(census.offer(at)) }
  }

  offers.min_by(offer => (offer.tests_spoiled, offer.fresh_elsewhere))
}

// How many solvers are fresh for each need. Counting them once keeps a choice fast in a large hunt.
type Census {
  needs: [Need],
  team: [Solver],
  others: [Solver],
  in_team: List<Size>,
  elsewhere: List<Size>,
}
  claim @in_team.size == @needs.size and @elsewhere.size == @needs.size
  claim every at, need in @needs { @in_team[at] == count_fresh(@team, need.relies_on) }
  claim every at, need in @needs { @elsewhere[at] == count_fresh(@others, need.relies_on) }

fn Census.new(needs: [Need], team: [Solver], others: [Solver]) -> Census {
  in_team = needs.map(need => count_fresh(team, need.relies_on))
  elsewhere = needs.map(need => count_fresh(others, need.relies_on))
  Census { needs, team, others, in_team, elsewhere }
}

fn Census.offer(self, at: Size) -> Offer {
  Offer { at, tests_spoiled: @count_spoiled(@needs[at]), fresh_elsewhere: @elsewhere[at] }
}

fn Census.count_spoiled(self, tested: Need) -> Int {
  claim result == spoiled_by(@team, tested, @needs)

  var total = 0
  for at, other in @needs {
    invariant total == spoiled_by(@team, tested, @needs[..at])

    proof all_or_none_are_spoiled(@team, tested, other)
    if other.puzzle != tested.puzzle and tested.spoils(other) {
      total += Int(other.future_tests) * @in_team[at]
    }
  }

  total
}

fn Need.spoils(self, other: Need) -> Bool { not is_fresh(@exposes, other.relies_on) }

// ## The terms of the claims

spec fn may_take(team: [Solver], need: Need) -> Bool {
  need.is_open and every solver in team {
    every secret in need.relies_on { not solver.has(secret) }
  }
}

// How many of the team would still be fresh for `other` after a test of `tested`.
spec fn still_fresh(team: [Solver], tested: Need, other: Need) -> Int {
  team.count(solver => every secret in other.relies_on {
    not solver.has(secret) and not tested.exposes.has(secret)
  })
}

// Each future test of another puzzle counts once for each solver who could no longer take it.
spec fn spoiled_by(team: [Solver], tested: Need, needs: [Need]) -> Int {
  needs.sum(other => if other.puzzle == tested.puzzle {
    0
  } else {
    other.future_tests * (count_fresh(team, other.relies_on) - still_fresh(team, tested, other))
  })
}

proof fn all_or_none_are_spoiled(team: [Solver], tested: Need, other: Need) {
  claim still_fresh(team, tested, other)
    == if tested.spoils(other) { 0 } else { count_fresh(team, other.relies_on) }
}
