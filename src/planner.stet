// Chooses the test that a team should take next. Here a solver is just the secrets that they've
// seen, and someone who tests alone is a team of one.

pub const max_team_size = 20

pub type TeamSize = Int where 1 <= it <= max_team_size
pub type Secret = u16
pub type Solver = Set<Secret>

// A puzzle's latest revision, and what it still needs.
pub data Need {
  puzzle: Text,
  relies_on: List<Secret>,
  exposes: Set<Secret>,       // every secret that a test of it could show
  is_open: Bool,              // whether it wants a test now
  future_tests: u16,          // of this revision and of those to come
  counted_reserve: Size = 0,  // as `Plan.counted_reserve` gives it, which may be more than was set
  min_solvers: TeamSize = 1,
  max_solvers: TeamSize = max_team_size,
  ruling: Ruling = :undecided,
}

// What editors have said about this team taking a test. A grant has, for each puzzle, how few fresh
// solvers they agreed to leave it.
pub type Ruling = undecided | refused | granted(Map<Text, Size>)

pub fn Ruling.allows(self, puzzle: Str, left: Size) -> Bool {
  self is :granted(floors) and floors.get(puzzle) is some(floor) and left >= floor
}

// A puzzle that a test would leave short, and how many fresh solvers it would have left. Another
// puzzle is short below its reserve, and the tested one if it has too few for its later tests.
pub data Shortfall { puzzle: Text, left: Size }

// `at` is the test's place among the needs.
pub type Choice = assign(at: Size) | ask(at: Size, shortfalls: List<Shortfall>) | nothing

pub fn is_fresh(solver: Solver, relies_on: [Secret]) -> Bool {
  claim result == every secret in relies_on { not solver.has(secret) }

  not relies_on.any(secret => solver.has(secret))
}

pub fn count_fresh(solvers: [Solver], relies_on: [Secret]) -> Size {
  solvers.count(solver => is_fresh(solver, relies_on))
}

pub fn Need.fits(self, team_size: Size) -> Bool { @min_solvers <= team_size <= @max_solvers }

// How many fresh solvers a team's test has to leave the puzzle itself, unless editors consent. A
// team of the minimum size is never held back, since no test could use fewer.
fn Need.kept_for_later_tests(self, team_size: Size) -> Int {
  if team_size > @min_solvers { @min_solvers * (Int(@future_tests) - 1) } else { 0 }
}

// `others` are the volunteers outside the team. A tie goes to the puzzle that the fewest of them
// could test, and then to the first.
pub fn choose(needs: [Need], team: [Solver], others: [Solver]) -> Choice {
  // A team gets a test whenever there's one that needs no further consent.
  claim (result is :assign(_)) == any need in needs {
    may_take(team, need) and can_afford(team, others, need, needs)
  }

  // It's one of those, and none of them spoils less.
  claim if result is :assign(at) {
    at < needs.size and may_take(team, needs[at]) and can_afford(team, others, needs[at], needs)
  }

  claim if result is :assign(at) {
    at < needs.size and every need in needs {
      if may_take(team, need) and can_afford(team, others, need, needs) {
        spoiled_by(team, needs[at], needs) <= spoiled_by(team, need, needs)
      }
    }
  }

  // Otherwise editors are asked, unless they've refused every test that's left.
  claim if result is :ask(at, _) {
    at < needs.size and may_take(team, needs[at]) and needs[at].ruling is not :refused
  }

  // They're asked about the one that spoils least, and told just which puzzles it leaves short.
  claim if result is :ask(at, _) {
    at < needs.size and every need in needs {
      if may_take(team, need) and need.ruling is not :refused {
        spoiled_by(team, needs[at], needs) <= spoiled_by(team, need, needs)
      }
    }
  }

  claim if result is :ask(at, shortfalls) {
    at < needs.size and are_shortfalls(shortfalls, team, others, needs[at], needs)
  }

  claim if result is :nothing {
    every need in needs { not may_take(team, need) or need.ruling is :refused }
  }

  census = Census(needs, team, others)
  offers = census.offers()
  best = offers.min_by(offer => (offer.needs_consent, offer.tests_spoiled, offer.fresh_elsewhere))
    else return :nothing
  if best.needs_consent {
    :ask(best.at, census.shortfalls(needs[best.at]))
  } else {
    :assign(best.at)
  }
}

// What to tell a team that `choose` has nothing for.
pub type Obstacle = team_too_large | team_too_small | nothing_to_test

pub fn obstacle(needs: [Need], team: [Solver]) -> Obstacle {
  spec is_above = any need in needs { is_open_to(team, need) and team.size > need.max_solvers }
  spec is_below = any need in needs { is_open_to(team, need) and team.size < need.min_solvers }
  claim (result == :team_too_large) == is_above
  claim (result == :team_too_small) == (is_below and not is_above)

  wanted = needs.filter(need => need.is_open and count_fresh(team, need.relies_on) == team.size)
  if wanted.any(need => team.size > need.max_solvers) { return :team_too_large }
  if wanted.any(need => team.size < need.min_solvers) { :team_too_small } else { :nothing_to_test }
}

// A test that the team could take, or ask for.
data Offer { at: Size, needs_consent: Bool, tests_spoiled: Int, fresh_elsewhere: Size }

// How many solvers are fresh for each need. Counting them once keeps a choice fast in a large hunt.
type Census {
  needs: [Need],
  team: [Solver],
  others: [Solver],
  in_team: List<Size>,
  elsewhere: List<Size>,
}
  claim @in_team.size == @needs.size and @elsewhere.size == @needs.size
  claim every at, need in @needs { @in_team[at] == count_fresh(@team, need.relies_on) }
  claim every at, need in @needs { @elsewhere[at] == count_fresh(@others, need.relies_on) }

fn Census.new(needs: [Need], team: [Solver], others: [Solver]) -> Census {
  in_team = needs.map(need => count_fresh(team, need.relies_on))
  elsewhere = needs.map(need => count_fresh(others, need.relies_on))
  Census { needs, team, others, in_team, elsewhere }
}

fn Census.offers(self) -> List<Offer> {
  claim every offer in result { @describes(offer) }
  claim every at in 0..@needs.size {
    if @is_on_offer(at) {
      any offer in result { offer.at == at }
    }
  }

  var offers = List<Offer>()
  for at, need in @needs {
    invariant every offer in offers { @describes(offer) }

    if not need.is_open or not need.fits(@team.size) or @in_team[at] < @team.size { continue }
    needs_consent = @needs_consent(need)
    if needs_consent and need.ruling is :refused { continue }
    tests_spoiled = @count_spoiled(need)
    offers.push(Offer { at, needs_consent, tests_spoiled, fresh_elsewhere: @elsewhere[at] })
  }

  offers
}

// Whether a test of `tested` would leave the need at `at` short, or shorter than it is.
fn Census.falls_short(self, tested: Need, at: Size) -> Bool {
  require at < @needs.size
  claim result == leaves_short(@team, @others, tested, @needs[at])
  claim if result {
    @elsewhere[at] == left_fresh(@team, @others, tested, @needs[at])
  }

  other = @needs[at]
  is_own = other.puzzle == tested.puzzle
  wanted = if is_own { other.kept_for_later_tests(@team.size) } else { other.counted_reserve }
  @in_team[at] > 0 and @elsewhere[at] < wanted and tested.spoils(other)
}

fn Census.needs_consent(self, tested: Need) -> Bool {
  claim result == not can_afford(@team, @others, tested, @needs)

  for at, other in @needs {
    if @falls_short(tested, at) and not tested.ruling.allows(other.puzzle, @elsewhere[at]) {
      return true
    }
  }

  false
}

fn Census.shortfalls(self, tested: Need) -> List<Shortfall> {
  claim are_shortfalls(result, @team, @others, tested, @needs)

  var shortfalls = List<Shortfall>()
  for at, other in @needs {
    if @falls_short(tested, at) {
      shortfalls.push(Shortfall { puzzle: other.puzzle, left: @elsewhere[at] })
    }
  }

  shortfalls
}

fn Census.count_spoiled(self, tested: Need) -> Int {
  claim result == spoiled_by(@team, tested, @needs)

  var total = 0
  for at, other in @needs {
    proof all_or_none_are_spoiled(@team, tested, other)
    if not tested.spoils(other) { continue }
    filled = if other.puzzle == tested.puzzle { 1 } else { 0 }
    total += max(Int(other.future_tests) - filled, 0) * max(@in_team[at] - filled, 0)
  }

  total
}

fn Need.spoils(self, other: Need) -> Bool { not is_fresh(@exposes, other.relies_on) }

// ## The terms of the claims

pub spec fn is_open_to(team: [Solver], need: Need) -> Bool {
  need.is_open and every solver in team {
    every secret in need.relies_on { not solver.has(secret) }
  }
}

pub spec fn may_take(team: [Solver], need: Need) -> Bool {
  is_open_to(team, need) and need.min_solvers <= team.size <= need.max_solvers
}

// How many of the team would still be fresh for `other` after a test of `tested`.
pub spec fn still_fresh(team: [Solver], tested: Need, other: Need) -> Int {
  team.count(solver => every secret in other.relies_on {
    not solver.has(secret) and not tested.exposes.has(secret)
  })
}

// Each future test counts once for each solver who could no longer take it. For the tested puzzle,
// that leaves out this test, and the one solver whom any test of it would use up.
pub spec fn cost_to(team: [Solver], tested: Need, other: Need) -> Int {
  lost = count_fresh(team, other.relies_on) - still_fresh(team, tested, other)
  if other.puzzle != tested.puzzle { return other.future_tests * lost }
  max(other.future_tests - 1, 0) * max(lost - 1, 0)
}

pub spec fn spoiled_by(team: [Solver], tested: Need, needs: [Need]) -> Int {
  needs.sum(other => cost_to(team, tested, other))
}

pub spec fn left_fresh(team: [Solver], others: [Solver], tested: Need, other: Need) -> Int {
  count_fresh(others, other.relies_on) + still_fresh(team, tested, other)
}

pub spec fn solvers_to_keep(team: [Solver], tested: Need, other: Need) -> Int {
  if other.puzzle != tested.puzzle { return other.counted_reserve }
  if team.size <= other.min_solvers { 0 } else { other.min_solvers * (other.future_tests - 1) }
}

pub spec fn leaves_short(team: [Solver], others: [Solver], tested: Need, other: Need) -> Bool {
  had = count_fresh(others, other.relies_on) + count_fresh(team, other.relies_on)
  left_fresh(team, others, tested, other) < min(had, solvers_to_keep(team, tested, other))
}

pub spec fn spares(team: [Solver], others: [Solver], tested: Need, other: Need) -> Bool {
  if not leaves_short(team, others, tested, other) { return true }
  tested.ruling is :granted(floors)
    and floors.get(other.puzzle) is some(floor)
    and left_fresh(team, others, tested, other) >= floor
}

pub spec fn can_afford(team: [Solver], others: [Solver], tested: Need, needs: [Need]) -> Bool {
  every other in needs { spares(team, others, tested, other) }
}

// Each is a puzzle that the test would leave short, with its true count, and none is left out.
pub spec fn are_shortfalls(
  shortfalls: [Shortfall],
  team: [Solver],
  others: [Solver],
  tested: Need,
  needs: [Need],
) -> Bool {
  are_real = every shortfall in shortfalls {
    any other in needs {
      leaves_short(team, others, tested, other)
        and shortfall.puzzle == other.puzzle
        and shortfall.left == left_fresh(team, others, tested, other)
    }
  }

  are_real and every other in needs {
    if leaves_short(team, others, tested, other) {
      any shortfall in shortfalls { shortfall.puzzle == other.puzzle }
    }
  }
}

spec fn Census.is_on_offer(self, at: Int) -> Bool {
  need = @needs.get(at) else return false
  may_take(@team, need)
    and (need.ruling is not :refused or can_afford(@team, @others, need, @needs))
}

spec fn Census.describes(self, offer: Offer) -> Bool {
  need = @needs.get(offer.at) else return false
  @is_on_offer(offer.at)
    and offer.needs_consent == not can_afford(@team, @others, need, @needs)
    and offer.tests_spoiled == spoiled_by(@team, need, @needs)
}

pub proof fn all_or_none_are_spoiled(team: [Solver], tested: Need, other: Need) {
  claim still_fresh(team, tested, other)
    == if tested.spoils(other) { 0 } else { count_fresh(team, other.relies_on) }
}

// ## What a cost stands for

// How many more of `other`'s tests would have nobody left to take them after a test of `tested`,
// even were each to take just one solver.
spec fn stranded(team: [Solver], others: [Solver], tested: Need, other: Need) -> Int {
  had = count_fresh(others, other.relies_on) + count_fresh(team, other.relies_on)
  still_wanted = other.future_tests - if other.puzzle == tested.puzzle { 1 } else { 0 }
  max(still_wanted - left_fresh(team, others, tested, other), 0) - max(other.future_tests - had, 0)
}

pub proof fn costs_count_stranded_tests(
  team: [Solver],
  others: [Solver],
  tested: Need,
  other: Need,
) {
  // No test that an assignment makes impossible goes uncounted, whichever puzzle it's of.
  claim stranded(team, others, tested, other) <= cost_to(team, tested, other)

  // And an assignment costs nothing if it would strand none, even with no other volunteers.
  claim if stranded(team, [], tested, other) <= 0 { cost_to(team, tested, other) == 0 }
}
