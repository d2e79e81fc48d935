fn puzzle(future_tests: u16, counted_reserve: Size = 0) -> Need {
  Need { puzzle: "a", relies_on: [0], exposes: Set(), is_open: true, future_tests, counted_reserve }
}

fn lone(solvers: Size) -> Fresh { Fresh { solvers, teams: solvers } }

test "a warning grows as fresh solvers run out, unless the puzzle needs none" {
  need = puzzle(future_tests: 3, counted_reserve: 2)
  expect warning(need, lone(6)) is none
  expect warning(need, lone(each(3..=5))) == :running_low
  expect warning(need, lone(2)) == :too_few_teams
  expect warning(need, lone(1)) == :below_reserve and warning(need, lone(0)) == :none_left
  expect warning(puzzle(future_tests: 0), lone(0)) is none
}

test "five teams of six are too few for six tests" {
  need = puzzle(future_tests: 6)
  newcomer: Solver = Set()
  fresh = fresh_for(need, List.filled(5, List.filled(6, newcomer)))
  expect fresh == Fresh { solvers: 30, teams: 5 } and warning(need, fresh) == :too_few_teams
}
