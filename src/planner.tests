// An open puzzle that relies on the secret of the same name.
fn puzzle(name: Text, reveals: List<Text> = [], future_tests: u16 = 1) -> Need {
  Need {
    puzzle: name,
    relies_on: [name],
    exposes: Set.of(reveals + [name]),
    is_open: true,
    future_tests,
  }
}

fn knowing(secrets: [Text]) -> Solver { Set.of(secrets) }

fn chosen(needs: [Need], team: [Solver], others: [Solver] = []) -> Text? {
  needs[(try choose(needs, team, others)).at].puzzle
}

test "a final waits until the team has nothing left to lose" {
  needs = [puzzle("final", ["a", "b"]), puzzle("a"), puzzle("b")]
  expect chosen(needs, [knowing([])]) == "a"
  expect chosen(needs, [knowing(["a"])]) == "b"
  expect chosen(needs, [knowing(["a", "b"])]) == "final"
  expect chosen(needs, [knowing(["a"]), knowing(["b", "final"])]) is none
  expect chosen([], [knowing([])]) is none
}

test "solvers are saved for the puzzle with more tests to come" {
  later = [
    Need { ..puzzle("x", future_tests: 3), is_open: false },
    Need { ..puzzle("y", future_tests: 2), is_open: false },
  ]
  needs = [puzzle("a", ["x"]), puzzle("b", ["y"]), later[0], later[1]]
  expect chosen(needs, [knowing([])]) == "b"

  // One of these two is already lost to x, so a costs three tests and b costs four.
  expect chosen(needs, [knowing([]), knowing(["x"])]) == "a"
}

test "a tie goes to the puzzle that the fewest others could test" {
  needs = [puzzle("a"), puzzle("b")]
  expect chosen(needs, [knowing([])], [knowing(["b"])]) == "b"
  expect chosen(needs, [knowing([])], [knowing([])]) == "a"
}
