// These tests' secrets all begin with different letters.
fn secret(name: Str) -> Secret { name.bytes[0] }

// An open puzzle that relies on the secret of the same name.
fn puzzle(name: Text, reveals: List<Text> = [], future_tests: u16 = 1) -> Need {
  Need {
    puzzle: name,
    relies_on: [secret(name)],
    exposes: knowing(reveals + [name]),
    is_open: true,
    future_tests,
  }
}

fn knowing(secrets: [Text]) -> Solver { Set.of(secrets.map(name => secret(name))) }

fn chosen(needs: [Need], team: [Solver], others: [Solver] = []) -> Text? {
  if choose(needs, team, others) is :assign(at) { needs[at].puzzle } else { none }
}

test "a final waits until the team has nothing left to lose" {
  needs = [puzzle("final", ["a", "b"]), puzzle("a"), puzzle("b")]
  expect chosen(needs, [knowing([])]) == "a"
  expect chosen(needs, [knowing(["a"])]) == "b"
  expect chosen(needs, [knowing(["a", "b"])]) == "final"
  expect chosen(needs, [knowing(["a"]), knowing(["b", "final"])]) is none
  expect chosen([], [knowing([])]) is none
}

test "solvers are saved for the puzzle with more tests to come" {
  later = [
    Need { ..puzzle("x", future_tests: 3), is_open: false },
    Need { ..puzzle("y", future_tests: 2), is_open: false },
  ]
  needs = [puzzle("a", ["x"]), puzzle("b", ["y"]), later[0], later[1]]
  expect chosen(needs, [knowing([])]) == "b"

  // One of these two is already lost to x, so a costs three tests and b costs four.
  expect chosen(needs, [knowing([]), knowing(["x"])]) == "a"
}

test "a puzzle's own later tests count against each solver but one" {
  needs = [puzzle("a", future_tests: 4), puzzle("b", ["x"]), Need { ..puzzle("x"), is_open: false }]
  expect chosen(needs, [knowing([])]) == "a"

  // For two, a costs three tests and b costs two.
  expect chosen(needs, [knowing([]), knowing([])]) == "b"
}

test "a tie goes to the puzzle that the fewest others could test" {
  needs = [puzzle("a"), puzzle("b")]
  expect chosen(needs, [knowing([])], [knowing(["b"])]) == "b"
  expect chosen(needs, [knowing([])], [knowing([])]) == "a"
}

fn reserved(name: Text, reserve: Size) -> Need {
  Need { ..puzzle(name), is_open: false, counted_reserve: reserve }
}

test "a puzzle may be left exactly its reserve, but no less" {
  needs = [puzzle("final", ["a"]), reserved("a", 2)]
  fresh = knowing([])
  expect choose(needs, [fresh], [fresh, fresh]) == :assign(0)
  expect choose(needs, [fresh, fresh], [fresh]) == :ask(0, [Shortfall { puzzle: "a", left: 1 }])
}

test "a puzzle that's already short blocks only those whom it still has, and never its own test" {
  needs = [puzzle("final", ["a"]), reserved("a", 5)]
  expect choose(needs, [knowing([])], []) == :ask(0, [Shortfall { puzzle: "a", left: 0 }])
  expect choose(needs, [knowing(["a"])], []) == :assign(0)
  expect choose([Need { ..puzzle("a"), counted_reserve: 5 }], [knowing([])], []) == :assign(0)
}

test "a costlier test comes before one that needs consent" {
  costly = Need { ..reserved("y", 0), future_tests: 9 }
  expect chosen([puzzle("a", ["x"]), puzzle("b", ["y"]), reserved("x", 1), costly], [knowing([])])
    == "b"
}

test "a grant covers only as much as editors agreed to, and a refusal isn't asked again" {
  granted = Need { ..puzzle("final", ["a", "b"]), ruling: :granted(Map.of_pairs([("a", 1)])) }
  fresh = knowing([])
  expect choose([granted, reserved("a", 2)], [fresh], [fresh]) == :assign(0)
  expect choose([granted, reserved("a", 2)], [fresh], []) is :ask(0, _)
  expect choose([granted, reserved("b", 2)], [fresh], [fresh]) is :ask(0, _)
  expect choose([Need { ..granted, ruling: :refused }, reserved("a", 2)], [fresh], []) == :nothing
}

test "editors are asked about the cheapest test, and granting what they're shown is enough" {
  var needs: List<Need> = [puzzle("a", ["x", "y", "z"]), puzzle("b", ["x", "y"])]
  needs += [reserved("x", 3), reserved("y", 3), reserved("z", 3)]
  (team, others) = ([knowing([])], [knowing([]), knowing(["y"])])
  :ask(at, shortfalls) = choose(needs, team, others) else panic("nobody was asked")
  expect at == 1
  expect shortfalls == [Shortfall { puzzle: "x", left: 2 }, Shortfall { puzzle: "y", left: 1 }]

  needs[at].ruling = :granted(Map.of(shortfalls, shortfall => (shortfall.puzzle, shortfall.left)))
  expect choose(needs, team, others) == :assign(at)
}

test "a team above the minimum may leave a puzzle just enough for its later tests, but no fewer" {
  needs = [Need { ..puzzle("a", future_tests: 3), min_solvers: 2 }]
  fresh = List.filled(4, knowing([]))
  expect choose(needs, fresh[..3], fresh) == :assign(0)
  expect choose(needs, fresh[..3], fresh[..3]) == :ask(0, [Shortfall { puzzle: "a", left: 3 }])
  expect choose(needs, fresh[..2], []) == :assign(0)
}
