// What editors are told of who could test each puzzle: its supply, its warning and its teams.
import server/scenarios
import ./fixture { Scene, three_test_dots, usual_dots }
import ./steps { Draft, Hint, Hunt, Team, new_hunt, with_server }

with scenarios

test "editors are warned as a puzzle runs out, most urgent first" {
  with_server(() => {
    hunt = Scene(Draft { ..usual_dots, tests_per_revision: 2 }).hunt
    bumps = hunt.add_puzzle(Draft { title: "Bumps", relies_on: ["b"], reserve: 2 })
    expect hunt.get("warnings").json_at("items") == "[]"
    expect hunt.get("supply").int_at("items.1.fresh_solvers") == 4

    _ = hunt.leak("ann", ["b"])
    expect hunt.get("warnings").text_at("items.0.warning") == "running_low"

    for name in ["bob", "cat"] { _ = hunt.set_role(name, "removed") }
    warnings = hunt.get("warnings")
    expect warnings.text_at("items.0.warning") == "below_reserve"
    expect warnings.text_at("items.0.title") == "Bumps"
      and warnings.text_at("items.1.title") == "Dots"

    hunt.replan(bumps, `{"stage":"done"}`)
    expect hunt.get("warnings").int_at("items.size") == 1
  })
}

// How many fresh teams Dots has, and its warning.
fn standing(hunt: Hunt) -> (Int, Text?) {
  supply = hunt.get("supply")
  is_warned = supply.json_at("items.0").contains("warning")
  (
    supply.int_at("items.0.fresh_teams"),
    if is_warned { supply.text_at("items.0.warning") } else { none },
  )
}

test "a puzzle's warning follows its teams as they regroup" {
  with_server(() => {
    Scene { hunt, dots, ann, bob, cat, dan, .. } = Scene(three_test_dots)
    (fay, gus) = (hunt.add_person("fay"), hunt.add_person("gus"))
    _ = hunt.form_team([ann, bob, cat])
    _ = hunt.form_team([dan, fay, gus])
    warnings = hunt.get("warnings")
    expect warnings.int_at("items.0.fresh_solvers") == 6
      and warnings.int_at("items.0.fresh_teams") == 2
    expect standing(hunt) is (2, some("too_few_teams"))

    hunt.leave_team(gus)
    expect standing(hunt) is (3, none)
    hunt.replan(dots, `{"min_solvers":2}`)
    expect standing(hunt) is (2, some("too_few_teams"))
    hunt.leave_team(cat)
    _ = hunt.form_team([cat, gus])
    expect standing(hunt) is (3, some("running_low"))
  })
}

test "editors see which teams fit, and who is spoiled or may be by a hint" {
  with_server(() => {
    Scene { hunt, dots, ann, bob, cat, dan, .. } =
      Scene(Draft { ..three_test_dots, stage: "draft", max_solvers: 2 })
    (fay, gus) = (hunt.add_person("fay"), hunt.add_person("gus"))
    hints: List<Hint> = [Hint { text: "Listen.", reveals: ["a"] }]
    _ = hunt.add_puzzle(Draft { ..three_test_dots, title: "Other", relies_on: ["c"], hints })
    _ = hunt.form_team([ann, bob])
    _ = hunt.form_team([cat, dan, fay])
    _ = hunt.leak("bob", ["a"])
    expect standing(hunt).0 == 1

    claimed = hunt.claim_test(gus)
    expect claimed.text_at("title") == "Other" and standing(hunt).0 == 0
    expect hunt.teams(dots) == [
      Team { members: ["ann", "bob"], spoiled: ["bob"], fits: true },
      Team { members: ["cat", "dan", "fay"], spoiled: [], fits: false },
      Team { members: ["gus"], spoiled: ["gus"], fits: true },
    ]

    expect ann.get("{dots}/teams").status() == 403
    expect hunt.solve(gus, claimed).status() == 200
    expect standing(hunt).0 == 1
  })
}

test "even a finished puzzle lists its teams, in byte order, and with only volunteers" {
  with_server(() => {
    hunt = new_hunt()
    dots = hunt.add_puzzle(Draft { ..usual_dots, stage: "done" })
    expect hunt.teams(dots).is_empty()
    expect hunt.editor.get("{hunt.path}/puzzles/missing/teams").status() == 404

    for name in ["cy9", "cy10", "gone"] { _ = hunt.add_person(name) }
    _ = hunt.set_role("gone", "removed")
    _ = hunt.form_team(["dan", "ann", "Zed"].map(name => hunt.add_person(name)))
    for name in ["dan", "Zed"] { _ = hunt.leak(name, ["a"]) }
    expect hunt.teams(dots) == [
      Team { members: ["Zed", "ann", "dan"], spoiled: ["Zed", "dan"], fits: true },
      Team { members: ["cy10"], spoiled: [], fits: true },
      Team { members: ["cy9"], spoiled: [], fits: true },
    ]
  })
}
