// When a test needs an editor's consent, and what a grant covers.
import tasks
import server/scenarios
import ./fixture {
  Scene, revealing_dots, three_test_dots, usual_dots, usual_final, with_team_of_five,
}
import ./steps { Draft, Hint, new_hunt, with_server }

with scenarios

// ## Another puzzle's reserve

// Dots wants three tests, and each gives away Final, which can spare only one of the four.
fn with_one_to_spare() -> Scene {
  scene = Scene(Draft { ..revealing_dots, tests_per_revision: 3 })
  _ = scene.hunt.add_puzzle(Draft { ..usual_final, reserve: 3 })
  scene
}

test "a test that would break a reserve waits for an editor, and shows nothing till then" {
  with_server(() => {
    Scene { hunt, eve, ann, bob, .. } = with_one_to_spare()
    expect hunt.claim_test(ann).status() == 201
    asked = hunt.ask(bob, "Dots", [("Final", 2)])
    expect not asked.contains("Dots")
    expect hunt.claim_test(bob).body == asked.body and hunt.requests().size == 1
    expect hunt.person("bob").seen.is_empty()

    expect hunt.decide(bob, asked, "grant") == 403
    expect hunt.decide(eve, asked, "refuse") == 204
    expect hunt.claim_test(bob).text_at("error") == "nothing_to_test"
    expect hunt.decide(eve, asked, "grant") == 204
    expect hunt.claim_test(bob).text_at("title") == "Dots"
    expect hunt.decide(eve, asked, "refuse") == 409
    expect hunt.requests("used")[0].decided_by == "eve"
  })
}

test "when three claim at once, only the one spare solver is spent" {
  with_server(() => {
    hunt = new_hunt()
    people = ["ann", "bob", "cat"].map(name => hunt.add_person(name))
    _ = hunt.add_puzzle(Draft { ..revealing_dots, tests_per_revision: 3 })
    _ = hunt.add_puzzle(Draft { ..usual_final, reserve: 2 })
    statuses =
      simulate(only: [], () => tasks.map_index(3, i => hunt.claim_test(people[i]).status()))
    expect statuses.sorted() == [201, 202, 202]
  })
}

type Upset = shortfall_grows | team_grows | puzzle_is_revised | editor_leaves

test "a grant has to be asked for again when what it was for has changed" {
  with_server(() => {
    Scene { hunt, dots, ann, bob, cat, .. } = with_one_to_spare()
    _ = hunt.claim_test(ann)
    asked = hunt.claim_test(bob)
    expect hunt.decide(hunt.add_person("ed", "editor"), asked, "grant") == 204
    match each(Upset.all) {
      :shortfall_grows => _ = hunt.leak("cat", ["b"])
      :team_grows => _ = hunt.form_team([bob, cat])
      :puzzle_is_revised => _ = hunt.revise(dots, ["b"])
      :editor_leaves => _ = hunt.set_role("ed", "removed")
    }

    again = hunt.claim_test(bob)
    expect again.status() == 202 and again.body != asked.body
  })
}

test "hints that someone may yet take count against a reserve until their test is over" {
  with_server(() => {
    hints: List<Hint> = [Hint { text: "Listen.", reveals: ["b"] }]
    Scene { hunt, ann, bob, .. } = Scene(Draft { ..usual_dots, hints, tests_per_revision: 2 })
    _ = hunt.add_puzzle(Draft { ..usual_final, reserve: 3 })
    claimed = hunt.claim_test(ann)
    expect hunt.claim_test(bob).status() == 202
    _ = hunt.solve(ann, claimed)
    expect hunt.claim_test(bob).status() == 201
    expect hunt.requests().is_empty()
  })
}

// ## A reserve that's smaller than the puzzle's smallest team

// Final is for teams of four. Grid spoils more future tests than Dots does, but none of Final's.
fn with_final_for_four(reserve: Int) -> Scene {
  scene = Scene(revealing_dots)
  for draft in [
    Draft { ..usual_final, reserve, min_solvers: 4 },
    Draft { title: "Grid", relies_on: ["c"], reveals: ["d"] },
    Draft { title: "Maze", relies_on: ["d"], stage: "draft", tests_per_revision: 2 },
  ] {
    _ = scene.hunt.add_puzzle(draft)
  }

  scene
}

test "a reserve counts as at least min_solvers" {
  with_server(() => {
    Scene { hunt, eve, ann, bob, .. } = with_final_for_four(reserve: 2)
    expect hunt.claim_test(ann).text_at("title") == "Grid"
    expect hunt.get("supply").int_at("items.1.reserve") == 4
    expect hunt.get("puzzles").int_at("items.1.reserve") == 2

    asked = hunt.ask(bob, "Dots", [("Final", 3)])
    expect hunt.requests()[0].shortfalls[0].reserve == 4
    expect hunt.decide(eve, asked, "grant") == 204
    expect hunt.claim_test(bob).text_at("title") == "Dots"

    warnings = hunt.get("warnings")
    expect warnings.text_at("items.0.title") == "Final" and warnings.int_at("items.0.reserve") == 4
    expect warnings.text_at("items.0.warning") == "below_reserve"
  })
}

test "a reserve of 0 is none, whatever min_solvers is" {
  with_server(() => {
    Scene { hunt, ann, .. } = with_final_for_four(reserve: 0)
    expect hunt.claim_test(ann).text_at("title") == "Dots"
    expect hunt.get("supply").int_at("items.1.reserve") == 0
  })
}

// ## The puzzle's own later tests

test "a team that would use up a puzzle's later tests waits for an editor" {
  with_server(() => {
    Scene { hunt, eve, ann, .. } = with_team_of_five(three_test_dots)
    asked = hunt.ask(ann, "Dots", [("Dots", 1)])
    if each(true, false) {
      expect hunt.decide(eve, asked, "grant") == 204
      expect hunt.claim_test(ann).status() == 201
    } else {
      expect hunt.decide(eve, asked, "refuse") == 204
      expect hunt.refusal(ann) == "nothing_to_test"
    }
  })
}

test "no consent is needed for the puzzle's own reserve, or by a team of its minimum size" {
  with_server(() => {
    dots = each(
      Draft { ..three_test_dots, tests_per_revision: 2, reserve: 6 },
      Draft { ..three_test_dots, min_solvers: 5 },
    )
    Scene { hunt, ann, .. } = with_team_of_five(dots)
    expect hunt.claim_test(ann).status() == 201
  })
}

test "a grant doesn't cover a greater shortfall of the puzzle itself" {
  with_server(() => {
    Scene { hunt, eve, ann, .. } = with_team_of_five(three_test_dots)
    expect hunt.decide(eve, hunt.ask(ann, "Dots", [("Dots", 1)]), "grant") == 204
    _ = hunt.leak("gus", ["a"])
    _ = hunt.ask(ann, "Dots", [("Dots", 0)])
  })
}

const sequel = Draft { title: "Sequel", relies_on: ["a"], stage: "draft", reserve: 2 }

test "a grant to break a reserve doesn't cover the puzzle's own later tests" {
  with_server(() => {
    Scene { hunt, dots, eve, ann, .. } =
      with_team_of_five(Draft { ..three_test_dots, tests_per_revision: 2 })
    _ = hunt.add_puzzle(sequel)
    expect hunt.decide(eve, hunt.ask(ann, "Dots", [("Sequel", 1)]), "grant") == 204
    hunt.replan(
      dots,
      each(`{"min_solvers":2}`, `{"tests_per_revision":3}`, `{"expected_revisions":2}`),
    )
    expect hunt.requests("granted").size == 1

    expect hunt.decide(eve, hunt.ask(ann, "Dots", [("Dots", 1), ("Sequel", 1)]), "grant") == 204
    expect hunt.claim_test(ann).status() == 201
  })
}

test "a test that would use up later ones is passed over while a costlier one needs no consent" {
  with_server(() => {
    Scene { hunt, ann, .. } = with_team_of_five(three_test_dots)
    reserve = each(0, 2)
    _ = hunt.add_puzzle(Draft { title: "Other", relies_on: ["b"], reveals: ["c"] })
    _ = hunt.add_puzzle(Draft {
      title: "Final",
      relies_on: ["c"],
      stage: "draft",
      reserve,
      tests_per_revision: 2,
      max_solvers: 1,
    })

    if reserve == 0 {
      claimed = hunt.claim_test(ann)
      expect claimed.status() == 201 and claimed.text_at("title") == "Other"
    } else {
      _ = hunt.ask(ann, "Dots", [("Dots", 1)])
    }
  })
}

test "when two teams claim at once, the second has to ask to use up the last test" {
  with_server(() => {
    Scene { hunt, ann, bob, cat, dan, .. } = Scene(three_test_dots)
    _ = hunt.form_team([ann, bob, cat])
    _ = hunt.form_team([dan, hunt.add_person("fay"), hunt.add_person("gus")])
    captains = [ann, dan]
    statuses =
      simulate(only: [], () => tasks.map_index(2, i => hunt.claim_test(captains[i]).status()))
    expect statuses.sorted() == [201, 202]
  })
}
