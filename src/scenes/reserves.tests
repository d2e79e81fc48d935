import tasks
import server/scenarios
import ./fixture { Scene, add_scarce_final, revealing_dots, usual_dots, usual_final }
import ./steps { Draft, Hint, with_server }

with scenarios

// Dots wants three tests, and each gives away Final, which can spare only one of the four.
fn with_one_to_spare() -> Scene {
  scene = Scene(Draft { ..revealing_dots, tests_per_revision: 3 })
  _ = scene.hunt.add_puzzle(Draft { ..usual_final, reserve: 3 })
  scene
}

test "a test that would break a reserve waits for an editor, and shows nothing till then" {
  with_server(() => {
    Scene { hunt, eve, ann, bob, .. } = with_one_to_spare()
    expect hunt.claim_test(ann).status() == 201
    asked = hunt.ask(bob, "Dots", [("Final", 2)])
    expect not asked.contains("Dots")
    expect hunt.claim_test(bob).body == asked.body and hunt.requests().size == 1
    expect hunt.person("bob").seen.is_empty()

    expect hunt.decide(bob, asked, "grant") == 403
    expect hunt.decide(eve, asked, "refuse") == 204
    expect hunt.claim_test(bob).text_at("error") == "nothing_to_test"
    expect hunt.decide(eve, asked, "grant") == 204
    expect hunt.claim_test(bob).text_at("title") == "Dots"
    expect hunt.decide(eve, asked, "refuse") == 409
    expect hunt.requests("used")[0].decided_by == "eve"
  })
}

test "when three claim at once, only the one spare solver is spent" {
  with_server(() => {
    Scene { hunt, ann, bob, cat, .. } = with_one_to_spare()
    people = [ann, bob, cat]
    statuses =
      simulate(only: [], () => tasks.map_index(3, i => hunt.claim_test(people[i]).status()))
    expect statuses.sorted() == [201, 202, 202]
  })
}

type Upset = shortfall_grows | team_grows | puzzle_is_revised | editor_leaves

test "a grant has to be asked for again when what it was for has changed" {
  with_server(() => {
    Scene { hunt, dots, ann, bob, cat, .. } = with_one_to_spare()
    _ = hunt.claim_test(ann)
    asked = hunt.claim_test(bob)
    expect hunt.decide(hunt.add_person("ed", "editor"), asked, "grant") == 204
    match each(Upset.all) {
      :shortfall_grows => _ = hunt.leak("cat", ["b"])
      :team_grows => _ = hunt.form_team([bob, cat])
      :puzzle_is_revised => _ = hunt.revise(dots, ["b"])
      :editor_leaves => _ = hunt.set_role("ed", "removed")
    }

    again = hunt.claim_test(bob)
    expect again.status() == 202 and again.body != asked.body
  })
}

test "hints that someone may yet take count against a reserve until their test is over" {
  with_server(() => {
    hints: List<Hint> = [Hint { text: "Listen.", reveals: ["b"] }]
    Scene { hunt, ann, bob, .. } = Scene(Draft { ..usual_dots, hints, tests_per_revision: 2 })
    _ = hunt.add_puzzle(Draft { ..usual_final, reserve: 3 })
    claimed = hunt.claim_test(ann)
    expect hunt.claim_test(bob).status() == 202
    _ = hunt.solve(ann, claimed)
    expect hunt.claim_test(bob).status() == 201
    expect hunt.requests().is_empty()
  })
}

test "a request is withdrawn when one of its solvers leaves the hunt or changes teams" {
  with_server(() => {
    Scene { hunt, eve, ann, bob, .. } = with_one_to_spare()
    _ = hunt.form_team([ann, bob])
    asked = hunt.claim_test(ann)
    _ = bob.delete(each("{hunt.path}/me", "{hunt.path}/me/team"))
    expect hunt.decide(eve, asked, "grant") == 404
  })
}

test "editors are warned as a puzzle runs out, most urgent first" {
  with_server(() => {
    hunt = Scene(Draft { ..usual_dots, tests_per_revision: 2 }).hunt
    bumps = hunt.add_puzzle(Draft { title: "Bumps", relies_on: ["b"], reserve: 2 })
    expect hunt.get("warnings").json_at("items") == "[]"
    expect hunt.get("supply").int_at("items.1.fresh_solvers") == 4

    _ = hunt.leak("ann", ["b"])
    expect hunt.get("warnings").text_at("items.0.warning") == "running_low"

    for name in ["bob", "cat"] { _ = hunt.set_role(name, "removed") }
    warnings = hunt.get("warnings")
    expect warnings.text_at("items.0.warning") == "below_reserve"
    expect warnings.text_at("items.0.title") == "Bumps"
      and warnings.text_at("items.1.title") == "Dots"

    hunt.replan(bumps, `{"stage":"done"}`)
    expect hunt.get("warnings").int_at("items.size") == 1
  })
}

// ## A reserve that's smaller than the puzzle's smallest team

// Final is for teams of four. Grid spoils more future tests than Dots does, but none of Final's.
fn with_final_for_four(reserve: Int) -> Scene {
  scene = Scene(revealing_dots)
  for draft in [
    Draft { ..usual_final, reserve, min_solvers: 4 },
    Draft { title: "Grid", relies_on: ["c"], reveals: ["d"] },
    Draft { title: "Maze", relies_on: ["d"], stage: "draft", tests_per_revision: 2 },
  ] {
    _ = scene.hunt.add_puzzle(draft)
  }

  scene
}

test "a reserve counts as at least min_solvers" {
  with_server(() => {
    Scene { hunt, eve, ann, bob, .. } = with_final_for_four(reserve: 2)
    expect hunt.claim_test(ann).text_at("title") == "Grid"
    expect hunt.get("supply").int_at("items.1.reserve") == 4
    expect hunt.get("puzzles").int_at("items.1.reserve") == 2

    asked = hunt.ask(bob, "Dots", [("Final", 3)])
    expect hunt.requests()[0].shortfalls[0].reserve == 4
    expect hunt.decide(eve, asked, "grant") == 204
    expect hunt.claim_test(bob).text_at("title") == "Dots"

    warnings = hunt.get("warnings")
    expect warnings.text_at("items.0.title") == "Final" and warnings.int_at("items.0.reserve") == 4
    expect warnings.text_at("items.0.warning") == "below_reserve"
  })
}

test "a reserve of 0 is none, whatever min_solvers is" {
  with_server(() => {
    Scene { hunt, ann, .. } = with_final_for_four(reserve: 0)
    expect hunt.claim_test(ann).text_at("title") == "Dots"
    expect hunt.get("supply").int_at("items.1.reserve") == 0
  })
}

test "raising min_solvers withdraws a grant only if it raises the count" {
  with_server(() => {
    Scene { hunt, eve, ann, .. } = Scene(revealing_dots)
    final = add_scarce_final(hunt)
    asked = hunt.claim_test(ann)
    expect hunt.decide(eve, asked, "grant") == 204
    hunt.replan(final, `{"min_solvers":2}`)
    expect hunt.requests("granted").map(request => request.id) == [asked.text_at("consent")]

    hunt.replan(final, `{"min_solvers":3}`)
    for status in ["waiting", "granted", "refused", "used"] { expect hunt.requests(status) == [] }
    _ = hunt.ask(ann, "Dots", [("Final", 1)])
    expect hunt.requests()[0].shortfalls[0].reserve == 3
  })
}

test "raising a reserve withdraws a request, even if min_solvers keeps the count as it was" {
  with_server(() => {
    Scene { hunt, ann, .. } = Scene(revealing_dots)
    final = hunt.add_puzzle(Draft { ..usual_final, reserve: 2, min_solvers: 4 })
    expect hunt.claim_test(ann).status() == 202
    hunt.replan(final, `{"reserve":3}`)
    expect hunt.requests("waiting") == []
  })
}
