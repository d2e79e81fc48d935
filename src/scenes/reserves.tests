import tasks
import server/scenarios { TestClient }
import ./small_hunt { SmallHunt, dots_and_final, usual_final }
import ./steps { Draft, Hint, Hunt, new_hunt, with_server }

with scenarios

// Only the final can be tested. It gives away the answer to Dots, which wants two of the three
// volunteers kept fresh.
fn tight_hunt() -> (Hunt, TestClient, TestClient, TestClient) {
  hunt = new_hunt()
  _ = hunt.add_puzzle(Draft { title: "Dots", relies_on: ["morse"], stage: "draft", reserve: 2 })
  _ = hunt.add_puzzle(Draft {
    title: "Final",
    relies_on: ["acrostic"],
    reveals: ["morse"],
    tests_per_revision: 3,
  })

  (hunt, hunt.add_person("ann"), hunt.add_person("bo"), hunt.add_person("cy"))
}

test "a test that would break a reserve waits for an editor, and shows nothing till then" {
  with_server(() => {
    (hunt, ann, bo, _) = tight_hunt()
    expect hunt.claim_test(ann).status() == 201
    asked = hunt.claim_test(bo)
    expect asked.status() == 202 and not asked.contains("Final")
    expect hunt.claim_test(bo).body == asked.body and hunt.person("bo").seen.is_empty()

    waiting = hunt.editor.get("{hunt.path}/consents")
    expect waiting.int_at("items.size") == 1
    expect waiting.text_at("items.0.shortfalls.0.title") == "Dots"
    expect waiting.int_at("items.0.shortfalls.0.fresh_solvers_left") == 1

    expect hunt.decide(bo, asked, "grant") == 403
    expect hunt.decide(hunt.editor, asked, "refuse") == 204
    expect hunt.claim_test(bo).text_at("error") == "nothing_to_test"
    expect hunt.decide(hunt.editor, asked, "grant") == 204
    expect hunt.claim_test(bo).text_at("title") == "Final"
    expect hunt.decide(hunt.editor, asked, "refuse") == 409
    expect hunt.editor.get("{hunt.path}/consents?status=used").text_at("items.0.decided_by")
      == "eve"
  })
}

test "when three claim at once, only the one spare solver is spent" {
  with_server(() => {
    (hunt, ann, bo, cy) = tight_hunt()
    people = [ann, bo, cy]
    statuses =
      simulate(only: [], () => tasks.map_index(3, i => hunt.claim_test(people[i]).status()))
    expect statuses.sorted() == [201, 202, 202]
  })
}

type Upset = loss_grows | team_grows | puzzle_is_revised | editor_leaves

test "a grant has to be asked for again when what it was for has changed" {
  with_server(() => {
    (hunt, ann, bo, cy) = tight_hunt()
    first = hunt.claim_test(ann)
    asked = hunt.claim_test(bo)
    expect hunt.decide(hunt.add_person("ed", "editor"), asked, "grant") == 204
    match each(Upset.all) {
      :loss_grows => _ = hunt.leak("cy", ["morse"])
      :team_grows => _ = hunt.form_team([bo, cy])
      :puzzle_is_revised =>
        _ = hunt.revise("{hunt.path}/puzzles/{first.text_at("puzzle")}", ["morse"])
      :editor_leaves => _ = hunt.set_role("ed", "removed")
    }

    again = hunt.claim_test(bo)
    expect again.status() == 202 and again.body != asked.body
  })
}

test "hints that someone may yet take count against a reserve until their test is over" {
  with_server(() => {
    hunt = new_hunt()
    (ann, bo) = (hunt.add_person("ann"), hunt.add_person("bo"))
    hints: List<Hint> = [Hint { text: "Listen.", reveals: ["morse"] }]
    _ = hunt.add_puzzle(Draft { title: "Dots", relies_on: ["morse"], stage: "draft", reserve: 1 })
    _ = hunt.add_puzzle(Draft {
      title: "Beeps",
      relies_on: ["tones"],
      hints,
      tests_per_revision: 2,
    })

    claimed = hunt.claim_test(ann)
    expect hunt.claim_test(bo).status() == 202
    _ = hunt.solve(ann, claimed)
    expect hunt.claim_test(bo).status() == 201
    expect hunt.editor.get("{hunt.path}/consents").int_at("items.size") == 0
  })
}

test "a request is withdrawn when one of its solvers leaves the hunt or changes teams" {
  with_server(() => {
    (hunt, ann, bo, _) = tight_hunt()
    _ = hunt.form_team([ann, bo])
    asked = hunt.claim_test(ann)
    _ = bo.delete(each("{hunt.path}/me", "{hunt.path}/me/team"))
    expect hunt.decide(hunt.editor, asked, "grant") == 404
  })
}

test "editors are warned as a puzzle runs out, most urgent first" {
  with_server(() => {
    hunt = new_hunt()
    for name in ["ann", "bo", "cy", "di"] { _ = hunt.add_person(name) }
    _ = hunt.add_puzzle(Draft { title: "Bumps", relies_on: ["braille"], tests_per_revision: 2 })
    dots = hunt.add_puzzle(Draft { title: "Dots", relies_on: ["morse"], reserve: 2 })
    path = "{hunt.path}/warnings"
    expect hunt.editor.get(path).json_at("items") == "[]"
    expect hunt.editor.get("{hunt.path}/supply").int_at("items.1.fresh_solvers") == 4

    _ = hunt.leak("ann", ["morse"])
    expect hunt.editor.get(path).text_at("items.0.warning") == "running_low"

    for name in ["bo", "cy"] { _ = hunt.set_role(name, "removed") }
    warnings = hunt.editor.get(path)
    expect warnings.text_at("items.0.warning") == "below_reserve"
    expect warnings.text_at("items.0.title") == "Dots"
      and warnings.text_at("items.1.title") == "Bumps"

    _ = hunt.editor.patch(dots, `{"stage":"done"}`)
    expect hunt.editor.get(path).int_at("items.size") == 1
  })
}

// ## A reserve that's smaller than the puzzle's smallest team

// Final is for teams of four. Grid spoils more future tests than Dots does, but none of Final's.
fn final_for_four(reserve: Int) -> SmallHunt {
  (scene, _) = dots_and_final(Draft { ..usual_final, reserve, min_solvers: 4 })
  for draft in [
    Draft { title: "Grid", relies_on: ["c"], reveals: ["d"] },
    Draft { title: "Maze", relies_on: ["d"], stage: "draft", tests_per_revision: 2 },
  ] {
    _ = scene.hunt.add_puzzle(draft)
  }

  scene
}

fn expect_shortfall_of_final(scene: SmallHunt, reserve: Int, left: Int) {
  waiting = scene.get("consents")
  expect waiting.int_at("items.size") == 1 and waiting.int_at("items.0.shortfalls.size") == 1
  expect waiting.text_at("items.0.shortfalls.0.title") == "Final"
  expect waiting.int_at("items.0.shortfalls.0.reserve") == reserve
  expect waiting.int_at("items.0.shortfalls.0.fresh_solvers_left") == left
}

test "a reserve counts as at least min_solvers" {
  with_server(() => {
    scene = final_for_four(reserve: 2)
    expect scene.claim_test("ann").text_at("title") == "Grid"
    expect scene.get("supply").int_at("items.1.reserve") == 4
    expect scene.get("puzzles").int_at("items.1.reserve") == 2

    asked = scene.claim_test("bob")
    expect asked.status() == 202
    expect_shortfall_of_final(scene, reserve: 4, left: 3)
    expect scene.hunt.decide(scene.hunt.editor, asked, "grant") == 204
    expect scene.claim_test("bob").text_at("title") == "Dots"

    warnings = scene.get("warnings")
    expect warnings.text_at("items.0.title") == "Final" and warnings.int_at("items.0.reserve") == 4
    expect warnings.text_at("items.0.warning") == "below_reserve"
  })
}

test "a reserve of 0 is none, whatever min_solvers is" {
  with_server(() => {
    scene = final_for_four(reserve: 0)
    expect scene.claim_test("ann").text_at("title") == "Dots"
    expect scene.get("supply").int_at("items.1.reserve") == 0
  })
}

test "raising min_solvers withdraws a grant only if it raises the count" {
  with_server(() => {
    (scene, final) = dots_and_final(Draft { ..usual_final, reserve: 2 })
    eve = scene.hunt.editor
    for name in ["cat", "dan"] { _ = scene.hunt.leak(name, ["b"]) }
    asked = scene.claim_test("ann")
    expect scene.hunt.decide(eve, asked, "grant") == 204
    expect eve.patch(final, `{"min_solvers":2}`).status() == 200
    expect scene.requests("granted") == [asked.text_at("consent")]

    expect eve.patch(final, `{"min_solvers":3}`).status() == 200
    for status in ["waiting", "granted", "refused", "used"] { expect scene.requests(status) == [] }
    expect scene.claim_test("ann").status() == 202
    expect_shortfall_of_final(scene, reserve: 3, left: 1)
  })
}

test "raising a reserve withdraws a request, even if min_solvers keeps the count as it was" {
  with_server(() => {
    (scene, final) = dots_and_final(Draft { ..usual_final, reserve: 2, min_solvers: 4 })
    expect scene.claim_test("ann").status() == 202
    expect scene.hunt.editor.patch(final, `{"reserve":3}`).status() == 200
    expect scene.requests("waiting") == []
  })
}
