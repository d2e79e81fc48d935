// Consent to a test that would leave its own puzzle too few solvers for its later tests.
import tasks
import server/scenarios { Reply }
import ./small_hunt { SmallHunt, usual_dots }
import ./steps { Draft, with_server }

with scenarios

// Everyone but Gus is in Ann's team.
fn with_team_of_five(dots: Draft) -> SmallHunt {
  scene = SmallHunt(dots)
  scene.form_team(["ann", "bob", "cyd", "dan", "fay"])
  scene
}

// Ann's claim has to ask to test Dots, and leave these puzzles so many fresh solvers.
fn ask(scene: SmallHunt, shortfalls: [(Str, Int)]) -> Reply {
  asked = scene.claim_test("ann")
  expect asked.status() == 202
  waiting = scene.get("consents")
  expect waiting.int_at("items.size") == 1 and waiting.text_at("items.0.title") == "Dots"
  expect waiting.int_at("items.0.shortfalls.size") == shortfalls.size
  for at, (title, left) in shortfalls {
    expect waiting.text_at("items.0.shortfalls.{at}.title") == title
    expect waiting.int_at("items.0.shortfalls.{at}.fresh_solvers_left") == left
  }

  asked
}

fn decide(scene: SmallHunt, asked: Reply, decision: Str) {
  expect scene.hunt.decide(scene.hunt.editor, asked, decision) == 204
}

test "a team that would use up a puzzle's later tests waits for an editor" {
  with_server(() => {
    scene = with_team_of_five(usual_dots)
    asked = ask(scene, [("Dots", 1)])
    if each(true, false) {
      decide(scene, asked, "grant")
      expect scene.claim_test("ann").status() == 201
    } else {
      decide(scene, asked, "refuse")
      expect scene.refusal("ann") == "nothing_to_test"
    }
  })
}

test "no consent is needed for the puzzle's own reserve, or by a team of its minimum size" {
  with_server(() => {
    dots = each(
      Draft { ..usual_dots, tests_per_revision: 2, reserve: 6 },
      Draft { ..usual_dots, min_solvers: 5 },
    )
    expect with_team_of_five(dots).claim_test("ann").status() == 201
  })
}

test "a grant doesn't cover a greater loss to the puzzle itself" {
  with_server(() => {
    scene = with_team_of_five(usual_dots)
    decide(scene, ask(scene, [("Dots", 1)]), "grant")
    _ = scene.hunt.leak("gus", ["a"])
    _ = ask(scene, [("Dots", 0)])
  })
}

const sequel = Draft { title: "Sequel", relies_on: ["a"], stage: "draft", reserve: 2 }

test "a grant to break a reserve doesn't cover the puzzle's own later tests" {
  with_server(() => {
    scene = with_team_of_five(Draft { ..usual_dots, tests_per_revision: 2 })
    _ = scene.hunt.add_puzzle(sequel)
    decide(scene, ask(scene, [("Sequel", 1)]), "grant")
    scene.replan(each(`{"min_solvers":2}`, `{"tests_per_revision":3}`, `{"expected_revisions":2}`))
    expect scene.get("consents?status=granted").int_at("items.size") == 1

    decide(scene, ask(scene, [("Dots", 1), ("Sequel", 1)]), "grant")
    expect scene.claim_test("ann").status() == 201
  })
}

test "a test that would use up later ones is passed over while a costlier one needs no consent" {
  with_server(() => {
    scene = with_team_of_five(usual_dots)
    reserve = each(0, 2)
    _ = scene.hunt.add_puzzle(Draft { title: "Other", relies_on: ["b"], reveals: ["c"] })
    _ = scene.hunt.add_puzzle(Draft {
      title: "Final",
      relies_on: ["c"],
      stage: "draft",
      reserve,
      tests_per_revision: 2,
      max_solvers: 1,
    })

    if reserve == 0 {
      claimed = scene.claim_test("ann")
      expect claimed.status() == 201 and claimed.text_at("title") == "Other"
    } else {
      _ = ask(scene, [("Dots", 1)])
    }
  })
}

test "when two teams claim at once, the second has to ask to use up the last test" {
  with_server(() => {
    scene = SmallHunt(usual_dots)
    scene.form_team(["ann", "bob", "cyd"])
    scene.form_team(["dan", "fay", "gus"])
    names = ["ann", "dan"]
    statuses =
      simulate(only: [], () => tasks.map_index(2, i => scene.claim_test(names[i]).status()))
    expect statuses.sorted() == [201, 202]
  })
}

// Ann has asked to test Dots, and Eve may have granted it. Returns the list that has the request.
fn pending_request(scene: SmallHunt) -> Text {
  asked = ask(scene, [("Dots", 1)])
  if each(true, false) { return "consents?status=waiting" }
  decide(scene, asked, "grant")
  "consents?status=granted"
}

test "a request that uses up later tests is withdrawn when the puzzle wants more" {
  with_server(() => {
    scene = with_team_of_five(usual_dots)
    list = pending_request(scene)
    scene.replan(
      each(
        `{"expected_revisions":2}`,
        `{"tests_per_revision":4}`,
        `{"min_solvers":2,"tests_per_revision":2}`,
        `{"reserve":1}`,
      )
    )

    expect scene.get(list).int_at("items.size") == 0
    _ = ask(scene, [("Dots", 1)])
  })
}

test "a request is withdrawn when its team no longer fits" {
  with_server(() => {
    scene = with_team_of_five(usual_dots)
    list = pending_request(scene)
    (plan, code) =
      each((`{"max_solvers":4}`, "team_too_large"), (`{"min_solvers":6}`, "team_too_small"))
    scene.replan(plan)
    expect scene.get(list).int_at("items.size") == 0 and scene.refusal("ann") == code
  })
}

test "a grant outlasts a range that its team still fits, and a patch that's refused" {
  with_server(() => {
    scene = with_team_of_five(usual_dots)
    decide(scene, ask(scene, [("Dots", 1)]), "grant")
    scene.replan(`{"max_solvers":5}`)
    expect scene.hunt.editor.patch(scene.dots, `{"min_solvers":6}`).status() == 400
    expect scene.claim_test("ann").status() == 201
  })
}

test "a grant outlasts a puzzle's wanting less" {
  with_server(() => {
    scene = with_team_of_five(Draft {
      ..usual_dots,
      min_solvers: 2,
      tests_per_revision: 4,
      expected_revisions: 2,
    })

    decide(scene, ask(scene, [("Dots", 1)]), "grant")
    scene.replan(`{"min_solvers":1,"tests_per_revision":3,"expected_revisions":1}`)
    expect scene.claim_test("ann").status() == 201
  })
}

test "a refusal outlasts a new range, and granting it doesn't make the team fit" {
  with_server(() => {
    scene = with_team_of_five(usual_dots)
    asked = ask(scene, [("Dots", 1)])
    decide(scene, asked, "refuse")
    scene.replan(`{"max_solvers":4}`)
    decide(scene, asked, "grant")
    expect scene.refusal("ann") == "team_too_large"

    scene.replan(`{"title":"Specks","max_solvers":4}`)
    scene.replan(`{"max_solvers":5}`)
    expect scene.claim_test("ann").status() == 201
  })
}
