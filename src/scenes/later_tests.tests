// Consent to a test that would leave its own puzzle too few solvers for its later tests.
import tasks
import server/scenarios { TestClient }
import ./fixture { Scene, three_test_dots }
import ./steps { Draft, Hunt, with_server }

with scenarios

// Fay and Gus volunteer too, and everyone but Gus is in Ann's team.
fn with_team_of_five(dots: Draft) -> Scene {
  scene = Scene(dots)
  fay = scene.hunt.add_person("fay")
  _ = scene.hunt.add_person("gus")
  _ = scene.hunt.form_team([scene.ann, scene.bob, scene.cat, scene.dan, fay])
  scene
}

test "a team that would use up a puzzle's later tests waits for an editor" {
  with_server(() => {
    Scene { hunt, eve, ann, .. } = with_team_of_five(three_test_dots)
    asked = hunt.ask(ann, "Dots", [("Dots", 1)])
    if each(true, false) {
      expect hunt.decide(eve, asked, "grant") == 204
      expect hunt.claim_test(ann).status() == 201
    } else {
      expect hunt.decide(eve, asked, "refuse") == 204
      expect hunt.refusal(ann) == "nothing_to_test"
    }
  })
}

test "no consent is needed for the puzzle's own reserve, or by a team of its minimum size" {
  with_server(() => {
    dots = each(
      Draft { ..three_test_dots, tests_per_revision: 2, reserve: 6 },
      Draft { ..three_test_dots, min_solvers: 5 },
    )
    Scene { hunt, ann, .. } = with_team_of_five(dots)
    expect hunt.claim_test(ann).status() == 201
  })
}

test "a grant doesn't cover a greater loss to the puzzle itself" {
  with_server(() => {
    Scene { hunt, eve, ann, .. } = with_team_of_five(three_test_dots)
    expect hunt.decide(eve, hunt.ask(ann, "Dots", [("Dots", 1)]), "grant") == 204
    _ = hunt.leak("gus", ["a"])
    _ = hunt.ask(ann, "Dots", [("Dots", 0)])
  })
}

const sequel = Draft { title: "Sequel", relies_on: ["a"], stage: "draft", reserve: 2 }

test "a grant to break a reserve doesn't cover the puzzle's own later tests" {
  with_server(() => {
    Scene { hunt, dots, eve, ann, .. } =
      with_team_of_five(Draft { ..three_test_dots, tests_per_revision: 2 })
    _ = hunt.add_puzzle(sequel)
    expect hunt.decide(eve, hunt.ask(ann, "Dots", [("Sequel", 1)]), "grant") == 204
    hunt.replan(
      dots,
      each(`{"min_solvers":2}`, `{"tests_per_revision":3}`, `{"expected_revisions":2}`),
    )
    expect hunt.requests("granted").size == 1

    expect hunt.decide(eve, hunt.ask(ann, "Dots", [("Dots", 1), ("Sequel", 1)]), "grant") == 204
    expect hunt.claim_test(ann).status() == 201
  })
}

test "a test that would use up later ones is passed over while a costlier one needs no consent" {
  with_server(() => {
    Scene { hunt, ann, .. } = with_team_of_five(three_test_dots)
    reserve = each(0, 2)
    _ = hunt.add_puzzle(Draft { title: "Other", relies_on: ["b"], reveals: ["c"] })
    _ = hunt.add_puzzle(Draft {
      title: "Final",
      relies_on: ["c"],
      stage: "draft",
      reserve,
      tests_per_revision: 2,
      max_solvers: 1,
    })

    if reserve == 0 {
      claimed = hunt.claim_test(ann)
      expect claimed.status() == 201 and claimed.text_at("title") == "Other"
    } else {
      _ = hunt.ask(ann, "Dots", [("Dots", 1)])
    }
  })
}

test "when two teams claim at once, the second has to ask to use up the last test" {
  with_server(() => {
    Scene { hunt, ann, bob, cat, dan, .. } = Scene(three_test_dots)
    _ = hunt.form_team([ann, bob, cat])
    _ = hunt.form_team([dan, hunt.add_person("fay"), hunt.add_person("gus")])
    captains = [ann, dan]
    statuses =
      simulate(only: [], () => tasks.map_index(2, i => hunt.claim_test(captains[i]).status()))
    expect statuses.sorted() == [201, 202]
  })
}

// Ann has asked to test Dots, and Eve may have granted it. Returns the request's status.
fn pending_request(hunt: Hunt, ann: TestClient) -> Text {
  asked = hunt.ask(ann, "Dots", [("Dots", 1)])
  if each(true, false) { return "waiting" }
  expect hunt.decide(hunt.editor, asked, "grant") == 204
  "granted"
}

test "a request that uses up later tests is withdrawn when the puzzle wants more" {
  with_server(() => {
    Scene { hunt, dots, ann, .. } = with_team_of_five(three_test_dots)
    status = pending_request(hunt, ann)
    hunt.replan(
      dots,
      each(
        `{"expected_revisions":2}`,
        `{"tests_per_revision":4}`,
        `{"min_solvers":2,"tests_per_revision":2}`,
        `{"reserve":1}`,
      ),
    )

    expect hunt.requests(status).is_empty()
    _ = hunt.ask(ann, "Dots", [("Dots", 1)])
  })
}

test "a request is withdrawn when its team no longer fits" {
  with_server(() => {
    Scene { hunt, dots, ann, .. } = with_team_of_five(three_test_dots)
    status = pending_request(hunt, ann)
    (plan, code) =
      each((`{"max_solvers":4}`, "team_too_large"), (`{"min_solvers":6}`, "team_too_small"))
    hunt.replan(dots, plan)
    expect hunt.requests(status).is_empty() and hunt.refusal(ann) == code
  })
}

test "a grant outlasts a range that its team still fits, and a patch that's refused" {
  with_server(() => {
    Scene { hunt, dots, eve, ann, .. } = with_team_of_five(three_test_dots)
    expect hunt.decide(eve, hunt.ask(ann, "Dots", [("Dots", 1)]), "grant") == 204
    hunt.replan(dots, `{"max_solvers":5}`)
    expect eve.patch(dots, `{"min_solvers":6}`).status() == 400
    expect hunt.claim_test(ann).status() == 201
  })
}

test "a grant outlasts a puzzle's wanting less" {
  with_server(() => {
    Scene { hunt, dots, eve, ann, .. } = with_team_of_five(Draft {
      ..three_test_dots,
      min_solvers: 2,
      tests_per_revision: 4,
      expected_revisions: 2,
    })

    expect hunt.decide(eve, hunt.ask(ann, "Dots", [("Dots", 1)]), "grant") == 204
    hunt.replan(dots, `{"min_solvers":1,"tests_per_revision":3,"expected_revisions":1}`)
    expect hunt.claim_test(ann).status() == 201
  })
}

test "a refusal outlasts a new range, and granting it doesn't make the team fit" {
  with_server(() => {
    Scene { hunt, dots, eve, ann, .. } = with_team_of_five(three_test_dots)
    asked = hunt.ask(ann, "Dots", [("Dots", 1)])
    expect hunt.decide(eve, asked, "refuse") == 204
    hunt.replan(dots, `{"max_solvers":4}`)
    expect hunt.decide(eve, asked, "grant") == 204
    expect hunt.refusal(ann) == "team_too_large"

    hunt.replan(dots, `{"title":"Specks","max_solvers":4}`)
    hunt.replan(dots, `{"max_solvers":5}`)
    expect hunt.claim_test(ann).status() == 201
  })
}
