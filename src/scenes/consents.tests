// What becomes of a request for consent when the puzzles that it's about change.
import tasks
import server/scenarios { Reply, TestClient }
import ./steps { Draft, Hunt, new_hunt, with_server }

with scenarios

data Scene { hunt: Hunt, dots: Text, final: Text, ann: TestClient, asked: Reply }

// Ann has asked to test Final, which would leave Dots one of the two fresh solvers that it wants.
fn ann_asks() -> Scene {
  hunt = new_hunt()
  ann = hunt.add_person("ann")
  for name in ["bob", "cyd", "dan"] { _ = hunt.add_person(name) }
  dots = hunt.add_puzzle(Draft { title: "Dots", relies_on: ["a"], stage: "draft", reserve: 2 })
  final = hunt.add_puzzle(Draft { title: "Final", relies_on: ["c"], reveals: ["a", "b"] })
  for name in ["cyd", "dan"] { _ = hunt.leak(name, ["a"]) }
  asked = hunt.claim_test(ann)
  scene = Scene { hunt, dots, final, ann, asked }
  expect scene.listed("waiting").int_at("items.0.shortfalls.0.fresh_solvers_left") == 1
  scene
}

fn Scene.listed(self, status: Str) -> Reply {
  @hunt.editor.get("{@hunt.path}/consents?status={status}")
}

// The lists that have Ann's request.
fn Scene.statuses(self) -> List<Text> {
  statuses: List<Text> = ["waiting", "granted", "refused", "used"]
  statuses.filter(status => @listed(status).contains(@asked.text_at("consent")))
}

fn Scene.decide(self, decision: Str) -> Int { @hunt.decide(@hunt.editor, @asked, decision) }

fn Scene.replan(self, puzzle: Str, plan: Str) {
  expect @hunt.editor.patch(puzzle, plan).status() == 200
}

type Upset = final_is_revised | final_is_done | dots_is_revised | dots_wants_more

fn Scene.upset(self, upset: Upset) {
  match upset {
    :final_is_revised => expect @hunt.revise(@final, ["c"]).status() == 201
    :final_is_done => @replan(@final, `{"stage":"done"}`)
    :dots_is_revised => expect @hunt.revise(@dots, ["a"]).status() == 201
    :dots_wants_more => @replan(@dots, `{"reserve":3}`)
  }
}

test "a grant doesn't outlast a rewrite of the puzzle that it endangers" {
  with_server(() => {
    scene = ann_asks()
    Scene { hunt, dots, ann, asked, .. } = scene
    expect scene.decide("grant") == 204
    expect hunt.revise(dots, ["b"]).status() == 201
    expect scene.listed("granted").int_at("items.size") == 0

    scene.replan(dots, `{"reserve":4}`)
    again = hunt.claim_test(ann)
    expect again.status() == 202 and again.body != asked.body
    expect scene.listed("waiting").int_at("items.0.shortfalls.0.fresh_solvers_left") == 3
    expect hunt.editor.get("{hunt.path}/supply").int_at("items.0.fresh_solvers") == 4
  })
}

test "a grant doesn't outlast a raised reserve" {
  with_server(() => {
    scene = ann_asks()
    expect scene.decide("grant") == 204
    scene.replan(scene.dots, `{"reserve":3}`)
    expect scene.hunt.claim_test(scene.ann).status() == 202
  })
}

test "an outdated request is in no list, and can't be decided" {
  with_server(() => {
    scene = ann_asks()
    for decision in each<List<Text>>([], ["grant"], ["refuse", "grant"]) {
      expect scene.decide(decision) == 204
    }

    scene.upset(each(Upset.all))
    expect scene.statuses() == [] and scene.listed("waiting").int_at("items.size") == 0
    expect scene.decide("grant") == 404 and scene.decide("refuse") == 404
  })
}

test "no other change to a puzzle withdraws a grant" {
  with_server(() => {
    scene = ann_asks()
    Scene { hunt, dots, final, ann, .. } = scene
    expect scene.decide("grant") == 204
    scene.replan(dots, `{"title":"Specks","reserve":2}`)
    for plan in [
      `{"stage":"done"}`,
      `{"stage":"draft","tests_per_revision":3,"expected_revisions":2}`,
    ] {
      scene.replan(dots, plan)
    }

    for plan in [`{"stage":"draft"}`, `{"stage":"testing","reserve":4}`] {
      scene.replan(final, plan)
    }

    other = hunt.add_puzzle(Draft { title: "Bumps", relies_on: ["d"], stage: "draft" })
    _ = hunt.revise(other, ["d"])
    scene.replan(other, `{"stage":"done","reserve":4}`)
    if each(false, true) { scene.replan(dots, `{"reserve":1}`) }

    expect scene.statuses() == ["granted"]
    claimed = hunt.claim_test(ann)
    expect claimed.status() == 201 and claimed.text_at("title") == "Final"
    scene.upset(each(Upset.all))
    expect scene.statuses() == ["used"]
  })
}

test "a refusal stays, and a later grant of it is like any other" {
  with_server(() => {
    scene = ann_asks()
    Scene { hunt, dots, ann, .. } = scene
    expect scene.decide("refuse") == 204
    scene.replan(dots, `{"reserve":4}`)
    expect hunt.revise(dots, ["b"]).status() == 201
    expect scene.statuses() == ["refused"] and hunt.claim_test(ann).status() == 409

    expect scene.decide("grant") == 204
    is_revised_again = each(false, true)
    if is_revised_again { _ = hunt.revise(dots, ["b"]) }
    expect hunt.claim_test(ann).status() == if is_revised_again { 202 } else { 201 }
  })
}

test "when a grant races a raised reserve, it's withdrawn whichever comes first" {
  with_server(() => {
    scene = ann_asks()
    _ = simulate(only: [], () => tasks.map_index(2, i => {
      if i == 0 { _ = scene.decide("grant") } else { scene.upset(:dots_wants_more) }
    }))

    expect scene.statuses() == [] and scene.hunt.claim_test(scene.ann).status() == 202
  })
}
