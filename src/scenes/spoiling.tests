// What becomes of a test when one of its solvers is spoiled while it's open.
import tasks
import server/scenarios { Reply, TestClient }
import ./steps { Draft, Hunt, new_hunt, with_server }

with scenarios

data Scene {
  hunt: Hunt,
  dots: Text,
  ann: TestClient,
  bob: TestClient,
  cyd: TestClient,
  claimed: Reply,
}

// Ann and Bob are a team, and have claimed the one test that Dots needs.
fn team_on_dots() -> Scene {
  hunt = new_hunt()
  (ann, bob, cyd) = (hunt.add_person("ann"), hunt.add_person("bob"), hunt.add_person("cyd"))
  _ = hunt.add_person("dan")
  hunt.list_secrets(["a", "b", "c"])
  dots = hunt.add_puzzle(Draft { title: "Dots", relies_on: ["a"], reveals: ["b"] })
  _ = hunt.form_team([ann, bob])
  claimed = hunt.claim_test(ann)
  Scene { hunt, dots, ann, bob, cyd, claimed }
}

fn Scene.status(self) -> Text {
  @hunt.editor.get(@hunt.test_path(@claimed)).text_at("status")
}

type Spoiler = leak | promotion

fn Scene.spoil_bob(self, spoiler: Spoiler) -> Reply {
  match spoiler {
    :leak => @hunt.leak("bob", ["a"])
    :promotion => @hunt.set_role("bob", "editor")
  }
}

test "a test is abandoned when a solver is spoiled for it, even one who has left" {
  with_server(() => {
    scene = team_on_dots()
    Scene { hunt, ann, bob, cyd, claimed, .. } = scene
    if each(none, some("me/team"), some("me")) is some(left) {
      expect bob.delete("{hunt.path}/{left}").status() == 204 and scene.status() == "open"
    }

    expect scene.spoil_bob(each(Spoiler.all)).status() == 200
    expect scene.status() == "abandoned"
    late = hunt.solve(ann, claimed)
    expect late.status() == 409 and late.text_at("error") == "test_over"
    expect hunt.editor.get("{hunt.path}/supply").int_at("items.0.future_tests") == 1
    for name in ["ann", "bob"] { expect hunt.person(name).seen == ["a", "b"] }

    next = hunt.claim_test(cyd)
    expect next.status() == 201 and next.text_at("title") == "Dots"
  })
}

test "a leak of a secret that the test's own revision relies on ends it, after a rewrite too" {
  with_server(() => {
    scene = team_on_dots()
    _ = scene.hunt.revise(scene.dots, ["c"])
    expect scene.hunt.leak("bob", ["c", "a"]).status() == 200
    expect scene.status() == "abandoned"
  })
}

test "any other leak leaves a test open, and one that's over stays as it is" {
  with_server(() => {
    scene = team_on_dots()
    Scene { hunt, dots, ann, claimed, .. } = scene
    expect hunt.revise(dots, ["c"]).status() == 201
    expect hunt.leak("bob", ["b", "c"]).status() == 200 and hunt.leak("cyd", ["a"]).status() == 200
    expect hunt.leak("bob", ["a", "unlisted"]).status() == 400
    expect scene.status() == "open"
    expect hunt.solve(ann, claimed).status() == 200

    expect scene.spoil_bob(each(Spoiler.all)).status() == 200
    expect scene.status() == "reported"
  })
}

test "when a report races a spoiler, it counts only if it was accepted first" {
  with_server(() => {
    scene = team_on_dots()
    spoiler = each(Spoiler.all)
    replies = simulate(only: [], () => tasks.map_index(2, i => {
      if i == 0 { scene.spoil_bob(spoiler) } else { scene.hunt.solve(scene.ann, scene.claimed) }
    }))

    expect replies[0].status() == 200
    expect (replies[1].status(), scene.status()) is (200, "reported") | (409, "abandoned")
  })
}
