// The hunt that a scene begins with. Use `Scene`, and add any other puzzles and people to it.
//
// Begin with the empty `new_hunt` of steps.tests only if the scene needs no puzzle or a second
// hunt, or if it's a search that builds its own, as in access, model and privacy. A race or a scene
// of faults may too, if it needs fewer people, since `simulate` tries more cases of a shorter run.
import server/scenarios { TestClient }
import ./steps { Draft, Hunt, new_hunt }

// Eve is the editor, and the four volunteers are in no team. The secrets are a, b and c, and `dots`
// is the path of the only puzzle.
pub data Scene {
  hunt: Hunt,
  dots: Text,
  eve: TestClient,
  ann: TestClient,
  bob: TestClient,
  cat: TestClient,
  dan: TestClient,
}

// It's in testing, wants one test, and has no reserve.
pub const usual_dots = Draft { title: "Dots", relies_on: ["a"] }

pub const three_test_dots = Draft { ..usual_dots, tests_per_revision: 3 }

// A test of this Dots gives away the secret of this Final, which wants all four kept fresh.
pub const revealing_dots = Draft { ..usual_dots, reveals: ["b"] }
pub const usual_final = Draft { title: "Final", relies_on: ["b"], stage: "draft", reserve: 4 }

pub fn Scene.new(dots: Draft) -> Scene {
  hunt = new_hunt()
  hunt.list_secrets(["a", "b", "c"])
  Scene {
    hunt,
    dots: hunt.add_puzzle(dots),
    eve: hunt.editor,
    ann: hunt.add_person("ann"),
    bob: hunt.add_person("bob"),
    cat: hunt.add_person("cat"),
    dan: hunt.add_person("dan"),
  }
}

// Adds a Final that wants two fresh solvers and has just Ann and Bob, and returns its path.
pub fn add_scarce_final(hunt: Hunt) -> Text {
  for name in ["cat", "dan"] { _ = hunt.leak(name, ["b"]) }
  hunt.add_puzzle(Draft { ..usual_final, reserve: 2 })
}

// Fay and Gus volunteer too, and everyone but Gus is in Ann's team.
pub fn with_team_of_five(dots: Draft) -> Scene {
  scene = Scene(dots)
  fay = scene.hunt.add_person("fay")
  _ = scene.hunt.add_person("gus")
  _ = scene.hunt.form_team([scene.ann, scene.bob, scene.cat, scene.dan, fay])
  scene
}
