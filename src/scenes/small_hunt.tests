// The hunt that the scenes about teams' sizes begin with: six volunteers, and one puzzle.
import server/scenarios { Reply, TestClient }
import ./steps { Draft, Hunt, new_hunt }

// `dots` is the puzzle's path.
pub data SmallHunt { hunt: Hunt, dots: Text, volunteers: List<TestClient> }

pub const usual_dots = Draft { title: "Dots", relies_on: ["a"], tests_per_revision: 3 }

pub fn SmallHunt.new(dots: Draft) -> SmallHunt {
  hunt = new_hunt()
  hunt.list_secrets(["a", "b", "c"])
  volunteers = ["ann", "bob", "cyd", "dan", "fay", "gus"].map(name => hunt.add_person(name))
  SmallHunt { hunt, dots: hunt.add_puzzle(dots), volunteers }
}

pub fn SmallHunt.replan(self, plan: Str) { expect @hunt.editor.patch(@dots, plan).status() == 200 }

// What the editor gets from one of the hunt's routes.
pub fn SmallHunt.get(self, route: Str) -> Reply { @hunt.editor.get("{@hunt.path}/{route}") }
