// The hunt that the scenes about teams' sizes begin with: six volunteers, and one puzzle.
import server/scenarios { Reply, TestClient }
import ./steps { Draft, Hunt, new_hunt }

// `dots` is the puzzle's path.
pub data SmallHunt { hunt: Hunt, dots: Text, volunteers: List<TestClient> }

pub const usual_dots = Draft { title: "Dots", relies_on: ["a"], tests_per_revision: 3 }

pub fn SmallHunt.new(dots: Draft) -> SmallHunt {
  hunt = new_hunt()
  hunt.list_secrets(["a", "b", "c"])
  volunteers = ["ann", "bob", "cyd", "dan", "fay", "gus"].map(name => hunt.add_person(name))
  SmallHunt { hunt, dots: hunt.add_puzzle(dots), volunteers }
}

pub fn SmallHunt.replan(self, plan: Str) { expect @hunt.editor.patch(@dots, plan).status() == 200 }

// What the editor gets from one of the hunt's routes.
pub fn SmallHunt.get(self, route: Str) -> Reply { @hunt.editor.get("{@hunt.path}/{route}") }

pub fn SmallHunt.client(self, name: Str) -> TestClient {
  @volunteers.first_where(client => client.name == name) else panic("{name} isn't a volunteer")
}

pub fn SmallHunt.claim_test(self, name: Str) -> Reply { @hunt.claim_test(@client(name)) }

// Makes a claim that has to get 409, and returns its code.
pub fn SmallHunt.refusal(self, name: Str) -> Text {
  refused = @claim_test(name)
  expect refused.status() == 409
  refused.text_at("error")
}

pub fn SmallHunt.form_team(self, names: [Text]) {
  _ = @hunt.form_team(names.map(name => @client(name)))
}

pub fn SmallHunt.leave_team(self, name: Str) {
  expect @client(name).delete("{@hunt.path}/me/team").status() == 204
}
