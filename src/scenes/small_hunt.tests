// The small hunts that scenes begin with.
import server/scenarios { Reply, TestClient }
import ./steps { Draft, Hint, Hunt, new_hunt }

// `dots` is the puzzle's path.
pub data SmallHunt { hunt: Hunt, dots: Text, volunteers: List<TestClient> }

pub const usual_final = Draft { title: "Final", relies_on: ["b"], stage: "draft", reserve: 4 }

// Four volunteers, and a Dots that gives away Final's secret. It also returns Final's path.
pub fn dots_and_final(final: Draft) -> (SmallHunt, Text) {
  hunt = new_hunt()
  hunt.list_secrets(["a", "b", "c", "d"])
  volunteers = ["ann", "bob", "cat", "dan"].map(name => hunt.add_person(name))
  hints: List<Hint> = [Hint { text: "Listen." }]
  dots = hunt.add_puzzle(Draft { title: "Dots", relies_on: ["a"], reveals: ["b"], hints })
  (SmallHunt { hunt, dots, volunteers }, hunt.add_puzzle(final))
}

pub fn SmallHunt.replan(self, plan: Str) { expect @hunt.editor.patch(@dots, plan).status() == 200 }

// What the editor gets from one of the hunt's routes.
pub fn SmallHunt.get(self, route: Str) -> Reply { @hunt.editor.get("{@hunt.path}/{route}") }

// The ids of the requests for consent that have this status.
pub fn SmallHunt.requests(self, status: Str) -> List<Text> {
  listed = @get("consents?status={status}")
  List.filled_by(listed.int_at("items.size"), at => listed.text_at("items.{at}.id"))
}

pub fn SmallHunt.client(self, name: Str) -> TestClient {
  @volunteers.first_where(client => client.name == name) else panic("{name} isn't a volunteer")
}

pub fn SmallHunt.claim_test(self, name: Str) -> Reply { @hunt.claim_test(@client(name)) }

pub fn SmallHunt.form_team(self, names: [Text]) {
  _ = @hunt.form_team(names.map(name => @client(name)))
}

pub fn SmallHunt.leave_team(self, name: Str) {
  expect @client(name).delete("{@hunt.path}/me/team").status() == 204
}
