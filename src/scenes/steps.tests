// The steps that the scenes share. A scene runs the real server on a simulated network and disk. It
// begins with fixture.tests, and goes in the file for its subject, which AGENTS.md lists.
import json
import server/scenarios { Reply, TestClient, anonymous, as_user }
import /src/main

pub fn with_server(scene: fn()) { scenarios.run(main.main, scene) }

pub fn sign_up(name: Str) -> TestClient {
  as_user(name).with_login(anonymous().post("/join", "name={name}&password={name}+password", :form))
}

// `path` is /join or /login. Unlike `sign_up`, it takes any name.
pub fn send_login(path: Str, name: Str) -> Reply {
  anonymous()
    .post(path, json.object().put("name", name).put("password", "a long password").finish())
}

pub fn found(client: TestClient) -> Reply { client.post("/hunts", `{"name":"Spring"}`) }

// A hunt on the running server. `path` is where its routes begin.
pub data Hunt { path: Text, editor: TestClient }

pub fn new_hunt(founder: Str = "eve") -> Hunt {
  editor = sign_up(founder)
  made = editor.post("/hunts", json.object().put("name", "{founder}'s hunt").finish())
  Hunt { path: "/hunts/{made.text_at("id")}", editor }
}

// What the editor gets from one of the hunt's routes.
pub fn Hunt.get(self, route: Str) -> Reply { @editor.get("{@path}/{route}") }

fn items_of<T: json.Json + Owned>(listed: Reply) -> List<T> {
  json.decode<List<T>>(listed.json_at("items")) catch e { panic("{e}") }
}

pub fn Hunt.set_role(self, name: Str, role: Str) -> Reply {
  @editor.post("{@path}/people", json.object().put("name", name).put("role", role).finish())
}

// Signs someone up, and adds them to the hunt.
pub fn Hunt.add_person(self, name: Str, role: Str = "volunteer") -> TestClient {
  client = sign_up(name)
  expect @set_role(name, role).status() == 200
  client
}

pub data Person is json.Json { id: Text, name: Text, seen: List<Text> }

// What editors know about someone.
pub fn Hunt.person(self, name: Str) -> Person {
  people = items_of<Person>(@get("people"))
  people.first_where(person => person.name == name) else panic("{name} isn't in the hunt")
}

pub fn Hunt.list_secrets(self, secrets: [Text]) {
  body = json.object().put("secrets", secrets).finish()
  expect @editor.post("{@path}/secrets", body).status() == 204
}

pub fn leak_body(name: Str, secrets: [Text]) -> Text {
  json.object().put("name", name).put("secrets", secrets).finish()
}

pub fn Hunt.leak(self, name: Str, secrets: [Text]) -> Reply {
  @editor.post("{@path}/leaks", leak_body(name, secrets))
}

pub fn Hunt.retract(self, name: Str, secrets: [Text]) -> Reply {
  @editor.post("{@path}/leaks/retract", leak_body(name, secrets))
}

pub data Hint { text: Text, reveals: List<Text> = [] }

// A puzzle as an editor sends it. Unless a scene says otherwise, it has no reserve.
pub data Draft is json.Json {
  title: Text,
  relies_on: List<Text>,
  reveals: List<Text> = [],
  hints: List<Hint> = [],
  content: Text = "A grid of letters.",
  stage: Text = "testing",
  reserve: Int = 0,
  tests_per_revision: Int = 1,
  expected_revisions: Int = 1,
  min_solvers: Int = 1,
  max_solvers: Int = 20,
}

pub fn Hunt.post_puzzle(self, draft: Draft) -> Reply {
  @editor.post("{@path}/puzzles", json.encode(draft))
}

// Lists the draft's secrets, adds it, and returns its path.
pub fn Hunt.add_puzzle(self, draft: Draft) -> Text {
  @list_secrets(draft.relies_on + draft.reveals + draft.hints.flat_map(hint => hint.reveals))
  "{@path}/puzzles/{@post_puzzle(draft).text_at("id")}"
}

pub fn Hunt.replan(self, puzzle: Str, plan: Str) {
  expect @editor.patch(puzzle, plan).status() == 200
}

// The new revision has no reveals and no hints.
pub fn Hunt.revise(self, puzzle: Str, relies_on: [Text]) -> Reply {
  @list_secrets(relies_on)
  body = json.object().put("content", "A new grid.").put("relies_on", relies_on)
  @editor.post(
    "{puzzle}/revisions",
    body.put("reveals", List<Text>()).put("hints", List<Text>()).finish(),
  )
}

pub fn Hunt.claim_test(self, client: TestClient) -> Reply { client.post("{@path}/tests", "") }

// Makes a claim that has to get 409, and returns its code.
pub fn Hunt.refusal(self, client: TestClient) -> Text {
  refused = @claim_test(client)
  expect refused.status() == 409
  refused.text_at("error")
}

pub fn Hunt.test_path(self, claimed: Reply) -> Text { "{@path}/tests/{claimed.text_at("id")}" }

pub fn Hunt.solve(self, client: TestClient, claimed: Reply) -> Reply {
  client.post("{@test_path(claimed)}/report", `{"minutes":35,"solved":true,"feedback":"Fair."}`)
}

pub fn Hunt.abandon(self, client: TestClient, claimed: Reply) -> Reply {
  client.post("{@test_path(claimed)}/abandon", "")
}

pub fn Hunt.take_hint(self, client: TestClient, claimed: Reply, number: Int) -> Reply {
  client.put("{@test_path(claimed)}/hints/{number}", "")
}

// Returns the team's id.
pub fn Hunt.form_team(self, people: [TestClient]) -> Text {
  id = people[0].post("{@path}/me/team", "").text_at("id")
  for client in people[1..] { expect @join_team(client, id).status() == 200 }
  id
}

pub fn Hunt.join_team(self, client: TestClient, id: Str) -> Reply {
  client.put("{@path}/me/team", json.object().put("id", id).finish())
}

pub fn Hunt.leave_team(self, client: TestClient) {
  expect client.delete("{@path}/me/team").status() == 204
}

pub data Team is json.Json { members: List<Text>, spoiled: List<Text>, fits: Bool }

// What editors are told of who could test the puzzle at this path.
pub fn Hunt.teams(self, puzzle: Str) -> List<Team> { items_of<Team>(@editor.get("{puzzle}/teams")) }

pub data Shortfall { puzzle: Text, title: Text, reserve: Int, fresh_solvers_left: Int }

pub data Request is json.Json {
  id: Text,
  puzzle: Text,
  title: Text,
  revision: Int,
  solvers: List<Text>,
  shortfalls: List<Shortfall>,
  asked_at: Text,
  status: Text,
  decided_by: Text?,
}

// The requests for consent that are in one list, or in the one that editors get by default.
pub fn Hunt.requests(self, status: Str? = none) -> List<Request> {
  items_of<Request>(
    @get(if status is some(wanted) { "consents?status={wanted}" } else { "consents" })
  )
}

// The lists that have the request that a claim made.
pub fn Hunt.lists_with(self, asked: Reply) -> List<Text> {
  statuses: List<Text> = ["waiting", "granted", "refused", "used"]
  statuses.filter(
    status => @requests(status).any(request => request.id == asked.text_at("consent"))
  )
}

// Makes a claim that has to leave just one request waiting, to test this title. Each shortfall is a
// title, and the fresh solvers that it would have left.
pub fn Hunt.ask(self, client: TestClient, title: Str, shortfalls: [(Text, Int)]) -> Reply {
  asked = @claim_test(client)
  expect asked.status() == 202
  waiting = @requests()
  expect waiting.size == 1 and waiting[0].title == title
  expect waiting[0].shortfalls.map(short => (short.title, short.fresh_solvers_left)) == shortfalls
  asked
}

// Answers the request that a claim made, and returns the status.
pub fn Hunt.decide(self, client: TestClient, asked: Reply, decision: Str) -> Int {
  body = json.object().put("decision", decision).finish()
  client.put("{@path}/consents/{asked.text_at("consent")}", body).status()
}
