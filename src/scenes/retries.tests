// What a retry with the same Idempotency-Key gets.
import json
import random
import tasks
import server/scenarios { Reply, TestClient, start }
import ./fixture { Scene, usual_dots, usual_final }
import ./steps { Draft, Hint, Hunt, found, leak_body, new_hunt, sign_up, with_server }

with scenarios

test "a write that was refused runs again, and its key is then good for no other" {
  with_server(() => {
    Scene { hunt, dots, ann, .. } = Scene(Draft { ..usual_dots, stage: "draft" })
    keyed = ann.with_header("idempotency-key", "k")
    expect hunt.refusal(keyed) == "nothing_to_test"
    hunt.replan(dots, `{"stage":"testing"}`)
    expect hunt.claim_test(keyed).status() == 201

    reused = keyed.post("{hunt.path}/me/team", "")
    expect reused.status() == 409 and reused.text_at("error") == "key_reused"
    expect ann.get("{hunt.path}/me/team").status() == 404
  })
}

test "a retry of founding a hunt gets its first answer, whatever FOUNDERS now is" {
  with_server(() => {
    _ = Scene(usual_dots)
    zed = sign_up("zed")
    first = found(zed.with_header("idempotency-key", "f"))
    expect first.status() == 201

    start(["FOUNDERS=eve"])
    retry = found(zed.with_header("idempotency-key", "f"))
    expect retry.status() == 201 and retry.body == first.body
    another = found(zed.with_header("idempotency-key", "g"))
    expect another.status() == 403 and another.text_at("error") == "not_a_founder"
    expect zed.get("/hunts").int_at("items.size") == 1
  })
}

test "a retry of leaving a hunt gets its 204, and doesn't remove someone who has come back" {
  with_server(() => {
    hunt = new_hunt()
    ann = hunt.add_person("ann").with_header("idempotency-key", "leave")
    for _ in 0..2 { expect ann.delete("{hunt.path}/me").status() == 204 }
    _ = hunt.set_role("ann", "volunteer")
    expect ann.delete("{hunt.path}/me").status() == 204
    expect ann.get("/hunts").text_at("items.0.role") == "volunteer"
  })
}

// ## Once a role has changed

test "a role in another hunt doesn't change the answer to a retry" {
  with_server(() => {
    Scene { hunt, ann, .. } = Scene(usual_dots)
    keyed = ann.with_header("idempotency-key", "claim-1")
    first = hunt.claim_test(keyed)
    expect first.status() == 201 and first.text_at("title") == "Dots"

    other = new_hunt("zed")
    for role in ["volunteer", "editor", "volunteer", "removed"] {
      expect other.set_role("ann", role).status() == 200
      retry = hunt.claim_test(keyed)
      expect retry.status() == 201 and retry.body == first.body
    }

    start([])
    retry = hunt.claim_test(keyed)
    expect retry.status() == 201 and retry.body == first.body
    expect hunt.get("tests").int_at("items.size") == 1
  })
}

test "a former editor's retry shows nobody's record, and isn't done again" {
  with_server(() => {
    Scene { hunt, bob, .. } = Scene(usual_dots)
    _ = hunt.set_role("bob", "editor")
    keyed = bob.with_header("idempotency-key", "leak-1")
    expect keyed.post("{hunt.path}/leaks", leak_body("ann", ["a"])).status() == 200
    expect hunt.retract("ann", ["a"]).status() == 200
    _ = hunt.set_role("bob", "volunteer")

    retry = keyed.post("{hunt.path}/leaks", leak_body("ann", ["a"]))
    expect retry.status() == 409 and retry.text_at("error") == "already_done"
    expect retry.header("x-already-done") == "1" and not retry.contains("seen")
    expect hunt.person("ann").seen == []
  })
}

test "an editor who steps down isn't shown the secrets' names by a retry of that" {
  with_server(() => {
    Scene { hunt, bob, .. } = Scene(usual_dots)
    _ = hunt.set_role("bob", "editor")
    keyed = bob.with_header("idempotency-key", "step down")
    (path, body) = ("{hunt.path}/people", `{"name":"bob","role":"volunteer"}`)
    expect keyed.post(path, body).int_at("seen.size") == 3
    expect keyed.post(path, body).status() == 409
  })
}

test "a claim and its retry get one answer, even if they race a change of role in another hunt" {
  with_server(() => {
    Scene { hunt, ann, .. } = Scene(usual_dots)
    other = new_hunt("zed")
    _ = other.set_role("ann", "volunteer")
    keyed = ann.with_header("idempotency-key", "claim-1")
    replies = simulate(only: [], () => tasks.map_index(3, i => {
      if i == 0 { other.set_role("ann", "editor") } else { hunt.claim_test(keyed) }
    }))

    expect replies.map(reply => reply.status()) == [200, 201, 201]
    expect replies[1].body == replies[2].body and hunt.get("tests").int_at("items.size") == 1
  })
}

// ## Every write, in two hunts that have the same people

// A write that succeeded. It's stale once its sender's role has changed in its hunt.
data Write {
  sender: TestClient,
  method: Text,
  path: Text,
  body: Text,
  first: Reply,
  is_stale: Bool = false,
}

data Journal { hunt: Hunt, roles: Map<Text, Text> = Map(), writes: List<Write> = [] }

fn Journal.send(edit self, client: TestClient, method: Str, route: Str, body: Str = "") -> Reply {
  sender = client.with_header("idempotency-key", "{@hunt.editor.name} {@writes.size}")
  path = "{@hunt.path}{route}"
  first = sender.call(method, path, body)
  expect first.status() < 300
  @writes.push(Write { sender, method, path, body, first })
  first
}

fn Journal.note_role(edit self, name: Str, role: Str) {
  if @roles.get(name) == role { return }
  @roles[name] = role
  for edit write in @writes {
    if write.sender.name == name { write.is_stale = true }
  }
}

fn Journal.set_role(edit self, name: Str, role: Str) {
  expect @hunt.set_role(name, role).status() == 200
  @note_role(name, role)
}

// Ed founds a hunt, and he, Ann and Bob use each route that writes. `keeper` is its second editor.
fn Journal.new(keeper: Str, ed: TestClient, ann: TestClient, bob: TestClient) -> Journal {
  var journal = Journal { hunt: Hunt { path: "", editor: sign_up(keeper) } }
  journal.note_role("ed", "editor")
  journal.hunt.path =
    "/hunts/" + journal.send(ed, "POST", "/hunts", `{"name":"Winter"}`).text_at("id")
  _ = journal.send(
    ed,
    "POST",
    "/people",
    json.object().put("name", keeper).put("role", "editor").finish(),
  )
  journal.set_role("ann", "volunteer")
  for role in ["editor", "volunteer"] { journal.set_role("bob", role) }

  _ = journal.send(ed, "POST", "/secrets", `{"secrets":["a","b"]}`)
  for route in ["/leaks", "/leaks/retract"] {
    _ = journal.send(ed, "POST", route, leak_body("ann", ["a"]))
  }

  hints: List<Hint> = [Hint { text: "Listen.", reveals: ["b"] }]
  dots = Draft { title: "Dots", relies_on: ["a"], hints, tests_per_revision: 2 }
  _ = journal.send(ed, "POST", "/puzzles", json.encode(dots))
  final = "/puzzles/" + journal.hunt.post_puzzle(usual_final).text_at("id")
  _ = journal.send(ed, "PATCH", final, `{"reserve":1}`)
  _ = journal.send(ed, "POST", "{final}/revisions", `{"content":"New.","relies_on":["b"]}`)

  team = journal.send(ann, "POST", "/me/team").text_at("id")
  _ = journal.send(bob, "PUT", "/me/team", json.object().put("id", team).finish())
  _ = journal.send(bob, "DELETE", "/me/team")
  anns = "/tests/" + journal.send(ann, "POST", "/tests").text_at("id")
  _ = journal.send(ann, "PUT", "{anns}/hints/1")
  _ = journal.send(ann, "POST", "{anns}/report", `{"minutes":5,"solved":true}`)
  consent = journal.send(bob, "POST", "/tests").text_at("consent")
  _ = journal.send(ed, "PUT", "/consents/{consent}", `{"decision":"grant"}`)
  bobs = "/tests/" + journal.send(bob, "POST", "/tests").text_at("id")
  _ = journal.send(ed, "POST", "{bobs}/abandon")
  journal
}

fn Journal.contents(self) -> List<Text> {
  routes: List<Text> = ["people", "puzzles", "tests", "supply", "consents", "consents?status=used"]
  routes.map(route => @hunt.get(route).body)
}

fn Journal.check_retries(self) {
  before = @contents()
  for write in @writes {
    retry = write.sender.call(write.method, write.path, write.body)
    if write.is_stale {
      expect retry.status() == 409 and retry.text_at("error") == "already_done"
    } else {
      expect retry.status() == write.first.status() and retry.body == write.first.body
    }
  }

  expect @contents() == before
}

test "a retry gets its first answer until its sender's role changes in its own hunt" {
  set_time_limit(5m)
  var rng = random.new(u64(each(0..8)))
  with_server(() => {
    people = ["ed", "ann", "bob"].map(name => sign_up(name))
    var journals = ["eve", "zed"].map(keeper => Journal(keeper, people[0], people[1], people[2]))
    for _ in 0..8 {
      for journal in journals { journal.check_retries() }
      (at, person) = (rng.below(2), people[rng.below(3)])
      role = ["editor", "volunteer", "removed"][rng.below(3)]
      journals[at].set_role(person.name, role)
      if role == "volunteer" { _ = journals[at].send(person, "POST", "/me/team") }
    }

    start([])
    for journal in journals { journal.check_retries() }
  })
}
