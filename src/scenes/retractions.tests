// Taking back a leak that was recorded by mistake.
import tasks
import server/scenarios { anonymous, kill, start }
import ./fixture { Scene, revealing_dots, usual_dots, usual_final }
import ./steps { Draft, Hint, Hunt, Team, leak_body, new_hunt, with_server }

with scenarios

test "someone whose leak is taken back can test the puzzle" {
  with_server(() => {
    Scene { hunt, ann, .. } = Scene(usual_dots)
    _ = hunt.leak("ann", ["a", "b"])
    refused = hunt.claim_test(ann)
    expect refused.status() == 409 and refused.text_at("error") == "nothing_to_test"

    corrected = hunt.retract("ann", ["a"])
    expect corrected.status() == 200 and corrected.json_at("seen") == `["b"]`
    claimed = hunt.claim_test(ann)
    expect claimed.status() == 201 and claimed.text_at("title") == "Dots"
    expect hunt.solve(ann, claimed).status() == 200
  })
}

test "supply, warnings and teams go by the corrected record" {
  with_server(() => {
    Scene { hunt, dots, ann, bob, .. } = Scene(usual_dots)
    for name in ["cat", "dan"] { _ = hunt.set_role(name, "removed") }
    _ = hunt.form_team([ann, bob])
    for name in ["ann", "bob"] { _ = hunt.leak(name, ["a"]) }
    expect hunt.get("warnings").text_at("items.0.warning") == "none_left"

    _ = hunt.retract("ann", ["a"])
    warned = hunt.get("warnings")
    expect warned.int_at("items.0.fresh_solvers") == 1 and warned.int_at("items.0.fresh_teams") == 0
    expect warned.text_at("items.0.warning") == "too_few_teams"
    expect hunt.teams(dots) == [Team { members: ["ann", "bob"], spoiled: ["bob"], fits: true }]
    expect hunt.claim_test(ann).status() == 409

    _ = hunt.retract("bob", ["a"])
    supply = hunt.get("supply")
    expect supply.int_at("items.0.fresh_solvers") == 2 and supply.int_at("items.0.fresh_teams") == 1
    expect hunt.get("warnings").int_at("items.size") == 0
  })
}

test "one retraction is enough, it outlasts a restart, and the leak can be recorded again" {
  with_server(() => {
    Scene { hunt, ann, .. } = Scene(usual_dots)
    for _ in 0..2 { expect hunt.leak("ann", ["a"]).status() == 200 }
    kill()
    start([])
    expect hunt.retract("ann", ["a"]).json_at("seen") == "[]"

    again = hunt.retract("ann", ["a", "c"])
    expect again.status() == 200 and again.json_at("seen") == "[]"
    kill()
    start([])
    expect hunt.person("ann").seen.is_empty()

    _ = hunt.leak("ann", ["a"])
    expect hunt.claim_test(ann).status() == 409
  })
}

test "a retraction is refused just as a leak is, and then changes nothing" {
  with_server(() => {
    Scene { hunt, eve, ann, .. } = Scene(usual_dots)
    zed = new_hunt("zed").editor
    _ = hunt.leak("ann", ["a"])
    for (client, body, status) in [
      (ann, leak_body("ann", ["a"]), 403),
      (zed, leak_body("ann", ["a"]), 404),
      (anonymous(), leak_body("ann", ["a"]), 401),
      (eve, leak_body("ann", ["a", "zzz"]), 400),
      (eve, leak_body("zed", ["a"]), 404),
      (eve, leak_body("zed", ["zzz"]), 404),
      (eve, leak_body("nobody", ["a"]), 404),
      (ann, leak_body("ann", ["a", " "]), 400),
    ] {
      refused = client.post("{hunt.path}/leaks/retract", body)
      expect refused.status() == status
      expect refused.body == client.post("{hunt.path}/leaks", body).body
    }

    expect hunt.retract("ann", ["a", "zzz"]).text_at("error") == "unknown_secret"
    expect hunt.person("ann").seen == ["a"]
  })
}

test "another editor can take back a leak, even for someone who was removed" {
  with_server(() => {
    Scene { hunt, ann, bob, .. } = Scene(usual_dots)
    _ = hunt.leak("bob", ["a"])
    _ = hunt.set_role("bob", "removed")
    _ = hunt.set_role("ann", "editor")
    corrected = Hunt { ..hunt, editor: ann }.retract("bob", ["a"])
    expect corrected.status() == 200
    expect corrected.text_at("role") == "removed" and corrected.json_at("seen") == "[]"

    _ = hunt.set_role("bob", "volunteer")
    expect hunt.claim_test(bob).status() == 201
  })
}

test "a request for consent goes on waiting, and the next claim is judged afresh" {
  with_server(() => {
    Scene { hunt, ann, .. } = Scene(revealing_dots)
    _ = hunt.add_puzzle(Draft { ..usual_final, reserve: 3 })
    _ = hunt.leak("bob", ["b"])
    expect hunt.claim_test(ann).status() == 202
    waiting = hunt.requests()
    expect waiting.size == 1

    _ = hunt.retract("bob", ["b"])
    expect hunt.requests() == waiting
    expect hunt.claim_test(ann).status() == 201
    expect hunt.requests().is_empty()
  })
}

// ## What can't be taken back

const hinted_dots = Draft { ..revealing_dots, hints: [Hint { text: "Listen.", reveals: ["c"] }] }

test "what a test showed stays, whether its leak came before or after" {
  with_server(() => {
    Scene { hunt, ann, .. } = Scene(hinted_dots)
    if each(false, true) { expect hunt.leak("ann", ["b", "c"]).status() == 200 }
    claimed = hunt.claim_test(ann)
    expect hunt.take_hint(ann, claimed, 1).status() == 200
    expect hunt.abandon(ann, claimed).status() == 200

    expect hunt.leak("ann", ["a", "b", "c"]).status() == 200
    expect hunt.retract("ann", ["a", "b", "c"]).status() == 200
    expect hunt.person("ann").seen.sorted() == ["a", "b", "c"]
    expect hunt.claim_test(ann).text_at("error") == "nothing_to_test"
  })
}

test "a leak of what an open test only hints at is taken back, until the hint is taken" {
  with_server(() => {
    Scene { hunt, ann, bob, .. } = Scene(hinted_dots)
    _ = hunt.form_team([ann, bob])
    _ = hunt.leak("bob", ["c"])
    claimed = hunt.claim_test(ann)
    expect hunt.retract("bob", ["a", "b", "c"]).json_at("seen") == `["a","b"]`

    _ = hunt.leak("bob", ["c"])
    expect bob.delete("{hunt.path}/me").status() == 204
    expect hunt.take_hint(ann, claimed, 1).status() == 200
    expect hunt.retract("bob", ["c"]).json_at("seen") == `["a","b","c"]`
  })
}

test "a test that a leak abandoned stays abandoned" {
  with_server(() => {
    Scene { hunt, ann, .. } = Scene(usual_dots)
    claimed = hunt.claim_test(ann)
    _ = hunt.leak("ann", ["a"])
    expect hunt.retract("ann", ["a"]).json_at("seen") == `["a"]`
    expect ann.get(hunt.test_path(claimed)).text_at("status") == "abandoned"
    expect hunt.solve(ann, claimed).text_at("error") == "test_over"
  })
}

test "an editor who steps down keeps every secret so far, whatever was leaked" {
  with_server(() => {
    hunt = Scene(usual_dots).hunt
    _ = hunt.set_role("ann", "editor")
    _ = hunt.leak("ann", ["a", "b"])
    expect hunt.retract("ann", ["b"]).json_at("seen") == `["a"]`

    _ = hunt.set_role("ann", each("volunteer", "removed"))
    hunt.list_secrets(["later"])
    expect hunt.leak("ann", ["c", "later"]).int_at("seen.size") == 4
    expect hunt.retract("ann", ["a", "b", "c", "later"]).json_at("seen") == `["a","b","c"]`
  })
}

test "when a retraction races a claim, the test begins only after it, and stays on record" {
  with_server(() => {
    hunt = new_hunt()
    ann = hunt.add_person("ann")
    _ = hunt.add_puzzle(usual_dots)
    _ = hunt.leak("ann", ["a"])
    replies = simulate(only: [], () => tasks.map_index(2, i => {
      if i == 0 { hunt.retract("ann", ["a"]) } else { hunt.claim_test(ann) }
    }))

    expect replies[0].json_at("seen") == "[]"
    expect (replies[1].status(), hunt.person("ann").seen.has("a")) is (201, true) | (409, false)
  })
}
