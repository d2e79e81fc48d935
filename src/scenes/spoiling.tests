// What becomes of an open test when one of its solvers is spoiled, or leaves.
import tasks
import server/scenarios { Reply, TestClient }
import ./fixture { Scene, revealing_dots, usual_dots }
import ./steps { Hunt, with_server }

with scenarios

fn claim_as_team(hunt: Hunt, team: [TestClient]) -> Reply {
  _ = hunt.form_team(team)
  hunt.claim_test(team[0])
}

fn status_of(hunt: Hunt, claimed: Reply) -> Text {
  hunt.editor.get(hunt.test_path(claimed)).text_at("status")
}

type Spoiler = leak | promotion

fn spoil_bob(hunt: Hunt, spoiler: Spoiler) -> Reply {
  match spoiler {
    :leak => hunt.leak("bob", ["a"])
    :promotion => hunt.set_role("bob", "editor")
  }
}

test "a test is abandoned when a solver is spoiled for it, even one who has left" {
  with_server(() => {
    Scene { hunt, ann, bob, cat, .. } = Scene(revealing_dots)
    claimed = claim_as_team(hunt, [ann, bob])
    if each(none, some("me/team"), some("me")) is some(left) {
      expect bob.delete("{hunt.path}/{left}").status() == 204 and status_of(hunt, claimed) == "open"
    }

    expect spoil_bob(hunt, each(Spoiler.all)).status() == 200
    expect status_of(hunt, claimed) == "abandoned"
    late = hunt.solve(ann, claimed)
    expect late.status() == 409 and late.text_at("error") == "test_over"
    expect hunt.get("supply").int_at("items.0.future_tests") == 1
    for name in ["ann", "bob"] { expect hunt.person(name).seen == ["a", "b"] }

    next = hunt.claim_test(cat)
    expect next.status() == 201 and next.text_at("title") == "Dots"
  })
}

test "a leak of a secret that the test's own revision relies on ends it, after a rewrite too" {
  with_server(() => {
    Scene { hunt, dots, ann, bob, .. } = Scene(revealing_dots)
    claimed = claim_as_team(hunt, [ann, bob])
    _ = hunt.revise(dots, ["c"])
    expect hunt.leak("bob", ["c", "a"]).status() == 200
    expect status_of(hunt, claimed) == "abandoned"
  })
}

test "any other leak leaves a test open, and one that's over stays as it is" {
  with_server(() => {
    Scene { hunt, dots, ann, bob, .. } = Scene(revealing_dots)
    claimed = claim_as_team(hunt, [ann, bob])
    expect hunt.revise(dots, ["c"]).status() == 201
    expect hunt.leak("bob", ["b", "c"]).status() == 200 and hunt.leak("cat", ["a"]).status() == 200
    expect hunt.leak("bob", ["a", "unlisted"]).status() == 400
    expect status_of(hunt, claimed) == "open"
    expect hunt.solve(ann, claimed).status() == 200

    expect spoil_bob(hunt, each(Spoiler.all)).status() == 200
    expect status_of(hunt, claimed) == "reported"
  })
}

test "when a report races a spoiler, it counts only if it was accepted first" {
  with_server(() => {
    Scene { hunt, ann, bob, .. } = Scene(revealing_dots)
    claimed = claim_as_team(hunt, [ann, bob])
    spoiler = each(Spoiler.all)
    replies = simulate(only: [], () => tasks.map_index(2, i => {
      if i == 0 { spoil_bob(hunt, spoiler) } else { hunt.solve(ann, claimed) }
    }))

    expect replies[0].status() == 200
    expect (replies[1].status(), status_of(hunt, claimed)) is (200, "reported") | (409, "abandoned")
  })
}

test "a test is abandoned when its only solver stops being a volunteer" {
  with_server(() => {
    Scene { hunt, eve, ann, .. } = Scene(usual_dots)
    claimed = hunt.claim_test(ann)
    _ = hunt.set_role("ann", each("removed", "editor"))
    expect eve.get(hunt.test_path(claimed)).text_at("status") == "abandoned"
  })
}

test "a team carries on without someone who is removed from the hunt" {
  with_server(() => {
    Scene { hunt, ann, bob, .. } = Scene(usual_dots)
    _ = hunt.form_team([ann, bob])
    claimed = hunt.claim_test(bob)
    _ = hunt.set_role("bob", "removed")
    expect bob.get(hunt.test_path(claimed)).status() == 404
    expect ann.get("{hunt.path}/me/team").json_at("members") == `["ann"]`
    expect hunt.solve(ann, claimed).status() == 200
  })
}
