// What a retry with the same Idempotency-Key gets once roles have changed.
import server/scenarios { start }
import ./small_hunt { dots_and_final, usual_final }
import ./steps { Draft, leak_body, new_hunt, with_server }

with scenarios

test "a role in another hunt doesn't change the answer to a retry" {
  with_server(() => {
    (scene, _) = dots_and_final(Draft { ..usual_final, reserve: 0 })
    ann = scene.client("ann").with_header("idempotency-key", "claim-1")
    first = scene.hunt.claim_test(ann)
    expect first.status() == 201 and first.text_at("title") == "Dots"

    other = new_hunt("zed")
    for role in ["volunteer", "editor", "volunteer", "removed"] {
      expect other.set_role("ann", role).status() == 200
      retry = scene.hunt.claim_test(ann)
      expect retry.status() == 201 and retry.body == first.body
    }

    start([])
    retry = scene.hunt.claim_test(ann)
    expect retry.status() == 201 and retry.body == first.body
    expect scene.get("tests").int_at("items.size") == 1
  })
}

test "a former editor's retry shows nobody's record, and isn't done again" {
  with_server(() => {
    (scene, _) = dots_and_final(usual_final)
    hunt = scene.hunt
    _ = hunt.set_role("bob", "editor")
    bob = scene.client("bob").with_header("idempotency-key", "leak-1")
    expect bob.post("{hunt.path}/leaks", leak_body("ann", ["a"])).status() == 200
    expect hunt.retract("ann", ["a"]).status() == 200
    _ = hunt.set_role("bob", "volunteer")

    retry = bob.post("{hunt.path}/leaks", leak_body("ann", ["a"]))
    expect retry.status() == 409 and retry.text_at("error") == "already_done"
    expect retry.header("x-already-done") == "1" and not retry.contains("seen")
    expect hunt.person("ann").seen == []
  })
}

test "an editor who steps down isn't shown the secrets' names by a retry of that" {
  with_server(() => {
    (scene, _) = dots_and_final(usual_final)
    _ = scene.hunt.set_role("bob", "editor")
    bob = scene.client("bob").with_header("idempotency-key", "step down")
    (path, body) = ("{scene.hunt.path}/people", `{"name":"bob","role":"volunteer"}`)
    expect bob.post(path, body).int_at("seen.size") == 4
    expect bob.post(path, body).status() == 409
  })
}
