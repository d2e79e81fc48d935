// A revision that leaves out `reveals` or `hints`.
import server/scenarios { Reply, TestClient }
import ./small_hunt { SmallHunt, dots_and_final, usual_final }
import ./steps { sign_up, with_server }

with scenarios

// `more` is what the body has after `content` and `relies_on`.
fn fix_typo(scene: SmallHunt, client: TestClient, more: Str = "") -> Reply {
  client.post("{scene.dots}/revisions", `{"content":"No typo.","relies_on":["a"]` + more + "}")
}

fn refused_field(reply: Reply) -> Text {
  expect reply.status() == 400
  reply.text_at("field")
}

test "fixing a typo can't drop a puzzle's reveals or hints" {
  with_server(() => {
    (scene, _) = dots_and_final(usual_final)
    eve = scene.hunt.editor
    asked = scene.claim_test("ann")
    expect asked.status() == 202

    expect refused_field(fix_typo(scene, eve)) == "reveals"
    expect refused_field(fix_typo(scene, eve, `,"reveals":["b"]`)) == "hints"
    expect refused_field(fix_typo(scene, eve, `,"hints":[]`)) == "reveals"
    expect fix_typo(scene, scene.client("ann")).status() == 403
    expect fix_typo(scene, sign_up("sam")).status() == 404
    expect scene.get("puzzles").int_at("items.0.revision") == 1
    expect scene.requests("waiting") == [asked.text_at("consent")]

    expect fix_typo(scene, eve, `,"reveals":["b"],"hints":[]`).status() == 201
    expect scene.claim_test("ann").status() == 202
  })
}

test "an empty list clears reveals or hints, which may then be left out, but never be null" {
  with_server(() => {
    (scene, _) = dots_and_final(usual_final)
    eve = scene.hunt.editor
    expect fix_typo(scene, eve, `,"reveals":[],"hints":[]`).status() == 201
    expect refused_field(fix_typo(scene, eve, `,"reveals":null`)) == "reveals"
    expect refused_field(fix_typo(scene, eve, `,"hints":null`)) == "hints"
    expect fix_typo(scene, eve).status() == 201

    claimed = scene.claim_test("ann")
    expect claimed.status() == 201 and claimed.int_at("revision") == 3
  })
}
