// Revising a puzzle, and what a revision may leave out.
import server/scenarios { Reply, TestClient }
import ./fixture { Scene, revealing_dots, usual_dots, usual_final }
import ./steps { Draft, Hint, sign_up, with_server }

with scenarios

const hinted_dots = Draft { ..revealing_dots, hints: [Hint { text: "Listen." }] }

// `more` is what the body has after `content` and `relies_on`.
fn fix_typo(dots: Str, client: TestClient, more: Str = "") -> Reply {
  client.post("{dots}/revisions", `{"content":"No typo.","relies_on":["a"]` + more + "}")
}

fn refused_field(reply: Reply) -> Text {
  expect reply.status() == 400
  reply.text_at("field")
}

test "fixing a typo can't drop a puzzle's reveals or hints" {
  with_server(() => {
    Scene { hunt, dots, eve, ann, .. } = Scene(hinted_dots)
    _ = hunt.add_puzzle(usual_final)
    asked = hunt.claim_test(ann)
    expect asked.status() == 202

    expect refused_field(fix_typo(dots, eve)) == "reveals"
    expect refused_field(fix_typo(dots, eve, `,"reveals":["b"]`)) == "hints"
    expect refused_field(fix_typo(dots, eve, `,"hints":[]`)) == "reveals"
    expect fix_typo(dots, ann).status() == 403
    expect fix_typo(dots, sign_up("sam")).status() == 404
    expect hunt.get("puzzles").int_at("items.0.revision") == 1
    expect hunt.requests("waiting").map(request => request.id) == [asked.text_at("consent")]

    expect fix_typo(dots, eve, `,"reveals":["b"],"hints":[]`).status() == 201
    expect hunt.claim_test(ann).status() == 202
  })
}

test "an empty list clears reveals or hints, which may then be left out, but never be null" {
  with_server(() => {
    Scene { hunt, dots, eve, ann, .. } = Scene(hinted_dots)
    _ = hunt.add_puzzle(usual_final)
    expect fix_typo(dots, eve, `,"reveals":[],"hints":[]`).status() == 201
    expect refused_field(fix_typo(dots, eve, `,"reveals":null`)) == "reveals"
    expect refused_field(fix_typo(dots, eve, `,"hints":null`)) == "hints"
    expect fix_typo(dots, eve).status() == 201

    claimed = hunt.claim_test(ann)
    expect claimed.status() == 201 and claimed.int_at("revision") == 3
  })
}

test "a hint that's sent without its own reveals has none, whatever the last revision's had" {
  with_server(() => {
    hints: List<Hint> = [Hint { text: "Listen.", reveals: ["b"] }]
    Scene { hunt, dots, eve, ann, .. } = Scene(Draft { ..usual_dots, hints })
    expect fix_typo(dots, eve, `,"hints":[{"text":"Listen."}]`).status() == 201
    second = eve.get("{dots}/revisions/2")
    expect second.json_at("reveals") == "[]" and second.json_at("hints.0.reveals") == "[]"

    expect hunt.take_hint(ann, hunt.claim_test(ann), 1).status() == 200
    expect hunt.person("ann").seen == ["a"]
  })
}

test "a puzzle may have fifty revisions" {
  with_server(() => {
    Scene { hunt, dots, .. } = Scene(usual_dots)
    for _ in 2..=50 { expect hunt.revise(dots, ["a"]).status() == 201 }
    expect hunt.revise(dots, ["a"]).text_at("error") == "quota"
  })
}

test "an unknown secret is reported before a field that's left out, and that before the limit" {
  with_server(() => {
    Scene { dots, eve, .. } = Scene(revealing_dots)
    for _ in 2..=50 {
      expect fix_typo(dots, eve, `,"reveals":["b"]`).status() == 201
    }

    unknown = eve.post("{dots}/revisions", `{"content":"No typo.","relies_on":["zzz"]}`)
    expect unknown.status() == 400 and unknown.text_at("error") == "unknown_secret"
    expect refused_field(fix_typo(dots, eve)) == "reveals"
    one_more = fix_typo(dots, eve, `,"reveals":["b"]`)
    expect one_more.status() == 409 and one_more.text_at("error") == "quota"
  })
}
