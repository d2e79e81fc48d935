// When a request for consent is withdrawn, and when it isn't.
import tasks
import server/scenarios { TestClient }
import ./fixture {
  Scene, add_scarce_final, revealing_dots, three_test_dots, usual_final, with_team_of_five,
}
import ./steps { Draft, Hunt, with_server }

with scenarios

// ## When its solvers change

test "a request is withdrawn when one of its solvers leaves the hunt or changes teams" {
  with_server(() => {
    Scene { hunt, eve, ann, bob, .. } = Scene(revealing_dots)
    _ = hunt.add_puzzle(usual_final)
    _ = hunt.form_team([ann, bob])
    asked = hunt.claim_test(ann)
    _ = bob.delete(each("{hunt.path}/me", "{hunt.path}/me/team"))
    expect hunt.decide(eve, asked, "grant") == 404
  })
}

test "leaving a team withdraws a request, but leaving no team doesn't" {
  with_server(() => {
    Scene { hunt, dots, eve, ann, bob, cat, .. } = Scene(revealing_dots)
    _ = hunt.add_puzzle(usual_final)
    asked = hunt.claim_test(ann)
    hunt.leave_team(ann)
    expect hunt.requests("waiting").map(request => request.id) == [asked.text_at("consent")]
    expect hunt.decide(eve, asked, "grant") == 204
    expect hunt.claim_test(ann).text_at("title") == "Dots"

    _ = hunt.form_team([bob, cat])
    hunt.replan(dots, `{"tests_per_revision":2}`)
    expect hunt.claim_test(bob).status() == 202
    hunt.leave_team(cat)
    expect hunt.requests("waiting") == []
  })
}

// ## When a puzzle changes, and the shortfall is of a reserve

type Upset = dots_is_revised | dots_is_done | final_is_revised | final_wants_more

fn upset(hunt: Hunt, dots: Str, final: Str, how: Upset) {
  match how {
    :dots_is_revised => expect hunt.revise(dots, ["a"]).status() == 201
    :dots_is_done => hunt.replan(dots, `{"stage":"done"}`)
    :final_is_revised => expect hunt.revise(final, ["b"]).status() == 201
    :final_wants_more => hunt.replan(final, `{"reserve":3}`)
  }
}

test "a grant doesn't outlast a rewrite of the puzzle that it leaves short" {
  with_server(() => {
    Scene { hunt, eve, ann, .. } = Scene(revealing_dots)
    final = add_scarce_final(hunt)
    asked = hunt.ask(ann, "Dots", [("Final", 1)])
    expect hunt.decide(eve, asked, "grant") == 204
    expect hunt.revise(final, ["a"]).status() == 201
    expect hunt.requests("granted").is_empty()

    hunt.replan(final, `{"reserve":4}`)
    expect hunt.ask(ann, "Dots", [("Final", 3)]).body != asked.body
    expect hunt.get("supply").int_at("items.1.fresh_solvers") == 4
  })
}

test "a grant doesn't outlast a raised reserve" {
  with_server(() => {
    Scene { hunt, eve, ann, .. } = Scene(revealing_dots)
    final = add_scarce_final(hunt)
    asked = hunt.ask(ann, "Dots", [("Final", 1)])
    expect hunt.decide(eve, asked, "grant") == 204
    hunt.replan(final, `{"reserve":3}`)
    expect hunt.claim_test(ann).status() == 202
  })
}

test "raising a reserve withdraws a request, even if min_solvers keeps the count as it was" {
  with_server(() => {
    Scene { hunt, ann, .. } = Scene(revealing_dots)
    final = hunt.add_puzzle(Draft { ..usual_final, reserve: 2, min_solvers: 4 })
    expect hunt.claim_test(ann).status() == 202
    hunt.replan(final, `{"reserve":3}`)
    expect hunt.requests("waiting") == []
  })
}

test "raising min_solvers withdraws a grant only if it raises the count" {
  with_server(() => {
    Scene { hunt, eve, ann, .. } = Scene(revealing_dots)
    final = add_scarce_final(hunt)
    asked = hunt.claim_test(ann)
    expect hunt.decide(eve, asked, "grant") == 204
    hunt.replan(final, `{"min_solvers":2}`)
    expect hunt.requests("granted").map(request => request.id) == [asked.text_at("consent")]

    hunt.replan(final, `{"min_solvers":3}`)
    for status in ["waiting", "granted", "refused", "used"] { expect hunt.requests(status) == [] }
    _ = hunt.ask(ann, "Dots", [("Final", 1)])
    expect hunt.requests()[0].shortfalls[0].reserve == 3
  })
}

test "an outdated request is in no list, and can't be decided" {
  with_server(() => {
    Scene { hunt, dots, eve, ann, .. } = Scene(revealing_dots)
    final = add_scarce_final(hunt)
    asked = hunt.ask(ann, "Dots", [("Final", 1)])
    for decision in each<List<Text>>([], ["grant"], ["refuse", "grant"]) {
      expect hunt.decide(eve, asked, decision) == 204
    }

    upset(hunt, dots, final, each(Upset.all))
    expect hunt.lists_with(asked) == [] and hunt.requests("waiting").is_empty()
    expect hunt.decide(eve, asked, "grant") == 404 and hunt.decide(eve, asked, "refuse") == 404
  })
}

test "no other change to a puzzle withdraws a grant" {
  with_server(() => {
    Scene { hunt, dots, eve, ann, .. } = Scene(revealing_dots)
    final = add_scarce_final(hunt)
    asked = hunt.ask(ann, "Dots", [("Final", 1)])
    expect hunt.decide(eve, asked, "grant") == 204
    hunt.replan(final, `{"title":"Specks","reserve":2}`)
    for plan in [
      `{"stage":"done"}`,
      `{"stage":"draft","tests_per_revision":3,"expected_revisions":2}`,
    ] {
      hunt.replan(final, plan)
    }

    for plan in [`{"stage":"draft"}`, `{"stage":"testing","reserve":4}`] { hunt.replan(dots, plan) }

    other = hunt.add_puzzle(Draft { title: "Bumps", relies_on: ["d"], stage: "draft" })
    _ = hunt.revise(other, ["d"])
    hunt.replan(other, `{"stage":"done","reserve":4}`)
    if each(false, true) { hunt.replan(final, `{"reserve":1}`) }

    expect hunt.lists_with(asked) == ["granted"]
    claimed = hunt.claim_test(ann)
    expect claimed.status() == 201 and claimed.text_at("title") == "Dots"
    upset(hunt, dots, final, each(Upset.all))
    expect hunt.lists_with(asked) == ["used"]
  })
}

test "a refusal stays, and a later grant of it is like any other" {
  with_server(() => {
    Scene { hunt, eve, ann, .. } = Scene(revealing_dots)
    final = add_scarce_final(hunt)
    asked = hunt.ask(ann, "Dots", [("Final", 1)])
    expect hunt.decide(eve, asked, "refuse") == 204
    hunt.replan(final, `{"reserve":4}`)
    expect hunt.revise(final, ["a"]).status() == 201
    expect hunt.lists_with(asked) == ["refused"] and hunt.claim_test(ann).status() == 409

    expect hunt.decide(eve, asked, "grant") == 204
    is_revised_again = each(false, true)
    if is_revised_again { _ = hunt.revise(final, ["a"]) }
    expect hunt.claim_test(ann).status() == if is_revised_again { 202 } else { 201 }
  })
}

test "when a grant races a raised reserve, it's withdrawn whichever comes first" {
  with_server(() => {
    Scene { hunt, eve, ann, .. } = Scene(revealing_dots)
    final = add_scarce_final(hunt)
    asked = hunt.ask(ann, "Dots", [("Final", 1)])
    _ = simulate(only: [], () => tasks.map_index(2, i => {
      if i == 0 {
        _ = hunt.decide(eve, asked, "grant")
      } else {
        hunt.replan(final, `{"reserve":3}`)
      }
    }))

    expect hunt.lists_with(asked) == [] and hunt.claim_test(ann).status() == 202
  })
}

// ## When a puzzle changes, and the shortfall is of its own later tests

// Ann has asked to test Dots, and Eve may have granted it. Returns the request's status.
fn pending_request(hunt: Hunt, ann: TestClient) -> Text {
  asked = hunt.ask(ann, "Dots", [("Dots", 1)])
  if each(true, false) { return "waiting" }
  expect hunt.decide(hunt.editor, asked, "grant") == 204
  "granted"
}

test "a request that uses up later tests is withdrawn when the puzzle wants more" {
  with_server(() => {
    Scene { hunt, dots, ann, .. } = with_team_of_five(three_test_dots)
    status = pending_request(hunt, ann)
    hunt.replan(
      dots,
      each(
        `{"expected_revisions":2}`,
        `{"tests_per_revision":4}`,
        `{"min_solvers":2,"tests_per_revision":2}`,
        `{"reserve":1}`,
      ),
    )

    expect hunt.requests(status).is_empty()
    _ = hunt.ask(ann, "Dots", [("Dots", 1)])
  })
}

test "a request is withdrawn when its team no longer fits" {
  with_server(() => {
    Scene { hunt, dots, ann, .. } = with_team_of_five(three_test_dots)
    status = pending_request(hunt, ann)
    (plan, code) =
      each((`{"max_solvers":4}`, "team_too_large"), (`{"min_solvers":6}`, "team_too_small"))
    hunt.replan(dots, plan)
    expect hunt.requests(status).is_empty() and hunt.refusal(ann) == code
  })
}

test "a grant outlasts a range that its team still fits, and a patch that's refused" {
  with_server(() => {
    Scene { hunt, dots, eve, ann, .. } = with_team_of_five(three_test_dots)
    expect hunt.decide(eve, hunt.ask(ann, "Dots", [("Dots", 1)]), "grant") == 204
    hunt.replan(dots, `{"max_solvers":5}`)
    expect eve.patch(dots, `{"min_solvers":6}`).status() == 400
    expect hunt.claim_test(ann).status() == 201
  })
}

test "a grant outlasts a puzzle's wanting less" {
  with_server(() => {
    Scene { hunt, dots, eve, ann, .. } = with_team_of_five(Draft {
      ..three_test_dots,
      min_solvers: 2,
      tests_per_revision: 4,
      expected_revisions: 2,
    })

    expect hunt.decide(eve, hunt.ask(ann, "Dots", [("Dots", 1)]), "grant") == 204
    hunt.replan(dots, `{"min_solvers":1,"tests_per_revision":3,"expected_revisions":1}`)
    expect hunt.claim_test(ann).status() == 201
  })
}

test "a refusal outlasts a new range, and granting it doesn't make the team fit" {
  with_server(() => {
    Scene { hunt, dots, eve, ann, .. } = with_team_of_five(three_test_dots)
    asked = hunt.ask(ann, "Dots", [("Dots", 1)])
    expect hunt.decide(eve, asked, "refuse") == 204
    hunt.replan(dots, `{"max_solvers":4}`)
    expect hunt.decide(eve, asked, "grant") == 204
    expect hunt.refusal(ann) == "team_too_large"

    hunt.replan(dots, `{"title":"Specks","max_solvers":4}`)
    hunt.replan(dots, `{"max_solvers":5}`)
    expect hunt.claim_test(ann).status() == 201
  })
}
