// What becomes of a request for consent when the puzzles that it's about change.
import tasks
import server/scenarios
import ./fixture { Scene, add_scarce_final, revealing_dots }
import ./steps { Draft, Hunt, with_server }

with scenarios

type Upset = dots_is_revised | dots_is_done | final_is_revised | final_wants_more

fn upset(hunt: Hunt, dots: Str, final: Str, how: Upset) {
  match how {
    :dots_is_revised => expect hunt.revise(dots, ["a"]).status() == 201
    :dots_is_done => hunt.replan(dots, `{"stage":"done"}`)
    :final_is_revised => expect hunt.revise(final, ["b"]).status() == 201
    :final_wants_more => hunt.replan(final, `{"reserve":3}`)
  }
}

test "a grant doesn't outlast a rewrite of the puzzle that it leaves short" {
  with_server(() => {
    Scene { hunt, eve, ann, .. } = Scene(revealing_dots)
    final = add_scarce_final(hunt)
    asked = hunt.ask(ann, "Dots", [("Final", 1)])
    expect hunt.decide(eve, asked, "grant") == 204
    expect hunt.revise(final, ["a"]).status() == 201
    expect hunt.requests("granted").is_empty()

    hunt.replan(final, `{"reserve":4}`)
    expect hunt.ask(ann, "Dots", [("Final", 3)]).body != asked.body
    expect hunt.get("supply").int_at("items.1.fresh_solvers") == 4
  })
}

test "a grant doesn't outlast a raised reserve" {
  with_server(() => {
    Scene { hunt, eve, ann, .. } = Scene(revealing_dots)
    final = add_scarce_final(hunt)
    asked = hunt.ask(ann, "Dots", [("Final", 1)])
    expect hunt.decide(eve, asked, "grant") == 204
    hunt.replan(final, `{"reserve":3}`)
    expect hunt.claim_test(ann).status() == 202
  })
}

test "an outdated request is in no list, and can't be decided" {
  with_server(() => {
    Scene { hunt, dots, eve, ann, .. } = Scene(revealing_dots)
    final = add_scarce_final(hunt)
    asked = hunt.ask(ann, "Dots", [("Final", 1)])
    for decision in each<List<Text>>([], ["grant"], ["refuse", "grant"]) {
      expect hunt.decide(eve, asked, decision) == 204
    }

    upset(hunt, dots, final, each(Upset.all))
    expect hunt.lists_with(asked) == [] and hunt.requests("waiting").is_empty()
    expect hunt.decide(eve, asked, "grant") == 404 and hunt.decide(eve, asked, "refuse") == 404
  })
}

test "no other change to a puzzle withdraws a grant" {
  with_server(() => {
    Scene { hunt, dots, eve, ann, .. } = Scene(revealing_dots)
    final = add_scarce_final(hunt)
    asked = hunt.ask(ann, "Dots", [("Final", 1)])
    expect hunt.decide(eve, asked, "grant") == 204
    hunt.replan(final, `{"title":"Specks","reserve":2}`)
    for plan in [
      `{"stage":"done"}`,
      `{"stage":"draft","tests_per_revision":3,"expected_revisions":2}`,
    ] {
      hunt.replan(final, plan)
    }

    for plan in [`{"stage":"draft"}`, `{"stage":"testing","reserve":4}`] { hunt.replan(dots, plan) }

    other = hunt.add_puzzle(Draft { title: "Bumps", relies_on: ["d"], stage: "draft" })
    _ = hunt.revise(other, ["d"])
    hunt.replan(other, `{"stage":"done","reserve":4}`)
    if each(false, true) { hunt.replan(final, `{"reserve":1}`) }

    expect hunt.lists_with(asked) == ["granted"]
    claimed = hunt.claim_test(ann)
    expect claimed.status() == 201 and claimed.text_at("title") == "Dots"
    upset(hunt, dots, final, each(Upset.all))
    expect hunt.lists_with(asked) == ["used"]
  })
}

test "a refusal stays, and a later grant of it is like any other" {
  with_server(() => {
    Scene { hunt, eve, ann, .. } = Scene(revealing_dots)
    final = add_scarce_final(hunt)
    asked = hunt.ask(ann, "Dots", [("Final", 1)])
    expect hunt.decide(eve, asked, "refuse") == 204
    hunt.replan(final, `{"reserve":4}`)
    expect hunt.revise(final, ["a"]).status() == 201
    expect hunt.lists_with(asked) == ["refused"] and hunt.claim_test(ann).status() == 409

    expect hunt.decide(eve, asked, "grant") == 204
    is_revised_again = each(false, true)
    if is_revised_again { _ = hunt.revise(final, ["a"]) }
    expect hunt.claim_test(ann).status() == if is_revised_again { 202 } else { 201 }
  })
}

test "when a grant races a raised reserve, it's withdrawn whichever comes first" {
  with_server(() => {
    Scene { hunt, eve, ann, .. } = Scene(revealing_dots)
    final = add_scarce_final(hunt)
    asked = hunt.ask(ann, "Dots", [("Final", 1)])
    _ = simulate(only: [], () => tasks.map_index(2, i => {
      if i == 0 {
        _ = hunt.decide(eve, asked, "grant")
      } else {
        hunt.replan(final, `{"reserve":3}`)
      }
    }))

    expect hunt.lists_with(asked) == [] and hunt.claim_test(ann).status() == 202
  })
}
