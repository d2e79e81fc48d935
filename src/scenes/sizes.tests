// The sizes of team that a puzzle is for.
import tasks
import server/scenarios
import ./fixture { Scene, three_test_dots, usual_dots }
import ./steps { Draft, Hunt, with_server }

with scenarios

fn listed_range(hunt: Hunt, at: Int) -> (Int, Int) {
  listed = hunt.get("puzzles")
  (listed.int_at("items.{at}.min_solvers"), listed.int_at("items.{at}.max_solvers"))
}

test "a puzzle is for teams of 1 to 20, unless its plan says otherwise" {
  with_server(() => {
    Scene { hunt, eve, .. } = Scene(Draft { ..usual_dots, min_solvers: 20 })
    body = `{"title":"Dots","content":"...","relies_on":["a"]}`
    made = eve.post("{hunt.path}/puzzles", body)
    expect made.int_at("min_solvers") == 1 and made.int_at("max_solvers") == 20
    expect listed_range(hunt, 0) == (20, 20) and listed_range(hunt, 1) == (1, 20)
  })
}

test "a new puzzle's sizes are from 1 to 20, and in order" {
  with_server(() => {
    Scene { hunt, .. } = Scene(usual_dots)
    for (min_solvers, max_solvers) in [(0, 20), (1, 21), (3, 2)] {
      expect hunt.post_puzzle(Draft { ..usual_dots, min_solvers, max_solvers }).status() == 400
    }

    expect hunt.get("puzzles").int_at("items.size") == 1
  })
}

test "a patch that would leave the minimum above the maximum changes nothing" {
  with_server(() => {
    Scene { hunt, dots, eve, .. } = Scene(usual_dots)
    hunt.replan(dots, `{"max_solvers":2}`)
    expect eve.patch(dots, `{"title":"Specks","min_solvers":3}`).status() == 400
    expect hunt.get("puzzles").text_at("items.0.title") == "Dots"
    expect listed_range(hunt, 0) == (1, 2)

    hunt.replan(dots, `{"min_solvers":3,"max_solvers":4}`)
    expect eve.patch(dots, `{"max_solvers":2}`).status() == 400
    expect listed_range(hunt, 0) == (3, 4)
  })
}

test "a team gets a puzzle only if it fits, and keeps its test when the range changes" {
  with_server(() => {
    Scene { hunt, dots, ann, bob, cat, dan, .. } =
      Scene(Draft { ..three_test_dots, min_solvers: 2, max_solvers: 2 })
    _ = hunt.form_team([ann, bob, cat])
    expect hunt.refusal(ann) == "team_too_large" and hunt.refusal(dan) == "team_too_small"

    hunt.leave_team(cat)
    claimed = hunt.claim_test(ann)
    expect claimed.status() == 201
    hunt.replan(dots, `{"min_solvers":1,"max_solvers":1}`)
    expect hunt.solve(ann, claimed).status() == 200
    expect hunt.refusal(ann) == "nothing_to_test"
  })
}

test "too large comes before too small, and neither reply names a puzzle or a size" {
  with_server(() => {
    Scene { hunt, ann, bob, dan, .. } = Scene(Draft { ..three_test_dots, min_solvers: 3 })
    _ = hunt.add_puzzle(Draft { title: "More Dots", relies_on: ["b"], max_solvers: 1 })
    _ = hunt.leak("dan", ["b"])
    _ = hunt.form_team([ann, bob])
    expect hunt.refusal(ann) == "team_too_large" and hunt.refusal(dan) == "team_too_small"
    for client in [ann, dan] {
      body = hunt.claim_test(client).body
      expect not body.contains("Dots") and not body.bytes.any(byte => byte.is_digit())
    }
  })
}

type Hindrance = is_draft | is_done | is_full | is_spoiled

test "a team isn't told to regroup for a puzzle that it couldn't test at any size" {
  with_server(() => {
    (size, code) = each((1, "team_too_large"), (3, "team_too_small"))
    Scene { hunt, dots, ann, bob, cat, dan, .. } =
      Scene(Draft { ..usual_dots, min_solvers: size, max_solvers: size })
    _ = hunt.form_team([ann, bob])
    if size == 3 { _ = hunt.form_team([cat, dan, hunt.add_person("fay")]) }
    expect hunt.refusal(ann) == code
    match each(Hindrance.all) {
      :is_draft => hunt.replan(dots, `{"stage":"draft"}`)
      :is_done => hunt.replan(dots, `{"stage":"done"}`)
      :is_full => expect hunt.claim_test(dan).status() == 201
      :is_spoiled => _ = hunt.leak("bob", ["a"])
    }

    expect hunt.refusal(ann) == "nothing_to_test"
  })
}

test "when a claim races a new teammate, no test begins with too many" {
  with_server(() => {
    Scene { hunt, ann, bob, .. } = Scene(Draft { ..usual_dots, max_solvers: 1 })
    team = hunt.form_team([ann])
    replies = simulate(only: [], () => tasks.map_index(2, i => {
      if i == 0 { hunt.claim_test(ann) } else { hunt.join_team(bob, team) }
    }))

    if replies[1].status() == 200 {
      expect replies[0].text_at("error") == "team_too_large"
    } else {
      expect replies[0].json_at("solvers") == `["ann"]`
      expect replies[1].text_at("error") == "already_testing"
    }
  })
}
