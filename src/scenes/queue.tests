// Which test a claim gets, and what it's told if there's none.
import tasks
import server/scenarios
import ./fixture { Scene, three_test_dots, usual_dots }
import ./steps { Draft, new_hunt, with_server }

with scenarios

// ## Who is fresh

test "someone who knows one of a puzzle's secrets doesn't get it, and nor does an editor" {
  with_server(() => {
    Scene { hunt, eve, ann, .. } = Scene(Draft { ..usual_dots, relies_on: ["a", "b"] })
    _ = hunt.leak("ann", ["b"])
    expect hunt.refusal(ann) == "nothing_to_test"
    expect hunt.claim_test(eve).status() == 403
  })
}

test "an earlier solver gets a revision only if it relies on nothing that they've seen" {
  with_server(() => {
    Scene { hunt, dots, eve, ann, .. } = Scene(usual_dots)
    claimed = hunt.claim_test(ann)
    _ = hunt.revise(dots, ["a", "b"])
    _ = eve.patch(dots, `{"title":"Waving"}`)
    expect ann.get(hunt.test_path(claimed)).body == claimed.body

    _ = hunt.solve(ann, claimed)
    expect hunt.refusal(ann) == "nothing_to_test"
    _ = hunt.revise(dots, ["b"])
    expect hunt.claim_test(ann).int_at("revision") == 3
  })
}

test "when three claim at once, a puzzle gets only the two tests that it needs" {
  with_server(() => {
    hunt = new_hunt()
    people = ["ann", "bob", "cat"].map(name => hunt.add_person(name))
    _ = hunt.add_puzzle(Draft { ..usual_dots, tests_per_revision: 2 })
    statuses =
      simulate(only: [], () => tasks.map_index(3, i => hunt.claim_test(people[i]).status()))
    expect statuses.sorted() == [201, 201, 409]
  })
}

// ## What spoils least

test "solvers are saved for drafts and for revisions to come, but not for finished puzzles" {
  with_server(() => {
    Scene { hunt, ann, .. } = Scene(Draft { title: "Spoils X", relies_on: ["a"], reveals: ["x"] })
    _ = hunt.add_puzzle(Draft { title: "Spoils Y", relies_on: ["b"], reveals: ["y"] })
    _ = hunt.add_puzzle(Draft { title: "Y", relies_on: ["y"], stage: "draft" })

    (stage, expected) = each(("draft", "Spoils Y"), ("done", "Spoils X"))
    _ = hunt.add_puzzle(Draft { title: "X", relies_on: ["x"], stage, expected_revisions: 2 })
    expect hunt.claim_test(ann).text_at("title") == expected
  })
}

test "a team isn't spent on a puzzle that will need its members again, if another test is free" {
  with_server(() => {
    (tests_per_revision, expected_revisions) = each((1, 3), (3, 1))
    Scene { hunt, ann, bob, cat, .. } =
      Scene(Draft { ..usual_dots, tests_per_revision, expected_revisions })
    _ = hunt.form_team([ann, bob, cat])
    _ = hunt.add_puzzle(Draft { title: "Bumps", relies_on: ["c"] })
    expect hunt.claim_test(ann).text_at("title") == "Bumps"
  })
}

// ## Which teams fit

test "a team gets a puzzle only if it fits, and keeps its test when the range changes" {
  with_server(() => {
    Scene { hunt, dots, ann, bob, cat, dan, .. } =
      Scene(Draft { ..three_test_dots, min_solvers: 2, max_solvers: 2 })
    _ = hunt.form_team([ann, bob, cat])
    expect hunt.refusal(ann) == "team_too_large" and hunt.refusal(dan) == "team_too_small"

    hunt.leave_team(cat)
    claimed = hunt.claim_test(ann)
    expect claimed.status() == 201
    hunt.replan(dots, `{"min_solvers":1,"max_solvers":1}`)
    expect hunt.solve(ann, claimed).status() == 200
    expect hunt.refusal(ann) == "nothing_to_test"
  })
}

test "too large comes before too small, and neither reply names a puzzle or a size" {
  with_server(() => {
    Scene { hunt, ann, bob, dan, .. } = Scene(Draft { ..three_test_dots, min_solvers: 3 })
    _ = hunt.add_puzzle(Draft { title: "More Dots", relies_on: ["b"], max_solvers: 1 })
    _ = hunt.leak("dan", ["b"])
    _ = hunt.form_team([ann, bob])
    expect hunt.refusal(ann) == "team_too_large" and hunt.refusal(dan) == "team_too_small"
    for client in [ann, dan] {
      body = hunt.claim_test(client).body
      expect not body.contains("Dots") and not body.bytes.any(byte => byte.is_digit())
    }
  })
}

type Hindrance = is_draft | is_done | is_full | is_spoiled

test "a team isn't told to regroup for a puzzle that it couldn't test at any size" {
  with_server(() => {
    (size, code) = each((1, "team_too_large"), (3, "team_too_small"))
    Scene { hunt, dots, ann, bob, cat, dan, .. } =
      Scene(Draft { ..usual_dots, min_solvers: size, max_solvers: size })
    _ = hunt.form_team([ann, bob])
    if size == 3 { _ = hunt.form_team([cat, dan, hunt.add_person("fay")]) }
    expect hunt.refusal(ann) == code
    match each(Hindrance.all) {
      :is_draft => hunt.replan(dots, `{"stage":"draft"}`)
      :is_done => hunt.replan(dots, `{"stage":"done"}`)
      :is_full => expect hunt.claim_test(dan).status() == 201
      :is_spoiled => _ = hunt.leak("bob", ["a"])
    }

    expect hunt.refusal(ann) == "nothing_to_test"
  })
}

test "when a claim races a new teammate, no test begins with too many" {
  with_server(() => {
    Scene { hunt, ann, bob, .. } = Scene(Draft { ..usual_dots, max_solvers: 1 })
    team = hunt.form_team([ann])
    replies = simulate(only: [], () => tasks.map_index(2, i => {
      if i == 0 { hunt.claim_test(ann) } else { hunt.join_team(bob, team) }
    }))

    if replies[1].status() == 200 {
      expect replies[0].text_at("error") == "team_too_large"
    } else {
      expect replies[0].json_at("solvers") == `["ann"]`
      expect replies[1].text_at("error") == "already_testing"
    }
  })
}
