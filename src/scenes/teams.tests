import tasks
import server/scenarios
import ./fixture { Scene, usual_dots }
import ./steps { Draft, Hint, new_hunt, with_server }

with scenarios

test "one spoiled teammate rules a puzzle out, and can't step out and back in" {
  with_server(() => {
    Scene { hunt, ann, bob, .. } = Scene(usual_dots)
    team = hunt.form_team([ann, bob])
    _ = hunt.leak("bob", ["a"])
    expect hunt.refusal(ann) == "nothing_to_test"

    hunt.leave_team(bob)
    expect hunt.claim_test(ann).json_at("solvers") == `["ann"]`
    expect hunt.join_team(bob, team).text_at("error") == "already_testing"
    expect hunt.join_team(ann, hunt.form_team([bob])).text_at("error") == "already_testing"
    expect hunt.join_team(bob, "no such team").status() == 404
  })
}

test "teammates who act at once share one test and one hint" {
  with_server(() => {
    hints: List<Hint> = [Hint { text: "Wave.", reveals: ["b"] }, Hint { text: "Listen." }]
    Scene { hunt, ann, bob, .. } = Scene(Draft { ..usual_dots, hints })
    team = [ann, bob]
    _ = hunt.form_team(team)
    _ = hunt.add_puzzle(Draft { title: "Bumps", relies_on: ["c"] })
    simulate(only: [], () => {
      claims = tasks.map_index(2, i => hunt.claim_test(team[i])).sorted_by(reply => reply.status())
      expect claims.map(reply => reply.status()) == [201, 409]
      hinted = tasks.map_index(2, i => hunt.take_hint(team[i], claims[0], 1))
      expect hinted.all(reply => reply.json_at("hints") == `["Wave."]`)
    })

    for name in ["ann", "bob"] { expect hunt.person(name).seen == ["a", "b"] }
  })
}

test "a team carries on without someone who is removed from the hunt" {
  with_server(() => {
    Scene { hunt, ann, bob, .. } = Scene(usual_dots)
    _ = hunt.form_team([ann, bob])
    claimed = hunt.claim_test(bob)
    _ = hunt.set_role("bob", "removed")
    expect bob.get(hunt.test_path(claimed)).status() == 404
    expect ann.get("{hunt.path}/me/team").json_at("members") == `["ann"]`
    expect hunt.solve(ann, claimed).status() == 200
  })
}

test "a team may have twenty members" {
  with_server(() => {
    hunt = new_hunt()
    team = hunt.form_team(List.filled_by(20, i => hunt.add_person("solver{i}")))
    expect hunt.join_team(hunt.add_person("late"), team).text_at("error") == "quota"
  })
}

test "a team isn't spent on a puzzle that will need its members again, if another test is free" {
  with_server(() => {
    (tests_per_revision, expected_revisions) = each((1, 3), (3, 1))
    Scene { hunt, ann, bob, cat, .. } =
      Scene(Draft { ..usual_dots, tests_per_revision, expected_revisions })
    _ = hunt.form_team([ann, bob, cat])
    _ = hunt.add_puzzle(Draft { title: "Bumps", relies_on: ["c"] })
    expect hunt.claim_test(ann).text_at("title") == "Bumps"
  })
}
