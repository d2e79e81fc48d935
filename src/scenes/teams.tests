import tasks
import server/scenarios
import ./fixture { Scene, revealing_dots, usual_final }
import ./steps { Draft, Hint, new_hunt, with_server }

with scenarios

test "one spoiled teammate rules a puzzle out, and can't step out and back in" {
  with_server(() => {
    hunt = new_hunt()
    (ann, bo) = (hunt.add_person("ann"), hunt.add_person("bo"))
    team = hunt.form_team([ann, bo])
    _ = hunt.add_puzzle(Draft { title: "Dots", relies_on: ["morse"] })
    _ = hunt.leak("bo", ["morse"])
    expect hunt.claim_test(ann).text_at("error") == "nothing_to_test"

    expect bo.delete("{hunt.path}/me/team").status() == 204
    expect hunt.claim_test(ann).json_at("solvers") == `["ann"]`
    expect hunt.join_team(bo, team).text_at("error") == "already_testing"
    expect hunt.join_team(ann, hunt.form_team([bo])).text_at("error") == "already_testing"
    expect hunt.join_team(bo, "no such team").status() == 404
  })
}

test "teammates who act at once share one test and one hint" {
  with_server(() => {
    hunt = new_hunt()
    team = [hunt.add_person("ann"), hunt.add_person("bo")]
    _ = hunt.form_team(team)
    hints: List<Hint> = [Hint { text: "Wave.", reveals: ["flags"] }, Hint { text: "Listen." }]
    _ = hunt.add_puzzle(Draft { title: "Dots", relies_on: ["morse"], hints })
    _ = hunt.add_puzzle(Draft { title: "Bumps", relies_on: ["braille"] })
    simulate(only: [], () => {
      claims = tasks.map_index(2, i => hunt.claim_test(team[i])).sorted_by(reply => reply.status())
      expect claims.map(reply => reply.status()) == [201, 409]
      hinted = tasks.map_index(2, i => hunt.take_hint(team[i], claims[0], 1))
      expect hinted.all(reply => reply.json_at("hints") == `["Wave."]`)
    })

    for name in ["ann", "bo"] { expect hunt.person(name).seen == ["morse", "flags"] }
  })
}

test "a team carries on without someone who is removed from the hunt" {
  with_server(() => {
    hunt = new_hunt()
    (ann, bo) = (hunt.add_person("ann"), hunt.add_person("bo"))
    _ = hunt.form_team([ann, bo])
    _ = hunt.add_puzzle(Draft { title: "Dots", relies_on: ["morse"] })
    claimed = hunt.claim_test(bo)
    _ = hunt.set_role("bo", "removed")
    expect bo.get(hunt.test_path(claimed)).status() == 404
    expect ann.get("{hunt.path}/me/team").json_at("members") == `["ann"]`
    expect hunt.solve(ann, claimed).status() == 200
  })
}

test "a team may have twenty members" {
  with_server(() => {
    hunt = new_hunt()
    team = hunt.form_team(List.filled_by(20, i => hunt.add_person("solver{i}")))
    expect hunt.join_team(hunt.add_person("late"), team).text_at("error") == "quota"
  })
}

test "a team isn't spent on a puzzle that will need its members again, if another test is free" {
  with_server(() => {
    hunt = new_hunt()
    team = ["ann", "bo", "cy"].map(name => hunt.add_person(name))
    _ = hunt.form_team(team)
    (tests_per_revision, expected_revisions) = each((1, 3), (3, 1))
    dots = Draft { title: "Dots", relies_on: ["morse"], tests_per_revision, expected_revisions }
    _ = hunt.add_puzzle(dots)
    _ = hunt.add_puzzle(Draft { title: "Bumps", relies_on: ["braille"] })
    expect hunt.claim_test(team[0]).text_at("title") == "Bumps"
  })
}

test "leaving a team withdraws a request, but leaving no team doesn't" {
  with_server(() => {
    Scene { hunt, dots, eve, ann, bob, cat, .. } = Scene(revealing_dots)
    _ = hunt.add_puzzle(usual_final)
    asked = hunt.claim_test(ann)
    hunt.leave_team(ann)
    expect hunt.requests("waiting").map(request => request.id) == [asked.text_at("consent")]
    expect hunt.decide(eve, asked, "grant") == 204
    expect hunt.claim_test(ann).text_at("title") == "Dots"

    _ = hunt.form_team([bob, cat])
    hunt.replan(dots, `{"tests_per_revision":2}`)
    expect hunt.claim_test(bob).status() == 202
    hunt.leave_team(cat)
    expect hunt.requests("waiting") == []
  })
}
