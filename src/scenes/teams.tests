// Forming, joining and leaving teams.
import tasks
import server/scenarios
import ./fixture { Scene, usual_dots }
import ./steps { Draft, Hint, new_hunt, with_server }

with scenarios

test "one spoiled teammate rules a puzzle out, and can't step out and back in" {
  with_server(() => {
    Scene { hunt, ann, bob, .. } = Scene(usual_dots)
    team = hunt.form_team([ann, bob])
    _ = hunt.leak("bob", ["a"])
    expect hunt.refusal(ann) == "nothing_to_test"

    hunt.leave_team(bob)
    expect hunt.claim_test(ann).json_at("solvers") == `["ann"]`
    expect hunt.join_team(bob, team).text_at("error") == "already_testing"
    expect hunt.join_team(ann, hunt.form_team([bob])).text_at("error") == "already_testing"
    expect hunt.join_team(bob, "no such team").status() == 404
  })
}

test "teammates who act at once share one test and one hint" {
  with_server(() => {
    hints: List<Hint> = [Hint { text: "Wave.", reveals: ["b"] }, Hint { text: "Listen." }]
    hunt = new_hunt()
    team = [hunt.add_person("ann"), hunt.add_person("bob")]
    _ = hunt.form_team(team)
    _ = hunt.add_puzzle(Draft { ..usual_dots, hints })
    _ = hunt.add_puzzle(Draft { title: "Bumps", relies_on: ["c"] })
    simulate(only: [], () => {
      claims = tasks.map_index(2, i => hunt.claim_test(team[i])).sorted_by(reply => reply.status())
      expect claims.map(reply => reply.status()) == [201, 409]
      hinted = tasks.map_index(2, i => hunt.take_hint(team[i], claims[0], 1))
      expect hinted.all(reply => reply.json_at("hints") == `["Wave."]`)
    })

    for name in ["ann", "bob"] { expect hunt.person(name).seen == ["a", "b"] }
  })
}

test "a team may have twenty members" {
  with_server(() => {
    hunt = new_hunt()
    team = hunt.form_team(List.filled_by(20, i => hunt.add_person("solver{i}")))
    expect hunt.join_team(hunt.add_person("late"), team).text_at("error") == "quota"
  })
}
