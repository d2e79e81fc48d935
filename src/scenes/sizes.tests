// The sizes of team that a puzzle is for.
import tasks
import server/scenarios
import ./small_hunt { SmallHunt, usual_dots }
import ./steps { Draft, with_server }

with scenarios

fn listed_range(scene: SmallHunt, at: Int) -> (Int, Int) {
  listed = scene.get("puzzles")
  (listed.int_at("items.{at}.min_solvers"), listed.int_at("items.{at}.max_solvers"))
}

test "a puzzle is for teams of 1 to 20, unless its plan says otherwise" {
  with_server(() => {
    scene = SmallHunt(Draft { ..usual_dots, min_solvers: 20 })
    body = `{"title":"Dots","content":"...","relies_on":["a"]}`
    made = scene.hunt.editor.post("{scene.hunt.path}/puzzles", body)
    expect made.int_at("min_solvers") == 1 and made.int_at("max_solvers") == 20
    expect listed_range(scene, 0) == (20, 20) and listed_range(scene, 1) == (1, 20)
  })
}

test "a new puzzle's sizes are from 1 to 20, and in order" {
  with_server(() => {
    scene = SmallHunt(usual_dots)
    for (min_solvers, max_solvers) in [(0, 20), (1, 21), (3, 2)] {
      expect scene.hunt.post_puzzle(Draft { ..usual_dots, min_solvers, max_solvers }).status()
        == 400
    }

    expect scene.get("puzzles").int_at("items.size") == 1
  })
}

test "a patch that would leave the minimum above the maximum changes nothing" {
  with_server(() => {
    scene = SmallHunt(usual_dots)
    scene.replan(`{"max_solvers":2}`)
    expect scene.hunt.editor.patch(scene.dots, `{"title":"Specks","min_solvers":3}`).status() == 400
    expect scene.get("puzzles").text_at("items.0.title") == "Dots"
    expect listed_range(scene, 0) == (1, 2)

    scene.replan(`{"min_solvers":3,"max_solvers":4}`)
    expect scene.hunt.editor.patch(scene.dots, `{"max_solvers":2}`).status() == 400
    expect listed_range(scene, 0) == (3, 4)
  })
}

test "a team gets a puzzle only if it fits, and keeps its test when the range changes" {
  with_server(() => {
    scene = SmallHunt(Draft { ..usual_dots, min_solvers: 2, max_solvers: 2 })
    scene.form_team(["ann", "bob", "cyd"])
    expect scene.refusal("ann") == "team_too_large" and scene.refusal("dan") == "team_too_small"

    scene.leave_team("cyd")
    claimed = scene.claim_test("ann")
    expect claimed.status() == 201
    scene.replan(`{"min_solvers":1,"max_solvers":1}`)
    expect scene.hunt.solve(scene.client("ann"), claimed).status() == 200
    expect scene.refusal("ann") == "nothing_to_test"
  })
}

test "too large comes before too small, and neither reply names a puzzle or a size" {
  with_server(() => {
    scene = SmallHunt(Draft { ..usual_dots, min_solvers: 3 })
    _ = scene.hunt.add_puzzle(Draft { title: "More Dots", relies_on: ["b"], max_solvers: 1 })
    _ = scene.hunt.leak("dan", ["b"])
    scene.form_team(["ann", "bob"])
    expect scene.refusal("ann") == "team_too_large" and scene.refusal("dan") == "team_too_small"
    for name in ["ann", "dan"] {
      body = scene.claim_test(name).body
      expect not body.contains("Dots") and not body.bytes.any(byte => byte.is_digit())
    }
  })
}

type Hindrance = is_draft | is_done | is_full | is_spoiled

test "a team isn't told to regroup for a puzzle that it couldn't test at any size" {
  with_server(() => {
    (size, code) = each((1, "team_too_large"), (3, "team_too_small"))
    scene =
      SmallHunt(Draft { ..usual_dots, tests_per_revision: 1, min_solvers: size, max_solvers: size })
    scene.form_team(["ann", "bob"])
    if size == 3 { scene.form_team(["dan", "fay", "gus"]) }
    expect scene.refusal("ann") == code
    match each(Hindrance.all) {
      :is_draft => scene.replan(`{"stage":"draft"}`)
      :is_done => scene.replan(`{"stage":"done"}`)
      :is_full => expect scene.claim_test("dan").status() == 201
      :is_spoiled => _ = scene.hunt.leak("bob", ["a"])
    }

    expect scene.refusal("ann") == "nothing_to_test"
  })
}

test "when a claim races a new teammate, no test begins with too many" {
  with_server(() => {
    scene = SmallHunt(Draft { ..usual_dots, max_solvers: 1 })
    team = scene.hunt.form_team([scene.client("ann")])
    replies = simulate(only: [], () => tasks.map_index(2, i => {
      if i == 0 { scene.claim_test("ann") } else { scene.hunt.join_team(scene.client("bob"), team) }
    }))

    if replies[1].status() == 200 {
      expect replies[0].text_at("error") == "team_too_large"
    } else {
      expect replies[0].json_at("solvers") == `["ann"]`
      expect replies[1].text_at("error") == "already_testing"
    }
  })
}
