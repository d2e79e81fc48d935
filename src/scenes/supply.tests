// What editors are told about the teams that could test a puzzle.
import server/scenarios
import ./small_hunt { SmallHunt, usual_dots }
import ./steps { with_server }

with scenarios

// How many fresh teams Dots has, and its warning.
fn standing(scene: SmallHunt) -> (Int, Text?) {
  supply = scene.get("supply")
  is_warned = supply.json_at("items.0").contains("warning")
  (
    supply.int_at("items.0.fresh_teams"),
    if is_warned { supply.text_at("items.0.warning") } else { none },
  )
}

test "a puzzle's warning follows its teams as they regroup" {
  with_server(() => {
    scene = SmallHunt(usual_dots)
    scene.form_team(["ann", "bob", "cyd"])
    scene.form_team(["dan", "fay", "gus"])
    warnings = scene.get("warnings")
    expect warnings.int_at("items.0.fresh_solvers") == 6
      and warnings.int_at("items.0.fresh_teams") == 2
    expect standing(scene) is (2, some("too_few_teams"))

    scene.leave_team("gus")
    expect standing(scene) is (3, none)
    scene.replan(`{"min_solvers":2}`)
    expect standing(scene) is (2, some("too_few_teams"))
    scene.leave_team("cyd")
    scene.form_team(["cyd", "gus"])
    expect standing(scene) is (3, some("running_low"))
  })
}
