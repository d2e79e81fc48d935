// The sizes of team that a puzzle is for.
import server/scenarios
import ./small_hunt { SmallHunt, usual_dots }
import ./steps { Draft, with_server }

with scenarios

fn listed_range(scene: SmallHunt, at: Int) -> (Int, Int) {
  listed = scene.get("puzzles")
  (listed.int_at("items.{at}.min_solvers"), listed.int_at("items.{at}.max_solvers"))
}

test "a puzzle is for teams of 1 to 20, unless its plan says otherwise" {
  with_server(() => {
    scene = SmallHunt(Draft { ..usual_dots, min_solvers: 20 })
    body = `{"title":"Dots","content":"...","relies_on":["a"]}`
    made = scene.hunt.editor.post("{scene.hunt.path}/puzzles", body)
    expect made.int_at("min_solvers") == 1 and made.int_at("max_solvers") == 20
    expect listed_range(scene, 0) == (20, 20) and listed_range(scene, 1) == (1, 20)
  })
}

test "a new puzzle's sizes are from 1 to 20, and in order" {
  with_server(() => {
    scene = SmallHunt(usual_dots)
    for (min_solvers, max_solvers) in [(0, 20), (1, 21), (3, 2)] {
      expect scene.hunt.post_puzzle(Draft { ..usual_dots, min_solvers, max_solvers }).status()
        == 400
    }

    expect scene.get("puzzles").int_at("items.size") == 1
  })
}

test "a patch that would leave the minimum above the maximum changes nothing" {
  with_server(() => {
    scene = SmallHunt(usual_dots)
    scene.replan(`{"max_solvers":2}`)
    expect scene.hunt.editor.patch(scene.dots, `{"title":"Specks","min_solvers":3}`).status() == 400
    expect scene.get("puzzles").text_at("items.0.title") == "Dots"
    expect listed_range(scene, 0) == (1, 2)

    scene.replan(`{"min_solvers":3,"max_solvers":4}`)
    expect scene.hunt.editor.patch(scene.dots, `{"max_solvers":2}`).status() == 400
    expect listed_range(scene, 0) == (3, 4)
  })
}
