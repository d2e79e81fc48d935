// Adding a puzzle, and changing its plan.
import server/scenarios
import ./fixture { Scene, usual_dots }
import ./steps { Draft, Hunt, new_hunt, with_server }

with scenarios

test "a puzzle has to rely on a secret, and may name only listed ones" {
  with_server(() => {
    hunt = new_hunt()
    hunt.list_secrets(["morse"])
    (draft, field) = each(
      (Draft { title: "Dots", relies_on: [] }, "relies_on"),
      (Draft { title: "Dots", relies_on: ["mores"] }, "relies_on[0]"),
      (Draft { title: "Dots", relies_on: ["morse"], reveals: ["morse", "x"] }, "reveals[1]"),
    )

    reply = hunt.post_puzzle(draft)
    expect reply.status() == 400 and reply.text_at("field") == field
    expect hunt.get("puzzles").int_at("items.size") == 0
  })
}

test "a new revision or plan leaves the rest as it was" {
  with_server(() => {
    Scene { hunt, dots, eve, .. } = Scene(Draft { ..usual_dots, reserve: 3 })
    expect hunt.revise(dots, ["c"]).int_at("revision") == 2
    expect eve.get("{dots}/revisions/1").json_at("relies_on") == `["a"]`
    expect eve.get("{dots}/revisions/2").json_at("relies_on") == `["c"]`
    expect eve.get("{dots}/revisions/3").status() == 404

    patched = eve.patch(dots, `{"stage":"done"}`)
    expect patched.text_at("stage") == "done"
    expect patched.int_at("reserve") == 3 and patched.int_at("revision") == 2
    expect eve.patch(dots, `{"reserve":-1}`).status() == 400
  })
}

// ## The sizes of team that it's for

fn listed_range(hunt: Hunt, at: Int) -> (Int, Int) {
  listed = hunt.get("puzzles")
  (listed.int_at("items.{at}.min_solvers"), listed.int_at("items.{at}.max_solvers"))
}

test "a puzzle is for teams of 1 to 20, unless its plan says otherwise" {
  with_server(() => {
    Scene { hunt, eve, .. } = Scene(Draft { ..usual_dots, min_solvers: 20 })
    body = `{"title":"Dots","content":"...","relies_on":["a"]}`
    made = eve.post("{hunt.path}/puzzles", body)
    expect made.int_at("min_solvers") == 1 and made.int_at("max_solvers") == 20
    expect listed_range(hunt, 0) == (20, 20) and listed_range(hunt, 1) == (1, 20)
  })
}

test "a new puzzle's sizes are from 1 to 20, and in order" {
  with_server(() => {
    Scene { hunt, .. } = Scene(usual_dots)
    for (min_solvers, max_solvers) in [(0, 20), (1, 21), (3, 2)] {
      expect hunt.post_puzzle(Draft { ..usual_dots, min_solvers, max_solvers }).status() == 400
    }

    expect hunt.get("puzzles").int_at("items.size") == 1
  })
}

test "a patch that would leave the minimum above the maximum changes nothing" {
  with_server(() => {
    Scene { hunt, dots, eve, .. } = Scene(usual_dots)
    hunt.replan(dots, `{"max_solvers":2}`)
    expect eve.patch(dots, `{"title":"Specks","min_solvers":3}`).status() == 400
    expect hunt.get("puzzles").text_at("items.0.title") == "Dots"
    expect listed_range(hunt, 0) == (1, 2)

    hunt.replan(dots, `{"min_solvers":3,"max_solvers":4}`)
    expect eve.patch(dots, `{"max_solvers":2}`).status() == 400
    expect listed_range(hunt, 0) == (3, 4)
  })
}
