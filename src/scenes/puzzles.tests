import server/scenarios
import ./fixture { Scene, usual_dots }
import ./steps { Draft, new_hunt, with_server }

with scenarios

test "a puzzle has to rely on a secret, and may name only listed ones" {
  with_server(() => {
    hunt = new_hunt()
    hunt.list_secrets(["morse"])
    (draft, field) = each(
      (Draft { title: "Dots", relies_on: [] }, "relies_on"),
      (Draft { title: "Dots", relies_on: ["mores"] }, "relies_on[0]"),
      (Draft { title: "Dots", relies_on: ["morse"], reveals: ["morse", "x"] }, "reveals[1]"),
    )

    reply = hunt.post_puzzle(draft)
    expect reply.status() == 400 and reply.text_at("field") == field
    expect hunt.get("puzzles").int_at("items.size") == 0
  })
}

test "a new revision or plan leaves the rest as it was" {
  with_server(() => {
    Scene { hunt, dots, eve, .. } = Scene(Draft { ..usual_dots, reserve: 3 })
    expect hunt.revise(dots, ["c"]).int_at("revision") == 2
    expect eve.get("{dots}/revisions/1").json_at("relies_on") == `["a"]`
    expect eve.get("{dots}/revisions/2").json_at("relies_on") == `["c"]`
    expect eve.get("{dots}/revisions/3").status() == 404

    patched = eve.patch(dots, `{"stage":"done"}`)
    expect patched.text_at("stage") == "done"
    expect patched.int_at("reserve") == 3 and patched.int_at("revision") == 2
    expect eve.patch(dots, `{"reserve":-1}`).status() == 400
  })
}

test "a puzzle may have fifty revisions" {
  with_server(() => {
    Scene { hunt, dots, .. } = Scene(usual_dots)
    for _ in 2..=50 { expect hunt.revise(dots, ["a"]).status() == 201 }
    expect hunt.revise(dots, ["a"]).text_at("error") == "quota"
  })
}
