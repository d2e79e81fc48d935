import tasks
import server/scenarios
import ./fixture { Scene, revealing_dots, usual_dots }
import ./steps { Draft, Hint, with_server }

with scenarios

test "a claim hands over the puzzle without naming its secrets, and records them all" {
  with_server(() => {
    Scene { hunt, dots, eve, ann, bob, .. } =
      Scene(Draft { ..usual_dots, relies_on: ["morse"], reveals: ["theme"] })
    claimed = hunt.claim_test(ann)
    expect claimed.status() == 201 and claimed.text_at("content") == "A grid of letters."
    expect not claimed.contains("morse") and not claimed.contains("theme")
    expect hunt.person("ann").seen == ["morse", "theme"]

    expect eve.get("{dots}/tests").json_at("items.0.solvers") == `["ann"]`
    expect ann.get(hunt.test_path(claimed)).body == claimed.body
    expect bob.get(hunt.test_path(claimed)).status() == 404
    expect bob.get("{hunt.path}/tests").int_at("items.size") == 0
    expect hunt.refusal(ann) == "already_testing"
  })
}

test "someone who knows one of a puzzle's secrets doesn't get it, and nor does an editor" {
  with_server(() => {
    Scene { hunt, eve, ann, .. } = Scene(Draft { ..usual_dots, relies_on: ["a", "b"] })
    _ = hunt.leak("ann", ["b"])
    expect hunt.refusal(ann) == "nothing_to_test"
    expect hunt.claim_test(eve).status() == 403
  })
}

test "solvers are saved for drafts and for revisions to come, but not for finished puzzles" {
  with_server(() => {
    Scene { hunt, ann, .. } = Scene(Draft { title: "Spoils X", relies_on: ["a"], reveals: ["x"] })
    _ = hunt.add_puzzle(Draft { title: "Spoils Y", relies_on: ["b"], reveals: ["y"] })
    _ = hunt.add_puzzle(Draft { title: "Y", relies_on: ["y"], stage: "draft" })

    (stage, expected) = each(("draft", "Spoils Y"), ("done", "Spoils X"))
    _ = hunt.add_puzzle(Draft { title: "X", relies_on: ["x"], stage, expected_revisions: 2 })
    expect hunt.claim_test(ann).text_at("title") == expected
  })
}

test "when three claim at once, a puzzle gets only the two tests that it needs" {
  with_server(() => {
    Scene { hunt, ann, bob, cat, .. } = Scene(Draft { ..usual_dots, tests_per_revision: 2 })
    people = [ann, bob, cat]
    statuses =
      simulate(only: [], () => tasks.map_index(3, i => hunt.claim_test(people[i]).status()))
    expect statuses.sorted() == [201, 201, 409]
  })
}

test "only a solver reports a time, once, and editors can read it" {
  with_server(() => {
    Scene { hunt, dots, eve, ann, bob, .. } = Scene(usual_dots)
    claimed = hunt.claim_test(ann)
    expect hunt.solve(bob, claimed).status() == 404 and hunt.abandon(bob, claimed).status() == 404
    expect ann.post("{hunt.test_path(claimed)}/report", `{"minutes":0,"solved":true}`).status()
      == 400
    expect hunt.solve(ann, claimed).text_at("status") == "reported"
    expect hunt.solve(ann, claimed).text_at("error") == "test_over"
    expect hunt.abandon(ann, claimed).text_at("error") == "test_over"
    expect eve.get("{dots}/tests").int_at("items.0.report.minutes") == 35
  })
}

test "abandoning a test frees its place, but its solver stays spoiled" {
  with_server(() => {
    Scene { hunt, eve, ann, bob, .. } = Scene(revealing_dots)
    claimed = hunt.claim_test(ann)
    expect hunt.refusal(bob) == "nothing_to_test"
    expect hunt.abandon(each(ann, eve), claimed).text_at("status") == "abandoned"
    expect hunt.refusal(ann) == "nothing_to_test"
    expect hunt.claim_test(bob).text_at("title") == "Dots"

    _ = hunt.add_puzzle(Draft { title: "Final", relies_on: ["b"] })
    expect hunt.refusal(ann) == "nothing_to_test"
  })
}

test "a test is abandoned when its only solver stops being a volunteer" {
  with_server(() => {
    Scene { hunt, eve, ann, .. } = Scene(usual_dots)
    claimed = hunt.claim_test(ann)
    _ = hunt.set_role("ann", each("removed", "editor"))
    expect eve.get(hunt.test_path(claimed)).text_at("status") == "abandoned"
  })
}

test "an earlier solver gets a revision only if it relies on nothing that they've seen" {
  with_server(() => {
    Scene { hunt, dots, eve, ann, .. } = Scene(usual_dots)
    claimed = hunt.claim_test(ann)
    _ = hunt.revise(dots, ["a", "b"])
    _ = eve.patch(dots, `{"title":"Waving"}`)
    expect ann.get(hunt.test_path(claimed)).body == claimed.body

    _ = hunt.solve(ann, claimed)
    expect hunt.refusal(ann) == "nothing_to_test"
    _ = hunt.revise(dots, ["b"])
    expect hunt.claim_test(ann).int_at("revision") == 3
  })
}

test "hints come in order, and only those that were taken are shown or spoil anything" {
  with_server(() => {
    hints: List<Hint> = [
      Hint { text: "Wave.", reveals: ["b"] },
      Hint { text: "Touch.", reveals: ["c"] },
    ]
    Scene { hunt, ann, .. } = Scene(Draft { ..usual_dots, hints })
    claimed = hunt.claim_test(ann)
    expect claimed.json_at("hints") == "[]" and claimed.int_at("hints_left") == 2
    expect hunt.take_hint(ann, claimed, 2).text_at("error") == "hint_out_of_order"
    expect hunt.take_hint(ann, claimed, each(0, 3)).status() == 404
    for _ in 0..2 {
      expect hunt.take_hint(ann, claimed, 1).json_at("hints") == `["Wave."]`
    }

    expect not hunt.abandon(ann, claimed).contains("Touch.")
    expect hunt.take_hint(ann, claimed, 2).text_at("error") == "test_over"
    expect hunt.person("ann").seen == ["a", "b"]
  })
}
