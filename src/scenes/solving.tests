import tasks
import server/scenarios
import ./steps { Draft, Hint, new_hunt, with_server }

with scenarios

test "a claim hands over the puzzle without naming its secrets, and records them all" {
  with_server(() => {
    hunt = new_hunt()
    (ann, bo) = (hunt.add_person("ann"), hunt.add_person("bo"))
    dots = hunt.add_puzzle(Draft { title: "Dots", relies_on: ["morse"], reveals: ["theme"] })
    claimed = hunt.claim_test(ann)
    expect claimed.status() == 201 and claimed.text_at("content") == "A grid of letters."
    expect not claimed.contains("morse") and not claimed.contains("theme")
    expect hunt.person("ann").seen == ["morse", "theme"]

    expect hunt.editor.get("{dots}/tests").json_at("items.0.solvers") == `["ann"]`
    expect ann.get(hunt.test_path(claimed)).body == claimed.body
    expect bo.get(hunt.test_path(claimed)).status() == 404
    expect bo.get("{hunt.path}/tests").int_at("items.size") == 0
    expect hunt.claim_test(ann).text_at("error") == "already_testing"
  })
}

test "someone who knows one of a puzzle's secrets doesn't get it, and nor does an editor" {
  with_server(() => {
    hunt = new_hunt()
    ann = hunt.add_person("ann")
    _ = hunt.add_puzzle(Draft { title: "Dots", relies_on: ["morse", "flags"] })
    _ = hunt.leak("ann", ["flags"])
    expect hunt.claim_test(ann).text_at("error") == "nothing_to_test"
    expect hunt.claim_test(hunt.editor).status() == 403
  })
}

test "solvers are saved for drafts and for revisions to come, but not for finished puzzles" {
  with_server(() => {
    hunt = new_hunt()
    _ = hunt.add_puzzle(Draft { title: "Spoils X", relies_on: ["a"], reveals: ["x"] })
    _ = hunt.add_puzzle(Draft { title: "Spoils Y", relies_on: ["b"], reveals: ["y"] })
    _ = hunt.add_puzzle(Draft { title: "Y", relies_on: ["y"], stage: "draft" })

    (stage, expected) = each(("draft", "Spoils Y"), ("done", "Spoils X"))
    _ = hunt.add_puzzle(Draft { title: "X", relies_on: ["x"], stage, expected_revisions: 2 })
    expect hunt.claim_test(hunt.add_person("ann")).text_at("title") == expected
  })
}

test "when three claim at once, a puzzle gets only the two tests that it needs" {
  with_server(() => {
    hunt = new_hunt()
    people = ["ann", "bo", "cy"].map(name => hunt.add_person(name))
    _ = hunt.add_puzzle(Draft { title: "Dots", relies_on: ["morse"], tests_per_revision: 2 })
    statuses =
      simulate(only: [], () => tasks.map_index(3, i => hunt.claim_test(people[i]).status()))
    expect statuses.sorted() == [201, 201, 409]
  })
}

test "only a solver reports a time, once, and editors can read it" {
  with_server(() => {
    hunt = new_hunt()
    (ann, bo) = (hunt.add_person("ann"), hunt.add_person("bo"))
    dots = hunt.add_puzzle(Draft { title: "Dots", relies_on: ["morse"] })
    claimed = hunt.claim_test(ann)
    expect hunt.solve(bo, claimed).status() == 404 and hunt.abandon(bo, claimed).status() == 404
    expect ann.post("{hunt.test_path(claimed)}/report", `{"minutes":0,"solved":true}`).status()
      == 400
    expect hunt.solve(ann, claimed).text_at("status") == "reported"
    expect hunt.solve(ann, claimed).text_at("error") == "test_over"
    expect hunt.abandon(ann, claimed).text_at("error") == "test_over"
    expect hunt.editor.get("{dots}/tests").int_at("items.0.report.minutes") == 35
  })
}

test "abandoning a test frees its place, but its solver stays spoiled" {
  with_server(() => {
    hunt = new_hunt()
    (ann, bo) = (hunt.add_person("ann"), hunt.add_person("bo"))
    _ = hunt.add_puzzle(Draft { title: "Final", relies_on: ["acrostic"], reveals: ["morse"] })
    claimed = hunt.claim_test(ann)
    expect hunt.claim_test(bo).text_at("error") == "nothing_to_test"
    expect hunt.abandon(each(ann, hunt.editor), claimed).text_at("status") == "abandoned"
    expect hunt.claim_test(ann).text_at("error") == "nothing_to_test"
    expect hunt.claim_test(bo).text_at("title") == "Final"

    _ = hunt.add_puzzle(Draft { title: "Dots", relies_on: ["morse"] })
    expect hunt.claim_test(ann).text_at("error") == "nothing_to_test"
  })
}

test "a test is abandoned when its only solver stops being a volunteer" {
  with_server(() => {
    hunt = new_hunt()
    _ = hunt.add_puzzle(Draft { title: "Dots", relies_on: ["morse"] })
    claimed = hunt.claim_test(hunt.add_person("ann"))
    _ = hunt.set_role("ann", each("removed", "editor"))
    expect hunt.editor.get(hunt.test_path(claimed)).text_at("status") == "abandoned"
  })
}

test "an earlier solver gets a revision only if it relies on nothing that they've seen" {
  with_server(() => {
    hunt = new_hunt()
    ann = hunt.add_person("ann")
    dots = hunt.add_puzzle(Draft { title: "Dots", relies_on: ["morse"] })
    claimed = hunt.claim_test(ann)
    _ = hunt.revise(dots, ["morse", "flags"])
    _ = hunt.editor.patch(dots, `{"title":"Waving"}`)
    expect ann.get(hunt.test_path(claimed)).body == claimed.body

    _ = hunt.solve(ann, claimed)
    expect hunt.claim_test(ann).text_at("error") == "nothing_to_test"
    _ = hunt.revise(dots, ["flags"])
    expect hunt.claim_test(ann).int_at("revision") == 3
  })
}

test "hints come in order, and only those that were taken are shown or spoil anything" {
  with_server(() => {
    hunt = new_hunt()
    ann = hunt.add_person("ann")
    hints: List<Hint> = [
      Hint { text: "Wave.", reveals: ["flags"] },
      Hint { text: "Touch.", reveals: ["braille"] },
    ]
    _ = hunt.add_puzzle(Draft { title: "Dots", relies_on: ["morse"], hints })
    claimed = hunt.claim_test(ann)
    expect claimed.json_at("hints") == "[]" and claimed.int_at("hints_left") == 2
    expect hunt.take_hint(ann, claimed, 2).text_at("error") == "hint_out_of_order"
    expect hunt.take_hint(ann, claimed, each(0, 3)).status() == 404
    for _ in 0..2 {
      expect hunt.take_hint(ann, claimed, 1).json_at("hints") == `["Wave."]`
    }

    expect not hunt.abandon(ann, claimed).contains("Touch.")
    expect hunt.take_hint(ann, claimed, 2).text_at("error") == "test_over"
    expect hunt.person("ann").seen == ["morse", "flags"]
  })
}
