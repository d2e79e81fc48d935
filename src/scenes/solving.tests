// Taking a test: what it shows, its hints, and how it ends.
import server/scenarios
import ./fixture { Scene, revealing_dots, three_test_dots, usual_dots }
import ./steps { Draft, Hint, with_server }

with scenarios

test "a claim hands over the puzzle without naming its secrets, and records them all" {
  with_server(() => {
    Scene { hunt, dots, eve, ann, bob, .. } =
      Scene(Draft { ..usual_dots, relies_on: ["morse"], reveals: ["theme"] })
    claimed = hunt.claim_test(ann)
    expect claimed.status() == 201 and claimed.text_at("content") == "A grid of letters."
    expect not claimed.contains("morse") and not claimed.contains("theme")
    expect hunt.person("ann").seen == ["morse", "theme"]

    expect eve.get("{dots}/tests").json_at("items.0.solvers") == `["ann"]`
    expect ann.get(hunt.test_path(claimed)).body == claimed.body
    expect bob.get(hunt.test_path(claimed)).status() == 404
    expect bob.get("{hunt.path}/tests").int_at("items.size") == 0
    expect hunt.refusal(ann) == "already_testing"
  })
}

test "only a solver reports a time, once, and editors can read it" {
  with_server(() => {
    Scene { hunt, dots, eve, ann, bob, .. } = Scene(usual_dots)
    claimed = hunt.claim_test(ann)
    expect hunt.solve(bob, claimed).status() == 404 and hunt.abandon(bob, claimed).status() == 404
    expect ann.post("{hunt.test_path(claimed)}/report", `{"minutes":0,"solved":true}`).status()
      == 400
    expect hunt.solve(ann, claimed).text_at("status") == "reported"
    expect hunt.solve(ann, claimed).text_at("error") == "test_over"
    expect hunt.abandon(ann, claimed).text_at("error") == "test_over"
    expect eve.get("{dots}/tests").int_at("items.0.report.minutes") == 35
  })
}

test "a report needs no feedback, and an unsolved test counts toward those that a puzzle needs" {
  with_server(() => {
    Scene { hunt, ann, bob, .. } = Scene(usual_dots)
    claimed = hunt.claim_test(ann)
    reported = ann.post("{hunt.test_path(claimed)}/report", `{"minutes":90,"solved":false}`)
    expect reported.json_at("report") == `{"minutes":90,"solved":false,"feedback":""}`
    expect hunt.get("supply").int_at("items.0.future_tests") == 0
    expect hunt.refusal(bob) == "nothing_to_test"
  })
}

test "abandoning a test frees its place, but its solver stays spoiled" {
  with_server(() => {
    Scene { hunt, eve, ann, bob, .. } = Scene(revealing_dots)
    claimed = hunt.claim_test(ann)
    expect hunt.refusal(bob) == "nothing_to_test"
    expect hunt.abandon(each(ann, eve), claimed).text_at("status") == "abandoned"
    expect hunt.refusal(ann) == "nothing_to_test"
    expect hunt.claim_test(bob).text_at("title") == "Dots"

    _ = hunt.add_puzzle(Draft { title: "Final", relies_on: ["b"] })
    expect hunt.refusal(ann) == "nothing_to_test"
  })
}

test "hints come in order, and only those that were taken are shown or spoil anything" {
  with_server(() => {
    hints: List<Hint> = [
      Hint { text: "Wave.", reveals: ["b"] },
      Hint { text: "Touch.", reveals: ["c"] },
    ]
    Scene { hunt, ann, .. } = Scene(Draft { ..usual_dots, hints })
    claimed = hunt.claim_test(ann)
    expect claimed.json_at("hints") == "[]" and claimed.int_at("hints_left") == 2
    expect hunt.take_hint(ann, claimed, 2).text_at("error") == "hint_out_of_order"
    expect hunt.take_hint(ann, claimed, each(0, 3)).status() == 404
    for _ in 0..2 {
      expect hunt.take_hint(ann, claimed, 1).json_at("hints") == `["Wave."]`
    }

    expect not hunt.abandon(ann, claimed).contains("Touch.")
    expect hunt.take_hint(ann, claimed, 2).text_at("error") == "test_over"
    expect hunt.person("ann").seen == ["a", "b"]
  })
}

test "tests are listed newest first, a page at a time" {
  with_server(() => {
    Scene { hunt, ann, bob, cat, .. } = Scene(three_test_dots)
    [anns, bobs, cats] =
      [ann, bob, cat].map(client => hunt.claim_test(client).body) else panic("three claimed")
    first = hunt.get("tests?limit=2")
    expect first.json_at("items") == "[{cats},{bobs}]"

    last = hunt.get("tests?limit=2&from={first.text_at("next").percent_encode()}")
    expect last.body == "\{\"items\":[{anns}]}"
    for limit in [0, 201] { expect hunt.get("tests?limit={limit}").status() == 400 }
  })
}
