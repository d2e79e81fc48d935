// `simulate` runs its steps many times, with a crash, a power loss, a full disk or a failed sync at
// each write in turn.
import server/scenarios { power_loss, start }
import ./steps { Draft, Hint, new_hunt, with_server }

with scenarios

test "whatever fails, a puzzle that was sent is on record, and a retry gets the same test" {
  with_server(() => {
    hunt = new_hunt()
    ann = hunt.add_person("ann").with_header("idempotency-key", "first claim")
    _ = hunt.add_puzzle(Draft { title: "Dots", relies_on: ["morse"] })
    _ = hunt.add_puzzle(Draft { title: "Bumps", relies_on: ["braille"] })
    claimed = simulate(() => hunt.claim_test(ann))
    if claimed.end is :status(201) { expect hunt.person("ann").seen == ["morse"] }

    expect hunt.claim_test(ann).text_at("title") == "Dots"
    expect hunt.editor.get("{hunt.path}/tests").int_at("items.size") == 1
    expect hunt.person("ann").seen == ["morse"]
  })
}

test "whatever fails, a hint that was sent stays on record after the test is abandoned" {
  with_server(() => {
    hunt = new_hunt()
    ann = hunt.add_person("ann")
    hints: List<Hint> = [Hint { text: "Wave.", reveals: ["flags"] }]
    _ = hunt.add_puzzle(Draft { title: "Dots", relies_on: ["morse"], hints })
    claimed = hunt.claim_test(ann)
    replies = simulate(() => [hunt.take_hint(ann, claimed, 1), hunt.abandon(ann, claimed)])
    power_loss()
    start([])

    seen = hunt.person("ann").seen
    expect seen.has("morse")
    if replies.any(reply => reply.body.contains("Wave.")) { expect seen.has("flags") }
  })
}
