// Each scene is played in two worlds that differ in something that's hidden from Ann. She then
// tries every route, and has to be sent the same bytes in both.
import json
import server/scenarios { Reply, TestClient, anonymous }
import server/two_worlds
import ./steps { Draft, Hint, Hunt, new_hunt, with_server }

with scenarios

test "a volunteer can't tell what's in a puzzle that they weren't given" {
  set_time_limit(5m)
  two_worlds.run(with_server, worlds => {
    hunt = new_hunt()
    ann = hunt.add_person("ann")
    hunt.list_secrets(["morse"])
    draft = json.encode(Draft { title: "Dots", relies_on: ["morse"], stage: "draft" })
    _ = worlds.secretly(
      owner: hunt.editor,
      outsiders: [ann, anonymous()],
      () => hunt.editor.post("{hunt.path}/puzzles", draft),
    )

    for client in [ann, anonymous(), hunt.editor] { _ = hunt.claim_test(client) }
  })
}

// `two_worlds` can't make up these requests, since they're refused.
fn expect_refusals(hunt: Hunt, client: TestClient, claimed: Reply, status: Int) {
  for reply in [
    hunt.take_hint(client, claimed, 2),
    hunt.solve(client, claimed),
    hunt.abandon(client, claimed),
  ] {
    expect reply.status() == status
  }
}

// Nor can it make up a revision of a puzzle that has hints.
fn expect_no_revising(hunt: Hunt, client: TestClient, claimed: Reply) {
  path = "{hunt.path}/puzzles/{claimed.text_at("puzzle")}/revisions"
  expect client.post(path, `{"content":"A grid of letters.","relies_on":["morse"]}`).status() == 403
}

fn with_last_hint(text: Text, secret: Text) -> Draft {
  hints: List<Hint> = [Hint { text: "Listen." }, Hint { text, reveals: [secret] }]
  Draft { title: "Dots", relies_on: ["morse"], hints }
}

test "a solver can't tell what's in a hint that they didn't take" {
  set_time_limit(5m)
  is_over = each(false, true)
  except: List<Str> = if is_over { [] } else { ["PUT /hunts/:hunt/tests/:id/hints/:number"] }
  two_worlds.run(with_server, worlds => {
    hunt = new_hunt()
    ann = hunt.add_person("ann")
    hunt.list_secrets(["morse", "flags", "braille"])
    _ = worlds.secretly_either(
      owner: hunt.editor,
      outsiders: [ann],
      () => hunt.post_puzzle(with_last_hint("Wave.", "flags")),
      () => hunt.post_puzzle(with_last_hint("Use your fingers.", "braille")),
    )

    claimed = hunt.claim_test(ann)
    expect hunt.take_hint(ann, claimed, 1).status() == 200
    expect_no_revising(hunt, ann, claimed)
    if is_over {
      _ = hunt.abandon(ann, claimed)
      expect_refusals(hunt, ann, claimed, 409)
    }
  }, except)
}

// The new revision still relies on morse, so whoever tested the first can't be given it.
fn rewrite(hunt: Hunt, puzzle: Str, title: Str, secret: Text) -> Reply {
  expect hunt.editor.patch(puzzle, json.object().put("title", title).finish()).status() == 200
  relies_on: List<Text> = ["morse", secret]
  body = json.object().put("content", "A grid about {title}.").put("relies_on", relies_on)
  hunt.editor.post("{puzzle}/revisions", body.put("hints", List<Text>()).finish())
}

test "a solver can't tell what's in a later revision of the puzzle that they tested" {
  set_time_limit(5m)
  two_worlds.run(with_server, worlds => {
    hunt = new_hunt()
    ann = hunt.add_person("ann")
    dots = hunt.add_puzzle(with_last_hint("Wave.", "flags"))
    claimed = hunt.claim_test(ann)
    _ = worlds.secretly(
      owner: hunt.editor,
      outsiders: [ann],
      () => rewrite(hunt, dots, "Waving", "flags"),
    )

    expect hunt.take_hint(ann, claimed, 1).status() == 200
    expect hunt.solve(ann, claimed).status() == 200
    expect_refusals(hunt, ann, claimed, 409)
    expect hunt.claim_test(ann).status() == 409
  })
}

// Ann is handed the opener, and is then fresh only for a final that needs consent. The first puzzle
// has no hints, so that `two_worlds` can make up a revision of it.
fn set_puzzles_about(hunt: Hunt, trick: Text, theme: Text, answer: Text) -> Reply {
  hunt.list_secrets([trick, theme, answer])
  _ = hunt.post_puzzle(Draft { title: "Sequel", relies_on: [answer], stage: "draft", reserve: 1 })
  _ = hunt.post_puzzle(Draft {
    title: "Opener",
    relies_on: [trick],
    hints: [Hint { text: "Look.", reveals: [trick] }, Hint { text: "Look again." }],
  })

  hunt.post_puzzle(Draft { title: "Final", relies_on: [theme], reveals: [answer] })
}

test "a volunteer can't tell the names of secrets, even those that they've seen" {
  set_time_limit(5m)
  two_worlds.run(with_server, worlds => {
    hunt = new_hunt()
    ann = hunt.add_person("ann")
    _ = worlds.secretly_either(
      owner: hunt.editor,
      outsiders: [ann],
      () => set_puzzles_about(hunt, "morse", "birds", "wren"),
      () => set_puzzles_about(hunt, "anagram", "vegetables", "leek"),
    )

    claimed = hunt.claim_test(ann)
    expect hunt.take_hint(ann, claimed, 1).status() == 200
    expect hunt.solve(ann, claimed).status() == 200
    expect_refusals(hunt, ann, claimed, 409)
    expect hunt.claim_test(ann).status() == 202
  })
}

test "a volunteer can't tell how another solver got on with the same puzzle" {
  set_time_limit(5m)
  two_worlds.run(with_server, worlds => {
    hunt = new_hunt()
    (ann, bob) = (hunt.add_person("ann"), hunt.add_person("bob"))
    _ = hunt.add_puzzle(Draft { ..with_last_hint("Wave.", "flags"), tests_per_revision: 2 })
    (_, bobs) = (hunt.claim_test(ann), hunt.claim_test(bob))
    _ = worlds.secretly(owner: bob, outsiders: [ann], () => {
      _ = hunt.take_hint(bob, bobs, 1)
      hunt.solve(bob, bobs)
    })

    expect_refusals(hunt, ann, bobs, 404)
  })
}
