// These tests find every route by themselves. If one can't make a route work, send that route a
// request in `set_up_hunt`.
import server/access_test { Customer }
import server/request_search
import server/scenarios
import ./steps { Draft, Hint, new_hunt, with_server }

with scenarios

fn set_up_hunt(name: Str) -> Customer {
  hunt = new_hunt(name)
  spare = hunt.add_person("{name}-spare", "editor")
  volunteer = hunt.add_person("{name}-volunteer")
  _ = hunt.form_team([hunt.add_person("{name}-teammate"), volunteer])
  hunt.list_secrets(["{name}'s rumor"])
  _ = hunt.leak(volunteer.name, ["{name}'s rumor"])

  // The team finishes one test.
  hints: List<Hint> = [Hint { text: "{name}'s hint", reveals: ["{name}'s theme"] }]
  opener = hunt.add_puzzle(Draft { title: "{name}'s opener", relies_on: ["{name}'s trick"], hints })
  first = hunt.claim_test(volunteer)
  _ = hunt.take_hint(volunteer, first, 1)
  _ = hunt.solve(volunteer, first)

  // It begins a second by an editor's consent, which someone else is still waiting for.
  relies_on: List<Text> = ["{name}'s new trick"]
  _ = hunt.revise(opener, relies_on)
  _ = hunt.add_puzzle(Draft { title: "{name}'s sequel", relies_on, stage: "draft", reserve: 3 })
  _ = hunt.claim_test(hunt.add_person("{name}-waiting"))
  _ = hunt.decide(hunt.editor, hunt.claim_test(volunteer), "grant")
  _ = hunt.claim_test(volunteer)

  Customer {
    people: [hunt.editor, volunteer],
    refused: [(volunteer, "/hunts/:hunt/* except /hunts/:hunt/me/* /hunts/:hunt/tests/*")],
    leavers: [(spare, spare.new_request("DELETE", "{hunt.path}/me", ""))],
  }
}

test "each route keeps hunts apart, and volunteers out of what's for editors" {
  set_time_limit(5m)

  // An account belongs to no hunt, so any editor may add it by its name.
  access_test.run(with_server, set_up_hunt, [:shared_input("POST /hunts/:hunt/people", "name")])
}

test "no sequence of requests breaks a rule" (seed: request_search.Seed) {
  set_time_limit(5m)
  request_search.run(with_server, seed, set_up_hunt)
}
