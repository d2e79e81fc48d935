// These tests find every route by themselves. If one can't make a route work, send that route a
// request in `set_up_hunt`.
import server/access_test { Customer }
import server/request_search
import server/scenarios
import ./steps { Draft, Hint, new_hunt, with_server }

with scenarios

fn set_up_hunt(name: Str) -> Customer {
  hunt = new_hunt(name)
  volunteer = hunt.add_person("{name}-volunteer")
  spare = hunt.add_person("{name}-spare", "editor")
  hunt.list_secrets(["{name}'s rumor"])
  _ = hunt.leak(volunteer.name, ["{name}'s rumor"])
  hints: List<Hint> = [Hint { text: "{name}'s hint", reveals: ["{name}'s theme"] }]
  opener = hunt.add_puzzle(Draft { title: "{name}'s opener", relies_on: ["{name}'s trick"], hints })
  _ = hunt.form_team([volunteer, hunt.add_person("{name}-teammate")])
  first = hunt.claim_test(volunteer)
  _ = hunt.take_hint(volunteer, first, 1)
  _ = hunt.solve(volunteer, first)
  _ = hunt.revise(opener, ["{name}'s new trick"])
  _ = hunt.add_puzzle(Draft {
    title: "{name}'s sequel",
    relies_on: ["{name}'s new trick"],
    stage: "draft",
    reserve: 3,
  })

  _ = hunt.claim_test(hunt.add_person("{name}-waiting"))
  _ = hunt.decide(hunt.editor, hunt.claim_test(volunteer), "grant")
  _ = hunt.claim_test(volunteer)
  Customer {
    people: [hunt.editor, volunteer],
    refused: [(volunteer, "/hunts/:hunt/* except /hunts/:hunt/me/* /hunts/:hunt/tests/*")],
    leavers: [(spare, spare.new_request("DELETE", "{hunt.path}/me", ""))],
  }
}

test "each route keeps hunts apart, and volunteers out of what's for editors" {
  set_time_limit(5m)

  // An account belongs to no hunt, so any editor may add it by its name.
  access_test.run(with_server, set_up_hunt, [:shared_input("POST /hunts/:hunt/people", "name")])
}

test "no sequence of requests breaks a rule" (seed: request_search.Seed) {
  request_search.run(with_server, seed, set_up_hunt)
}
