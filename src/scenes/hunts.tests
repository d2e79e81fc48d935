// Founding a hunt, and who may do so by the operator's setting FOUNDERS.
import server/scenarios { TestClient, as_user, start }
import ./steps { Draft, found, new_hunt, send_login, sign_up, with_server }

with scenarios

test "a hunt needs a name, and an account may found twenty" {
  with_server(() => {
    eve = sign_up("eve")
    expect eve.post("/hunts", `{"name":" "}`).status() == 400
    for _ in 0..20 {
      expect eve.post("/hunts", `{"name":"Winter"}`).status() == 201
    }

    expect eve.post("/hunts", `{"name":"Winter"}`).text_at("error") == "quota"
  })
}

fn expect_refusal(client: TestClient) {
  hunts = client.get("/hunts").body
  refused = found(client)
  expect refused.status() == 403 and refused.text_at("error") == "not_a_founder"
  expect client.get("/hunts").body == hunts
}

test "FOUNDERS is read at each start, and changes nothing in hunts that exist" {
  with_server(() => {
    hunt = new_hunt()
    (eve, ann, bob) = (hunt.editor, hunt.add_person("ann"), hunt.add_person("bob"))
    hunt.list_secrets(["a"])

    start(["FOUNDERS=ann, BOB"])
    for client in [ann, bob] { expect found(client).status() == 201 }
    for client in [eve, sign_up("sam")] { expect_refusal(client) }
    expect hunt.post_puzzle(Draft { title: "Dots", relies_on: ["a"] }).status() == 201

    // In a scene, an empty value unsets a variable, so test/run.stet tries that one.
    start([each("FOUNDERS= ", "FOUNDERS= , ")])
    for client in [eve, ann, bob] { expect_refusal(client) }

    start(["FOUNDERS="])
    expect found(eve).status() == 201
  })
}

test "a name in FOUNDERS means the account that it would log in to" {
  with_server(() => {
    names: List<Text> = ["ann", "anna", "Mary Lou", "Zoë", "Noé", "kim@example.com"]
    accounts = names.map(name => (name, send_login("/join", name)))
    listed = each(
      "ANN",
      "an",
      "ann anna",
      "mary lou",
      "ZOË",
      "Noe\u{301}",
      "Kim@Example.com",
      "a".repeat(9_000),
    )
    login = send_login("/login", listed)

    start(["FOUNDERS=nobody,  {listed} ,"])
    for (name, joined) in accounts {
      client = as_user(name).with_login(joined)
      if login.status() == 200 and login.text_at("id") == joined.text_at("id") {
        expect found(client).status() == 201
      } else {
        expect_refusal(client)
      }
    }
  })
}
