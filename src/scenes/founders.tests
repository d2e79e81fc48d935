// Who may found a hunt, by the operator's setting FOUNDERS, and how editors name a founder.
import json
import server/scenarios { Reply, TestClient, anonymous, as_user, start }
import ./steps { Draft, Hunt, new_hunt, sign_up, with_server }

with scenarios

fn found(client: TestClient) -> Reply { client.post("/hunts", `{"name":"Spring"}`) }

fn send_login(path: Str, name: Str) -> Reply {
  anonymous()
    .post(path, json.object().put("name", name).put("password", "a long password").finish())
}

fn expect_refusal(client: TestClient) {
  hunts = client.get("/hunts").body
  refused = found(client)
  expect refused.status() == 403 and refused.text_at("error") == "not_a_founder"
  expect client.get("/hunts").body == hunts
}

test "FOUNDERS is read at each start, and changes nothing in hunts that exist" {
  with_server(() => {
    hunt = new_hunt()
    (eve, ann, bob) = (hunt.editor, hunt.add_person("ann"), hunt.add_person("bob"))
    hunt.list_secrets(["a"])

    start(["FOUNDERS=ann, BOB"])
    for client in [ann, bob] { expect found(client).status() == 201 }
    for client in [eve, sign_up("sam")] { expect_refusal(client) }
    expect hunt.post_puzzle(Draft { title: "Dots", relies_on: ["a"] }).status() == 201

    // In a scene, an empty value unsets a variable, so test/run.stet tries that one.
    start([each("FOUNDERS= ", "FOUNDERS= , ")])
    for client in [eve, ann, bob] { expect_refusal(client) }

    start(["FOUNDERS="])
    expect found(eve).status() == 201
  })
}

test "a name in FOUNDERS means the account that it would log in to" {
  with_server(() => {
    names: List<Text> = ["ann", "anna", "Mary Lou", "Zoë", "Noé", "kim@example.com"]
    accounts = names.map(name => (name, send_login("/join", name)))
    listed = each(
      "ANN",
      "an",
      "ann anna",
      "mary lou",
      "ZOË",
      "Noe\u{301}",
      "Kim@Example.com",
      "a".repeat(9_000),
    )
    login = send_login("/login", listed)

    start(["FOUNDERS=nobody,  {listed} ,"])
    for (name, joined) in accounts {
      client = as_user(name).with_login(joined)
      if login.status() == 200 and login.text_at("id") == joined.text_at("id") {
        expect found(client).status() == 201
      } else {
        expect_refusal(client)
      }
    }
  })
}

// Someone signs up, founds a hunt with the secret a, and makes `editor` an editor there.
fn hunt_founded_by(name: Str, editor: TestClient) -> Hunt {
  founder = as_user("founder").with_login(send_login("/join", name))
  theirs = Hunt { path: "/hunts/{found(founder).text_at("id")}", editor: founder }
  theirs.list_secrets(["a"])
  expect theirs.set_role(editor.name, "editor").status() == 200
  Hunt { path: theirs.path, editor }
}

test "a founder whose name looks like an email address can be named in her hunt, but no other" {
  with_server(() => {
    (fay, eves) = ("fay@example.com", new_hunt())
    eves.list_secrets(["a"])
    fays = hunt_founded_by(fay, eves.editor)
    expect fays.leak(fay, ["a"]).status() == 200
    expect fays.retract(fay, ["a"]).json_at("seen") == "[]"
    removed = fays.set_role(fay, "removed")
    expect removed.text_at("role") == "removed" and removed.json_at("seen") == `["a"]`
    expect fays.set_role(fay, "volunteer").status() == 200

    expect eves.set_role(fay, "volunteer").status() == 400
    expect eves.leak(fay, ["a"]).status() == 404
  })
}

test "anyone who is or was in a hunt can be named there, just as they can log in" {
  set_time_limit(2m)
  with_server(() => {
    name = each("fay", "Mary Lou", "@fay", "f@y", "Noé@Example.com", "fay+tag@example.com")
    eves = new_hunt()
    hunt = hunt_founded_by(name, eves.editor)
    id = hunt.person(name).id
    for spelling in [
      name,
      name.upper_ascii(),
      " {name} ",
      name.replace("é", "e\u{301}"),
      "{name}.",
    ] {
      logs_in = send_login("/login", spelling).status() == 200
      for role in ["removed", "volunteer", "editor"] {
        replies = [
          hunt.set_role(spelling, role),
          hunt.leak(spelling, ["a"]),
          hunt.retract(spelling, ["a"]),
        ]
        expect replies.map(reply => reply.status())
          == if logs_in { [200, 200, 200] } else { [400, 404, 404] }
        if logs_in { expect replies.all(reply => reply.text_at("id") == id) }
      }
    }

    // Elsewhere, an address that nobody has confirmed is just like a name that has no account.
    expect eves.leak(name, []).body == eves.leak("nobody", []).body
    if name[1..].has('@') {
      role = each("removed", "volunteer", "editor")
      expect eves.set_role(name, role).body == eves.set_role("nobody", role).body
    } else {
      expect eves.set_role(name, "volunteer").status() == 200
    }
  })
}
