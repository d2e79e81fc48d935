// The people in a hunt: their roles, and the names that editors know them by.
import tasks
import server/scenarios { TestClient, as_user }
import ./steps { Hunt, found, new_hunt, send_login, sign_up, with_server }

with scenarios

// ## Roles

test "a hunt is hidden from outsiders, and only its editors give roles" {
  with_server(() => {
    hunt = new_hunt()
    (ann, stranger) = (hunt.add_person("ann"), sign_up("sam"))
    expect stranger.get("{hunt.path}/people").status() == 404
    expect ann.post("{hunt.path}/people", `{"name":"ann","role":"editor"}`).status() == 403
    expect ann.get("/hunts").text_at("items.0.role") == "volunteer"
    expect hunt.set_role("nobody", "volunteer").text_at("field") == "name"

    expect ann.delete("{hunt.path}/me").status() == 204
    expect ann.get("/hunts").int_at("items.size") == 0
    expect ann.get("{hunt.path}/people").status() == 404
  })
}

test "when the last two editors leave at once, one has to stay" {
  with_server(() => {
    hunt = new_hunt()
    editors = [hunt.editor, hunt.add_person("ed", "editor")]
    statuses = simulate(
      only: [],
      () => tasks.map_index(2, i => editors[i].delete("{hunt.path}/me").status()),
    )
    expect statuses.sorted() == [204, 409]
  })
}

test "leaving and coming back erases nothing" {
  with_server(() => {
    hunt = new_hunt()
    ann = hunt.add_person("ann")
    hunt.list_secrets(["morse"])
    _ = hunt.leak("ann", ["morse"])
    expect ann.delete("{hunt.path}/me").status() == 204
    expect hunt.set_role("ANN", "volunteer").json_at("seen") == `["morse"]`
  })
}

test "an editor who steps down has seen every secret so far" {
  with_server(() => {
    hunt = new_hunt()
    _ = hunt.add_person("ed", "editor")
    hunt.list_secrets(["morse"])
    _ = hunt.set_role("ed", each("volunteer", "removed"))
    hunt.list_secrets(["braille"])
    expect hunt.set_role("ed", "volunteer").json_at("seen") == `["morse"]`
  })
}

// ## Names

// Someone signs up, founds a hunt with the secret a, and makes `editor` an editor there.
fn hunt_founded_by(name: Str, editor: TestClient) -> Hunt {
  founder = as_user("founder").with_login(send_login("/join", name))
  theirs = Hunt { path: "/hunts/{found(founder).text_at("id")}", editor: founder }
  theirs.list_secrets(["a"])
  expect theirs.set_role(editor.name, "editor").status() == 200
  Hunt { path: theirs.path, editor }
}

test "a founder whose name looks like an email address can be named in her hunt, but no other" {
  with_server(() => {
    (fay, eves) = ("fay@example.com", new_hunt())
    eves.list_secrets(["a"])
    fays = hunt_founded_by(fay, eves.editor)
    expect fays.leak(fay, ["a"]).status() == 200
    expect fays.retract(fay, ["a"]).json_at("seen") == "[]"
    removed = fays.set_role(fay, "removed")
    expect removed.text_at("role") == "removed" and removed.json_at("seen") == `["a"]`
    expect fays.set_role(fay, "volunteer").status() == 200

    expect eves.set_role(fay, "volunteer").status() == 400
    expect eves.leak(fay, ["a"]).status() == 404
  })
}

test "anyone who is or was in a hunt can be named there, just as they can log in" {
  set_time_limit(2m)
  with_server(() => {
    name = each("fay", "Mary Lou", "@fay", "f@y", "Noé@Example.com", "fay+tag@example.com")
    eves = new_hunt()
    hunt = hunt_founded_by(name, eves.editor)
    id = hunt.person(name).id
    for spelling in [
      name,
      name.upper_ascii(),
      " {name} ",
      name.replace("é", "e\u{301}"),
      "{name}.",
    ] {
      logs_in = send_login("/login", spelling).status() == 200
      for role in ["removed", "volunteer", "editor"] {
        replies = [
          hunt.set_role(spelling, role),
          hunt.leak(spelling, ["a"]),
          hunt.retract(spelling, ["a"]),
        ]
        expect replies.map(reply => reply.status())
          == if logs_in { [200, 200, 200] } else { [400, 404, 404] }
        if logs_in { expect replies.all(reply => reply.text_at("id") == id) }
      }
    }

    // Elsewhere, an address that nobody has confirmed is just like a name that has no account.
    expect eves.leak(name, []).body == eves.leak("nobody", []).body
    if name[1..].has('@') {
      role = each("removed", "volunteer", "editor")
      expect eves.set_role(name, role).body == eves.set_role("nobody", role).body
    } else {
      expect eves.set_role(name, "volunteer").status() == 200
    }
  })
}
