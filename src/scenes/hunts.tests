import tasks
import server/scenarios
import ./steps { new_hunt, sign_up, with_server }

with scenarios

test "a hunt needs a name, and an account may found twenty" {
  with_server(() => {
    eve = sign_up("eve")
    expect eve.post("/hunts", `{"name":" "}`).status() == 400
    for _ in 0..20 {
      expect eve.post("/hunts", `{"name":"Winter"}`).status() == 201
    }

    expect eve.post("/hunts", `{"name":"Winter"}`).text_at("error") == "quota"
  })
}

test "a hunt is hidden from outsiders, and only its editors give roles" {
  with_server(() => {
    hunt = new_hunt()
    (ann, stranger) = (hunt.add_person("ann"), sign_up("sam"))
    expect stranger.get("{hunt.path}/people").status() == 404
    expect ann.post("{hunt.path}/people", `{"name":"ann","role":"editor"}`).status() == 403
    expect ann.get("/hunts").text_at("items.0.role") == "volunteer"
    expect hunt.set_role("nobody", "volunteer").text_at("field") == "name"

    expect ann.delete("{hunt.path}/me").status() == 204
    expect ann.get("/hunts").int_at("items.size") == 0
    expect ann.get("{hunt.path}/people").status() == 404
  })
}

test "when the last two editors leave at once, one has to stay" {
  with_server(() => {
    hunt = new_hunt()
    editors = [hunt.editor, hunt.add_person("ed", "editor")]
    statuses = simulate(
      only: [],
      () => tasks.map_index(2, i => editors[i].delete("{hunt.path}/me").status()),
    )
    expect statuses.sorted() == [204, 409]
  })
}
