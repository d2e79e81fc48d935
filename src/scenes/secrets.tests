import server/scenarios
import ./steps { new_hunt, with_server }

with scenarios

test "an editor records a leak, but only of a secret that's listed" {
  with_server(() => {
    hunt = new_hunt()
    _ = hunt.add_person("ann")
    hunt.list_secrets(["morse", "braille", "morse"])
    expect hunt.get("secrets").json_at("items") == `["braille","morse"]`
    expect hunt.leak("ann", ["braille", "mores"]).text_at("field") == "secrets[1]"
    expect hunt.leak("ann", ["morse"]).status() == 200
    expect hunt.person("ann").seen == ["morse"]
  })
}

test "leaving and coming back erases nothing" {
  with_server(() => {
    hunt = new_hunt()
    ann = hunt.add_person("ann")
    hunt.list_secrets(["morse"])
    _ = hunt.leak("ann", ["morse"])
    expect ann.delete("{hunt.path}/me").status() == 204
    expect hunt.set_role("ANN", "volunteer").json_at("seen") == `["morse"]`
  })
}

test "an editor who steps down has seen every secret so far" {
  with_server(() => {
    hunt = new_hunt()
    _ = hunt.add_person("ed", "editor")
    hunt.list_secrets(["morse"])
    _ = hunt.set_role("ed", each("volunteer", "removed"))
    hunt.list_secrets(["braille"])
    expect hunt.set_role("ed", "volunteer").json_at("seen") == `["morse"]`
  })
}
