// Listing secrets, and recording leaks.
import server/scenarios
import ./fixture { Scene, usual_dots }
import ./steps { new_hunt, with_server }

with scenarios

test "an editor records a leak, but only of a secret that's listed" {
  with_server(() => {
    hunt = new_hunt()
    _ = hunt.add_person("ann")
    hunt.list_secrets(["morse", "braille", "morse"])
    expect hunt.get("secrets").json_at("items") == `["braille","morse"]`
    expect hunt.leak("ann", ["braille", "mores"]).text_at("field") == "secrets[1]"
    expect hunt.leak("ann", ["morse"]).status() == 200
    expect hunt.person("ann").seen == ["morse"]
  })
}

test "a body may have 512 KiB, and a larger one changes nothing" {
  with_server(() => {
    Scene { hunt, eve, .. } = Scene(usual_dots)
    (path, body) = ("{hunt.path}/secrets", `{"secrets":["d"]}`)
    expect eve.post(path, body.pad_end(524_289)).status() == 413
    expect hunt.get("secrets").json_at("items") == `["a","b","c"]`
    expect eve.post(path, body.pad_end(524_288)).status() == 204
  })
}
