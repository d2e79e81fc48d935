import server/scenarios
import ./steps { sign_up, with_server }

with scenarios

test "a hunt needs a name, and an account may found twenty" {
  with_server(() => {
    eve = sign_up("eve")
    expect eve.post("/hunts", `{"name":" "}`).status() == 400
    for _ in 0..20 {
      expect eve.post("/hunts", `{"name":"Winter"}`).status() == 201
    }

    expect eve.post("/hunts", `{"name":"Winter"}`).text_at("error") == "quota"
  })
}
