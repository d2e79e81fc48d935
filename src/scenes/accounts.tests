// Logging in and out.
import server/scenarios { anonymous, as_user }
import ./fixture { Scene, usual_dots }
import ./steps { with_server }

with scenarios

test "logging out ends one token, and leaves the account's others" {
  with_server(() => {
    first = Scene(usual_dots).ann
    login = anonymous().post("/login", "name=ann&password=ann+password", :form)
    second = as_user("ann").with_login(login)
    expect first.post("/logout", "").status() == 204
    expect first.get("/hunts").status() == 401 and second.get("/hunts").status() == 200
  })
}
