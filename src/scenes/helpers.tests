// What the scenes share. A scene runs the real server on a simulated network, disk and clock.
import json
import server/scenarios { Reply, TestClient, anonymous, as_user, power_loss, start }
import /src/access { Role }
import /src/main

pub fn with_server(scene: fn()) {
  scenarios.run(main.main, settings: ["ADMIN_NAME=ada", "ADMIN_PASSWORD=ada password"], scene)
}

pub fn restart_after_power_loss() {
  power_loss()
  start([])
}

// The status and the error's code, or none if the request worked.
pub fn refusal(reply: Reply) -> (Int, Text)? {
  if reply.status() < 400 { none } else { (reply.status(), reply.text_at("error")) }
}

// ## People

pub fn sign_up(name: Str) -> TestClient {
  as_user(name).with_login(anonymous().post("/join", "name={name}&password={name}+password", :form))
}

pub fn log_in(name: Str) -> TestClient {
  as_user(name)
    .with_login(anonymous().post("/login", "name={name}&password={name}+password", :form))
}

pub fn hire(name: Str, role: Role) -> TestClient {
  person = sign_up(name)
  expect set_role(admin(), name, role).status() == 200
  person
}

pub fn admin() -> TestClient { log_in("ada") }

// ## Requests
// Each takes who sends it, and returns the reply for the scene to check.

pub fn set_role(client: TestClient, name: Str, role: Role) -> Reply {
  client.put("/people/{name}/role", json.object().put("role", role.name).finish())
}

pub fn change_password(client: TestClient, from: Str, to: Str) -> Reply {
  client.post("/password", json.object().put("old_password", from).put("new_password", to).finish())
}
