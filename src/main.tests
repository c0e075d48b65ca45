// These tests run the real server on a simulated network, disk and clock.
import json
import server/scenarios { TestClient, anonymous, as_user, kill, start }
import ./samples { wifi }

fn with_server(scenario: fn()) { scenarios.run(main, scenario) }

fn sign_up(name: Str) -> TestClient {
  as_user(name).with_login(anonymous().post("/join", "name={name}&password={name}+password", :form))
}

test "a task is checked, saved, and survives a crash" with scenarios {
  with_server(() => {
    lead = sign_up("lena")
    expect lead.put("/tasks/wifi", `{"title":"Wi-Fi","methods":["reader"],"routes":[]}`).status()
      == 400
    expect lead.get("/tasks/wifi").status() == 404
    expect lead.put("/tasks/wifi", json.encode(wifi())).status() == 201
    expect lead.put("/tasks/wifi", json.encode(wifi())).status() == 200

    kill()
    start([])
    expect lead.get("/tasks/wifi").body == json.encode(wifi())
  })
}
