// The scenes that cover the server as a whole. Those for each feature are in scenes/.
import server/access_test { Customer }
import server/request_search
import server/scenarios { anonymous, day, wait }
import server/two_worlds
import ./samples { one_step_task, wifi_with_voice_command }
import ./scenes/helpers {
  admin, change_password, hire, merge, report, save, ship, sign_up, with_server,
}

with scenarios

test "anyone may ask whether the server is up" {
  with_server(() => { expect anonymous().get("/healthz").status() == 200 })
}

test "a stranger or a newcomer can't tell that a task or a bug exists" {
  set_time_limit(5m)
  two_worlds.run(with_server, worlds => {
    (lead, nick) = (hire("lena", :lead), sign_up("nick"))
    _ = worlds.secretly(owner: lead, outsiders: [nick, anonymous()], () => {
      expect save(lead, "wifi", wifi_with_voice_command()).status() == 201
      report(lead, "no-label", "password/reader")
    })

    wait(day * 8)
    expect change_password(nick, "a wrong one", "no-label").status() == 403
    expect change_password(anonymous(), "a wrong one", "no-label").status() == 401
    worlds.also_get(["/tasks/wifi/fixes/reader", "/tasks/wifi/outages/reader"])
  })
}

// One person in each role. The next two tests find each route by themselves. If they can't make a
// request work, send that route one here.
fn set_up_team(name: Str) -> Customer {
  (lead, tester) = (hire("{name}-lead", :lead), hire("{name}-tester", :tester))
  (engineer, joined) = (hire("{name}-engineer", :engineer), sign_up("{name}-newcomer"))
  password = "{name}-newcomer password"  // It stays the same, so that this request can be replayed.
  newcomer = joined.with_login(change_password(joined, password, password))

  // No bug is on this task, so made-up edits of it drop none.
  printing = one_step_task("print", ["reader"])
  expect save(lead, "print-{name}", printing).status() == 201

  var task = wifi_with_voice_command()
  task.routes[0].only_for = ["reader", "voice"]
  expect save(lead, "wifi-{name}", task).status() == 201
  for bug in ["a", "b", "c", "d", "e"] {
    step = if bug == "a" { "menu" } else { "settings" }
    expect report(tester, "{bug}-{name}", "{step}/reader").status() == 201
  }

  expect merge(engineer, "c-{name}", into: "b-{name}").status() == 200
  expect ship(lead, "27.1", ["d-{name}", "e-{name}"]).status() == 204
  expect report(tester, "f-{name}", "settings/reader", failed_fix_of: "d-{name}").status() == 201
  expect engineer.get("/tasks/wifi-{name}/fixes/reader").status() == 200
  expect engineer.get("/tasks/wifi-{name}/outages/reader").status() == 200

  Customer {
    people: [lead, tester, engineer, newcomer],
    staff: [admin()],
    staff_only: ["/people/*"],
    refused: [
      (newcomer, "/* except /join /login /logout /password /healthz"),
      (engineer, "PUT /tasks/:id"),
      (engineer, "POST /bugs"),
      (engineer, "/releases/*"),
      (tester, "/releases/*"),
      (tester, "PUT /tasks/:id"),
    ],
  }
}

// Its note about two `only_for` is harmless: it lists one method twice, which is rightly refused.
test "each route refuses the roles that it isn't for" {
  set_time_limit(5m)
  access_test.run(with_server, set_up_team, [:shared("/*")])
}

test "no sequence of requests breaks a rule" (seed: request_search.Seed) {
  set_time_limit(5m)
  request_search.run(with_server, seed, set_up_team)
}
