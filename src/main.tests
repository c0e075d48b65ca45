// These tests run the real server on a simulated network, disk and clock.
import json
import tasks
import server/access_test { Customer }
import server/request_search
import server/scenarios { Reply, TestClient, anonymous, day, wait }
import server/two_worlds
import ./bugs { Block }
import ./essential { Route, Task }
import ./names { Name }
import ./samples { allowing, one_step_task, wifi, wifi_with_voice_command }
import ./scenes/helpers {
  admin, change_password, hire, log_in, refusal, restart_after_power_loss, sign_up, with_server,
}

// Returns a lead, who has described the sample task as "wifi".
fn lead_with_wifi() -> TestClient {
  lead = hire("lena", :lead)
  expect lead.put("/tasks/wifi", json.encode(wifi_with_voice_command())).status() == 201
  lead
}

fn report(client: TestClient, id: Str, step: Name, method: Name = "reader") -> Reply {
  report_blocks(client, id, [Block { step, method }])
}

fn report_blocks(client: TestClient, id: Str, blocks: List<Block>) -> Reply {
  client.post(
    "/bugs",
    json.object().put("id", id).put("title", "A bug").put("blocks", blocks).finish(),
  )
}

fn merge(client: TestClient, id: Str, into: Str) -> Reply {
  client.post("/bugs/{id}/merge", json.object().put("into", into).finish())
}

fn ship(client: TestClient, bugs: List<Text>) -> Reply {
  client.post("/releases/27.1/fixes", json.object().put("bugs", bugs).finish())
}

// The sample task's status for a screen reader, and its days blocked.
fn standing(client: TestClient) -> (Text, Int) {
  clocks = client.get("/tasks/wifi/clocks")
  (clocks.text_at("items.0.status"), clocks.int_at("items.0.days_blocked"))
}

test "a stranger or a newcomer can't tell that a task or a bug exists" with scenarios {
  set_time_limit(5m)
  two_worlds.run(with_server, worlds => {
    (lead, nick) = (hire("lena", :lead), sign_up("nick"))
    _ = worlds.secretly(owner: lead, outsiders: [nick, anonymous()], () => {
      expect lead.put("/tasks/wifi", json.encode(wifi_with_voice_command())).status() == 201
      report(lead, "no-label", "password")
    })

    wait(day * 8)
    expect change_password(nick, "a wrong one", "no-label").status() == 403
    expect change_password(anonymous(), "a wrong one", "no-label").status() == 401
    worlds.also_get(["/tasks/wifi/fixes/reader", "/tasks/wifi/outages/reader"])
  })
}

// One person in each role. The next two tests find each route by themselves. If they can't make a
// request work, send that route one here.
fn set_up_team(name: Str) -> Customer {
  (lead, tester) = (hire("{name}-lead", :lead), hire("{name}-tester", :tester))
  (engineer, joined) = (hire("{name}-engineer", :engineer), sign_up("{name}-newcomer"))
  password = "{name}-newcomer password"  // It stays the same, so that this request can be replayed.
  newcomer = joined.with_login(change_password(joined, password, password))

  // No bug is on this task, so made-up edits of it drop none.
  printing = one_step_task("print", ["reader"])
  expect lead.put("/tasks/print-{name}", json.encode(printing)).status() == 201

  var task = wifi_with_voice_command()
  task.routes[0].only_for = ["reader", "voice"]
  expect lead.put("/tasks/wifi-{name}", json.encode(task)).status() == 201
  for bug in ["a", "b", "c", "d", "e"] {
    expect report(tester, "{bug}-{name}", if bug == "a" { "menu" } else { "settings" }).status()
      == 201
  }

  merging = json.object().put("into", "b-{name}").finish()
  expect engineer.post("/bugs/c-{name}/merge", merging).status() == 200
  expect ship(lead, ["d-{name}", "e-{name}"]).status() == 204
  expect tester.post("/bugs", failure_body("f-{name}", "d-{name}", "settings/reader")).status()
    == 201
  expect engineer.get("/tasks/wifi-{name}/fixes/reader").status() == 200
  expect engineer.get("/tasks/wifi-{name}/outages/reader").status() == 200

  Customer {
    people: [lead, tester, engineer, newcomer],
    staff: [admin()],
    staff_only: ["/people/*"],
    refused: [
      (newcomer, "/* except /join /login /logout /password /healthz"),
      (engineer, "PUT /tasks/:id"),
      (engineer, "POST /bugs"),
      (engineer, "/releases/*"),
      (tester, "/releases/*"),
      (tester, "PUT /tasks/:id"),
    ],
  }
}

// Its note about two `only_for` is harmless: it lists one method twice, which is rightly refused.
test "each route refuses the roles that it isn't for" with scenarios {
  set_time_limit(5m)
  access_test.run(with_server, set_up_team, [:shared("/*")])
}

test "no sequence of requests breaks a rule" (seed: request_search.Seed) with scenarios {
  set_time_limit(5m)
  request_search.run(with_server, seed, set_up_team)
}

// ## Failed fixes

// A lead describes the usual task on day 0. Each request logs in afresh, since a story can outlast
// a session.
type Story { began: Moment }

fn Story.new() -> Story {
  (lead, _, _) = (hire("lena", :lead), hire("tess", :tester), hire("eli", :engineer))
  expect lead.put("/tasks/wifi", json.encode(wifi())).status() == 201
  Story { began: Clock.now() }
}

// Each day has an extra minute, so that the time that requests take loses no whole day.
fn Story.go_to(self, number: Int) { wait(@began + (day + 1m) * number - Clock.now()) }

fn Story.day_at(self, reply: Reply, path: Str) -> Int? {
  (try json.decode<Moment?>(reply.json_at(path)) - @began) / day
}

// The status, the days of the start and the deadline, and the days blocked.
fn Story.clock(self, task: Str = "wifi", method: Str = "reader") -> (Text, Int?, Int?, Int) {
  (reply, item) =
    (look_up("/tasks/{task}/clocks"), if method == "reader" { "items.0" } else { "items.1" })
  (
    reply.text_at("{item}.status"),
    @day_at(reply, "{item}.started_at"),
    @day_at(reply, "{item}.deadline"),
    reply.int_at("{item}.days_blocked"),
  )
}

// Each of the screen reader's outages: the days of its start and end, its days blocked and its
// release.
fn Story.outages(self, query: Str = "") -> List<(Int?, Int?, Int, Text?)> {
  reply = look_up("/tasks/wifi/outages/reader{query}")
  List.filled_by(
    reply.int_at("items.size"),
    i => (
      @day_at(reply, "items.{i}.started_at"),
      @day_at(reply, "items.{i}.ended_at"),
      reply.int_at("items.{i}.days_blocked"),
      json.decode<Text?>(reply.json_at("items.{i}.release")),
    ),
  )
}

fn look_up(path: Str) -> Reply { log_in("eli").get(path) }

// Reads blocks that are written as in "menu/reader menu/voice".
fn blocks_from(text: Str) -> List<Block> {
  text.words().map(word => {
    (step, method) = word.cut('/')
    Block { step: Name(step), method: Name(method else panic("a block needs a method")) }
  })
}

fn reports(id: Str, blocks: Str) {
  expect report_blocks(log_in("tess"), id, blocks_from(blocks)).status() == 201
}

fn describes(id: Str, task: Task) {
  expect refusal(log_in("lena").put("/tasks/{id}", json.encode(task))) is none
}

fn ships(release: Str, id: Text) {
  body = json.object().put("bugs", List.filled(1, id)).finish()
  expect log_in("lena").post("/releases/{release}/fixes", body).status() == 204
}

fn failure_body(id: Str, shipped: Str, blocks: Str) -> Text {
  json.object()
    .put("id", id)
    .put("title", "A bug")
    .put("blocks", blocks_from(blocks))
    .put("failed_fix_of", shipped)
    .finish()
}

fn report_failure(id: Str, of: Str, blocks: Str) -> Reply {
  log_in("tess").post("/bugs", failure_body(id, of, blocks))
}

test "a failed fix has to be recent, shipped and for its own blocks" with scenarios {
  with_server(() => {
    story = Story()
    for id in ["a", "d"] { reports(id, "menu/reader") }
    expect merge(log_in("eli"), "d", into: "a").status() == 200
    expect refusal(report_failure("b", "a", "menu/reader")) == (409, "not_shipped")
    ships("r1", "a")
    expect log_in("eli").post("/bugs", failure_body("b", "a", "menu/reader")).status() == 403
    expect report_failure("b", "unknown", "menu/reader").status() == 404
    expect refusal(report_failure("b", "unknown", "mneu/reader")) == (400, "unknown_step")
    expect refusal(report_failure("b", "d", "menu/reader")) == (409, "already_merged")
    expect refusal(report_failure("b", "a", "menu/reader menu/voice")) == (400, "not_in_fix")
    expect refusal(report_failure("d", "a", "menu/reader")) == (409, "taken")

    if each(false, true) {
      story.go_to(91)
      expect refusal(report_failure("b", "a", "menu/reader")) == (409, "too_old")
      expect refusal(report_failure("b", "a", "menu/voice")) == (409, "too_old")
      expect story.clock() == ("open", none, none, 0) and look_up("/bugs/b").status() == 404
    } else {
      story.go_to(89)
      expect report_failure("b", "a", "menu/reader").status() == 201
      expect story.clock() == ("detour", 0, 30, 0)
    }
  })
}

// "a" blocks the password on day 0 and ships on day 6, and on day 9 "b" says that its fix failed.
fn story_of_failed_fix() -> Story {
  story = Story()
  reports("a", "password/reader")
  story.go_to(6)
  ships("r1", "a")
  story.go_to(9)
  shipped = look_up("/bugs/a")
  reply = report_failure("b", "a", "password/reader")
  expect reply.status() == 201
  expect story.day_at(reply, "reported_at") == 9 and story.day_at(reply, "deadline") == 7
  expect look_up("/bugs/a").body == shipped.body
  story
}

test "two failed fixes buy no time" with scenarios {
  with_server(() => {
    story = story_of_failed_fix()
    expect story.clock() == ("blocked", 0, 7, 9)
    expect look_up("/overdue").json_at("items.0.best_fix.bugs") == `["b"]`
    expect story.outages() == [(0, none, 9, none)]

    story.go_to(10)
    ships("r2", "b")
    story.go_to(12)
    expect refusal(report_failure("c", "a", "password/reader")) == (409, "already_failed")
    expect report_failure("c", "b", "password/reader").status() == 201
    expect story.clock() == ("blocked", 0, 7, 12)
  })
}

test "a fix that failed for one method still counts for the other" with scenarios {
  with_server(() => {
    story = Story()
    reports("a", "password/reader password/voice")
    story.go_to(2)
    ships("r1", "a")
    story.go_to(5)
    expect report_failure("b", "a", "password/voice").status() == 201
    expect story.clock(method: "voice") == ("blocked", 0, 7, 5)
    expect story.clock() == ("open", none, none, 2)

    story.go_to(6)
    reports("c", "password/reader")
    expect story.clock() == ("blocked", 6, 13, 2)
    expect story.outages() == [(6, none, 0, none), (0, 2, 2, "r1")]
    next = look_up("/tasks/wifi/outages/reader?limit=1").text_at("next")
    expect story.outages("?limit=1") == [(6, none, 0, none)]
    expect story.outages("?limit=1&from={next}") == [(0, 2, 2, "r1")]
  })
}

test "a bug that came and went turns out to have blocked the task" with scenarios {
  with_server(() => {
    story = Story()
    reports("a", "menu/reader")
    story.go_to(2)
    ships("r1", "a")
    story.go_to(3)
    reports("s", "settings/reader")
    story.go_to(8)
    ships("r2", "s")
    expect story.clock() == ("open", none, none, 0)

    story.go_to(10)
    expect report_failure("b", "a", "menu/reader").status() == 201
    expect story.clock() == ("detour", 0, 30, 5)
    story.go_to(11)
    reports("t", "settings/reader")
    expect story.clock() == ("blocked", 0, 13, 5)
  })
}

test "a recount goes by each task's description at the time" with scenarios {
  with_server(() => {
    story = Story()
    reports("a", "password/reader")
    story.go_to(2)
    ships("r1", "a")
    story.go_to(3)
    describes("vpn", one_step_task("password", ["reader"]))
    story.go_to(5)
    var task = wifi()
    task.routes.push(Route { name: "by-code", steps: ["qr-code"] })
    describes("wifi", task)

    story.go_to(9)
    expect story.day_at(report_failure("b", "a", "password/reader"), "deadline") == 10
    expect story.clock() == ("open", none, none, 5) and story.outages() == [(0, 5, 5, none)]
    expect story.clock("vpn") == ("blocked", 3, 10, 6)
  })
}

test "a recount outlasts a merge, a close and a restart" with scenarios {
  with_server(() => {
    story = story_of_failed_fix()
    reports("x", "password/reader")
    expect merge(log_in("eli"), "b", into: "x").status() == 200
    expect log_in("eli").post("/bugs/x/close", `{"reason":"invalid"}`).status() == 200

    restart_after_power_loss()
    expect story.clock() == ("blocked", 0, 7, 9) and story.outages() == [(0, none, 9, none)]
    expect look_up("/bugs/x").json_at("failed_fix_of") == "null"
    expect look_up("/bugs/b").text_at("failed_fix_of") == "a"
    expect refusal(report_failure("c", "a", "password/reader")) == (409, "already_failed")
    expect look_up("/tasks/wifi/outages/voice").json_at("items") == "[]"
    expect look_up("/tasks/wifi/outages/switch").status() == 404
  })
}

test "whatever fails while two testers report one failed fix, it's recounted once or not at all"
    with scenarios {
  with_server(() => {
    testers = [lead_with_wifi(), hire("tess", :tester)]
    reports("a", "password/reader")
    wait(day * 2)
    ships("r1", "a")
    wait(day)
    replies = simulate(() => tasks.map_index(2, i => {
      testers[i].post("/bugs", failure_body("b{i}", "a", "password/reader"))
    }))

    saved = List.filled_by(2, i => testers[i].get("/bugs/b{i}").status() == 200)
    expect saved != [true, true]
    for i, reply in replies {
      if reply.end is :status(201) { expect saved[i] }
    }

    outages = testers[0].get("/tasks/wifi/outages/reader")
    expect outages.int_at("items.size") == 1
    expect (outages.json_at("items.0.ended_at") == "null") == saved.has(true)
    expect standing(testers[0]).0 == if saved.has(true) { "blocked" } else { "open" }
  })
}

// ## New allowances

fn sets(blocked_days: Int, detour_days: Int) {
  expect log_in("lena")
      .put("/tasks/wifi", json.encode(allowing(wifi(), blocked_days, detour_days)))
      .status()
    == 200
}

test "a recount applies the allowances that were set during its outage" with scenarios {
  with_server(() => {
    story = Story()
    reports("a", "password/reader")
    story.go_to(1)
    ships("r1", "a")
    story.go_to(2)
    sets(3, 14)
    expect story.clock() == ("open", none, none, 1)

    story.go_to(5)
    expect report_failure("b", "a", "password/reader").status() == 201
    expect story.clock() == ("blocked", 0, 3, 5) and story.outages() == [(0, none, 5, none)]
  })
}
