// What the scenes share. A scene runs the real server on a simulated network, disk and clock.
import json
import server/scenarios { Reply, TestClient, anonymous, as_user, day, power_loss, start, wait }
import /src/access { Role }
import /src/bugs { Block }
import /src/essential { Task }
import /src/main
import /src/names { Name }
import /src/samples { wifi }

pub fn with_server(scene: fn()) {
  scenarios.run(main.main, settings: ["ADMIN_NAME=ada", "ADMIN_PASSWORD=ada password"], scene)
}

pub fn restart_after_power_loss() {
  power_loss()
  start([])
}

// The status and the error's code, or none if the request worked.
pub fn refusal(reply: Reply) -> (Int, Text)? {
  if reply.status() < 400 { none } else { (reply.status(), reply.text_at("error")) }
}

// ## People

pub fn sign_up(name: Str) -> TestClient {
  as_user(name).with_login(anonymous().post("/join", "name={name}&password={name}+password", :form))
}

pub fn log_in(name: Str) -> TestClient {
  as_user(name)
    .with_login(anonymous().post("/login", "name={name}&password={name}+password", :form))
}

pub fn hire(name: Str, role: Role) -> TestClient {
  person = sign_up(name)
  expect set_role(admin(), name, role).status() == 200
  person
}

pub fn admin() -> TestClient { log_in("ada") }

// ## Requests
// Each takes who sends it, and returns the reply for the scene to check.

pub fn set_role(client: TestClient, name: Str, role: Role) -> Reply {
  client.put("/people/{name}/role", json.object().put("role", role.name).finish())
}

pub fn change_password(client: TestClient, from: Str, to: Str) -> Reply {
  client.post("/password", json.object().put("old_password", from).put("new_password", to).finish())
}

pub fn save(client: TestClient, id: Str, task: Task, query: Str = "") -> Reply {
  client.put("/tasks/{id}{query}", json.encode(task))
}

// The blocks are written as in "menu/reader menu/voice".
pub fn report(client: TestClient, id: Str, blocks: Str, failed_fix_of: Str? = none) -> Reply {
  var body = json.object().put("id", id).put("title", "A bug").put("blocks", blocks_from(blocks))
  if failed_fix_of is some(shipped) { body = body.put("failed_fix_of", shipped) }
  client.post("/bugs", body.finish())
}

pub fn blocks_from(text: Str) -> List<Block> {
  text.words().map(word => {
    (step, method) = word.cut('/')
    Block { step: Name(step), method: Name(method else panic("a block needs a method")) }
  })
}

pub fn close(client: TestClient, id: Str, reason: Str) -> Reply {
  client.post("/bugs/{id}/close", json.object().put("reason", reason).finish())
}

pub fn merge(client: TestClient, id: Str, into: Str) -> Reply {
  client.post("/bugs/{id}/merge", json.object().put("into", into).finish())
}

pub fn ship(client: TestClient, release: Str, bugs: List<Text>) -> Reply {
  client.post("/releases/{release}/fixes", json.object().put("bugs", bugs).finish())
}

// ## Stories

// A story is a scene whose days are numbered from 0.
pub type Story { began: Moment }

// Hires a lead, a tester and an engineer, and has the lead describe `task` as "wifi" on day 0.
pub fn with_story(task: Task = wifi(), scene: fn(Story)) {
  with_server(() => {
    _ = (hire("lena", :lead), hire("tess", :tester), hire("eli", :engineer))
    expect save(lead(), "wifi", task).status() == 201
    scene(Story { began: Clock.now() })
  })
}

// Each call logs in afresh, since a story can outlast a session. So call them before a `simulate`,
// and not in it.
pub fn lead() -> TestClient { log_in("lena") }
pub fn tester() -> TestClient { log_in("tess") }
pub fn engineer() -> TestClient { log_in("eli") }

// Each day has an extra minute, so that the time that requests take loses no whole day.
pub fn Story.go_to(self, number: Int) { wait(@began + (day + 1m) * number - Clock.now()) }

pub fn Story.day_at(self, reply: Reply, path: Str) -> Int? {
  (try json.decode<Moment?>(reply.json_at(path)) - @began) / day
}

// A clock, with its start and its deadline as days of the story.
pub data ShownClock { status: Text, started: Int?, due: Int?, days_blocked: Int }

pub fn open(days_blocked: Int) -> ShownClock {
  ShownClock { status: "open", started: none, due: none, days_blocked }
}

pub fn detour(started: Int, due: Int, days_blocked: Int) -> ShownClock {
  ShownClock { status: "detour", started, due, days_blocked }
}

pub fn blocked(started: Int, due: Int, days_blocked: Int) -> ShownClock {
  ShownClock { status: "blocked", started, due, days_blocked }
}

// The task has to list "reader" first, and then "voice" if it has that.
pub fn Story.clock(self, task: Str = "wifi", method: Str = "reader") -> ShownClock {
  reply = engineer().get("/tasks/{task}/clocks")
  item = if method == "reader" { "items.0" } else { "items.1" }
  expect reply.text_at("{item}.method") == method
  ShownClock {
    status: reply.text_at("{item}.status"),
    started: @day_at(reply, "{item}.started_at"),
    due: @day_at(reply, "{item}.deadline"),
    days_blocked: reply.int_at("{item}.days_blocked"),
  }
}

// Each clock in /clocks or /overdue, as in "wifi/reader", and the day that it's due.
pub fn Story.listed(self, path: Str) -> List<(Text, Int?)> {
  reply = engineer().get(path)
  List.filled_by(reply.int_at("items.size"), i => {
    (task, method) = (reply.text_at("items.{i}.task"), reply.text_at("items.{i}.method"))
    ("{task}/{method}", @day_at(reply, "items.{i}.deadline"))
  })
}

// Each of the screen reader's outages in "wifi": the days of its start and end, its days blocked
// and its release.
pub fn Story.outages(self, query: Str = "") -> List<(Int?, Int?, Int, Text?)> {
  reply = engineer().get("/tasks/wifi/outages/reader{query}")
  List.filled_by(
    reply.int_at("items.size"),
    i => (
      @day_at(reply, "items.{i}.started_at"),
      @day_at(reply, "items.{i}.ended_at"),
      reply.int_at("items.{i}.days_blocked"),
      json.decode<Text?>(reply.json_at("items.{i}.release")),
    ),
  )
}
