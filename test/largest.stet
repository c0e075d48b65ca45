// Runs the built server with as many tasks as it allows, each of the largest size, and all sharing
// their steps, so that one bug or release changes every clock.
import exec
import json
import settings
import web

const task_count = 500
const method_count = 16
const route_count = 16
const step_count = 64
const bugs_on_each_step = 100
const blocks_in_bug = 200

// It takes this many bugs to block every step once for every method.
const bugs_in_layer = (step_count * method_count).ceil_div(blocks_in_bug)

fn start() -> exec.Child {
  program = settings.program("PROGRAM") else panic("PROGRAM isn't set")
  options = exec.Start {
    output: :pipe,
    settings: [
      exec.EnvVar { name: "ADMIN_NAME", value: "ada" },
      exec.EnvVar { name: "ADMIN_PASSWORD", value: "a long password" },
    ],
    overrides: exec.any_environment(),
  }

  :started(server) = exec.start(program, options) else panic("the server didn't start")
  if Exec.stream(server, :output)?.next() is none { panic("the server didn't start") }
  server
}

fn long_name(kind: Str, number: Int) -> Text { "{kind}{number}".pad_start(64, 'x') }

fn names(kind: Str, count: Size, number: fn(Int) -> Int) -> List<Text> {
  List.filled_by(count, i => long_name(kind, number(i)))
}

data Route is json.Json { name: Text, steps: List<Text>, detour: Bool, only_for: List<Text> }
data Block is json.Json { step: Text, method: Text }

// Sends a request, which has to succeed, and says so if it was slow.
fn call(api: web.Client, method: Str, path: Url, body: Str = "") -> json.Doc {
  started = Clock.monotonic()
  request = if body == "" {
    web.Request { method }
  } else {
    web.Request { method, body: :bytes("application/json", body) }
  }

  response = api.request(path, request)
  taken = Clock.monotonic() - started
  if taken > 300ms { Console.print("{method} {Str(path)} took {taken}") }
  json.parse(if response.body.is_empty() { "null".bytes } else { response.body[..] })
}

fn describe_tasks(api: web.Client) {
  methods = names("method", method_count, i => i)
  routes = List.filled_by(route_count, route => Route {
    name: long_name("route", route),
    steps: names("step", 32, i => (route * 4 + i) % step_count),
    detour: route >= route_count / 2,
    only_for: methods,
  })

  task = json.object()
    .put("title", "t".repeat(400))
    .put("methods", methods)
    .put("routes", routes)
    .finish()
  for number in 0..task_count {
    _ = call(api, "PUT", "/tasks/{long_name("task", number)}", task)
  }
}

fn report_bugs(api: web.Client) {
  for number in 0..bugs_in_layer * bugs_on_each_step {
    first = (number % bugs_in_layer) * blocks_in_bug
    blocks = List.filled_by(min(blocks_in_bug, step_count * method_count - first), i => Block {
      step: long_name("step", (first + i) / method_count),
      method: long_name("method", (first + i) % method_count),
    })

    bug = json.object().put("id", long_name("bug", number)).put("title", "t".repeat(400))
    _ = call(api, "POST", "/bugs", bug.put("blocks", blocks).finish())
  }
}

fn expect_items(api: web.Client, path: Url, wanted: Int) {
  found = call(api, "GET", path).at("items").items().count()
  if found != wanted { panic("a list has {found} items, and not {wanted}") }
}

// A page of items this large ends early, so it takes several to get 50.
fn read_fifty(api: web.Client, list: Str) {
  var found = 0, from = ""
  while found < 50 {
    page = call(api, "GET", "/{list}?from={from}")
    found += page.at("items").items().count()
    from = page.at("next").text()
  }
}

fn main() {
  url = settings.url("URL") else panic("URL isn't set")
  var api = web.Client { site: web.site(url) }, server = start()
  token =
    call(api, "POST", "/login", `{"name":"ada","password":"a long password"}`).at("token").text()
  api.auth = web.bearer_from_secret(copy token, url)
  describe_tasks(api)
  report_bugs(api)

  _ = exec.stop(server, :kill, 0s)
  server = start()

  task = long_name("task", 0)
  expect_items(api, "/tasks", 50)
  read_fifty(api, "clocks")
  expect_items(api, "/overdue", 0)
  expect_items(api, "/tasks/{task}/clocks", method_count)
  expect_items(api, "/tasks/{task}/fixes/{long_name("method", 0)}", route_count)
  read_fifty(api, "bugs")

  (duplicate, survivor) = (long_name("bug", 0), long_name("bug", bugs_in_layer))
  _ = call(api, "POST", "/bugs/{duplicate}/merge", json.object().put("into", survivor).finish())
  _ = call(api, "POST", "/bugs/{survivor}/close", `{"reason":"fixed"}`)
  _ = call(api, "POST", "/bugs/{survivor}/reopen")

  for batch in 0..bugs_in_layer {
    bugs = names("bug", bugs_on_each_step, i => batch * bugs_on_each_step + i)
      .filter(bug => bug != duplicate)
    _ = call(api, "POST", "/releases/1.0/fixes", json.object().put("bugs", bugs).finish())
  }

  expect_items(api, "/clocks", 0)
  if exec.stop(server, :term, 30s) is not :exited(0) { panic("the server didn't stop cleanly") }
}
