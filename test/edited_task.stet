// Checks that a much-edited task gets no recount or list of outages refused.
import exec
import json
import web
import ./largest_task { long_name, method_count, names }
import ./running { call, expect_items, log_in, start }

const wifi = `{"title":"t","methods":["reader"],"routes":[{"name":"only","steps":["password"]}]}`

data Block is json.Json { step: Text, method: Text }
data Report is json.Json { id: Text, title: Text, blocks: List<Block>, failed_fix_of: Text? }

// Reports a bug that leaves the task no route, ships it, and reports that the fix failed.
fn fail_a_fix(api: web.Client, task: Text, blocks: List<Block>) {
  report = Report { id: task, title: "t", blocks, failed_fix_of: none }
  reported_at = call(api, "POST", "/bugs", json.encode(report)).at("reported_at").text()
  bugs: List<Text> = [report.id]
  _ = call(api, "POST", "/releases/r1/fixes", json.object().put("bugs", bugs).finish())

  failure = Report { ..report, id: "{task}-again", failed_fix_of: report.id }
  _ = call(api, "POST", "/bugs", json.encode(failure))
  clocks = call(api, "GET", "/tasks/{task}/clocks")
  for clock in clocks.at("items").items() {
    if clock.at("status").text() != "blocked" or clock.at("started_at").text() != reported_at {
      panic("a task isn't blocked since the first report")
    }
  }
}

// Saves the descriptions from the highest number down to 0, whose steps have to be numbered from 0.
pub fn check_after(saves: Int, description: fn(Int) -> Text) {
  server = start()
  api = log_in()
  _ = call(api, "PUT", "/tasks/wifi", wifi)
  for number in reverse 0..saves { _ = call(api, "PUT", "/tasks/big", description(number)) }

  fail_a_fix(api, "wifi", [Block { step: "password", method: "reader" }])
  methods = names("method", method_count, i => i)
  expect_items(api, "/tasks/big/outages/{methods[0]}", 0)

  steps = names("step", 2, i => i * 32)
  fail_a_fix(api, "big", steps.flat_map(step => methods.map(method => Block { step, method })))
  expect_items(api, "/tasks/big/outages/{methods[0]}", 1)
  if exec.stop(server, :term, 30s) is not :exited(0) { panic("the server didn't stop cleanly") }
}
