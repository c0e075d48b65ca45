// Checks that a much-edited task gets no recount or list of outages refused.
import web
import ./largest_task { method_count, names }
import ./requests { Block, report, Report, ship }
import ./running { call, expect_items, log_in, start, stop }

const wifi = `{"title":"t","methods":["reader"],"routes":[{"name":"only","steps":["password"]}]}`

// Reports a bug that leaves the task no route, ships it, and reports that the fix failed.
fn fail_a_fix(api: web.Client, task: Text, blocks: List<Block>) {
  bug = Report { id: task, title: "t", blocks }
  reported_at = report(api, bug).at("reported_at").text()
  ship(api, "r1", [bug.id])
  _ = report(api, Report { ..bug, id: "{task}-again", failed_fix_of: bug.id })

  clocks = call(api, "GET", "/tasks/{task}/clocks")
  for clock in clocks.at("items").items() {
    if clock.at("status").text() != "blocked" or clock.at("started_at").text() != reported_at {
      panic("a task isn't blocked since the first report")
    }
  }
}

// Saves the descriptions from the highest number down to 0, whose steps have to be numbered from 0.
pub fn check_after(saves: Int, description: fn(Int) -> Text) {
  server = start()
  api = log_in()
  _ = call(api, "PUT", "/tasks/wifi", wifi)
  for number in reverse 0..saves { _ = call(api, "PUT", "/tasks/big", description(number)) }

  fail_a_fix(api, "wifi", [Block { step: "password", method: "reader" }])
  methods = names("method", method_count, i => i)
  expect_items(api, "/tasks/big/outages/{methods[0]}", 0)

  steps = names("step", 2, i => i * 32)
  fail_a_fix(api, "big", steps.flat_map(step => methods.map(method => Block { step, method })))
  expect_items(api, "/tasks/big/outages/{methods[0]}", 1)
  stop(server)
}
