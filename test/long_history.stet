// Runs the built server through a recount of 500 tasks, a thousand reports after the release. Each
// report is fixed before the next, so the recount makes a million outages into a thousand.
import exec
import json
import web
import ./running { call, expect_items, log_in, start }

const task =
  `{"title":"t","methods":["reader","voice"],"routes":[{"name":"only","steps":["menu"]}]}`

data Block is json.Json { step: Text, method: Text }
data Report is json.Json { id: Text, title: Text, blocks: List<Block>, failed_fix_of: Text? }

fn report(api: web.Client, id: Text, failed_fix_of: Text? = none) -> json.Doc {
  blocks: List<Block> = [
    Block { step: "menu", method: "reader" },
    Block { step: "menu", method: "voice" },
  ]
  call(api, "POST", "/bugs", json.encode(Report { id, title: "t", blocks, failed_fix_of }))
}

fn main() {
  server = start()
  api = log_in()
  for number in 0..500 { _ = call(api, "PUT", "/tasks/t{number}", task) }
  for number in 0..=1_000 {
    bugs: List<Text> = ["b{number}"]
    _ = report(api, bugs[0])
    _ = call(api, "POST", "/releases/r{number}/fixes", json.object().put("bugs", bugs).finish())
  }

  expect_items(api, "/tasks/t499/outages/voice", 50)
  _ = report(api, "again", failed_fix_of: "b0")
  expect_items(api, "/tasks/t499/outages/voice", 1)
  (first, clocks) = (call(api, "GET", "/bugs/b0"), call(api, "GET", "/tasks/t499/clocks"))
  if clocks.at("items").item(1).at("started_at").text() != first.at("reported_at").text() {
    panic("the recount didn't reach the first report")
  }

  if exec.stop(server, :term, 30s) is not :exited(0) { panic("the server didn't stop cleanly") }
}
