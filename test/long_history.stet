// Runs the built server through a recount of 500 tasks, a thousand reports after the release. Each
// report is fixed before the next, so the recount makes a million outages into a thousand.
import ./requests { Block, report, Report, ship }
import ./running { call, expect_items, log_in, start, stop }

const task =
  `{"title":"t","methods":["reader","voice"],"routes":[{"name":"only","steps":["menu"]}]}`

fn menu_bug(id: Text) -> Report {
  blocks: List<Block> = [
    Block { step: "menu", method: "reader" },
    Block { step: "menu", method: "voice" },
  ]

  Report { id, title: "t", blocks }
}

fn main() {
  server = start()
  api = log_in()
  for number in 0..500 { _ = call(api, "PUT", "/tasks/t{number}", task) }
  for number in 0..=1_000 {
    _ = report(api, menu_bug("b{number}"))
    ship(api, "r{number}", ["b{number}"])
  }

  expect_items(api, "/tasks/t499/outages/voice", 50)
  _ = report(api, Report { ..menu_bug("again"), failed_fix_of: "b0" })
  expect_items(api, "/tasks/t499/outages/voice", 1)
  (first, clocks) = (call(api, "GET", "/bugs/b0"), call(api, "GET", "/tasks/t499/clocks"))
  if clocks.at("items").item(1).at("started_at").text() != first.at("reported_at").text() {
    panic("the recount didn't reach the first report")
  }

  stop(server)
}
