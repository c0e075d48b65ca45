// Runs the built server with as many tasks as it allows, each of the largest size, and all sharing
// their steps, so that one bug or release changes every clock.
import exec
import json
import web
import ./largest_task { long_name, method_count, names, route_count, step_count }
import ./requests { Block, report, Report, ship }
import ./running { call, expect_items, log_in, start, stop }

const task_count = 500
const bugs_on_each_step = 100
const blocks_in_bug = 200

// It takes this many bugs to block every step once for every method.
const bugs_in_layer = (step_count * method_count).ceil_div(blocks_in_bug)

fn describe_tasks(api: web.Client, count: Int, blocked_days: Int) {
  task = largest_task.description("t".repeat(400), blocked_days)
  for number in 0..count {
    _ = call(api, "PUT", "/tasks/{long_name("task", number)}", task)
  }
}

fn blocks_of(number: Int) -> List<Block> {
  first = (number % bugs_in_layer) * blocks_in_bug
  List.filled_by(min(blocks_in_bug, step_count * method_count - first), i => Block {
    step: long_name("step", (first + i) / method_count),
    method: long_name("method", (first + i) % method_count),
  })
}

fn largest_bug(number: Int) -> Report {
  Report { id: long_name("bug", number), title: "t".repeat(400), blocks: blocks_of(number) }
}

// A page of items this large ends early, so it takes several to get 50.
fn read_fifty(api: web.Client, list: Str) {
  var found = 0, from = ""
  while found < 50 {
    page = call(api, "GET", "/{list}?from={from}")
    found += page.at("items").items().count()
    from = page.at("next").text()
  }
}

fn first_deadline(api: web.Client) -> Moment {
  call(api, "GET", "/clocks?limit=1").at("items").item(0).at("deadline").decode<Moment>()
}

fn main() {
  var server = start()
  api = log_in()
  describe_tasks(api, task_count, blocked_days: 7)
  for number in 0..bugs_in_layer * bugs_on_each_step { _ = report(api, largest_bug(number)) }

  _ = exec.stop(server, :kill, 0s)
  server = start()

  task = long_name("task", 0)
  expect_items(api, "/tasks", 50)
  read_fifty(api, "clocks")
  expect_items(api, "/overdue", 0)
  expect_items(api, "/tasks/{task}/clocks", method_count)
  expect_items(api, "/tasks/{task}/fixes/{long_name("method", 0)}", route_count)
  read_fifty(api, "bugs")

  due = first_deadline(api)
  for blocked_days in [1, 20] {
    describe_tasks(api, 10, blocked_days)
    if first_deadline(api) != due - 24h * 6 {
      panic("the first deadline isn't the cut allowance's")
    }
  }

  (duplicate, survivor) = (long_name("bug", 0), long_name("bug", bugs_in_layer))
  _ = call(api, "POST", "/bugs/{duplicate}/merge", json.object().put("into", survivor).finish())
  _ = call(api, "POST", "/bugs/{survivor}/close", `{"reason":"fixed"}`)
  _ = call(api, "POST", "/bugs/{survivor}/reopen")

  for batch in 0..bugs_in_layer {
    bugs = names("bug", bugs_on_each_step, i => batch * bugs_on_each_step + i)
      .filter(bug => bug != duplicate)
    ship(api, "1.0", bugs)
  }

  expect_items(api, "/clocks", 0)
  shipped = largest_bug(1)
  _ = report(api, Report { ..shipped, id: "again", failed_fix_of: shipped.id })
  expect_items(api, "/tasks/{task}/outages/{long_name("method", 0)}", 1)
  stop(server)
}
