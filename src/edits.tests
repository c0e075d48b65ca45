import ./samples { on_day, wifi }

test "at 500 tasks, one can be edited but not added" {
  var state = with_wifi()
  for i in 1..500 { state.describe_task("t{i}", wifi(), on_day(0)) }
  state.describe_task("wifi", wifi(), on_day(0))
  expect state.describe_task("more", wifi(), on_day(0)) fails error.Error {
    code: "too_many_tasks",
    ..,
  }
}

test "a lead can't describe a running clock away" {
  var state = blocked_by_two_bugs(), task = wifi()
  match each(0..3) {
    0 => task.methods = ["voice"]
    1 => task.routes[0].steps = ["renamed-menu", "password"]
    else => task.routes.push(Route { name: "by-shell", steps: ["shell"], detour: true })
  }

  expect state.describe_task(
    "wifi",
    task,
    on_day(1),
    is_confirmed: each(false, true),
  ) fails error.Error { code: "clock_running", .. }
}

test "taking away the last route starts the short deadline, once that's confirmed" {
  var state = with_wifi(), task = wifi()
  state.report("a", ["menu"])
  task.routes.truncate(1)
  expect state.describe_task("wifi", task, on_day(1)) fails error.Error { code: "would_worsen", .. }
  state.describe_task("wifi", task, on_day(2), is_confirmed: true)
  expect state.reader_clock().deadline() == on_day(9)
}

test "a raised allowance doesn't move a running clock's deadline" {
  var state = blocked_by_two_bugs()
  allowance = Allowance { blocked_days: 90, detour_days: 365 }
  state.describe_task("wifi", Task { ..wifi(), allowance }, on_day(1))
  expect state.reader_clock().deadline() == on_day(7)
}
