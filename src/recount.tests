import ./samples { on_day, wifi, wifi_with_voice_command }

// ## Which reports are accepted

test "a fix can be reported to have failed for exactly 90 days" {
  var state = after_fix_of(["menu"])
  blocks: Blocks = [Block { step: "menu", method: "reader" }]
  expect state.report_failed_fix("b", "A bug", blocks, "a", on_day(92) + 1us) fails error.Error {
    code: "too_old",
    ..,
  }

  state.report_failed_fix("b", "A bug", blocks, "a", on_day(92))
}

test "a block that a failure's report gains by a merge can still be reported to have failed" {
  var state = after_fix_of(["menu", "settings"])
  state.report_failure("b", "a", ["menu"], day: 3)
  state.report("x", ["settings"], day: 3)
  state.merge_bug("x", "b", :lead)
  expect state.unfixed_bug("b").failed_fix_of == "a"
  expect state.report_failure("c", "a", ["menu", "password"], day: 4) fails error.Error {
    code: "not_in_fix",
    ..,
  }

  expect state.report_failure("c", "a", ["settings", "menu"], day: 4) fails error.Error {
    code: "already_failed",
    ..,
  }

  state.report_failure("c", "a", ["settings"], day: 4)
}

// ## Which routes count

test "a recount reaches a task that has dropped the method or the step since" {
  var state = after_fix_of(["password"]), task = wifi()
  state.describe_task("vpn", wifi(), on_day(3))
  if each(false, true) {
    task.methods = ["voice"]
  } else {
    task.routes = [Route { name: "by-code", steps: ["qr-code"] }]
  }

  state.describe_task("wifi", task, on_day(5))
  state.report_failure("b", "a", ["password"], day: 8)
  expect state.reader_standing(8) == (none, none, 5)
  state.describe_task("wifi", wifi(), on_day(9), is_confirmed: true)
  expect state.reader_outages(10) == [(on_day(9), none, 1), (on_day(0), on_day(5), 5)]
}

test "a recount finds no help in a route for another method" {
  var state = with_task(wifi_with_voice_command())
  state.report("a", ["password"])
  state.ship("r1", ["a"], on_day(2))
  state.report_failure("b", "a", ["password"], day: 4)
  expect state.reader_standing(4) == (on_day(0), on_day(7), 4)
}

// ## Allowances

test "a recount takes an allowance that was saved while the task seemed open" {
  var state = after_fix_of(["password"])
  state.set_allowance(Allowance { blocked_days: 1, detour_days: 2 }, day: 3)
  if each(false, true) { state.set_allowance(Allowance {}, day: 3) }
  state.report_failure("b", "a", ["password"], day: 4)
  expect state.reader_clock().deadline() == on_day(1)
}

test "a recount takes no allowance that was replaced before its outage began" {
  var state = with_wifi()
  state.set_allowance(Allowance { blocked_days: 1, detour_days: 2 }, day: 0)
  state.set_allowance(Allowance {}, day: 0)
  state.report("a", ["password"])
  state.ship("r1", ["a"], on_day(2))
  state.report_failure("b", "a", ["password"], day: 4)
  expect state.reader_clock().deadline() == on_day(7)
}

test "a recounted clock has the saved allowances, and not an absorbed outage's" {
  var state = after_fix_of(["menu"])
  state.set_allowance(Allowance { blocked_days: 2, detour_days: 60 }, day: 3)
  state.report("x", ["menu"], day: 3)
  state.ship("r2", ["x"], on_day(4))
  state.set_allowance(Allowance {}, day: 4)
  state.report_failure("b", "a", ["menu"], day: 5)
  state.ship("r3", ["b"], on_day(6))
  state.report_failure("c", "b", ["menu"], day: 7)
  expect state.reader_clock().deadline() == on_day(30)
  state.report("s", ["settings"], day: 8)
  expect state.reader_clock().deadline() == on_day(15)
}

test "a cut counts from an outage's start, even when a second recount makes that earlier" {
  var state = after_fix_of(["menu", "settings"])
  routes: List<Route> = [Route { name: "by-both", steps: ["menu", "settings"] }]
  allowance = Allowance { blocked_days: 1, detour_days: 2 }
  state.describe_task("wifi", Task { ..wifi(), routes, allowance }, on_day(3))
  state.report_failure("b", "a", ["settings"], day: 4)
  expect state.reader_standing(4) == (on_day(3), on_day(4), 3)
  state.report_failure("c", "a", ["menu"], day: 4)
  expect state.reader_standing(4) == (on_day(0), on_day(1), 4)
}

// ## Holds

test "a failed fix doesn't free a deadline that was held" {
  var state = blocked_by_two_bugs()
  state.set_allowance(Allowance { blocked_days: 14, detour_days: 60 }, day: 1)
  state.ship("r1", ["b"], on_day(2))
  expect state.reader_clock().deadline() == on_day(60)
  state.report_failure("c", "b", ["settings"], day: 4)
  expect state.reader_standing(4) == (on_day(0), on_day(7), 4)
}

test "an edit that a recount finds to have opened a detour ends no hold" {
  var state = after_fix_of(["password"]), task = wifi()
  is_raised = each(false, true)
  if is_raised {
    task.allowance = Allowance { blocked_days: 14, detour_days: 60 }
  }

  if each(false, true) { state.describe_task("wifi", task, on_day(3)) }
  task.routes.push(Route { name: "by-code", steps: ["qr-code"], detour: true })
  state.describe_task("wifi", task, on_day(4))
  state.report_failure("b", "a", ["password"], day: 5)
  expect state.reader_standing(5) == (on_day(0), on_day(if is_raised { 7 } else { 30 }), 4)
}

// ## A machine's clock that was set back

test "a recount while the machine's clock is set back neither loses days nor counts them twice" {
  var state = after_fix_of(["password"])
  state.report_failure("b", "a", ["password"], day: 1)
  expect state.reader_standing(1) == (on_day(0), on_day(7), 2)
  expect state.reader_standing(5) == (on_day(0), on_day(7), 5)
}

test "a recount keeps a deadline that the recorded times would make later" {
  var state = after_fix_of(["password"])
  state.report("x", ["password"], day: -5)
  state.report_failure("b", "a", ["password"], day: -4)
  expect state.reader_standing(-4) == (on_day(-5), on_day(2), 3)
}
