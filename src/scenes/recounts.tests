// Fixes that didn't work, and the recounts that follow. Those after a raise are in holds.tests.
import tasks
import server/scenarios { day, wait }
import /src/essential { Route }
import /src/samples { allowing, one_step_task, wifi }
import ./helpers {
  blocked, close, detour, engineer, lead, merge, open, refusal, report, restart_after_power_loss,
  save, ship, Story, tester, with_story,
}

with scenarios

// ## Which reports are accepted

test "a failed fix has to be recent, shipped and for its own blocks" {
  with_story(story => {
    for id in ["a", "d"] { expect report(tester(), id, "menu/reader").status() == 201 }
    expect merge(engineer(), "d", into: "a").status() == 200
    expect refusal(report(tester(), "b", "menu/reader", failed_fix_of: "a")) == (409, "not_shipped")
    expect ship(lead(), "r1", ["a"]).status() == 204
    expect report(engineer(), "b", "menu/reader", failed_fix_of: "a").status() == 403
    expect report(tester(), "b", "menu/reader", failed_fix_of: "unknown").status() == 404
    expect refusal(report(tester(), "b", "mneu/reader", failed_fix_of: "unknown"))
      == (400, "unknown_step")
    expect refusal(report(tester(), "b", "menu/reader", failed_fix_of: "d"))
      == (409, "already_merged")
    expect refusal(report(tester(), "b", "menu/reader menu/voice", failed_fix_of: "a"))
      == (400, "not_in_fix")
    expect refusal(report(tester(), "d", "menu/reader", failed_fix_of: "a")) == (409, "taken")

    if each(false, true) {
      story.go_to(91)
      expect refusal(report(tester(), "b", "menu/reader", failed_fix_of: "a")) == (409, "too_old")
      expect refusal(report(tester(), "b", "menu/voice", failed_fix_of: "a")) == (409, "too_old")
      expect story.clock() == open(days_blocked: 0)
      expect engineer().get("/bugs/b").status() == 404
    } else {
      story.go_to(89)
      expect report(tester(), "b", "menu/reader", failed_fix_of: "a").status() == 201
      expect story.clock() == detour(started: 0, due: 30, days_blocked: 0)
    }
  })
}

// ## What a recount gives

// "a" blocks the password on day 0 and ships on day 6, and on day 9 "b" says that its fix failed.
fn begin_with_failed_fix(story: Story) {
  expect report(tester(), "a", "password/reader").status() == 201
  story.go_to(6)
  expect ship(lead(), "r1", ["a"]).status() == 204
  story.go_to(9)
  shipped = engineer().get("/bugs/a")
  reply = report(tester(), "b", "password/reader", failed_fix_of: "a")
  expect reply.status() == 201
  expect story.day_at(reply, "reported_at") == 9 and story.day_at(reply, "deadline") == 7
  expect engineer().get("/bugs/a").body == shipped.body
}

test "two failed fixes buy no time" {
  with_story(story => {
    begin_with_failed_fix(story)
    expect story.clock() == blocked(started: 0, due: 7, days_blocked: 9)
    expect engineer().get("/overdue").json_at("items.0.best_fix.bugs") == `["b"]`
    expect story.outages() == [(0, none, 9, none)]

    story.go_to(10)
    expect ship(lead(), "r2", ["b"]).status() == 204
    story.go_to(12)
    expect refusal(report(tester(), "c", "password/reader", failed_fix_of: "a"))
      == (409, "already_failed")
    expect report(tester(), "c", "password/reader", failed_fix_of: "b").status() == 201
    expect story.clock() == blocked(started: 0, due: 7, days_blocked: 12)
  })
}

test "a fix that failed for one method still counts for the other" {
  with_story(story => {
    expect report(tester(), "a", "password/reader password/voice").status() == 201
    story.go_to(2)
    expect ship(lead(), "r1", ["a"]).status() == 204
    story.go_to(5)
    expect report(tester(), "b", "password/voice", failed_fix_of: "a").status() == 201
    expect story.clock(method: "voice") == blocked(started: 0, due: 7, days_blocked: 5)
    expect story.clock() == open(days_blocked: 2)

    story.go_to(6)
    expect report(tester(), "c", "password/reader").status() == 201
    expect story.clock() == blocked(started: 6, due: 13, days_blocked: 2)
    expect story.outages() == [(6, none, 0, none), (0, 2, 2, "r1")]
    next = engineer().get("/tasks/wifi/outages/reader?limit=1").text_at("next")
    expect story.outages("?limit=1") == [(6, none, 0, none)]
    expect story.outages("?limit=1&from={next}") == [(0, 2, 2, "r1")]
  })
}

test "a bug that came and went turns out to have blocked the task" {
  with_story(story => {
    expect report(tester(), "a", "menu/reader").status() == 201
    story.go_to(2)
    expect ship(lead(), "r1", ["a"]).status() == 204
    story.go_to(3)
    expect report(tester(), "s", "settings/reader").status() == 201
    story.go_to(8)
    expect ship(lead(), "r2", ["s"]).status() == 204
    expect story.clock() == open(days_blocked: 0)

    story.go_to(10)
    expect report(tester(), "b", "menu/reader", failed_fix_of: "a").status() == 201
    expect story.clock() == detour(started: 0, due: 30, days_blocked: 5)
    story.go_to(11)
    expect report(tester(), "t", "settings/reader").status() == 201
    expect story.clock() == blocked(started: 0, due: 13, days_blocked: 5)
  })
}

test "a recount goes by each task's description at the time" {
  with_story(story => {
    expect report(tester(), "a", "password/reader").status() == 201
    story.go_to(2)
    expect ship(lead(), "r1", ["a"]).status() == 204
    story.go_to(3)
    expect save(lead(), "vpn", one_step_task("password", ["reader"])).status() == 201
    story.go_to(5)
    var task = wifi()
    task.routes.push(Route { name: "by-code", steps: ["qr-code"] })
    expect save(lead(), "wifi", task).status() == 200

    story.go_to(9)
    expect story.day_at(report(tester(), "b", "password/reader", failed_fix_of: "a"), "deadline")
      == 10
    expect story.clock() == open(days_blocked: 5)
    expect story.outages() == [(0, 5, 5, none)]
    expect story.clock("vpn") == blocked(started: 3, due: 10, days_blocked: 6)
  })
}

test "a recount applies the allowances that were set during its outage" {
  with_story(story => {
    expect report(tester(), "a", "password/reader").status() == 201
    story.go_to(1)
    expect ship(lead(), "r1", ["a"]).status() == 204
    story.go_to(2)
    expect save(lead(), "wifi", allowing(wifi(), 3, 14)).status() == 200
    expect story.clock() == open(days_blocked: 1)

    story.go_to(5)
    expect report(tester(), "b", "password/reader", failed_fix_of: "a").status() == 201
    expect story.clock() == blocked(started: 0, due: 3, days_blocked: 5)
    expect story.outages() == [(0, none, 5, none)]
  })
}

// ## Restarts and faults

test "a recount outlasts a merge, a close and a restart" {
  with_story(story => {
    begin_with_failed_fix(story)
    expect report(tester(), "x", "password/reader").status() == 201
    expect merge(engineer(), "b", into: "x").status() == 200
    expect close(engineer(), "x", "invalid").status() == 200

    restart_after_power_loss()
    expect story.clock() == blocked(started: 0, due: 7, days_blocked: 9)
    expect story.outages() == [(0, none, 9, none)]
    expect engineer().get("/bugs/x").json_at("failed_fix_of") == "null"
    expect engineer().get("/bugs/b").text_at("failed_fix_of") == "a"
    expect refusal(report(tester(), "c", "password/reader", failed_fix_of: "a"))
      == (409, "already_failed")
    expect engineer().get("/tasks/wifi/outages/voice").json_at("items") == "[]"
    expect engineer().get("/tasks/wifi/outages/switch").status() == 404
  })
}

test "whatever fails while two testers report one failed fix, it's recounted once or not at all" {
  with_story(story => {
    testers = [lead(), tester()]
    expect report(tester(), "a", "password/reader").status() == 201
    wait(day * 2)
    expect ship(lead(), "r1", ["a"]).status() == 204
    wait(day)
    replies = simulate(() => tasks.map_index(2, i => {
      report(testers[i], "b{i}", "password/reader", failed_fix_of: "a")
    }))

    saved = List.filled_by(2, i => testers[i].get("/bugs/b{i}").status() == 200)
    expect saved != [true, true]
    for i, reply in replies {
      if reply.end is :status(201) { expect saved[i] }
    }

    outages = testers[0].get("/tasks/wifi/outages/reader")
    expect outages.int_at("items.size") == 1
    expect (outages.json_at("items.0.ended_at") == "null") == saved.has(true)
    expect story.clock().status == if saved.has(true) { "blocked" } else { "open" }
  })
}
