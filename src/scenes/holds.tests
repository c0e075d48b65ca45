// Deadlines that are held, because a raise or a recount would have put them off.
import json
import tasks
import server/scenarios
import /src/essential { Allowance, Route, Task }
import /src/names { Name }
import /src/samples { allowing, wifi }
import ./helpers {
  admin, blocked, detour, engineer, lead, report, restart_after_power_loss, save, ship, tester,
  with_story,
}

with scenarios

// The `deadline_held` of each clock in this list.
fn held_in(path: Str) -> List<Bool> {
  reply = engineer().get(path)
  List.filled_by(
    reply.int_at("items.size"),
    i => json.decode<Bool>(reply.json_at("items.{i}.deadline_held")),
  )
}

// ## Raising an allowance

test "a raised allowance is saved, and an overdue task stays so until a release" {
  with_story(story => {
    expect report(tester(), "a", "menu/reader").status() == 201
    expect report(tester(), "s", "settings/reader").status() == 201
    story.go_to(8)
    expect save(lead(), "wifi", allowing(wifi(), 14, 60)).status() == 200
    restart_after_power_loss()
    expect engineer().get("/tasks/wifi").int_at("allowance.blocked_days") == 14
    expect story.listed("/overdue") == [("wifi/reader", 7)]
    expect ship(lead(), "r1", ["s"]).status() == 204
    expect story.clock() == detour(started: 0, due: 60, days_blocked: 8)
  })
}

test "a clock says when its deadline is held" {
  with_story(story => {
    expect report(tester(), "a", "password/reader").status() == 201
    expect held_in("/tasks/wifi/clocks") == [false, false]
    story.go_to(1)
    expect save(lead(), "wifi", allowing(wifi(), 14, 60)).status() == 200
    expect story.clock() == blocked(started: 0, due: 7, days_blocked: 1)
    expect held_in("/tasks/wifi/clocks") == [true, false]

    story.go_to(8)
    if each(false, true) { restart_after_power_loss() }

    expect story.listed("/overdue") == [("wifi/reader", 7)] and held_in("/overdue") == [true]
    expect save(lead(), "wifi", allowing(wifi(), 7, 30)).status() == 200
    expect story.listed("/overdue") == [("wifi/reader", 7)] and held_in("/overdue") == [false]
  })
}

test "whatever fails while two leads cut and raise an allowance at once, a saved cut holds" {
  with_story(story => {
    expect report(tester(), "a", "password/reader").status() == 201
    (leads, edits) = ([lead(), admin()], [allowing(wifi(), 3, 14), allowing(wifi(), 14, 60)])
    replies = simulate(() => tasks.map_index(2, i => save(leads[i], "wifi", edits[i])))

    due = story.day_at(leads[0].get("/clocks"), "items.0.deadline")
    if replies[0].end is :status(200) { expect due == 3 }
    saved = leads[0].get("/tasks/wifi").int_at("allowance.blocked_days")
    if saved == 14 { expect due == 3 or due == 7 } else { expect due == saved }
  })
}

// ## Recounts after a raise

fn wifi_with_second_detour(step: Name) -> Task {
  Task {
    ..wifi(),
    routes: wifi().routes + [Route { name: "by-{step}", steps: [step], detour: true }],
  }
}

test "after a raise, a recount holds the deadline until a release helps" {
  with_story(story => {
    expect report(tester(), "a", "password/reader").status() == 201
    story.go_to(1)
    expect ship(lead(), "r1", ["a"]).status() == 204
    story.go_to(2)
    expect save(lead(), "wifi", allowing(wifi(), 14, 60)).status() == 200
    story.go_to(5)
    expect report(tester(), "b", "password/reader", failed_fix_of: "a").status() == 201
    expect story.clock() == blocked(started: 0, due: 7, days_blocked: 5)
    expect held_in("/clocks") == [true]

    story.go_to(6)
    expect report(tester(), "m", "menu/reader").status() == 201
    expect ship(lead(), "r2", ["b"]).status() == 204
    expect story.clock() == detour(started: 0, due: 60, days_blocked: 6)
    expect held_in("/clocks") == [false]
  })
}

test "in outages that become one, a cut applies and a raise holds the deadline" {
  with_story(story => {
    (allowance, due, recounted_due) = each(
      (Allowance { blocked_days: 2, detour_days: 10 }, 13, 10),
      (Allowance { blocked_days: 20, detour_days: 60 }, 63, 30),
    )
    expect report(tester(), "a", "menu/reader").status() == 201
    story.go_to(1)
    expect ship(lead(), "r1", ["a"]).status() == 204
    story.go_to(2)
    expect save(lead(), "wifi", Task { ..wifi(), allowance }).status() == 200
    story.go_to(3)
    expect report(tester(), "x", "menu/reader").status() == 201
    expect story.clock() == detour(started: 3, due: due, days_blocked: 0)

    story.go_to(4)
    expect report(tester(), "b", "menu/reader", failed_fix_of: "a").status() == 201
    expect story.clock() == detour(started: 0, due: recounted_due, days_blocked: 0)
    expect story.outages() == [(0, none, 0, none)]
  })
}

test "after a raise, a failed fix that changes no status moves no deadline" {
  with_story(story => {
    task = wifi_with_second_detour("spare")
    expect save(lead(), "wifi", task).status() == 200
    expect report(tester(), "a", "menu/reader").status() == 201
    expect report(tester(), "s", "settings/reader").status() == 201
    expect report(tester(), "p", "spare/reader").status() == 201
    story.go_to(1)
    expect save(lead(), "wifi", allowing(task, 14, 60)).status() == 200
    story.go_to(2)
    expect ship(lead(), "r1", ["s", "p"]).status() == 204
    expect story.clock() == detour(started: 0, due: 60, days_blocked: 2)
    story.go_to(3)
    expect report(tester(), "q", "spare/reader").status() == 201
    story.go_to(4)
    expect ship(lead(), "r2", ["q"]).status() == 204

    story.go_to(40)
    expect report(tester(), "f", "spare/reader", failed_fix_of: "q").status() == 201
    expect story.clock() == detour(started: 0, due: 60, days_blocked: 2)
    expect story.listed("/overdue").is_empty()
    expect held_in("/clocks") == [false]
  })
}

test "after a raise, a recount keeps a sooner deadline, and so does the next one" {
  with_story(story => {
    task = wifi_with_second_detour("spare")
    expect save(lead(), "wifi", task).status() == 200
    expect report(tester(), "a", "menu/reader").status() == 201
    expect report(tester(), "p", "spare/reader").status() == 201
    story.go_to(1)
    expect save(lead(), "wifi", allowing(task, 14, 60)).status() == 200
    story.go_to(2)
    expect ship(lead(), "r1", ["p"]).status() == 204
    story.go_to(3)
    expect report(tester(), "s", "settings/reader").status() == 201
    story.go_to(5)
    expect ship(lead(), "r2", ["s"]).status() == 204
    expect story.clock() == detour(started: 0, due: 30, days_blocked: 0)
    expect held_in("/clocks") == [true]
    story.go_to(6)
    expect report(tester(), "f", "spare/reader", failed_fix_of: "p").status() == 201
    expect story.clock() == detour(started: 0, due: 30, days_blocked: 2)
    expect story.outages() == [(0, none, 2, none)]
    expect held_in("/clocks") == [true]

    // Had this fix never shipped, the deadline would still be day 30.
    expect ship(lead(), "r3", ["a"]).status() == 204
    restart_after_power_loss()
    expect report(tester(), "g", "menu/reader", failed_fix_of: "a").status() == 201
    expect story.clock() == detour(started: 0, due: 30, days_blocked: 2)
    expect report(tester(), "t", "settings/reader").status() == 201
    expect story.clock() == blocked(started: 0, due: 18, days_blocked: 2)
  })
}

test "a raise that was undone still holds the deadline when an edit opens a detour" {
  with_story(story => {
    (was_raised, due) = each((true, 7), (false, 30))
    expect report(tester(), "a", "password/reader").status() == 201
    story.go_to(2)
    expect ship(lead(), "r1", ["a"]).status() == 204
    story.go_to(3)
    if was_raised {
      expect save(lead(), "wifi", allowing(wifi(), 14, 60)).status() == 200
      expect save(lead(), "wifi", allowing(wifi(), 7, 30)).status() == 200
    }

    story.go_to(4)
    expect save(lead(), "wifi", wifi_with_second_detour("qr")).status() == 200
    story.go_to(5)
    expect report(tester(), "b", "password/reader", failed_fix_of: "a").status() == 201
    expect story.clock() == detour(started: 0, due: due, days_blocked: 4)
    expect held_in("/clocks") == [was_raised]
  })
}
