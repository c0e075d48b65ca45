// What engineers see of the clocks: deadlines, fixes and outages.
import json
import tasks
import server/scenarios { Reply, TestClient, day, wait }
import /src/samples { wifi, wifi_with_voice_command }
import ./helpers { blocked, detour, engineer, lead, open, report, ship, with_story }

with scenarios

// ## Deadlines

test "two minor bugs together start the short deadline, for just their method" {
  with_story(story => {
    expect report(lead(), "a", "menu/reader").status() == 201
    expect story.clock() == detour(started: 0, due: 30, days_blocked: 0)

    wait(day)
    expect report(lead(), "b", "settings/reader").status() == 201
    wait(day * 2)
    expect story.clock() == blocked(started: 0, due: 8, days_blocked: 2)
    expect story.clock(method: "voice") == open(days_blocked: 0)
  })
}

test "overdue tasks are listed from the earliest deadline, each with its best fix" {
  with_story(wifi_with_voice_command(), _ => {
    expect report(lead(), "a", "menu/voice").status() == 201
    expect report(lead(), "b", "password/reader").status() == 201
    wait(day * 7 - 1m)
    expect lead().get("/clocks").int_at("items.size") == 2
    expect lead().get("/overdue").int_at("items.size") == 0

    wait(2m)
    overdue = lead().get("/overdue")
    expect overdue.int_at("items.size") == 1 and overdue.json_at("items.0.overdue") == "true"
    expect overdue.json_at("items.0.best_fix.bugs") == `["b"]`

    wait(day * 23)
    first = lead().get("/overdue?limit=1")
    second = lead().get("/overdue?limit=1&from={first.text_at("next")}")
    expect first.text_at("items.0.method") == "reader"
      and first.int_at("items.0.days_blocked") == 30
    expect second.text_at("items.0.method") == "voice" and second.json_at("next") == "null"

    expect ship(lead(), "r1", ["a", "b"]).status() == 204
    expect lead().get("/clocks").int_at("items.size") == 0
  })
}

// ## Fixes

test "an engineer sees which fixes would reopen a route" {
  with_story(wifi_with_voice_command(), _ => {
    expect report(lead(), "a", "menu/reader").status() == 201
    expect report(lead(), "b", "password/reader").status() == 201
    fixes = engineer().get("/tasks/wifi/fixes/reader")
    expect fixes.json_at("items.0")
      == `{"route":"by-settings","bugs":["b"],"status_after":"detour"}`
    expect fixes.json_at("items.1") == `{"route":"by-menu","bugs":["a","b"],"status_after":"open"}`
    expect engineer().get("/tasks/wifi/fixes/raeder").status() == 404
  })
}

test "an open task has no best fix, though its closed detour has a fix" {
  with_story(_ => {
    expect report(lead(), "a", "settings/reader").status() == 201
    expect lead().get("/tasks/wifi/clocks").json_at("items.0.best_fix") == "null"
    expect lead().get("/tasks/wifi/fixes/reader").json_at("items.0.bugs") == `["a"]`
  })
}

// ## Outages

test "outages are listed newest first, and a new one doesn't shift the pages" {
  with_story(_ => {
    for days in [2, 3] {
      expect report(lead(), "b{days}", "password/reader").status() == 201
      wait(day * days + 1m)
      expect ship(lead(), "r1", ["b{days}"]).status() == 204
    }

    first = lead().get("/tasks/wifi/outages/reader?limit=1")
    expect first.int_at("items.size") == 1 and first.int_at("items.0.days_blocked") == 3
    expect first.text_at("items.0.release") == "r1"
    expect first.text_at("items.0.started_at") == lead().get("/bugs/b3").text_at("reported_at")
    expect first.text_at("items.0.ended_at") == lead().get("/bugs/b3").text_at("stage.at")

    expect report(lead(), "c", "menu/reader").status() == 201
    second = lead().get("/tasks/wifi/outages/reader?limit=1&from={first.text_at("next")}")
    expect second.int_at("items.0.days_blocked") == 2 and second.json_at("next") == "null"

    all = lead().get("/tasks/wifi/outages/reader?from=nonsense")
    expect all.int_at("items.size") == 3
    expect all.json_at("items.0.ended_at") == "null" and all.json_at("items.0.release") == "null"

    expect lead().get("/tasks/wifi/outages/voice").body == `{"items":[],"next":null}`
    expect lead().get("/tasks/wifi/outages/switch").status() == 404
    expect lead().get("/tasks/vpn/outages/reader").status() == 404
  })
}

// ## Faults

// The whole days from a bug's report until its fix or now, by a date that a fault may have moved.
fn days_unfixed(id: Str) -> Int {
  bug = engineer().get("/bugs/{id}")
  end = if bug.text_at("stage.type") == "shipped" {
    json.decode<Moment>(bug.json_at("stage.at"))
  } else {
    Clock.now()
  }

  max(end - json.decode<Moment>(bug.json_at("reported_at")), 0s) / day
}

fn ship_or_report(session: TestClient, which: Int) -> Reply {
  client = session.with_header("idempotency-key", "key-{which}")
  if which == 0 { ship(client, "r1", ["a"]) } else { report(client, "b", "menu/reader") }
}

test "whatever fails, a release and a report made at once leave the clock right" {
  with_story(story => {
    lena = lead()
    expect report(lena, "a", "password/reader").status() == 201
    wait(day * 2)
    expect story.clock() == blocked(started: 0, due: 7, days_blocked: 2)

    replies = simulate(() => tasks.map_index(2, i => ship_or_report(lena, i)))

    // A call that was cut off may or may not have been saved, but never without its clock.
    is_shipped = lead().get("/bugs/a").text_at("stage.type") == "shipped"
    is_reported = lead().get("/bugs/b").status() == 200
    if replies[0].end is :status(204) { expect is_shipped }
    if replies[1].end is :status(201) { expect is_reported }
    status = if not is_shipped { "blocked" } else if is_reported { "detour" } else { "open" }
    expect story.clock().status == status and story.clock().days_blocked == days_unfixed("a")

    expect tasks.map_index(2, i => ship_or_report(lena, i).status()) == [204, 201]
    expect story.clock().status == "detour" and story.clock().days_blocked == days_unfixed("a")
  })
}
