// Reporting, closing, merging and shipping bugs.
import json
import tasks
import server/scenarios { day, move_clock, stored_rows, wait }
import ./helpers {
  admin, blocked, blocks_from, close, detour, engineer, lead, merge, open, refusal, report, ship,
  tester, with_story,
}

with scenarios

// ## Reports and releases

test "a tester reports a bug, and an engineer reads it" {
  with_story(_ => {
    expect report(engineer(), "a", "menu/reader").status() == 403
    expect report(tester(), "a", "menu/raeder").text_at("error") == "unknown_step"
    expect report(tester(), "a", "menu/reader").status() == 201
    expect engineer().get("/bugs/a").json_at("blocks") == `[{"step":"menu","method":"reader"}]`
    expect engineer().get("/bugs").text_at("items.0.deadline").starts_with("2027-03-31")
  })
}

test "a release stops the clock, and is saved whole or not at all" {
  with_story(story => {
    expect report(lead(), "a", "menu/reader").status() == 201
    expect report(lead(), "b", "settings/reader").status() == 201
    wait(day * 3)
    expect ship(lead(), "27.1", ["a", "unknown"]).status() == 404
    expect story.clock() == blocked(started: 0, due: 7, days_blocked: 3)

    expect ship(lead(), "27.1", ["b"]).status() == 204
    expect lead().get("/bugs/b").text_at("stage.release") == "27.1"
    wait(day)
    expect ship(lead(), "27.1", ["a", "b"]).text_at("error") == "already_shipped"
    expect story.clock() == detour(started: 0, due: 30, days_blocked: 3)

    expect ship(lead(), "27.1", ["a"]).status() == 204
    expect story.clock() == open(days_blocked: 3)
  })
}

// ## Closing and merging

test "closing and merging leave the clock running until the fix ships" {
  with_story(story => {
    expect report(lead(), "older", "password/reader").status() == 201
    wait(day * 4)
    expect report(lead(), "newer", "settings/reader").status() == 201
    expect merge(lead(), "older", into: "newer").int_at("blocks.size") == 2
    expect engineer().get("/bugs/older").json_at("stage") == `{"type":"merged","into":"newer"}`
    expect close(engineer(), "newer", "invalid").text_at("stage.type") == "closed"
    expect story.clock() == blocked(started: 0, due: 7, days_blocked: 4)

    expect engineer().post("/bugs/newer/reopen", "").text_at("stage.type") == "open"
    expect close(engineer(), "newer", "fixed").status() == 200
    wait(day * 2)
    expect story.clock() == blocked(started: 0, due: 7, days_blocked: 6)

    expect ship(lead(), "27.1", ["newer"]).status() == 204
    wait(day)
    expect story.clock() == open(days_blocked: 6)
  })
}

test "closing and merging lose no days, even while the machine's clock is set back" {
  with_story(story => {
    for id in ["menu", "settings"] { expect report(lead(), id, "{id}/reader").status() == 201 }
    wait(day * 10)
    move_clock(day * -8)
    expect merge(lead(), "menu", into: "settings").status() == 200
    expect close(lead(), "settings", "fixed").status() == 200
    move_clock(day * 8)
    expect story.clock() == blocked(started: 0, due: 7, days_blocked: 10)
  })
}

test "an engineer or a tester can't get a clock stopped by merging its bug into another" {
  with_story(_ => {
    expect report(tester(), "big", "password/reader").status() == 201
    expect report(tester(), "small", "settings/voice").status() == 201
    (reports, clock) = (lead().get("/bugs"), lead().get("/tasks/wifi/clocks").json_at("items.0"))
    for client in [engineer(), tester()] {
      expect refusal(merge(client, "big", into: "small")) == (403, "needs_lead")
      expect lead().get("/bugs").body == reports.body
    }

    expect ship(lead(), "27.1", ["small"]).status() == 204
    clocks = lead().get("/tasks/wifi/clocks")
    expect clocks.json_at("items.0") == clock
    expect clocks.text_at("items.0.status") == "blocked"
    expect clocks.json_at("items.0.best_fix.bugs") == `["big"]`
  })
}

test "an engineer merges a report only into one with all its blocks, and a lead into any" {
  with_story(_ => {
    both = "menu/reader menu/voice"
    expect report(lead(), "a", "menu/reader").status() == 201
    expect report(lead(), "b", both).status() == 201
    expect report(lead(), "c", "menu/voice").status() == 201
    clocks = stored_rows("clocks")

    expect refusal(merge(engineer(), "b", into: "a")) == (403, "needs_lead")
    expect refusal(merge(engineer(), "a", into: "c")) == (403, "needs_lead")
    expect merge(engineer(), "a", into: "unknown").status() == 404
    expect merge(engineer(), "a", into: "b").json_at("blocks") == json.encode(blocks_from(both))
    expect refusal(merge(engineer(), "a", into: "c")) == (409, "already_merged")

    merger = each(lead(), admin())
    expect merge(merger, "b", into: "c").json_at("blocks")
      == json.encode(blocks_from(both).reversed())
    expect clocks.size == 2 and stored_rows("clocks") == clocks
  })
}

test "when two reports are merged into each other at once, one survives" {
  with_story(story => {
    (lena, ids) = (lead(), ["menu", "settings"])
    for id in ids { expect report(lena, id, "{id}/reader").status() == 201 }
    statuses = simulate(only: [], () => tasks.map_index(2, i => {
      merge(lena, ids[i], into: ids[1 - i]).status()
    }))

    expect statuses.sorted() == [200, 409]
    expect story.clock() == blocked(started: 0, due: 7, days_blocked: 0)
  })
}
