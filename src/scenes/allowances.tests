// Setting a task's allowances. What a raise does to a running clock is in holds.tests.
import json
import tasks
import server/scenarios { Reply, TestClient }
import /src/samples { allowing, one_step_task, wifi, wifi_without_detour }
import ./helpers {
  admin, blocked, detour, engineer, lead, open, refusal, report, restart_after_power_loss, save,
  ship, Story, tester, with_server, with_story,
}

with scenarios

// ## What is saved

// Saves the usual task under a new title, with this JSON as its `allowance`, or without one.
fn save_allowance(client: TestClient, id: Str, allowance: Str?) -> Reply {
  usual = json.parse(json.encode(wifi()))
  var body = json.object().put("title", "Get online")
  for field in ["methods", "routes"] { body = body.raw(field, usual.at(field).json()) }
  if allowance is some(given) { body = body.raw("allowance", given) }
  client.put("/tasks/{id}", body.finish())
}

fn allowance_in(reply: Reply) -> (Int, Int) {
  (reply.int_at("allowance.blocked_days"), reply.int_at("allowance.detour_days"))
}

test "an allowance is 1 to 3,650 days" {
  with_story(_ => {
    longest = save(lead(), "wifi", allowing(wifi(), 3_649, 3_650))
    expect longest.status() == 200 and allowance_in(longest) == (3_649, 3_650)

    (field, days) = each(("blocked_days", 0), ("detour_days", 3_651))
    reply = save_allowance(lead(), "wifi", json.object().put(field, days).finish())
    expect reply.status() == 400 and reply.text_at("field") == "allowance.{field}"
  })
}

test "an allowance that's left out keeps its saved value" {
  with_story(story => {
    expect save(lead(), "wifi", allowing(wifi(), 14, 60)).status() == 200
    expect report(tester(), "a", "menu/reader").status() == 201
    story.go_to(40)
    expect allowance_in(save_allowance(lead(), "wifi", none)) == (14, 60)
    expect story.clock() == detour(started: 0, due: 60, days_blocked: 0)
    expect story.listed("/overdue").is_empty()

    expect allowance_in(save_allowance(lead(), "wifi", `{"blocked_days":10}`)) == (10, 60)
    for bad in [`{"detour_days":9}`, `{"detour_days":10}`, `{"detour_days":null}`, "null"] {
      expect refusal(save_allowance(lead(), "wifi", bad)) == (400, "bad_request")
    }

    expect allowance_in(lead().get("/tasks/wifi")) == (10, 60)
    expect allowance_in(save_allowance(lead(), "vpn", none)) == (7, 30)
  })
}

type SomeDays = Int where 1 <= it <= 40

test "each save changes just the allowances that it gives" (saves: [(SomeDays?, SomeDays?)?; 5]) {
  with_server(() => {
    ada = admin()
    var saved: (Int, Int)? = none
    for given in saves {
      var wanted = saved else (7, 30), allowance = json.object()
      if given is some((some(days), _)) {
        wanted.0 = days
        allowance = allowance.put("blocked_days", days)
      }

      if given is some((_, some(days))) {
        wanted.1 = days
        allowance = allowance.put("detour_days", days)
      }

      sent = allowance.finish()
      reply = save_allowance(ada, "wifi", if given is none { none } else { sent })
      if wanted.0 < wanted.1 {
        expect allowance_in(reply) == wanted
        saved = wanted
      } else {
        expect refusal(reply) == (400, "bad_request") and reply.text_at("field") == "allowance"
      }

      shown = ada.get("/tasks/wifi")
      expect saved == if shown.status() == 404 { none } else { allowance_in(shown) }
    }
  })
}

test "when two leads each set one allowance at once, both are kept" {
  with_story(_ => {
    (leads, given) = ([lead(), admin()], [`{"blocked_days":3}`, `{"detour_days":9}`])
    _ = simulate(
      only: [],
      () => tasks.map_index(2, i => save_allowance(leads[i], "wifi", given[i])),
    )
    expect allowance_in(leads[0].get("/tasks/wifi")) == (3, 9)
  })
}

// ## What a cut does to running clocks

fn Story.deadline_of(self, bug: Str) -> Int? { @day_at(engineer().get("/bugs/{bug}"), "deadline") }

test "a cut allowance moves a blocked task's deadline, and its bug's" {
  with_story(story => {
    expect report(tester(), "a", "password/reader").status() == 201
    story.go_to(1)
    expect save(lead(), "wifi", allowing(wifi(), 3, 14)).status() == 200
    expect story.clock() == blocked(started: 0, due: 3, days_blocked: 1)
    expect story.deadline_of("a") == 3
    expect story.clock(method: "voice") == open(days_blocked: 0)
    story.go_to(4)
    expect story.listed("/overdue") == [("wifi/reader", 3)]
  })
}

test "a cut allowance can make a task overdue at once, and outlasts a restart" {
  with_story(story => {
    expect report(tester(), "a", "menu/reader").status() == 201
    story.go_to(11)
    expect report(tester(), "v", "password/voice").status() == 201
    story.go_to(12)
    expect save(lead(), "wifi", allowing(wifi(), 2, 10)).status() == 200
    if each(false, true) { restart_after_power_loss() }

    expect story.clock() == detour(started: 0, due: 10, days_blocked: 0)
    expect story.outages() == [(0, none, 0, none)]
    expect story.clock(method: "voice") == blocked(started: 11, due: 13, days_blocked: 1)
    expect story.listed("/overdue") == [("wifi/reader", 10)]
  })
}

test "a new allowance goes on applying as the detour comes and goes" {
  with_story(story => {
    expect report(tester(), "a", "menu/reader").status() == 201
    expect report(tester(), "s", "settings/reader").status() == 201
    story.go_to(2)
    expect ship(lead(), "r1", ["s"]).status() == 204
    story.go_to(3)
    expect save(lead(), "wifi", allowing(wifi(), 4, 30)).status() == 200
    expect story.clock() == detour(started: 0, due: 30, days_blocked: 2)
    story.go_to(5)
    expect report(tester(), "t", "settings/reader").status() == 201
    expect story.clock() == blocked(started: 0, due: 7, days_blocked: 2)
    story.go_to(6)
    expect ship(lead(), "r2", ["t"]).status() == 204
    expect story.clock() == detour(started: 0, due: 30, days_blocked: 3)
  })
}

test "a new allowance reorders the clocks, and leaves another task's alone" {
  with_story(story => {
    expect save(lead(), "vpn", allowing(one_step_task("password", ["reader"]), 5, 20)).status()
      == 201
    expect report(tester(), "a", "password/reader").status() == 201
    expect story.listed("/clocks") == [("vpn/reader", 5), ("wifi/reader", 7)]
    expect story.deadline_of("a") == 5
    story.go_to(1)
    expect save(lead(), "wifi", allowing(wifi(), 2, 10)).status() == 200
    expect story.listed("/clocks") == [("wifi/reader", 2), ("vpn/reader", 5)]
    expect story.deadline_of("a") == 2
  })
}

test "an edit's allowances don't apply until it's accepted" {
  with_story(story => {
    expect report(tester(), "a", "menu/reader").status() == 201
    story.go_to(4)
    cut = allowing(wifi_without_detour(), 2, 10)
    expect save(tester(), "wifi", cut).status() == 403
    expect refusal(save(lead(), "wifi", cut)) == (409, "would_worsen")
    expect story.clock() == detour(started: 0, due: 30, days_blocked: 0)
    expect save(lead(), "wifi", cut, "?confirm=true").status() == 200
    expect story.clock() == blocked(started: 0, due: 6, days_blocked: 0)
  })
}
