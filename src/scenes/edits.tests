// Describing a task, and the warnings about an edit. allowances.tests has the rest of an edit.
import json
import server/scenarios { Reply, kill, start }
import /src/essential { Task }
import /src/names { Name }
import /src/samples { one_step_task, wifi, wifi_with_voice_command, wifi_without_detour }
import ./helpers {
  blocked, close, detour, engineer, hire, lead, merge, refusal, report, save, ship, tester,
  with_server, with_story,
}

with scenarios

// ## Descriptions

test "a task is checked, saved, and survives a crash" {
  with_server(() => {
    lena = hire("lena", :lead)
    expect lena.put("/tasks/wifi", `{"title":"Wi-Fi","methods":["reader"],"routes":[]}`).status()
      == 400
    expect lena.get("/tasks/wifi").status() == 404
    expect save(lena, "wifi", wifi_with_voice_command()).status() == 201
    expect save(lena, "wifi", wifi_with_voice_command()).status() == 200

    kill()
    start([])
    expect lena.get("/tasks/wifi").body == json.encode(wifi_with_voice_command())
    expect lena.get("/tasks").json_at("items")
      == `[{"id":"wifi","title":"Join a wireless network"}]`
  })
}

// It writes the JSON itself, since a Task can't be made with too few or too many.
fn save_with_counts(method_count: Size = 1, route_count: Size = 1) -> Reply {
  methods = List.filled_by(method_count, i => "m{i}")
  routes = List.filled_by(route_count, i => {
    json.object().put("name", "r{i}").raw("steps", `["menu"]`).finish_raw()
  })

  body = json.object().put("title", "A task").put("methods", methods).put("routes", routes)
  lead().put("/tasks/wifi", body.finish())
}

test "a task has 1 to 16 methods, and 1 to 16 routes" {
  with_story(_ => {
    for count in [1, 16] { expect save_with_counts(count, count).status() == 200 }
    for count in [0, 17] {
      methods = save_with_counts(method_count: count)
      expect methods.status() == 400 and methods.text_at("message") == "must have 1 to 16 methods"
      routes = save_with_counts(route_count: count)
      expect routes.status() == 400 and routes.text_at("message") == "must have 1 to 16 routes"
    }
  })
}

test "a list that's far too long is refused as it's read, so the reply names its field" {
  with_story(_ => {
    expect save_with_counts(method_count: 32).text_at("field") == "methods"
    expect save_with_counts(route_count: 32).text_at("field") == "routes"
  })
}

test "tasks are listed by id, in pages of 1 to 50" {
  with_story(_ => {
    for id in ["vpn", "print"] { expect save(lead(), id, wifi()).status() == 201 }
    first = engineer().get("/tasks?limit=2")
    expect first.int_at("items.size") == 2
    expect first.text_at("items.0.id") == "print" and first.text_at("items.1.id") == "vpn"

    second = engineer().get("/tasks?limit=2&from={first.text_at("next")}")
    expect second.int_at("items.size") == 1 and second.text_at("items.0.id") == "wifi"
    expect second.json_at("next") == "null"
    expect [0, 50, 51].map(limit => engineer().get("/tasks?limit={limit}").status())
      == [400, 200, 400]
  })
}

test "a slip in a task's id makes a second task, with its own clock" {
  with_story(story => {
    expect report(tester(), "a", "password/reader").status() == 201
    story.go_to(1)
    expect save(lead(), "wfii", wifi()).status() == 201
    story.go_to(9)
    expect story.listed("/overdue") == [("wifi/reader", 7), ("wfii/reader", 8)]
    expect ship(lead(), "r1", ["a"]).status() == 204
    expect story.listed("/clocks").is_empty()
  })
}

// ## Edits that worsen a status

test "a lead has to confirm dropping a working route, and then can't put it back" {
  with_story(story => {
    expect report(lead(), "a", "menu/reader").status() == 201
    for query in ["", "?confirm=false"] {
      warning = save(lead(), "wifi", wifi_without_detour(), query)
      expect refusal(warning) == (409, "would_worsen")
      expect warning.text_at("message").contains("reader") and not warning.contains("voice")
    }

    expect save(lead(), "wifi", wifi_without_detour(), "?confirm=maybe").status() == 400
    expect lead().get("/tasks/wifi").body == json.encode(wifi())
    expect story.clock() == detour(started: 0, due: 30, days_blocked: 0)

    expect save(lead(), "wifi", wifi_without_detour(), "?confirm=true").status() == 200
    expect story.clock() == blocked(started: 0, due: 7, days_blocked: 0)
    expect refusal(save(lead(), "wifi", wifi(), "?confirm=true")) == (409, "clock_running")
  })
}

test "an edit that eases one method and worsens another can't be confirmed" {
  with_story(_ => {
    expect report(lead(), "a", "menu/reader").status() == 201
    expect report(lead(), "b", "settings/voice").status() == 201
    var task = wifi()
    for edit route in task.routes { route.detour = not route.detour }
    for query in ["", "?confirm=true"] {
      expect refusal(save(lead(), "wifi", task, query)) == (409, "clock_running")
    }
  })
}

test "a new task or a newly listed method needs no confirmation" {
  with_story(_ => {
    expect report(lead(), "a", "menu/reader").status() == 201
    expect save(lead(), "vpn", one_step_task("menu", ["voice"])).status() == 201
    expect save(lead(), "vpn", one_step_task("menu", ["voice", "reader"])).status() == 200
    expect lead().get("/tasks/vpn/clocks").text_at("items.1.status") == "blocked"
    expect save(lead(), "print", one_step_task("menu", ["reader"])).status() == 201
    expect lead().get("/tasks/print/clocks").text_at("items.0.status") == "blocked"
  })
}

test "the warning names every worsened method, however many and long they are" {
  with_story(_ => {
    methods = List.filled_by(16, i => Name("{i}".pad_start(64, 'm')))
    (by_menu, by_key) = (one_step_task("menu", methods), one_step_task("key", methods))
    expect save(lead(), "vpn", by_menu).status() == 201
    expect save(lead(), "print", by_key).status() == 201
    expect report(lead(), "a", methods.map(method => "menu/{method}").join(" ")).status() == 201
    expect save(lead(), "print", by_menu).text_at("message").contains(methods.join(", "))
  })
}

// ## Edits that drop bugs

fn wifi_with_detour_by(step: Name) -> Task {
  var task = wifi()
  task.routes[1].steps = [step, "password"]
  task
}

test "an unconfirmed edit is refused for a dropped bug, which goes on counting" {
  with_story(story => {
    expect report(tester(), "s", "settings/reader").status() == 201
    expect close(engineer(), "s", "wont_fix").status() == 200
    story.go_to(1)
    var for_voice = wifi()
    for_voice.routes[1].only_for = ["voice"]
    without_reader = Task { ..wifi(), methods: ["speech", "voice"] }
    for task in [wifi_with_detour_by("preferences"), without_reader, for_voice] {
      warning = save(lead(), "wifi", task)
      expect refusal(warning) == (409, "would_drop_bugs")
      expect warning.text_at("message").contains("1 unfixed bug from the task: s.")
    }

    expect engineer().get("/tasks/wifi").body == json.encode(wifi())
    story.go_to(2)
    expect report(tester(), "a", "menu/reader").status() == 201
    story.go_to(20)
    expect story.clock() == blocked(started: 2, due: 9, days_blocked: 18)
  })
}

test "one warning tells of a worse status and a dropped bug, and a lead can confirm a drop" {
  with_story(story => {
    expect report(tester(), "s", "settings/reader").status() == 201
    expect report(tester(), "v", "menu/voice").status() == 201
    warning = save(lead(), "wifi", wifi_without_detour())
    expect refusal(warning) == (409, "would_worsen")
    expect warning.text_at("message")
      == [
        "That would worsen the status for voice. Only a release could undo it.",
        "That would drop 1 unfixed bug from the task: s.",
        "If a step or a method is only renamed, report its bugs again under the new name.",
        "To save it anyway, add ?confirm=true.",
      ].join(" ")

    expect save(lead(), "wifi", wifi_with_detour_by("preferences"), "?confirm=true").status() == 200
    expect story.clock().status == "open" and story.clock(method: "voice").status == "detour"
    expect report(tester(), "p", "preferences/reader").status() == 201
    expect ship(lead(), "r1", ["p"]).status() == 204
    expect save(lead(), "wifi", wifi_with_detour_by("options")).status() == 200
  })
}

test "the warning counts each dropped bug once, and names the first ten by id" {
  with_story(_ => {
    count = each(10, 11)
    ids = List.filled_by(count, i => i.zero_pad(64))
    for id in reverse ids {
      expect report(lead(), id, "settings/reader settings/voice").status() == 201
    }

    expect report(lead(), "0-merged", "settings/reader").status() == 201
    expect merge(lead(), "0-merged", into: ids[0]).status() == 200
    named = ids[..10].join(", ") + (if count == 10 { "." } else { " and 1 more." })
    expect save(lead(), "wifi", wifi_with_detour_by("preferences"))
      .text_at("message")
      .contains("{count} unfixed bugs from the task: {named}")
  })
}

test "a dropped bug still blocks another task, and blocks this one again if its step is put back" {
  with_story(story => {
    expect save(lead(), "vpn", wifi()).status() == 201
    expect report(tester(), "s", "settings/reader").status() == 201
    story.go_to(1)
    renamed = wifi_with_detour_by("preferences")
    expect refusal(save(lead(), "wifi", renamed)) == (409, "would_drop_bugs")
    expect save(lead(), "wifi", renamed, "?confirm=true").status() == 200
    story.go_to(2)
    expect report(tester(), "a", "menu/reader").status() == 201
    expect story.clock("vpn") == blocked(started: 2, due: 9, days_blocked: 0)
    expect story.clock() == detour(started: 2, due: 32, days_blocked: 0)

    story.go_to(5)
    expect refusal(save(lead(), "wifi", wifi())) == (409, "would_worsen")
    expect save(lead(), "wifi", wifi(), "?confirm=true").status() == 200
    expect story.clock() == blocked(started: 2, due: 12, days_blocked: 0)
  })
}
