import ./samples { wifi_with_voice_command }

// Returns the code that the sample task is refused with after this edit.
fn refusal(change: fn(edit Task)) -> Text? {
  var task = wifi_with_voice_command()
  change(edit task)
  task.validate() catch e { return e.code }
  none
}

test "a task whose parts don't fit together is refused" {
  expect refusal(_ => {}) is none
  expect refusal(task => task.methods = ["voice", "voice"]) == "repeated_method"
  expect refusal(task => task.routes[1].name = "by-menu") == "repeated_route"
  expect refusal(task => task.routes[2].only_for = ["vioce"]) == "bad_only_for"
  expect refusal(task => task.routes[2].only_for = []) == "bad_only_for"
  expect refusal(task => task.routes[0].detour = true) == "no_main_route"
  expect refusal(task => task.routes[0].only_for = ["voice"]) == "no_main_route"
}

test "a task has at most 64 different steps" {
  last_step: Name = each("a0", "c0")
  code = refusal(task => {
    task.routes[0].steps = List.filled_by(32, i => Name("a{i}"))
    task.routes[1].steps = List.filled_by(32, i => Name("b{i}"))
    task.routes[2].steps = [last_step]
  })

  expect code == if last_step == "a0" { none } else { "too_many_steps" }
}

fn status_without(method: Name, steps: [Name]) -> Status {
  wifi_with_voice_command().status(method, Set.of(steps))
}

test "two minor bugs together block a task" {
  expect status_without("reader", []) == :open
  expect status_without("reader", ["settings"]) == :open
  expect status_without("reader", ["menu"]) == :detour
  expect status_without("reader", ["menu", "settings"]) == :blocked
}

test "a route for another method is no help" {
  expect status_without("reader", ["password"]) == :blocked
  expect status_without("voice", ["password"]) == :detour
}

test "the working halves of two routes don't make a whole one" {
  var task = wifi_with_voice_command()
  task.routes[1].steps = ["settings", "scan-code"]
  expect task.status("reader", Set.of<Name>(["password", "settings"])) == :blocked
}
