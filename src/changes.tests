import ./samples { on_day, wifi, wifi_with_voice_command }

// ## Reports

test "a report needs a new id, and steps that its method really takes" {
  var state = with_task(wifi_with_voice_command())
  state.report("a", ["menu", "menu"])
  expect state.bugs.get("a")?.blocks.size == 1
  expect state.report("a", ["settings"]) fails error.Error { code: "taken", .. }
  expect state.report("b", ["mneu"]) fails error.Error { code: "unknown_step", .. }
  expect state.report("b", ["command"]) fails error.Error { code: "unknown_step", .. }
}

test "at most 100 bugs block one step" {
  var state = with_wifi()
  for i in 0..100 { state.report("b{i}", ["menu"]) }
  expect state.report("more", ["menu"]) fails error.Error { code: "too_many_bugs", .. }
}

test "a bug blocks every task that shares its step, even one that's described later" {
  var state = with_wifi()
  state.describe_task("vpn", wifi(), on_day(0))
  state.report("a", ["password"], day: 1)
  state.describe_task("hotspot", wifi(), on_day(2))
  expect state.clock(each("wifi", "vpn"), "reader").deadline() == on_day(8)
  expect state.clock("hotspot", "reader").deadline() == on_day(9)
}

// ## Merges

test "merging into a newer report keeps the older one's blocks and date" {
  var state = with_wifi()
  state.report("older", ["password", "menu"])
  state.report("newer", ["menu"], day: 5)
  state.merge_bug("older", "newer", :lead)
  survivor = state.unfixed_bug("newer")
  expect survivor.blocks.map(block => block.step) == ["menu", "password"]
  expect survivor.reported_at == on_day(0)
}

test "a report can't vanish into itself, a circle, or a fix that has shipped" {
  var state = blocked_by_two_bugs()
  state.report("fixed", ["menu"])
  state.ship("1.0", ["fixed"], on_day(1))
  state.merge_bug("b", "a", :lead)
  role = each(Role.engineer, Role.lead)
  expect state.merge_bug("a", "a", role) fails error.Error { code: "same_bug", .. }
  expect state.merge_bug("a", "b", role) fails error.Error { code: "already_merged", .. }
  expect state.merge_bug("a", "fixed", role) fails error.Error { code: "already_shipped", .. }
}

test "a report has at most 200 blocks, even after a merge" {
  blocks = List.filled_by(201, i => Block { step: "s{i}", method: "reader" })
  var state = State {}
  state.bugs.insert("a", Bug { title: "A bug", blocks: copy blocks[..200], reported_at: on_day(0) })
  state.bugs.insert("b", Bug { title: "A bug", blocks: copy blocks[200..], reported_at: on_day(0) })
  expect state.merge_bug("a", "b", :lead) fails error.Error { code: "too_many_blocks", .. }
  expect state.merge_bug("a", "b", :engineer) fails error.Error { code: "needs_lead", .. }
}

// ## Releases

test "a step stays blocked until every bug on it is fixed" {
  var state = with_wifi()
  state.report("a", ["password"])
  state.report("b", ["password"])
  state.ship("1.0", ["a"], on_day(2))
  expect state.reader_clock().deadline() == on_day(7)
  state.ship("1.1", ["b"], on_day(4))
  expect state.reader_clock().deadline() is none
  expect state.reader_clock().days_blocked(on_day(99)) == 4
}

test "a release of several fixes stops the clocks of tasks that share no step" {
  var state = with_wifi()
  routes: List<Route> = [Route { name: "by-dialog", steps: ["print"] }]
  state.describe_task("print", Task { title: "Print", methods: ["reader"], routes }, on_day(0))
  state.report("a", ["password"])
  state.report("b", ["print"])
  state.ship("1.0", ["a", "b"], on_day(2))
  expect state.clock(each("wifi", "print"), "reader").status() == :open
}
