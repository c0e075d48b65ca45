import ./samples { on_day, wifi }

fn with_wifi() -> State {
  var state = State {}
  state.describe_task("wifi", wifi())
  state
}

// Reports a bug that blocks these steps for a screen reader.
fn State.report(edit self, id: Name, steps: [Name], day: Int = 0) {
  @report_bug(id, "A bug", steps.map(step => Block { step, method: "reader" }), on_day(day))
}

// Returns the first rule that this edit breaks. The routes never break one, so nothing but these
// tests would notice if a rule were weakened.
fn broken_rule(before: State, role: Role, change: fn(edit State)) -> Text? {
  var after = copy before, tx = saved_state.fake_tx("ann", Moment.epoch(), role.rank)
  change(edit after)
  saved_state.run_rules(before, after, edit tx)
  tx.broken_rule.map(e => "{e.text()}")
}

test "a task is never removed" {
  expect broken_rule(with_wifi(), :admin, state => state.tasks.remove("wifi"))
    == "a task is never removed"
}

test "only a lead describes a task" {
  expect broken_rule(State {}, :lead, state => state.describe_task("wifi", wifi())) is none
  expect broken_rule(State {}, :tester, state => state.describe_task("wifi", wifi()))
    == "only a lead describes a task"
}

test "at 500 tasks, one can be edited but not added" {
  var state = with_wifi()
  for i in 1..500 { state.describe_task("t{i}", wifi()) }
  state.describe_task("wifi", wifi())
  expect state.describe_task("more", wifi()) fails error.Error { code: "too_many_tasks", .. }
}

test "only a tester or a lead reports a bug" {
  expect broken_rule(with_wifi(), :tester, state => state.report("a", ["menu"])) is none
  expect broken_rule(with_wifi(), :engineer, state => state.report("a", ["menu"]))
    == "only a tester or a lead reports a bug"
}

test "a report needs a new id, and steps that its method really takes" {
  var state = with_wifi()
  state.report("a", ["menu", "menu"])
  expect state.bugs.get("a")?.blocks.size == 1
  expect state.report("a", ["settings"]) fails error.Error { code: "taken", .. }
  expect state.report("b", ["mneu"]) fails error.Error { code: "unknown_step", .. }
  expect state.report("b", ["command"]) fails error.Error { code: "unknown_step", .. }
}

test "at most 100 bugs block one step" {
  var state = with_wifi()
  for i in 0..100 { state.report("b{i}", ["menu"]) }
  expect state.report("more", ["menu"]) fails error.Error { code: "too_many_bugs", .. }
}
