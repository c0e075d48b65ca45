import ./samples { wifi }

fn with_wifi() -> State {
  var state = State {}
  state.describe_task("wifi", wifi())
  state
}

// Returns the first rule that this edit breaks. The routes never break one, so nothing but these
// tests would notice if a rule were weakened.
fn broken_rule(before: State, role: Role, change: fn(edit State)) -> Text? {
  var after = copy before, tx = saved_state.fake_tx("ann", Moment.epoch(), role.rank)
  change(edit after)
  saved_state.run_rules(before, after, edit tx)
  tx.broken_rule.map(e => "{e.text()}")
}

test "a task is never removed" {
  expect broken_rule(with_wifi(), :admin, state => state.tasks.remove("wifi"))
    == "a task is never removed"
}

test "only a lead describes a task" {
  expect broken_rule(State {}, :lead, state => state.describe_task("wifi", wifi())) is none
  expect broken_rule(State {}, :tester, state => state.describe_task("wifi", wifi()))
    == "only a lead describes a task"
}

test "at 500 tasks, one can be edited but not added" {
  var state = with_wifi()
  for i in 1..500 { state.describe_task("t{i}", wifi()) }
  state.describe_task("wifi", wifi())
  expect state.describe_task("more", wifi()) fails error.Error { code: "too_many_tasks", .. }
}
