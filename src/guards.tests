// Breaks each rule on purpose. The routes never break one, so nothing but these tests would notice
// if a rule were weakened.
import server/members
import ./samples { on_day, wifi }

// Returns the first rule that this change breaks on day 3.
fn broken_rule(before: State, role: Role, change: fn(edit State)) -> Text? {
  var after = copy before, tx = saved_state.fake_tx("ann", on_day(3), role.rank)
  change(edit after)
  saved_state.run_rules(before, after, edit tx)
  tx.broken_rule.map(e => "{e.text()}")
}

// ## Who may do what

test "only a lead describes a task" {
  expect broken_rule(State {}, :lead, state => state.describe_task("wifi", wifi(), on_day(0)))
    is none
  expect broken_rule(State {}, :tester, state => state.describe_task("wifi", wifi(), on_day(0)))
    == "only a lead describes a task"
}

test "only a lead saves a task again" {
  expect broken_rule(with_unapplied_allowance(), :tester, state => {
    state.describe_task("wifi", state.known_task("wifi"), on_day(3))
  }) == "only a lead or a report changes a clock"
}

test "only a tester or a lead reports a bug" {
  expect broken_rule(with_wifi(), :tester, state => state.report("a", ["menu"])) is none
  expect broken_rule(with_wifi(), :engineer, state => state.report("a", ["menu"]))
    == "only a tester or a lead reports a bug"
}

test "only a lead records a release" {
  before = blocked_by_two_bugs()
  expect broken_rule(before, :lead, state => state.ship("1.0", ["a"], on_day(3))) is none
  expect broken_rule(before, :tester, state => state.ship("1.0", ["a"], on_day(3)))
    == "only a lead records a release"
}

test "only a lead adds a block to a report" {
  role = each(Role.all)
  expect broken_rule(blocked_by_two_bugs(), role, state => {
    blocks: Blocks = state.unfixed_bug("a").blocks + state.unfixed_bug("b").blocks
    _ = state.bugs.update("a", bug => { bug.blocks = blocks })
    if each(false, true) { state.set_stage("b", :merged(Merger { into: "a" })) }
  }) == if role is :lead | :admin { none } else { "only a lead adds a block to a report" }
}

// Returns the rule that's broken if the admin "ann" gives this person a role. "bob" is an admin
// too.
fn rule_broken_by_role(name: Str, role: Role) -> Text? {
  var setup = saved_state.fake_tx("", on_day(0))
  for admin in ["ann", "bob"] {
    added = members.add_account(edit setup, admin, members.no_password(), database)
    members.set_role(edit setup, added.id, Role.admin.rank, members.allowed_by_app(), database)
  }

  (ann, person) =
    (error.found(setup.members.by_name("ann")), error.found(setup.members.by_name(name)))
  var tx = saved_state.fake_tx(ann.id, on_day(3), Role.admin.rank)
  tx.members = setup.members
  members.set_role(edit tx, person.id, role.rank, members.allowed_by_app(), database)
  saved_state.run_rules(State {}, State {}, edit tx)
  tx.broken_rule.map(e => "{e.text()}")
}

test "whoever lowers a role is left an admin" {
  role = each(Role.newcomer, Role.lead)
  expect rule_broken_by_role("bob", role) is none
  expect rule_broken_by_role("ann", role) == "whoever lowers a role is left an admin"
}

// ## Tasks and reports

test "a task is never removed" {
  expect broken_rule(with_wifi(), :admin, state => state.tasks.remove("wifi"))
    == "a task is never removed"
}

test "only a shipped fix unblocks a step" {
  expect broken_rule(blocked_by_two_bugs(), :admin, state => {
    if each(false, true) {
      state.bugs.remove("a")
    } else {
      state.set_stage("a", :merged(Merger { into: "b" }))
    }
  }) == "only a shipped fix unblocks a step"
}

test "a report is never removed, and a merge or a release is final" {
  var before = blocked_by_two_bugs()
  for id in ["merged", "shipped", "spare"] { before.report(id, ["menu"]) }
  before.merge_bug("merged", "a", :lead)
  before.ship("1.0", ["shipped"], on_day(1))
  expect broken_rule(before, :admin, state => match each(0..3) {
    0 => state.bugs.remove("spare")
    1 => state.set_stage("merged", :open)
    else => state.set_stage("shipped", :open)
  }) == "a report is never removed, and a merge or a release is final"
}

test "a report can't lose a block, even one that another bug has too" {
  var before = blocked_by_two_bugs()
  before.report("both", ["menu", "settings"])
  expect broken_rule(before, :admin, state => match each(0..3) {
    0 => _ = state.bugs.update("both", bug => { bug.blocks = [bug.blocks[0]] })
    1 => state.set_stage("both", :merged(Merger { into: "a" }))
    else => state.set_stage("both", :merged(Merger { into: "both" }))
  }) == "a report keeps its blocks, and a merge's survivor gets them"
}

// ## Clocks

fn State.force_status(edit self, status: Status, day: Int) {
  @clocks.put(("wifi", "reader"), @reader_clock().with_status(status, Allowance {}, on_day(day)))
}

test "time already blocked is never reduced" {
  expect broken_rule(blocked_by_two_bugs(), :admin, state => {
    state.clocks.remove(("wifi", "reader"))
    if each(false, true) { state.force_status(:blocked, 1) }
  }) == "time already blocked is never reduced"
}

test "only a shipped fix eases a clock" {
  statuses: List<Status> = each([:open], [:detour], [:open, :blocked])
  expect broken_rule(blocked_by_two_bugs(), :admin, state => {
    for status in statuses { state.force_status(status, 3) }
  }) == "only a shipped fix eases a clock"
}

const eased_too_far = "a clock is eased only as far as its own routes have reopened"

test "a fix that reopens nothing can't stop a clock, or move its deadline" {
  var before = blocked_by_two_bugs()
  before.report_bug("other", "A bug", [Block { step: "menu", method: "voice" }], on_day(0))
  before.report("also-on-menu", ["menu"])

  bug: Name = each("other", "also-on-menu")
  statuses: List<Status> = each([:open], [:detour], [:open, :blocked])
  expect broken_rule(before, :lead, state => {
    state.ship("1.0", [bug], on_day(3))
    for status in statuses { state.force_status(status, 3) }
  }) == eased_too_far
}

test "a fix that opens a detour can't stop the clock, or start its outage afresh" {
  statuses: List<Status> = each([:open], [:open, :detour], [:open, :blocked])
  expect broken_rule(blocked_by_two_bugs(), :lead, state => {
    state.ship("1.0", ["b"], on_day(3))
    for status in statuses { state.force_status(status, 3) }
  }) == eased_too_far
}

test "a release can't be used to describe a running clock away" {
  var before = blocked_by_two_bugs(), task = wifi()
  before.report("also-on-menu", ["menu"])
  task.routes[0].steps = ["renamed-menu", "password"]
  expect broken_rule(before, :lead, state => {
    state.tasks.put("wifi", task)
    state.ship("1.0", ["also-on-menu"], on_day(3))
    state.force_status(:open, 3)
  }) == eased_too_far
}
