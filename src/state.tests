// The tests of the State as a whole, and the helpers that its parts' tests share.
import runtime
import tasks
import ./clock_api
import ./samples { on_day, wifi, wifi_with_voice_command }

// ## Helpers

// This is described as "wifi" on day 0.
fn with_task(task: Task) -> State {
  var state = State {}
  state.describe_task("wifi", task, on_day(0))
  state
}

fn with_wifi() -> State { with_task(wifi()) }

// The usual task, which a screen reader has had no route through since day 0.
fn blocked_by_two_bugs() -> State {
  var state = with_wifi()
  state.report("a", ["menu"])
  state.report("b", ["settings"])
  state
}

// The usual task, with a bug "a" that blocked these steps from day 0 until day 2.
fn after_fix_of(steps: [Name]) -> State {
  var state = with_wifi()
  state.report("a", steps)
  state.ship("r1", ["a"], on_day(2))
  state
}

// Reports a bug that blocks these steps for a screen reader.
fn State.report(edit self, id: Name, steps: [Name], day: Int = 0) {
  @report_bug(id, "A bug", steps.map(step => Block { step, method: "reader" }), on_day(day))
}

// Reports that a fix left these steps blocked for a screen reader.
fn State.report_failure(edit self, id: Name, of: Name, steps: [Name], day: Int) {
  @report_failed_fix(
    id,
    "A bug",
    steps.map(step => Block { step, method: "reader" }),
    of,
    on_day(day),
  )
}

fn State.set_allowance(edit self, allowance: Allowance, day: Int) {
  @describe_task("wifi", Task { ..wifi(), allowance }, on_day(day))
}

fn State.reader_clock(self) -> RepairClock { @clock("wifi", "reader") }

// The clock's start, deadline and days blocked.
fn State.reader_standing(self, day: Int) -> (Moment?, Moment?, Int) {
  clock = @reader_clock()
  (clock.started_at(), clock.deadline(), clock.days_blocked(on_day(day)))
}

// Each outage's start, end and days blocked.
fn State.reader_outages(self, day: Int) -> List<(Moment, Moment?, Int)> {
  @outages("wifi", "reader", on_day(day))
    .map(outage => (outage.view.started_at, outage.view.ended_at, outage.view.days_blocked))
}

// ## Bugs' deadlines

test "a bug has a deadline only while it helps to keep a clock running" {
  var state = with_wifi()
  state.report("minor", ["settings"])
  expect state.deadline_of(state.unfixed_bug("minor")) is none

  state.report("other", ["menu"], day: 2)
  expect state.deadline_of(state.unfixed_bug("minor")) == on_day(9)

  allowance = Allowance { blocked_days: 1, detour_days: 5 }
  state.describe_task("urgent", Task { ..wifi(), allowance }, on_day(3))
  expect state.deadline_of(state.unfixed_bug("minor")) == on_day(4)

  state.ship("1.0", ["other"], on_day(4))
  expect state.deadline_of(state.unfixed_bug("minor")) is none
}

test "a bug on a spare detour doesn't get the main route's deadline" {
  var state = with_task(wifi_with_voice_command())
  for step in ["menu", "settings"] {
    state.report_bug(step, "A bug", [Block { step, method: "voice" }], on_day(0))
  }

  expect state.deadline_of(state.unfixed_bug("menu")) == on_day(30)
  expect state.deadline_of(state.unfixed_bug("settings")) is none
}

// ## Data that an older build saved

// An outage has ended and another is running, as saved before there was a history.
fn from_before_the_history() -> State {
  var state = with_wifi()
  state.report("old", ["password"])
  state.ship("r1", ["old"], on_day(3))
  state.report("a", ["password"], day: 4)
  State { ..state, history: History() }
}

test "older data lists the outage that was running, and none that had ended" {
  var state = from_before_the_history()
  expect state.reader_outages(5) == [(on_day(4), none, 1)]
  state.ship("r2", ["a"], on_day(6))
  expect state.reader_outages(7) == [(on_day(4), on_day(6), 2)]
}

test "older data keeps its days, and only a fix that ships afterward can be recounted" {
  var state = from_before_the_history()
  expect state.reader_standing(5) == (on_day(4), on_day(11), 4)
  expect state.report_failure("b", "old", ["password"], day: 5) fails error.Error {
    code: "too_old",
    ..,
  }

  state.ship("r2", ["a"], on_day(6))
  state.report_failure("b", "a", ["password"], day: 8)
  expect state.reader_standing(8) == (on_day(4), on_day(11), 7)
  expect state.reader_outages(8) == [(on_day(4), none, 4)]
}

// "a" blocks the password on day 0. On day 1, an older build saves allowances of 3 and 14, and
// leaves the clock alone. It may be one that kept no history.
fn with_unapplied_allowance() -> State {
  var state = with_wifi()
  state.report("a", ["password"])
  allowance = Allowance { blocked_days: 3, detour_days: 14 }
  state.history.record_edit("wifi", wifi(), on_day(1))
  state.tasks.put("wifi", Task { ..wifi(), allowance })
  if each(false, true) { state.history = History() }
  state
}

test "an allowance that an older build saved applies once the task is saved again" {
  var state = with_unapplied_allowance()
  state.report("x", ["password"], day: 2)
  state.ship("r1", ["x"], on_day(2))
  state.describe_task("vpn", state.known_task("wifi"), on_day(2))
  expect state.reader_standing(2) == (on_day(0), on_day(7), 2)

  state.describe_task("wifi", state.known_task("wifi"), on_day(2))
  expect state.reader_standing(2) == (on_day(0), on_day(3), 2)
  expect state.reader_outages(2) == [(on_day(0), none, 2)]
}

test "a deadline is held if an older build raised the allowances, and not if it cut them" {
  var state = with_unapplied_allowance()
  expect not clock_api.view(state, "wifi", "reader", on_day(2)).deadline_held
  state.tasks.put("wifi", Task { ..wifi(), allowance: Allowance { blocked_days: 14 } })
  shown = clock_api.view(state, "wifi", "reader", on_day(2))
  expect shown.deadline == on_day(7) and shown.deadline_held
}

test "a recount takes an allowance that an older build saved" {
  var state = with_unapplied_allowance()
  state.ship("r1", ["a"], on_day(2))
  state.report_failure("b", "a", ["password"], day: 4)
  expect state.reader_standing(4) == (on_day(0), on_day(3), 4)
}

// ## Costs

// The steps that a change takes, which are the same on every machine. It counts just the costliest
// rule, since outside a store the others look at every bug that the test has added.
fn work_of(before: State, change: fn(edit State)) -> Int {
  var after = copy before
  start = steps_so_far()
  change(edit after)
  expect after.eases_only_reopened(before, on_day(3))
  steps_so_far() - start
}

fn steps_so_far() -> Int { runtime.read(:test_steps) else panic("steps aren't counted") }

// Adds reports at this stage, and leaves the clocks alone.
fn State.add_bugs(edit self, count: Int, step: Name, stage: Stage) {
  blocks: Blocks = [Block { step, method: "reader" }]
  for i in 0..count {
    @bugs.insert("other{i}", Bug { title: "A bug", blocks, reported_at: on_day(0), stage })
  }
}

test "a task is as quick to edit after years of fixed bugs" {
  var aged = with_wifi()
  aged.add_bugs(1_000, "menu", :shipped(Shipment { release: "1.0", at: on_day(0) }))
  expect work_of(aged, state => state.describe_task("wifi", wifi(), on_day(3)))
    < 2 * work_of(with_wifi(), state => state.describe_task("wifi", wifi(), on_day(3)))
}

type Request = describe | report | close | reopen | merge | ship | best_fix | deadline

// Makes a request about the usual task, which bugs "a" and "b" block.
fn State.serve(edit self, request: Request) {
  match request {
    :describe => @describe_task("vpn", wifi(), on_day(3))
    :report => @report("c", ["password"], day: 3)
    :close => @close_bug("a", :fixed)
    :reopen => @reopen_bug("a")
    :merge => @merge_bug("a", "b", :lead)
    :ship => @ship("1.1", ["a"], on_day(3))
    :best_fix => expect @best_fix("wifi", wifi(), "reader")?.bugs == ["a"]
    :deadline => expect @deadline_of(@unfixed_bug("a")) == on_day(7)
  }
}

test "ten times the bugs don't slow a request, if they're fixed, merged or in other tasks" {
  stage: Stage = each(
    :open,
    :closed(Closure { reason: :wont_fix }),
    :merged(Merger { into: "a" }),
    :shipped(Shipment { release: "1.0", at: on_day(0) }),
  )
  step: Name = if stage is :open | :closed(_) { "print" } else { "menu" }
  routes: List<Route> = [
    Route { name: "by-dialog", steps: ["print"] },
    Route { name: "by-key", steps: ["key"] },
  ]

  var quiet = blocked_by_two_bugs()
  quiet.describe_task("print", Task { title: "Print", methods: ["reader"], routes }, on_day(0))
  var busy = copy quiet
  quiet.add_bugs(100, step, stage)
  busy.add_bugs(1_000, step, stage)

  request = each(Request.all)
  expect work_of(busy, state => state.serve(request))
    < 2 * work_of(quiet, state => state.serve(request))
}

fn sixteen_methods() -> List<Name> { List.filled_by(16, i => Name("m{i}")) }

// All of these tasks have the step "menu", and only the last has it for the sixteen methods.
fn with_many_menus() -> State {
  var state = State {}
  for i in 0..100 { state.describe_task("a{i}", wifi(), on_day(0)) }
  routes: List<Route> = [Route { name: "by-menu", steps: ["menu"] }]
  state.describe_task("z", Task { title: "Last", methods: sixteen_methods(), routes }, on_day(0))
  state
}

test "a report that repeats a block doesn't search the tasks again for it" {
  (before, block) = (with_many_menus(), Block { step: "menu", method: "m0" })
  expect work_of(
    before,
    state => state.report_bug("a", "A bug", List.filled(200, block), on_day(3)),
  ) < 2 * work_of(before, state => state.report_bug("a", "A bug", [block], on_day(3)))
}

// The work of each request in the life of a bug with these blocks, after one that's refused.
fn work_for_bug(blocks: Blocks) -> List<Int> {
  (empty, now) = (with_many_menus(), on_day(3))
  misspelled: Blocks = blocks + [Block { step: "menu", method: "raeder" }]
  var reported = copy empty
  for id in ["a", "b"] { reported.report_bug(id, "A bug", blocks, now) }
  [
    work_of(empty, state => {
      expect state.report_bug("a", "A bug", misspelled, now) fails _
    }),
    work_of(empty, state => state.report_bug("a", "A bug", blocks, now)),
    work_of(reported, state => {
      expect state.deadline_of(state.unfixed_bug("a")) == on_day(10)
    }),
    work_of(reported, state => state.ship("1.0", ["a", "b"], now)),
  ]
}

test "no request goes through the tasks once for each of a bug's blocks" {
  blocks = sixteen_methods().map(method => Block { step: "menu", method })
  (for_one, for_sixteen) = (work_for_bug([blocks[0]]), work_for_bug(blocks))
  for i, work in for_sixteen { expect work < 2 * for_one[i] }
}

type Edited = title | allowance | steps | methods

// The usual task, with this part different for each number.
fn version_of_wifi(edited: Edited, number: Int) -> Task {
  var task = wifi()
  match edited {
    :title => task.title = "Build {number}"
    :allowance => task.allowance = Allowance { detour_days: 30 + number % 2 }
    :steps => task.routes[0].steps = ["menu{number}", "password"]
    :methods => task.methods = ["reader", "voice", "switch{number}"]
  }

  task
}

// It measures the list of outages, which runs the same replay as a recount. A change can't be
// measured here, since outside a store a copy of the State takes memory for every row.
test "a replay keeps under 32 bytes in memory for each edit" {
  (edited, id, edit_count) = (each(Edited.all), Name(each("wifi", "vpn")), 8_000)
  var state = after_fix_of(["password"])
  for number in 0..edit_count {
    state.describe_task(id, version_of_wifi(edited, number), on_day(3))
  }

  state.report_failure("b", "a", ["password"], day: 4)
  limits = tasks.Limits { memory: 32 * edit_count }
  expect tasks.isolated(limits, () => state.reader_outages(4)) == [(on_day(0), none, 4)]
}
