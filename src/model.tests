// Compares the State with a slow model of the rules, which counts time in ticks of six hours, one
// at a time. The model calls nothing of the program's.
import error
import server/saved_state
import ./access { Role }
import ./bugs { Block }
import ./clock_api { ClockView }
import ./essential { Allowance, Route, Status, Task }
import ./fixes { Fix }
import ./names { Name }
import ./pages { PageQuery }
import ./state { State }

// With so few of each, generated actions often name the same one.
type Step = menu | settings | password
type Method = reader | voice
type TaskId = wifi | vpn
type Flaw { step: Step, method: Method }
type Way { steps: [Step; 2], is_detour: Bool, only_for: Method? }
type Days = Int where 1 <= it <= 4
type Ticks = Int where 1 <= it <= 17

// A task with no `only_for` is for both methods.
type Description { ways: List<Way>, only_for: Method?, short: Days }

// A u8 picks one of the bugs that are unfixed, and the Bool says whether an edit is confirmed.
type Action =
  | describe(TaskId, [Step; 2], Description, Bool)
  | report(Flaw, Flaw)
  | close(u8)
  | reopen(u8)
  | merge(u8, u8, Role)
  | ship(u8, List<u8>)
  | pass(Ticks)

// These count ticks. `age` and `blocked` are for the current outage, and `short` is its short
// allowance.
type Counter { age: Int = 0, blocked: Int = 0, short: Int? = none, ever_blocked: Int = 0 }

type Model {
  ticks: Int = 0,
  reported: Int = 0,
  tasks: Map<TaskId, Description> = Map(),
  unfixed: Map<Text, List<Flaw>> = Map(),
  counters: Map<(TaskId, Method), Counter> = Map(),
}

const ticks_in_day = 4
const extra_days_for_detour = 3

fn on_tick(number: Int) -> Moment { Moment.epoch() + 6h * number }

fn Description.methods(self) -> List<Method> {
  Method.all.filter(method => (@only_for else method) == method)
}

fn Model.ways(self, id: TaskId, method: Method) -> List<Way> {
  if not @tasks[id].methods().has(method) { return [] }
  @tasks[id].ways.filter(way => (way.only_for else method) == method)
}

fn Model.bugs_on(self, way: Way, method: Method) -> List<Text> {
  @unfixed.keys().sorted().filter(bug => {
    way.steps.any(step => @unfixed[bug].has(Flaw { step, method }))
  })
}

fn Model.status(self, id: TaskId, method: Method, fixed: [Text] = []) -> Status {
  if not @tasks[id].methods().has(method) { return :open }
  whole = @ways(id, method).filter(way => @bugs_on(way, method).all(bug => fixed.has(bug)))
  if whole.is_empty() {
    :blocked
  } else if whole.all(way => way.is_detour) {
    :detour
  } else {
    :open
  }
}

fn Model.deadline(self, id: TaskId, method: Method) -> Moment? {
  counter = @counters[(id, method)]
  short = try counter.short
  var left = short + extra_days_for_detour * ticks_in_day - counter.age
  if @status(id, method) is :blocked { left = min(left, short - counter.blocked) }
  on_tick(@ticks + left)
}

fn Model.is_overdue(self, id: TaskId, method: Method) -> Bool {
  counter = @counters[(id, method)]
  short = counter.short else return false
  counter.age > short + extra_days_for_detour * ticks_in_day
    or (@status(id, method) is :blocked and counter.blocked > short)
}

fn Model.bug_deadline(self, bug: Str) -> Moment? {
  var deadlines = List<Moment>()
  for (id, method), _ in @counters {
    deadline = @deadline(id, method) else continue
    for way in @ways(id, method) {
      is_needed = @status(id, method) is :blocked or not way.is_detour
      if is_needed and @bugs_on(way, method).has(bug) { deadlines.push(deadline) }
    }
  }

  deadlines.min()
}

// Those that improve the status come first, then the smallest, then those that open a main route.
fn Model.fixes(self, id: TaskId, method: Method) -> List<Fix> {
  var fixes = List<Fix>()
  for i, way in @tasks[id].ways {
    bugs = @bugs_on(way, method).map(bug => Name(bug))
    if bugs.is_empty() or not @ways(id, method).has(way) { continue }
    fixes.push(Fix {
      route: "r{i}",
      bugs,
      status_after: @status(id, method, fixed: @bugs_on(way, method)),
    })
  }

  fixes.sort_by(fix => fix.status_after is not :open)
  fixes.sort_by(fix => fix.bugs.size)
  fixes.sort_by(fix => fix.status_after == @status(id, method))
  fixes
}

fn Model.view(self, id: TaskId, method: Method) -> ClockView {
  (counter, status) = (@counters[(id, method)], @status(id, method))
  ClockView {
    task: id.name,
    title: "A task",
    method: method.name,
    status,
    started_at: if status is :open { none } else { on_tick(@ticks - counter.age) },
    deadline: @deadline(id, method),
    overdue: @is_overdue(id, method),
    days_blocked: counter.ever_blocked / ticks_in_day,
    best_fix: @fixes(id, method).first_where(fix => fix.status_after != status),
  }
}

fn Model.running(self) -> List<ClockView> {
  @counters.keys()
    .filter(((id, method)) => @status(id, method) is not :open)
    .sorted_by(((id, method)) => (@deadline(id, method) else on_tick(0), id.name, method.name))
    .map(((id, method)) => @view(id, method))
}

fn Model.pass(edit self, ticks: Int) {
  @ticks += ticks
  for id in @tasks.keys() {
    for method in Method.all {
      status = @status(id, method)
      var counter = @counters.get((id, method)) else Counter {}
      counter.short = counter.short else (@tasks[id].short * ticks_in_day)
      for _ in 0..ticks {
        counter.age += 1
        if status is :blocked {
          counter.blocked += 1
          counter.ever_blocked += 1
        }
      }

      if status is :open { counter = Counter { ever_blocked: counter.ever_blocked } }
      @counters[(id, method)] = counter
    }
  }
}

fn as_task(description: Description) -> Task {
  Description { ways, short, .. } = description
  Task {
    title: "A task",
    methods: description.methods().map(method => Name(method.name)),
    routes: List.filled_by(ways.size, i => Route {
      name: "r{i}",
      steps: [ways[i].steps[0].name, ways[i].steps[1].name],
      detour: ways[i].is_detour,
      only_for: if ways[i].only_for is some(method) { [method.name] } else { none },
    }),
    allowance: Allowance { blocked_days: short, detour_days: short + extra_days_for_detour },
  }
}

fn describe(
  edit model: Model,
  edit state: State,
  id: TaskId,
  description: Description,
  is_confirmed: Bool = false,
) {
  var edited = copy model
  edited.tasks[id] = description
  eases = model.tasks.has(id) and Method.all.any(method => {
    (model.status(id, method), edited.status(id, method)) is (:blocked, :detour | :open)
      | (:detour, :open)
  })

  worsens = model.tasks.has(id) and model.tasks[id].methods().any(method => {
    (model.status(id, method), edited.status(id, method)) is (:open, :detour | :blocked)
      | (:detour, :blocked)
  })

  (task, now) = (as_task(description), on_tick(model.ticks))
  methods = description.methods()
  if description.ways.any(way => way.only_for is some(method) and not methods.has(method)) {
    expect state.describe_task(id.name, task, now, is_confirmed) fails error.Error {
      code: "bad_only_for",
      ..,
    }
  } else if eases {
    expect state.describe_task(id.name, task, now, is_confirmed) fails error.Error {
      code: "clock_running",
      ..,
    }
  } else if worsens and not is_confirmed {
    expect state.describe_task(id.name, task, now) fails error.Error { code: "would_worsen", .. }
  } else {
    state.describe_task(id.name, task, now, is_confirmed)
    model = edited
  }
}

fn report(edit model: Model, edit state: State, flaws: List<Flaw>) {
  model.reported += 1
  (bug, now) = ("b{model.reported}", on_tick(model.ticks))
  blocks = flaws.map(flaw => Block { step: flaw.step.name, method: flaw.method.name })
  if flaws.any(flaw => model.unfixed.count((_, others) => others.has(flaw)) == 100) {
    expect state.report_bug(bug, "A bug", blocks, now) fails error.Error {
      code: "too_many_bugs",
      ..,
    }
  } else {
    state.report_bug(bug, "A bug", blocks, now)
    model.unfixed[bug] = flaws
  }
}

fn merge(edit model: Model, edit state: State, bug: Name, into: Name, role: Role) {
  if role is :lead | :admin or model.unfixed[bug].all(flaw => model.unfixed[into].has(flaw)) {
    state.merge_bug(bug, into, role)
    model.unfixed[into] = model.unfixed[into] + model.unfixed[bug]
    _ = model.unfixed.swap_remove(bug)
  } else {
    expect state.merge_bug(bug, into, role) fails error.Error { code: "needs_lead", .. }
  }
}

fn Model.pick(self, choice: u8) -> Text? {
  if @unfixed.is_empty() { none } else { @unfixed.keys()[Int(choice) % @unfixed.size] }
}

fn act(edit model: Model, edit state: State, action: Action) {
  now = on_tick(model.ticks)
  match action {
    :describe(id, steps, description, is_confirmed) => {
      var ways: List<Way> = [Way { steps, is_detour: false, only_for: none }]
      ways.extend(description.ways.first_items(3))
      describe(edit model, edit state, id, Description { ..description, ways }, is_confirmed)
    }
    :report(first, second) => report(edit model, edit state, [first, second])
    :close(choice) => state.close_bug(model.pick(choice) else return, :invalid)
    :reopen(choice) => state.reopen_bug(model.pick(choice) else return)
    :merge(first, second, role) => {
      (bug, into) = (model.pick(first) else return, model.pick(second) else return)
      if bug != into { merge(edit model, edit state, bug, into, role) }
    }
    :ship(choice, others) => {
      var bugs: List<Name> = [model.pick(choice) else return]
      for other in others.first_items(3) { bugs.push(model.pick(other) else return) }
      for bug in bugs { _ = model.unfixed.swap_remove(bug) }
      state.ship("1.0", bugs, now)
    }
    :pass(ticks) => model.pass(ticks)
  }
}

fn expect_agreement(model: Model, state: State) {
  for id, description in model.tasks {
    for method in description.methods() {
      expect clock_api.view(state, id.name, method.name, on_tick(model.ticks))
        == model.view(id, method)
      expect state.fixes(state.known_task(id.name), method.name) == model.fixes(id, method)
    }
  }

  running = model.running()
  expect listed(state, model.ticks, only_overdue: false) == running
  expect listed(state, model.ticks, only_overdue: true) == running.filter(clock => clock.overdue)

  for row in state.bugs.all() {
    expect state.deadline_of(row.value()) == model.bug_deadline(row.key())
  }
}

// Reads every page of GET /clocks or GET /overdue.
fn listed(state: State, ticks: Int, only_overdue: Bool) -> List<ClockView> {
  var clocks = List<ClockView>(), query = PageQuery { limit: 3 }
  loop {
    page = clock_api.page_by_deadline(state, query, only_overdue, on_tick(ticks))
    clocks.extend(page.items)
    query.from = page.next else return clocks
  }
}

// A rule that's too strict would turn a fair request into a 500.
fn expect_no_rule_broken(before: State, after: State, action: Action, now: Moment) {
  role = if action is :merge(_, _, merger) { merger } else { Role.lead }
  var tx = saved_state.fake_tx("lena", now, role.rank)
  saved_state.run_rules(before, after, edit tx)
  expect tx.broken_rule is none
}

test "clocks, fixes and bugs' deadlines agree with the model" (rounds: [List<Action>; 3]) {
  set_time_limit(5m)
  var model = Model {}, state = State()

  // This task has every step, so any report is accepted. Nothing blocks its spare route.
  routes: List<Route> = [
    Route { name: "all", steps: ["menu", "settings", "password"] },
    Route { name: "spare", steps: ["spare"] },
  ]

  state.describe_task(
    "all",
    Task { title: "All", methods: ["reader", "voice"], routes },
    on_tick(0),
  )
  ways: List<Way> = [
    Way { steps: [:menu, :password], is_detour: false, only_for: none },
    Way { steps: [:settings, :password], is_detour: true, only_for: none },
  ]

  describe(edit model, edit state, :wifi, Description { ways, only_for: none, short: 2 })

  for actions in rounds {
    for action in actions {
      before = copy state
      act(edit model, edit state, action)
      expect_no_rule_broken(before, state, action, on_tick(model.ticks))
      model.pass(0)
      expect_agreement(model, state)
    }
  }
}
