// Compares the State with a slow model of the rules, which counts time in ticks of six hours, one
// at a time. The model calls nothing of the program's.
import error
import server/saved_state
import ./access { Role }
import ./bugs { Block }
import ./clock_api { ClockView }
import ./essential { Allowance, Route, Status, Task }
import ./fixes { Fix }
import ./names { Name }
import ./outages { OutageView }
import ./pages { PageQuery }
import ./state { State }

// With so few of each, generated actions often name the same one.
type Step = menu | settings | password
type Method = reader | voice
type TaskId = wifi | vpn
type Flaw { step: Step, method: Method }
type Way { steps: [Step; 2], is_detour: Bool, only_for: Method? }
type Days = Int where 1 <= it <= 4
type Ticks = Int where 1 <= it <= 17

// A task with no `only_for` is for both methods. Its long allowance is `short + extra`.
type Description { ways: List<Way>, only_for: Method?, short: Days, extra: Days }

// A u8 picks one of the bugs that are unfixed, or for `fail_fix` shipped, and then which of its
// flaws to list, or all of them. The Bool says whether an edit is confirmed.
type Action =
  | describe(TaskId, [Step; 2], Description, Bool)
  | set_allowances(TaskId, Days, Days)
  | report(Flaw, Flaw)
  | close(u8)
  | reopen(u8)
  | merge(u8, u8, Role)
  | ship(u8, List<u8>)
  | fail_fix(u8, u8?)
  | pass(Ticks)

// These count ticks. `age` and `blocked` are for the current outage, and so are the short and long
// `allowances`. `promised` is a deadline that a raise or a recount would have put off, until a
// release helps.
type Counter {
  age: Int = 0,
  blocked: Int = 0,
  allowances: (Int, Int)? = none,
  promised: Moment? = none,
  ever_blocked: Int = 0,
}

type Counters = Map<(TaskId, Method), Counter>

// How things stood after an action, and for how many ticks. `saved` is the task that it saved, and
// `kept` has the sooner deadlines that it kept, if it was a recount.
type Frame {
  tasks: Map<TaskId, Description>,
  unfixed: Map<Text, List<Flaw>>,
  saved: TaskId? = none,
  release: Name? = none,
  kept: Map<(TaskId, Method), Moment> = Map(),
  ticks: Int = 0,
}

type Shipped { bug: Name, flaws: List<Flaw>, frame: Int, tick: Int, failed: List<Flaw> = [] }

type Model {
  ticks: Int = 0,
  reported: Int = 0,
  tasks: Map<TaskId, Description> = Map(),
  unfixed: Map<Text, List<Flaw>> = Map(),
  counters: Counters = Map(),
  outages: Map<(TaskId, Method), List<OutageView>> = Map(),
  shipped: List<Shipped> = [],
  frames: List<Frame> = [],
}

const ticks_in_day = 4

fn on_tick(number: Int) -> Moment { Moment.epoch() + 6h * number }

fn Description.methods(self) -> List<Method> {
  Method.all.filter(method => (@only_for else method) == method)
}

fn Description.allowances(self) -> (Int, Int) {
  (@short * ticks_in_day, (@short + @extra) * ticks_in_day)
}

fn Model.ways(self, id: TaskId, method: Method) -> List<Way> {
  if not @tasks[id].methods().has(method) { return [] }
  @tasks[id].ways.filter(way => (way.only_for else method) == method)
}

fn Model.is_on(self, flaw: Flaw, id: TaskId) -> Bool {
  @tasks.has(id) and @ways(id, flaw.method).any(way => way.steps.has(flaw.step))
}

fn Model.bugs_on(self, way: Way, method: Method) -> List<Text> {
  @unfixed.keys().sorted().filter(bug => {
    way.steps.any(step => @unfixed[bug].has(Flaw { step, method }))
  })
}

fn Model.status(self, id: TaskId, method: Method, fixed: [Text] = []) -> Status {
  if not @tasks[id].methods().has(method) { return :open }
  whole = @ways(id, method).filter(way => @bugs_on(way, method).all(bug => fixed.has(bug)))
  if whole.is_empty() {
    :blocked
  } else if whole.all(way => way.is_detour) {
    :detour
  } else {
    :open
  }
}

fn Model.due_with(self, id: TaskId, method: Method, allowances: (Int, Int)) -> Moment {
  (counter, (short, long)) = (@counters[(id, method)], allowances)
  var left = long - counter.age
  if @status(id, method) is :blocked { left = min(left, short - counter.blocked) }
  on_tick(@ticks + left)
}

fn Model.deadline(self, id: TaskId, method: Method) -> Moment? {
  counter = @counters[(id, method)]
  due = @due_with(id, method, try counter.allowances)
  min(due, counter.promised else due)
}

fn Model.is_held(self, id: TaskId, method: Method) -> Bool {
  @deadline(id, method) is some(due) and due < @due_with(id, method, @tasks[id].allowances())
}

fn Model.is_overdue(self, id: TaskId, method: Method) -> Bool {
  counter = @counters[(id, method)]
  (short, long) = counter.allowances else return false
  if counter.promised is some(due) and on_tick(@ticks) > due { return true }
  counter.age > long or (@status(id, method) is :blocked and counter.blocked > short)
}

fn Model.bug_deadline(self, bug: Str) -> Moment? {
  var deadlines = List<Moment>()
  for (id, method), _ in @counters {
    deadline = @deadline(id, method) else continue
    for way in @ways(id, method) {
      is_needed = @status(id, method) is :blocked or not way.is_detour
      if is_needed and @bugs_on(way, method).has(bug) { deadlines.push(deadline) }
    }
  }

  deadlines.min()
}

// Those that improve the status come first, then the smallest, then those that open a main route.
fn Model.fixes(self, id: TaskId, method: Method) -> List<Fix> {
  var fixes = List<Fix>()
  for i, way in @tasks[id].ways {
    bugs = @bugs_on(way, method).map(bug => Name(bug))
    if bugs.is_empty() or not @ways(id, method).has(way) { continue }
    fixes.push(Fix {
      route: "r{i}",
      bugs,
      status_after: @status(id, method, fixed: @bugs_on(way, method)),
    })
  }

  fixes.sort_by(fix => fix.status_after is not :open)
  fixes.sort_by(fix => fix.bugs.size)
  fixes.sort_by(fix => fix.status_after == @status(id, method))
  fixes
}

fn Model.view(self, id: TaskId, method: Method) -> ClockView {
  (counter, status) = (@counters[(id, method)], @status(id, method))
  ClockView {
    task: id.name,
    title: "A task",
    method: method.name,
    status,
    started_at: if status is :open { none } else { on_tick(@ticks - counter.age) },
    deadline: @deadline(id, method),
    deadline_held: @is_held(id, method),
    overdue: @is_overdue(id, method),
    days_blocked: counter.ever_blocked / ticks_in_day,
    best_fix: @fixes(id, method).first_where(fix => fix.status_after != status),
  }
}

fn Model.running(self) -> List<ClockView> {
  @counters.keys()
    .filter(((id, method)) => @status(id, method) is not :open)
    .sorted_by(((id, method)) => (@deadline(id, method) else on_tick(0), id.name, method.name))
    .map(((id, method)) => @view(id, method))
}

fn Model.frame(self) -> Frame { Frame { tasks: @tasks, unfixed: @unfixed } }

fn Model.pass(edit self, ticks: Int) { @live_through(Frame { ..@frame(), ticks }) }

// What an action does to the allowances and promises of the outages that were running.
fn Model.revise(edit self, frame: Frame) {
  for key in @counters.keys() {
    (id, method) = key
    was_due = @deadline(id, method) else continue
    if frame.saved == id {
      @counters[key].allowances = frame.tasks[id].allowances()
      if @deadline(id, method) is some(due) and due > was_due { @counters[key].promised = was_due }
    }

    status = Model { tasks: frame.tasks, unfixed: frame.unfixed }.status(id, method)
    if frame.release is not none and status != @status(id, method) {
      @counters[key].promised = none
    }

    if frame.kept.get(key) is some(kept) {
      @counters[key].promised = min(kept, @counters[key].promised else kept)
    }
  }
}

fn Model.live_through(edit self, frame: Frame) {
  @revise(frame)
  (now, ticks, release) = (on_tick(@ticks), frame.ticks, frame.release)
  @tasks = frame.tasks
  @unfixed = frame.unfixed
  @ticks += ticks
  for id in @tasks.keys() {
    for method in Method.all {
      status = @status(id, method)
      var counter = @counters.get((id, method)) else Counter {}
      counter.allowances = counter.allowances else @tasks[id].allowances()
      for _ in 0..ticks {
        counter.age += 1
        if status is :blocked {
          counter.blocked += 1
          counter.ever_blocked += 1
        }
      }

      if status is :open { counter = Counter { ever_blocked: counter.ever_blocked } }
      @counters[(id, method)] = counter

      edit outages = @outages.get_or_insert((id, method), [])
      is_running = outages.size > 0 and outages[0].ended_at is none
      if status is not :open {
        if not is_running {
          outages.insert(0, OutageView {
            started_at: now,
            ended_at: none,
            days_blocked: 0,
            release: none,
          })
        }

        outages[0].days_blocked = counter.blocked / ticks_in_day
      } else if is_running {
        outages[0] = OutageView { ..outages[0], ended_at: now, release }
      }
    }
  }

  @frames.push(frame)
}

// Lives through everything again, with this bug in place from the frame `since` on.
fn Model.recount(edit self, bug: Text, flaws: List<Flaw>, since: Int) {
  var again = Model { reported: @reported, shipped: @shipped }
  for i, frame in @frames {
    var relived = copy frame
    if i >= since { relived.unfixed[bug] = flaws }
    again.live_through(relived)
  }

  var last = again.frame()
  for (id, method) in @counters.keys() {
    was_due = @deadline(id, method) else continue
    if again.deadline(id, method) is some(due) and due > was_due {
      last.kept[(id, method)] = was_due
    }
  }

  again.live_through(last)
  self = again
}

fn as_task(description: Description) -> Task {
  Description { ways, short, extra, .. } = description
  Task {
    title: "A task",
    methods: description.methods().map(method => Name(method.name)),
    routes: List.filled_by(ways.size, i => Route {
      name: "r{i}",
      steps: [ways[i].steps[0].name, ways[i].steps[1].name],
      detour: ways[i].is_detour,
      only_for: if ways[i].only_for is some(method) { [method.name] } else { none },
    }),
    allowance: Allowance { blocked_days: short, detour_days: short + extra },
  }
}

fn describe(
  edit model: Model,
  edit state: State,
  id: TaskId,
  description: Description,
  is_confirmed: Bool = false,
) {
  var edited = copy model
  edited.tasks[id] = description
  eases = model.tasks.has(id) and Method.all.any(method => {
    (model.status(id, method), edited.status(id, method)) is (:blocked, :detour | :open)
      | (:detour, :open)
  })

  worsens = model.tasks.has(id) and model.tasks[id].methods().any(method => {
    (model.status(id, method), edited.status(id, method)) is (:open, :detour | :blocked)
      | (:detour, :blocked)
  })

  drops = model.unfixed.any((_, flaws) => {
    flaws.any(flaw => model.is_on(flaw, id) and not edited.is_on(flaw, id))
  })

  (task, now) = (as_task(description), on_tick(model.ticks))
  methods = description.methods()
  if description.ways.any(way => way.only_for is some(method) and not methods.has(method)) {
    expect state.describe_task(id.name, task, now, is_confirmed) fails error.Error {
      code: "bad_only_for",
      ..,
    }
  } else if eases {
    expect state.describe_task(id.name, task, now, is_confirmed) fails error.Error {
      code: "clock_running",
      ..,
    }
  } else if worsens and not is_confirmed {
    expect state.describe_task(id.name, task, now) fails error.Error { code: "would_worsen", .. }
  } else if drops and not is_confirmed {
    expect state.describe_task(id.name, task, now) fails error.Error { code: "would_drop_bugs", .. }
  } else {
    state.describe_task(id.name, task, now, is_confirmed)
    model.live_through(Frame { ..edited.frame(), saved: id })
  }
}

fn as_blocks(flaws: [Flaw]) -> List<Block> {
  flaws.map(flaw => Block { step: flaw.step.name, method: flaw.method.name })
}

fn Model.is_full(self, flaws: [Flaw]) -> Bool {
  flaws.any(flaw => @unfixed.count((_, others) => others.has(flaw)) == 100)
}

fn report(edit model: Model, edit state: State, flaws: List<Flaw>) {
  model.reported += 1
  (bug, now) = ("b{model.reported}", on_tick(model.ticks))
  blocks = as_blocks(flaws)
  if model.is_full(flaws) {
    expect state.report_bug(bug, "A bug", blocks, now) fails error.Error {
      code: "too_many_bugs",
      ..,
    }
  } else {
    state.report_bug(bug, "A bug", blocks, now)
    model.unfixed[bug] = flaws
  }
}

fn fail_fix(edit model: Model, edit state: State, which: Size, only: u8?) {
  model.reported += 1
  (bug, now, fix) = ("b{model.reported}", on_tick(model.ticks), model.shipped[which])
  flaws: List<Flaw> = if only is some(choice) {
    [fix.flaws[Int(choice) % fix.flaws.size]]
  } else {
    fix.flaws
  }

  refusal: Text? = if model.is_full(flaws) {
    "too_many_bugs"
  } else if model.ticks - fix.tick > 90 * ticks_in_day {
    "too_old"
  } else if flaws.any(flaw => fix.failed.has(flaw)) {
    "already_failed"
  } else {
    none
  }

  state.report_failed_fix(bug, "A bug", as_blocks(flaws), fix.bug, now) catch e {
    expect refusal == e.client_code()
    return
  }

  expect refusal is none
  model.shipped[which].failed.extend(flaws)
  model.recount(bug, flaws, since: fix.frame)
}

fn ship(edit model: Model, edit state: State, bugs: [Name]) {
  (frame, release) = (model.frames.size, Name("r{model.frames.size}"))
  state.ship(release, bugs, on_tick(model.ticks))
  var unfixed = model.unfixed
  for bug in bugs {
    flaws = unfixed.swap_remove(bug) else continue
    model.shipped.push(Shipped { bug, flaws, frame, tick: model.ticks })
  }

  model.live_through(Frame { ..model.frame(), unfixed, release })
}

fn merge(edit model: Model, edit state: State, bug: Name, into: Name, role: Role) {
  if role is :lead | :admin or model.unfixed[bug].all(flaw => model.unfixed[into].has(flaw)) {
    state.merge_bug(bug, into, role)
    model.unfixed[into] = model.unfixed[into] + model.unfixed[bug]
    _ = model.unfixed.swap_remove(bug)
  } else {
    expect state.merge_bug(bug, into, role) fails error.Error { code: "needs_lead", .. }
  }
}

fn Model.pick(self, choice: u8) -> Text? {
  if @unfixed.is_empty() { none } else { @unfixed.keys()[Int(choice) % @unfixed.size] }
}

fn act(edit model: Model, edit state: State, action: Action) {
  match action {
    :describe(id, steps, description, is_confirmed) => {
      var ways: List<Way> = [Way { steps, is_detour: false, only_for: none }]
      ways.extend(description.ways.first_items(3))
      describe(edit model, edit state, id, Description { ..description, ways }, is_confirmed)
    }
    :set_allowances(id, short, extra) => {
      description = model.tasks.get(id) else return
      describe(edit model, edit state, id, Description { ..description, short, extra })
    }
    :report(first, second) => report(edit model, edit state, [first, second])
    :close(choice) => state.close_bug(model.pick(choice) else return, :invalid)
    :reopen(choice) => state.reopen_bug(model.pick(choice) else return)
    :merge(first, second, role) => {
      (bug, into) = (model.pick(first) else return, model.pick(second) else return)
      if bug != into { merge(edit model, edit state, bug, into, role) }
    }
    :ship(choice, others) => {
      var bugs: List<Name> = [model.pick(choice) else return]
      for other in others.first_items(3) { bugs.push(model.pick(other) else return) }
      ship(edit model, edit state, bugs)
    }
    :fail_fix(choice, only) => if not model.shipped.is_empty() {
      fail_fix(edit model, edit state, Int(choice) % model.shipped.size, only)
    }
    :pass(ticks) => model.pass(ticks)
  }
}

fn expect_agreement(model: Model, state: State) {
  for id, description in model.tasks {
    for method in description.methods() {
      expect clock_api.view(state, id.name, method.name, on_tick(model.ticks))
        == model.view(id, method)
      expect state.fixes(state.known_task(id.name), method.name) == model.fixes(id, method)
      expect listed_outages(state, id, method, model.ticks) == model.outages[(id, method)]
    }
  }

  running = model.running()
  expect listed(state, model.ticks, only_overdue: false) == running
  expect listed(state, model.ticks, only_overdue: true) == running.filter(clock => clock.overdue)

  for row in state.bugs.all() {
    expect state.deadline_of(row.value()) == model.bug_deadline(row.key())
  }
}

// Reads every page of GET /clocks or GET /overdue.
fn listed(state: State, ticks: Int, only_overdue: Bool) -> List<ClockView> {
  var clocks = List<ClockView>(), query = PageQuery { limit: 3 }
  loop {
    page = clock_api.page_by_deadline(state, query, only_overdue, on_tick(ticks))
    clocks.extend(page.items)
    query.from = page.next else return clocks
  }
}

fn listed_outages(state: State, id: TaskId, method: Method, ticks: Int) -> List<OutageView> {
  var outages = List<OutageView>(), query = PageQuery { limit: 2 }
  loop {
    page = clock_api.page_of_outages(state, id.name, method.name, query, on_tick(ticks))
    outages.extend(page.items)
    query.from = page.next else return outages
  }
}

// A rule that's too strict would turn a fair request into a 500.
fn expect_no_rule_broken(before: State, after: State, action: Action, now: Moment) {
  role = if action is :merge(_, _, merger) { merger } else { Role.lead }
  var tx = saved_state.fake_tx("lena", now, role.rank)
  saved_state.run_rules(before, after, edit tx)
  expect tx.broken_rule is none
}

fn play(actions: [Action]) {
  var model = Model {}, state = State()

  // This task has every step, so any report is accepted. Nothing blocks its spare route.
  routes: List<Route> = [
    Route { name: "all", steps: ["menu", "settings", "password"] },
    Route { name: "spare", steps: ["spare"] },
  ]

  state.describe_task(
    "all",
    Task { title: "All", methods: ["reader", "voice"], routes },
    on_tick(0),
  )
  ways: List<Way> = [
    Way { steps: [:menu, :password], is_detour: false, only_for: none },
    Way { steps: [:settings, :password], is_detour: true, only_for: none },
  ]

  describe(edit model, edit state, :wifi, Description { ways, only_for: none, short: 2, extra: 3 })

  for action in actions {
    before = copy state
    act(edit model, edit state, action)
    expect_no_rule_broken(before, state, action, on_tick(model.ticks))
    model.pass(0)
    expect_agreement(model, state)
  }
}

test "clocks, outages, fixes and bugs' deadlines agree with the model" (rounds: [List<Action>; 3]) {
  set_time_limit(5m)
  play(rounds.flat_map(actions => actions))
}

// Unfixed bugs tend to pile up above, which leaves few open stretches for a recount to close. Here,
// each bug is soon fixed, and edits come while the tasks are open.
type Episode { flaw: Flaw, ticks: Ticks, edited: (TaskId, [Step; 2], Way, Method?, Days, Days)? }

test "they agree after many outages, and fixes that fail again and again" (
  rounds: [([Episode; 4], [u8; 2]); 3],
) {
  set_time_limit(5m)
  var actions = List<Action>()
  for (episodes, failures) in rounds {
    for Episode { flaw, ticks, edited } in episodes {
      actions.extend([:report(flaw, flaw), :pass(ticks), :ship(0, []), :pass(1)])
      (id, steps, way, only_for, short, extra) = edited else continue
      actions.push(:describe(id, steps, Description { ways: [way], only_for, short, extra }, true))
    }

    for choice in failures { actions.extend([:fail_fix(choice, none), :pass(1)]) }
    actions.push(:ship(0, [1]))
  }

  play(actions)
}

// Here, one outage goes back and forth between a detour and being blocked, with an edit each time.
test "they agree as allowances go up and down during an outage" (
  rounds: [([(Days, Days); 2], Ticks, u8?); 4],
) {
  (menu, settings) =
    (Flaw { step: :menu, method: :reader }, Flaw { step: :settings, method: :reader })
  var actions: List<Action> = [:report(menu, menu)]
  for ([on_detour, blocked], ticks, failure) in rounds {
    actions.extend([:set_allowances(:wifi, on_detour.0, on_detour.1), :report(settings, settings)])
    actions.extend([
      :pass(ticks),
      :set_allowances(:wifi, blocked.0, blocked.1),
      :ship(1, []),
      :pass(1),
    ])
    if failure is some(choice) { actions.push(:fail_fix(choice, none)) }
  }

  play(actions)
}

test "they agree that one method's failed fix leaves another's raised allowance alone" {
  (spoken, menu, password) = (
    Flaw { step: :settings, method: :voice },
    Flaw { step: :menu, method: :reader },
    Flaw { step: :password, method: :reader },
  )
  play([
    :report(spoken, spoken),
    :ship(0, []),
    :report(password, password),
    :report(menu, menu),
    :set_allowances(:wifi, 4, 2),
    :fail_fix(0, none),
    :ship(0, []),
  ])
}
