// Asks the history about a task's clocks, and changes nothing. replay.stet does the running.
part of state

// Returns a clock's outages, newest first.
pub fn State.outages(self, id: Name, method: Name, now: Moment) -> List<ListedOutage> {
  var lookups = Lookups { methods: [method] }
  replays = @replay(id, [method], edit lookups)
  list_outages(@clock(id, method), replays[0], @history, now)
}

// Runs the task's clocks for these methods together, so that each description is read only once.
fn State.replay(self, id: Name, methods: [Name], edit lookups: Lookups) -> List<Replay> {
  if methods.is_empty() { return [] }

  var replays = methods.map(method => Replay {
    method,
    clock: @history.first_clock(id, method) else @clock(id, method),
    holds: @history.holds_of(id, method),
  })

  @history.visit_descriptions(id, @known_task(id), (task, span) => {
    description = Description(task, span, @look_up_steps(task, edit lookups))
    for edit replayed in replays { replayed.follow(description, @history, edit lookups) }
  })

  replays
}

// Returns those of the task's steps that have ever been blocked, and adds them to `lookups`.
fn State.look_up_steps(self, task: Task, edit lookups: Lookups) -> List<Name> {
  var steps = List<Name>()
  for step in task.steps() {
    if not lookups.blocked.has(step) {
      if @bugs.count_by(it => it.step, step) == 0 and not @history.has_lifted(step) { continue }
      lookups.blocked[step] = @blocked_spans(step, lookups.methods)
    }

    steps.push(step)
  }

  steps
}

fn State.blocked_spans(self, step: Name, methods: [Name]) -> BlockedSpans {
  var blocked = BlockedSpans()
  for method in methods {
    spans = @history.spans_of(Block { step, method }, @is_blocked(step, method))
    if not spans.is_empty() { blocked[method] = spans }
  }

  blocked
}
