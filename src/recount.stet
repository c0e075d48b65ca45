// What the history says of the clocks: their outages, and their recount after a failed fix.
part of state

// Returns a clock's outages, newest first.
pub fn State.outages(self, id: Name, method: Name, now: Moment) -> List<ListedOutage> {
  var lookups = Lookups { methods: [method] }
  replays = @replay(id, [method], edit lookups)
  list_outages(@clock(id, method), replays[0], @history, now)
}

// Runs the task's clocks for these methods together, so that each description is read only once.
fn State.replay(self, id: Name, methods: [Name], edit lookups: Lookups) -> List<Replay> {
  if methods.is_empty() { return [] }

  var replays = methods.map(method => Replay {
    method,
    clock: @history.first_clock(id, method) else @clock(id, method),
    holds: @history.holds_of(id, method),
  })

  @history.visit_descriptions(id, @known_task(id), (task, span) => {
    description = Description(task, span, @look_up_steps(task, edit lookups))
    for edit replayed in replays { replayed.follow(description, @history, edit lookups) }
  })

  replays
}

// Returns those of the task's steps that have ever been blocked, and adds them to `lookups`.
fn State.look_up_steps(self, task: Task, edit lookups: Lookups) -> List<Name> {
  var steps = List<Name>()
  for step in task.steps() {
    if not lookups.blocked.has(step) {
      if @bugs.count_by(it => it.step, step) == 0 and not @history.has_lifted(step) { continue }
      lookups.blocked[step] = @blocked_spans(step, lookups.methods)
    }

    steps.push(step)
  }

  steps
}

fn State.blocked_spans(self, step: Name, methods: [Name]) -> BlockedSpans {
  var blocked = BlockedSpans()
  for method in methods {
    spans = @history.spans_of(Block { step, method }, @is_blocked(step, method))
    if not spans.is_empty() { blocked[method] = spans }
  }

  blocked
}

// What the clocks of one recount share.
type Recount {
  failed: BlockedSteps,
  release: Int,  // This is the change that shipped the fix.
  lookups: Lookups,
}

// Call this once the history has these blocks as lasting from the change `release` until now.
fn State.recount_clocks(edit self, blocks: [Block], release: Int, now: Moment) {
  claim if (old self).has_clocks_only_for_tasks() { @clocks_are_right() }
  claim @eases_none(old @clocks) and @keeps_all_time(old @clocks, now)

  var failed = BlockedSteps()
  failed.add(blocks)
  methods = Set.of(blocks.map(block => block.method)).keys()
  var recount = Recount { failed, release, lookups: Lookups { methods } }

  // The index by step would miss a task that has dropped the step since.
  ids = Set.of(@tasks.all().keys())
  blocked = @blocked_among(@steps_of(ids))
  for id in ids {
    invariant @eases_none(old @clocks) and @keeps_all_time(old @clocks, now)
    invariant every other: Name {
      every method: Name {
        if ids.has(other) and not _rest.has(other) {
          clock_in(@clocks, other, method).status() == @true_status(other, method)
        } else {
          @clocks.row((other, method)) == (old @clocks).row((other, method))
        }
      }
    }

    @recount_clocks_of(id, edit recount, now)
    task = @known_task(id)
    if @would_ease_a_clock(id, task, blocked)
        or not @worsened_methods(id, task, blocked).is_empty() {
      panic("a recount disagrees with the unfixed bugs about a status")
    }
  }
}

fn State.recount_clocks_of(edit self, id: Name, edit recount: Recount, now: Moment) {
  claim @eases_none(old @clocks) and @keeps_all_time(old @clocks, now)
  claim @keeps_clocks_apart_from(old @clocks, id)

  replays = @replay(id, @affected_methods(id, recount), edit recount.lookups)
  for replayed in replays {
    invariant @eases_none(old @clocks) and @keeps_all_time(old @clocks, now)
    invariant @keeps_clocks_apart_from(old @clocks, id)

    (method, clock) = (replayed.method, @clock(id, replayed.method))
    recounted = clock.recounted(replayed.clock, now)
    @history.record_clock(id, method, clock)
    if recounted.hold is some(deadline) { @history.record_hold(id, method, deadline) }
    @clocks.put((id, method), recounted.clock)
  }
}

// Returns the methods that have had one of the failed blocks on a route since the release.
fn State.affected_methods(self, id: Name, recount: Recount) -> List<Name> {
  var affected = Set<Name>()
  @history.visit_descriptions(id, @known_task(id), (task, span) => {
    if span.until <= recount.release { return }
    for method in recount.lookups.methods {
      if not affected.has(method)
          and recount.failed.close_a_route(task, method, with_detours: true) {
        _ = affected.add(method)
      }
    }
  })

  affected.keys()
}
