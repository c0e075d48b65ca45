// Describing a task, or editing its description: what's refused, what needs confirming, and what
// happens to its clocks.
part of state

const max_tasks = 500

// Describes a task by what a lead sent, and returns what was saved.
pub fn State.save_draft(
  edit self,
  id: Name,
  draft: TaskDraft,
  now: Moment,
  is_confirmed: Bool,
) -> Task {
  spec saved = (old @tasks).row(id)?.allowance
  claim if succeeds {
    @tasks.row(id) == result
      and (result.title, result.methods, result.routes)
        == (draft.title, draft.methods, draft.routes)
  }

  // An allowance that's left out never changes.
  claim if succeeds {
    result.allowance.blocked_days == (draft.allowance.blocked_days else saved?.blocked_days else 7)
      and result.allowance.detour_days
        == (draft.allowance.detour_days else saved?.detour_days else 30)
  }

  task = draft.completed(@tasks.read(id, current => current.allowance) else Allowance {})
  @describe_task(id, task, now, is_confirmed)
  task
}

// Adds a task, or replaces its description, and gives its allowances to its running clocks. Only a
// release can undo an edit that worsens a status, so that has to be confirmed. So does one that
// drops a bug, since a step that was only renamed is still blocked.
pub fn State.describe_task(
  edit self,
  id: Name,
  task: Task,
  now: Moment,
  is_confirmed: Bool = false,
) {
  claim succeeds
    == ((task.validate() succeeds)
      and ((old @tasks).has(id) or (old @tasks).size() < 500)
      and every method: Name { not (old self).is_milder_with(id, task, method) }
      and (is_confirmed or every method: Name { not (old self).is_worse_with(id, task, method) })
      and (is_confirmed or every bug: Name { not (old self).is_dropped_with(id, task, bug) }))

  // Nobody who relies on a task is left worse off by a slip.
  claim if not is_confirmed and (old self).clocks_are_right() {
    every other: Name {
      every method: Name {
        if (old self).has_method(other, method) {
          @true_status(other, method).severity <= (old self).true_status(other, method).severity
        }
      }
    }
  }

  // Nor does a slip take an unfixed bug off a task, even one that's not yet in anyone's way.
  claim if not is_confirmed {
    every other: Name {
      every block: Block {
        if some_bug_blocks(old @bugs, block) and (old self).has_route_through(other, block) {
          some_bug_blocks(@bugs, block) and @has_route_through(other, block)
        }
      }
    }
  }

  claim if succeeds {
    @tasks.row(id) == task and @tasks.differs_only_at(old @tasks, id)
  }

  claim if succeeds and (old self).clocks_are_right() {
    @clocks_are_right() and @is_after_saving(old @clocks, id, now)
  }

  claim if succeeds and (old self).clocks_are_right() { @eases_none(old @clocks) }
  claim if succeeds { @keeps_all_time(old @clocks, now) }
  claim if fails { identical(self, old self) }

  // No repair is due later than the saved allowances would make it.
  claim if succeeds and (old self).clocks_are_right() {
    every method: Name {
      clock = clock_in(@clocks, id, method)
      is_no_later(clock.deadline(), clock.deadline_under(task.allowance))
    }
  }

  // An edit of the allowances alone changes no status, start or days blocked.
  claim if (old self).clocks_are_right()
      and (old @tasks).row(id) is some(saved)
      and task == (Task { ..saved, allowance: task.allowance }) {
    every method: Name {
      clock_in(@clocks, id, method).has_same_past(clock_in(old @clocks, id, method))
    }
  }

  task.validate()
  if not @tasks.has(id) and @tasks.size() >= max_tasks {
    fail error.conflict("There are already {max_tasks} tasks.", code: "too_many_tasks")
  }

  blocked = @blocked_among(task.steps())
  if @would_ease_a_clock(id, task, blocked) {
    fail error.conflict(
      "That would reopen a route or drop a running clock, which only a release can do.",
      code: "clock_running",
    )
  }

  if not is_confirmed {
    warning = Warning {
      worsened_methods: @worsened_methods(id, task, blocked),
      dropped_bugs: @dropped_bugs(id, task),
    }

    if not warning.is_empty() { fail warning.to_error() }
  }

  replaced = @tasks.get(id)
  if replaced != task { @history.record_edit(id, replaced, now) }
  @tasks.put(id, task)
  @apply_allowance(id, task)
  @update_clocks_of(id, blocked, now)
}

fn State.apply_allowance(edit self, id: Name, task: Task) {
  claim @has_applied(old @clocks, id, task.methods, task.allowance)

  for at, method in task.methods {
    invariant @has_applied(old @clocks, id, task.methods[..at], task.allowance)

    clock = @clock(id, method)
    edited = clock.with_allowance(task.allowance)
    if edited != clock {
      @history.record_clock(id, method, clock)
      @clocks.put((id, method), edited)
    }
  }
}

// ## What an edit would do

fn State.would_ease_a_clock(self, id: Name, task: Task, blocked: BlockSet) -> Bool {
  proved require has_blocks_of(blocked, @bugs, task)
  claim result == any method: Name { @is_milder_with(id, task, method) }

  for row in @clocks.all().under(id) {
    invariant every method: Name {
      _rest.rows_left().get((id, method)) is not none or not @is_milder_with(id, task, method)
    }

    (_, method) = row.key()
    proof status_of_is_true(blocked, @bugs, task, method)
    status = if task.methods.has(method) { blocked.status_of(task, method) } else { Status.open }
    if status.severity < row.value().status().severity { return true }
  }

  false
}

fn State.worsened_methods(self, id: Name, task: Task, blocked: BlockSet) -> List<Name> {
  proved require has_blocks_of(blocked, @bugs, task)
  claim every method: Name { result.has(method) == @is_worse_with(id, task, method) }

  saved = @tasks.get(id) else return []
  task.methods.filter(method => {
    saved.methods.has(method)
      and blocked.status_of(task, method).severity > @clock(id, method).status().severity
  })
}

// Returns the unfixed bugs with a block that's on the saved task's routes, and not on `task`'s.
fn State.dropped_bugs(self, id: Name, task: Task) -> Set<Name> {
  claim every bug: Name { result.has(bug) == @is_dropped_with(id, task, bug) }

  var dropped = @tasks.read(id, saved => BlockSet.all_on(saved)) else return Set()
  dropped.remove_those_on(task)
  @bugs_with_any(dropped.list())
}
