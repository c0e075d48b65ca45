// What the history says of the clocks: their outages, and their recount after a failed fix.
part of state

// Returns a clock's outages, newest first.
pub fn State.outages(self, id: Name, method: Name, now: Moment) -> List<ListedOutage> {
  changes = @history.changes.all().values()
  var blocked = BlockedSpans()
  replayed = @replay(id, method, @descriptions_of(id), changes, edit blocked)
  list_outages(@clock(id, method), replayed, changes, now)
}

fn State.descriptions_of(self, id: Name) -> List<Description> {
  @history.descriptions_of(id, @known_task(id)).map(((task, span)) => Description(task, span))
}

// `blocked` has the steps that have been read for this method, so that tasks can share them.
fn State.replay(
  self,
  id: Name,
  method: Name,
  descriptions: [Description],
  changes: [Change],
  edit blocked: BlockedSpans,
) -> Replay {
  var replayed = Replay { clock: @history.first_clock(id, method) else @clock(id, method) }
  for description in descriptions {
    for step in description.steps {
      if blocked.has(step) { continue }
      blocked[step] = @history.spans_of(Block { step, method }, @is_blocked(step, method))
    }

    replayed.follow(description, method, blocked, changes)
  }

  replayed
}

// What the clocks of one recount share.
type Recount {
  failed: BlockedSteps,
  methods: Set<Name>,
  release: Int,  // This is the change that shipped the fix.
  changes: List<Change>,
  blocked: Map<Name, BlockedSpans> = Map(),
}

// Call this once the history has these blocks as lasting from the change `release` until now.
fn State.recount_clocks(edit self, blocks: [Block], release: Int, now: Moment) {
  claim if (old self).has_clocks_only_for_tasks() { @clocks_are_right() }
  claim @eases_none(old @clocks) and @keeps_all_time(old @clocks, now)

  var failed = BlockedSteps()
  failed.add(blocks)
  methods = Set.of(blocks.map(block => block.method))
  var recount = Recount { failed, methods, release, changes: @history.changes.all().values() }

  // The index by step would miss a task that has dropped the step since.
  ids = Set.of(@tasks.all().keys())
  blocked = @blocked_among(@steps_of(ids))
  for id in ids {
    invariant @eases_none(old @clocks) and @keeps_all_time(old @clocks, now)
    invariant every other: Name {
      every method: Name {
        if ids.has(other) and not _rest.has(other) {
          clock_in(@clocks, other, method).status() == @true_status(other, method)
        } else {
          @clocks.row((other, method)) == (old @clocks).row((other, method))
        }
      }
    }

    @recount_clocks_of(id, edit recount, now)
    task = @known_task(id)
    if @would_ease_a_clock(id, task, blocked)
        or not @worsened_methods(id, task, blocked).is_empty() {
      panic("a recount disagrees with the unfixed bugs about a status")
    }
  }
}

fn State.recount_clocks_of(edit self, id: Name, edit recount: Recount, now: Moment) {
  claim @eases_none(old @clocks) and @keeps_all_time(old @clocks, now)
  claim @keeps_clocks_apart_from(old @clocks, id)

  descriptions = @descriptions_of(id)
  for method in recount.methods {
    invariant @eases_none(old @clocks) and @keeps_all_time(old @clocks, now)
    invariant @keeps_clocks_apart_from(old @clocks, id)

    is_affected = descriptions.any(description => {
      description.span.until > recount.release
        and recount.failed.close_a_route(description.task, method, with_detours: true)
    })

    if not is_affected { continue }

    edit blocked = recount.blocked.get_or_insert(method, BlockedSpans())
    (clock, replayed) =
      (@clock(id, method), @replay(id, method, descriptions, recount.changes, edit blocked))
    @history.record_clock(id, method, clock)
    @clocks.put((id, method), clock.recounted(replayed.with_smallest_allowances(descriptions), now))
  }
}
