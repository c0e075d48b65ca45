// Reporting a fix that didn't work, and the recount of the clocks that follows.
part of state

const max_days_to_recount = 90

// Reports that the fix for the bug `shipped` never lifted these blocks.
pub fn State.report_failed_fix(
  edit self,
  id: Name,
  title: Title,
  blocks: Blocks,
  shipped: Name,
  now: Moment,
) {
  claim succeeds
    == ((old self).can_report(id, blocks) and (old self).can_have_failed(shipped, blocks, now))
  claim if fails { identical(self, old self) }
  claim if succeeds {
    @bugs.differs_only_at(old @bugs, id)
      and @bugs.row(id)?.failed_fix_of == shipped
      and every block: Block { bug_blocks(@bugs, id, block) == blocks.has(block) }
  }

  claim if succeeds and (old self).clocks_are_right() { @clocks_are_right() }

  // Whatever the history holds, nobody loses anything by the report.
  claim if succeeds {
    @eases_none(old @clocks) and @keeps_all_time(old @clocks, now)
  }

  @check_report(id, blocks)
  fix = @recountable_fix(shipped, blocks, now)

  bug = Bug { title, blocks: distinct_blocks(blocks), reported_at: now, failed_fix_of: shipped }
  @history.record_report(@unblocked_among(bug.blocks), now)
  @history.record_failed_fix(shipped, bug.blocks)
  @bugs.insert(id, bug)
  @recount_clocks(blocks, fix.change, now)
}

// Fails unless this bug's fix can still be reported to have failed for these blocks.
fn State.recountable_fix(self, shipped: Name, blocks: [Block], now: Moment) -> ShippedFix {
  claim succeeds == @can_have_failed(shipped, blocks, now)

  bug = @unmerged_bug(shipped)
  :shipped(shipment) =
    bug.stage else fail error.conflict("That bug's fix hasn't shipped.", code: "not_shipped")
  fix = @history.fixes.get(shipped)
    else fail error.conflict("That fix shipped before the service could recount.", code: "too_old")
  if now - shipment.at > 24h * max_days_to_recount {
    fail error.conflict("That fix shipped over {max_days_to_recount} days ago.", code: "too_old")
  }

  error.check(
    bug.has_blocks(blocks),
    "That bug didn't have all of these blocks.",
    code: "not_in_fix",
  )
  if blocks.any(block => fix.failed.has(block)) {
    fail error.conflict(
      "That fix was already reported to have failed for one of these blocks.",
      code: "already_failed",
    )
  }

  fix
}

// What the clocks of one recount share.
type Recount {
  failed: BlockSet,
  fix_change: Int,  // This is the number of the change that shipped the fix.
  lookups: Lookups,
}

// Call this once the history has these blocks as lasting from `fix_change` until now.
fn State.recount_clocks(edit self, blocks: [Block], fix_change: Int, now: Moment) {
  claim if (old self).has_clocks_only_for_tasks() { @clocks_are_right() }
  claim @eases_none(old @clocks) and @keeps_all_time(old @clocks, now)

  var failed = BlockSet()
  failed.add(blocks)
  methods = Set.of(blocks.map(block => block.method)).keys()
  var recount = Recount { failed, fix_change, lookups: Lookups { methods } }

  // The index by step would miss a task that has dropped the step since.
  ids = Set.of(@tasks.all().keys())
  blocked = @blocked_among(@steps_of(ids))
  for id in ids {
    invariant @eases_none(old @clocks) and @keeps_all_time(old @clocks, now)
    invariant every other: Name {
      every method: Name {
        if ids.has(other) and not _rest.has(other) {
          clock_in(@clocks, other, method).status() == @true_status(other, method)
        } else {
          @clocks.row((other, method)) == (old @clocks).row((other, method))
        }
      }
    }

    @recount_clocks_of(id, edit recount, now)
    if not @statuses_agree(id, blocked) {
      panic("a recount disagrees with the unfixed bugs about a status")
    }
  }
}

fn State.recount_clocks_of(edit self, id: Name, edit recount: Recount, now: Moment) {
  claim @eases_none(old @clocks) and @keeps_all_time(old @clocks, now)
  claim @keeps_clocks_apart_from(old @clocks, id)

  replays = @replay(id, @affected_methods(id, recount), edit recount.lookups)
  for replayed in replays {
    invariant @eases_none(old @clocks) and @keeps_all_time(old @clocks, now)
    invariant @keeps_clocks_apart_from(old @clocks, id)

    (method, clock) = (replayed.method, @clock(id, replayed.method))
    recounted = clock.recounted(replayed.clock, now)
    @history.record_clock(id, method, clock)
    if recounted.hold is some(deadline) { @history.record_hold(id, method, deadline) }
    @clocks.put((id, method), recounted.clock)
  }
}

// Returns the methods that have had one of the failed blocks on a route since the release.
fn State.affected_methods(self, id: Name, recount: Recount) -> List<Name> {
  var affected = Set<Name>()
  @history.visit_descriptions(id, @known_task(id), (task, span) => {
    if span.until <= recount.fix_change { return }
    for method in recount.lookups.methods {
      if not affected.has(method) and recount.failed.has_any_on(task, method, with_detours: true) {
        _ = affected.add(method)
      }
    }
  })

  affected.keys()
}

// Whether each of the task's clocks has the status that the unfixed bugs give it.
fn State.statuses_agree(self, id: Name, blocked: BlockSet) -> Bool {
  proved require @tasks.row(id) is some(saved) and has_blocks_of(blocked, @bugs, saved)
  claim result == every method: Name {
    clock_in(@clocks, id, method).status() == @true_status(id, method)
  }

  // They agree just when saving the task as it is would neither improve nor worsen any of them.
  task = @known_task(id)
  not @would_ease_a_clock(id, task, blocked) and @worsened_methods(id, task, blocked).is_empty()
}
