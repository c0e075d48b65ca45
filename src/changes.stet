// Reporting, closing, merging and shipping bugs. Each of those that can change a task's status
// updates its clocks and the history too.
part of state

const max_bugs_on_step = 100

pub fn State.report_bug(edit self, id: Name, title: Title, blocks: Blocks, now: Moment) {
  claim succeeds == (old self).can_report(id, blocks)
  claim if succeeds {
    @bugs.differs_only_at(old @bugs, id)
      and every block: Block { bug_blocks(@bugs, id, block) == blocks.has(block) }
  }

  claim if succeeds and (old self).clocks_are_right() { @all_updated(old @clocks, now) }
  claim if succeeds and (old self).clocks_are_right() { @eases_none(old @clocks) }

  @check_report(id, blocks)
  bug = Bug { title, blocks: distinct_blocks(blocks), reported_at: now }
  @history.record_report(@unblocked_among(bug.blocks), now)
  @bugs.insert(id, bug)
  proof other_tasks_stay_right(old self, self, blocks)
  @update_clocks(blocks, now)
  proof more_blocks_never_help(old self, self)
}

fn State.check_report(self, id: Name, blocks: [Block]) {
  claim succeeds == @can_report(id, blocks)

  if @bugs.has(id) {
    fail error.conflict("A bug already has that id.", code: "taken")
  }

  unknown = @blocks_on_no_task(blocks)
  for block in blocks {
    // A misspelled step or method would otherwise start no clock, and nobody would notice.
    error.check(
      not unknown.has(block),
      "No task has that step for that method.",
      code: "unknown_step",
    )

    if @bugs.count_by(it => it.blocking, (block.step, block.method)) >= max_bugs_on_step {
      fail error.conflict(
        "{max_bugs_on_step} bugs already block that step. Merge some.",
        code: "too_many_bugs",
      )
    }
  }
}

pub fn State.close_bug(edit self, id: Name, reason: Reason) {
  claim succeeds == is_unfixed(old @bugs, id)
  claim identical(@clocks, old @clocks)
  claim same_blocks(@bugs, old @bugs)
  claim if succeeds {
    has_only_new_stage(@bugs, old @bugs, id, :closed(Closure { reason }))
  }

  _ = @unfixed_bug(id)
  @set_stage(id, :closed(Closure { reason }))
}

pub fn State.reopen_bug(edit self, id: Name) {
  claim succeeds == is_unfixed(old @bugs, id)
  claim identical(@clocks, old @clocks)
  claim same_blocks(@bugs, old @bugs)
  claim if succeeds { has_only_new_stage(@bugs, old @bugs, id, :open) }

  _ = @unfixed_bug(id)
  @set_stage(id, :open)
}

// The surviving report takes on the duplicate's blocks, so the same steps stay blocked. Its fix
// will then lift them all, so only a lead may give it one that it didn't have.
pub fn State.merge_bug(edit self, id: Name, into: Name, role: Role) {
  claim if role is not (:lead | :admin) {
    succeeds
      == (id != into
        and is_unfixed(old @bugs, id)
        and is_unfixed(old @bugs, into)
        and every block: Block {
          if bug_blocks(old @bugs, id, block) { bug_blocks(old @bugs, into, block) }
        })
  }

  claim identical(@clocks, old @clocks)
  claim same_blocks(@bugs, old @bugs)
  claim if succeeds {
    not is_unfixed(@bugs, id) and every block: Block {
      bug_blocks(@bugs, into, block)
        == (bug_blocks(old @bugs, into, block) or bug_blocks(old @bugs, id, block))
    }
  }

  claim if succeeds {
    (old @bugs).row(id) is some(gone)
      and (old @bugs).row(into) is some(kept)
      and @bugs.row(id) == Bug { ..gone, stage: :merged(Merger { into }) }
      and @bugs.row(into)?.reported_at == min(gone.reported_at, kept.reported_at)
  }

  claim every other: Name {
    if other != id and other != into { @bugs.row(other) == (old @bugs).row(other) }
  }

  error.check(id != into, "A bug can't be merged into itself.", code: "same_bug")
  (duplicate, survivor) = (@unfixed_bug(id), @unfixed_bug(into))
  blocks = if survivor.has_blocks(duplicate.blocks) {
    survivor.blocks
  } else if role.rank >= Role.lead.rank {
    distinct_blocks(survivor.blocks + duplicate.blocks)
  } else {
    fail error.forbidden(
      "Only a lead can merge a bug into one that lacks some of its blocks.",
      code: "needs_lead",
    )
  }

  reported_at = min(survivor.reported_at, duplicate.reported_at)
  @bugs.put(into, Bug { ..survivor, blocks, reported_at })
  @set_stage(id, :merged(Merger { into }))
}

// Records that a release has shipped with fixes for these bugs.
pub fn State.ship(edit self, release: Name, bug_ids: [Name], now: Moment) {
  claim if succeeds and (old self).clocks_are_right() { @all_updated(old @clocks, now) }
  claim if succeeds and (old self).clocks_are_right() { @eases_only_by_own_fix(old self) }
  claim if succeeds {
    every id: Name {
      is_after_release(@bugs, old @bugs, id, bug_ids.has(id), release, now)
    }
  }

  // It's never refused for bugs that still block, and gives the status that their fix showed.
  claim succeeds == every id in bug_ids { is_unfixed(old @bugs, id) }
  claim if succeeds and (old self).clocks_are_right() {
    every id: Name {
      every method: Name {
        if @tasks.row(id) is some(task) and task.methods.has(method) {
          clock_in(@clocks, id, method).status()
            == status_once_shipped(old @bugs, bug_ids, task, method)
        }
      }
    }
  }

  var lifted = Set<Block>()
  for at, id in bug_ids {
    invariant every done in bug_ids[..at] {
      @bugs.row(done) is some(bug)
        and bug.is_blocking()
        and every block in bug.blocks { lifted.has(block) }
    }

    lifted.extend(@unfixed_bug(id).blocks)
  }

  for at, id in bug_ids {
    invariant every other: Name {
      is_after_release(@bugs, old @bugs, other, bug_ids[..at].has(other), release, now)
    }

    @set_stage(id, :shipped(Shipment { release, at: now }))
  }

  blocks = lifted.keys()
  @history.record_release(release, bug_ids, @unblocked_among(blocks), now)
  proof shipping_gives_what_was_shown(@bugs, old @bugs, bug_ids)
  proof other_tasks_stay_right(old self, self, blocks)
  @update_clocks(blocks, now)
}

// Fails unless there's such a bug, and it's still waiting for a fix of its own.
fn State.unfixed_bug(self, id: Name) -> Bug {
  bug = @unmerged_bug(id)
  if bug.stage is :shipped(_) {
    fail error.conflict("That bug's fix has already shipped.", code: "already_shipped")
  }

  bug
}

fn State.unmerged_bug(self, id: Name) -> Bug {
  bug = @bugs.get(id) else fail error.not_found("There's no such bug.")
  if bug.stage is :merged(_) {
    fail error.conflict("Use the bug that this one was merged into.", code: "already_merged")
  }

  bug
}

fn State.set_stage(edit self, id: Name, stage: Stage) {
  if not @bugs.update(id, bug => { bug.stage = stage }) { panic("a bug was removed") }
}

fn State.update_clocks_of(edit self, id: Name, blocked: BlockSet, now: Moment) {
  proved require @tasks.row(id) is some(saved) and has_blocks_of(blocked, @bugs, saved)
  claim every other: Name {
    every method: Name {
      if other == id and @has_method(id, method) {
        @is_updated(old @clocks, id, method, now)
      } else {
        @clocks.row((other, method)) == (old @clocks).row((other, method))
      }
    }
  }

  task = @known_task(id)
  for at, method in task.methods {
    invariant every other: Name {
      every listed: Name {
        if other == id and task.methods[..at].has(listed) {
          @is_updated(old @clocks, id, listed, now)
        } else {
          @clocks.row((other, listed)) == (old @clocks).row((other, listed))
        }
      }
    }

    proof status_of_is_true(blocked, @bugs, task, method)
    (clock, status) = (@clock(id, method), blocked.status_of(task, method))
    if status != clock.status() {
      @history.record_clock(id, method, clock)
      @clocks.put((id, method), clock.with_status(status, task.allowance, now))
    }
  }
}

// Call this once these blocks have been added or lifted.
fn State.update_clocks(edit self, blocks: [Block], now: Moment) {
  claim if (old self).is_right_apart_from(blocks) { @all_updated(old @clocks, now) }

  ids = @tasks_with_steps_of(blocks)
  blocked = @blocked_among(@steps_of(ids))
  for id in ids {
    invariant every other: Name {
      every method: Name {
        if ids.has(other) and not _rest.has(other) and @has_method(other, method) {
          @is_updated(old @clocks, other, method, now)
        } else {
          @clocks.row((other, method)) == (old @clocks).row((other, method))
        }
      }
    }

    @update_clocks_of(id, blocked, now)
  }
}
