// The rules that every change has to keep, including those made by routes that are added later.
part of state

pub State is saved_state.Stored {
  keeps_members = true

  // This runs after every change, whichever route made it. If a rule is broken, nothing is saved.
  fn rules(before: State, after: State, edit tx: Tx) {
    // A new table won't compile until it's listed here.
    State { tasks, bugs, clocks, history: _ } = after

    tasks_stay = tasks.all_changes(before.tasks, (_, _, task) => task is not none)
    kept_tasks = tx.keeps_rule("a task is never removed", tasks_stay)
    proved require kept_tasks

    // A proof can't see that `tx` has the role that a route's caller needed. So the next four
    // rules are only checked.
    is_lead = tx.role >= Role.lead.rank
    tx.guard_rule(
      "only a lead describes a task",
      is_lead or tasks.all_changes(before.tasks, (_, _, _) => false),
    )

    none_reported = bugs.all_changes(before.bugs, (_, earlier, _) => earlier is not none)
    tx.guard_rule(
      "only a tester or a lead reports a bug",
      none_reported or tx.role >= Role.tester.rank,
    )

    none_shipped = bugs.all_changes(
      before.bugs,
      (_, earlier, later) => is_shipped(earlier) or not is_shipped(later),
    )
    tx.guard_rule("only a lead records a release", none_shipped or is_lead)

    // Saving a task again can move its deadlines, and yet leave its row as it was.
    tx.guard_rule(
      "only a lead or a report changes a clock",
      is_lead or not none_reported or clocks.all_changes(before.clocks, (_, _, _) => false),
    )

    blocks_stay = bugs.all_changes(
      before.bugs,
      (_, earlier, later) => is_shipped(later) or after.keeps_blocks_of(earlier),
    )
    kept_blocks = tx.keeps_rule("only a shipped fix unblocks a step", blocks_stay)
    proved require kept_blocks

    reports_stay = bugs.all_changes(before.bugs, (_, earlier, later) => {
      if earlier is some(bug) { bug.is_blocking() and later is not none } else { true }
    })

    kept_reports =
      tx.keeps_rule("a report is never removed, and a merge or a release is final", reports_stay)
    proved require kept_reports

    // Otherwise another bug's fix could unblock a step that this one still breaks.
    own_blocks_stay =
      bugs.all_changes(before.bugs, (_, earlier, later) => after.carries_blocks(earlier, later))
    kept_own_blocks =
      tx.keeps_rule("a report keeps its blocks, and a merge's survivor gets them", own_blocks_stay)
    proved require kept_own_blocks

    // A release lifts all of a report's blocks, so whoever adds one decides what counts as fixed.
    none_gained = bugs.all_changes(before.bugs, (_, earlier, later) => {
      if earlier is some(bug) and later is some(edited) {
        bug.has_blocks(edited.blocks)
      } else {
        true
      }
    })

    kept_scope = tx.keeps_rule("only a lead adds a block to a report", none_gained or is_lead)
    proved require kept_scope

    time_is_kept = clocks.all_changes(
      before.clocks,
      (_, earlier, later) => keeps_time_blocked(earlier, later, tx.now),
    )
    kept_time = tx.keeps_rule("time already blocked is never reduced", time_is_kept)
    proved require kept_time

    none_eased =
      clocks.all_changes(before.clocks, (_, earlier, later) => not is_eased(earlier, later))
    tx.guard_rule("only a shipped fix eases a clock", none_eased or not none_shipped)
    tx.guard_rule(
      "a clock is eased only as far as its own routes have reopened",
      none_eased or after.eases_only_reopened(before, tx.now),
    )

    none_lowered = tx.members.new_roles().all(new => new.role == Role.admin.rank)
    tx.guard_rule(
      "whoever lowers a role is left an admin",
      none_lowered or tx.members.get(tx.user_id)?.role == Role.admin.rank,
    )

    // Checking every clock would be too slow, so these are proved of each route, and never run.
    if not tx.skips_proof {
      proved require if before.clocks_are_right() { after.clocks_are_right() }
      proved require if before.clocks_are_right() {
        after.all_updated(before.clocks, tx.now)
          or has_new_failed_fix(bugs, before.bugs)
          or (identical(bugs, before.bugs)
            and any id: Name { after.is_after_saving(before.clocks, id, tx.now) })
      }

      proved require if before.clocks_are_right() { after.eases_only_by_own_fix(before) }
    }
  }
}

fn is_shipped(bug: Bug?) -> Bool { bug?.stage is some(:shipped(_)) }

fn State.keeps_blocks_of(self, earlier: Bug?) -> Bool {
  bug = earlier else return true
  not bug.is_blocking() or bug.blocks.all(block => @is_blocked(block.step, block.method))
}

fn State.carries_blocks(self, earlier: Bug?, later: Bug?) -> Bool {
  bug = earlier else return true
  edited = later else return false
  :merged(merger) = edited.stage else return edited.has_blocks(bug.blocks)
  @bugs.get(merger.into) is some(survivor)
    and survivor.is_blocking()
    and survivor.has_blocks(bug.blocks)
}

// It goes by each task as it was described before, so that only a lifted block can reopen a route.
fn State.eases_only_reopened(self, before: State, now: Moment) -> Bool {
  var eased = Set<Name>()
  _ = @clocks.all_changes(before.clocks, ((id, _), earlier, later) => {
    if is_eased(earlier, later) { _ = eased.add(id) }
    true
  })

  blocked = @blocked_among(before.steps_of(eased))
  @clocks.all_changes(before.clocks, ((id, method), earlier, later) => {
    not is_eased(earlier, later)
      or before.tasks.read(id, task => {
        status = blocked.status_of(task, method)
        earlier is some(clock) and later == clock.with_status(status, task.allowance, now)
      }) == true
  })
}

fn keeps_time_blocked(before: RepairClock?, after: RepairClock?, now: Moment) -> Bool {
  earlier = before else return true
  after is some(later) and later.time_blocked(now) >= earlier.time_blocked(now)
}

// Whether a running clock has stopped, or got a milder status or a later deadline.
fn is_eased(before: RepairClock?, after: RepairClock?) -> Bool {
  (earlier, later) = (before else RepairClock(), after else RepairClock())
  old_deadline = earlier.deadline() else return false
  new_deadline = later.deadline() else return true
  new_deadline > old_deadline or later.status().severity < earlier.status().severity
}
