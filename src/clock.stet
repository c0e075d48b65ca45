// The repair clock of one task, for one access method.
import server/store
import ./essential { Allowance, Status }

const day = 24h

type Elapsed = Duration where it >= 0s

// An unbroken stretch of time with no main route. It may go back and forth between a detour and
// being blocked, and it keeps its allowance until the task is saved or the clock is recounted.
data Outage {
  started_at: Moment,
  allowance: Allowance,
  blocked_since: Moment? = none,  // It's none while there's a detour.
  blocked_earlier: Elapsed = 0s,
  held_deadline: Moment? = none,  // See "Holds", below.
}

// It runs while there's an outage.
pub type RepairClock { outage: Outage? = none, blocked_in_past_outages: Elapsed = 0s }
pub RepairClock is store.Row

pub fn RepairClock.new() -> RepairClock { RepairClock {} }

fn Outage.time_blocked(self, now: Moment) -> Elapsed {
  since = @blocked_since else return @blocked_earlier

  // If the machine's clock has been set back, that mustn't take away what was already counted.
  @blocked_earlier + max(now - since, 0s)
}

fn Outage.end_of_allowance(self) -> Moment {
  long = @started_at + day * @allowance.detour_days
  since = @blocked_since else return long
  min(long, since + (day * @allowance.blocked_days - @blocked_earlier))
}

pub fn RepairClock.status(self) -> Status {
  outage = @outage else return :open
  if outage.blocked_since is none { :detour } else { :blocked }
}

pub fn RepairClock.started_at(self) -> Moment? { @outage?.started_at }

// All the time for which no route remained, in this outage and every earlier one.
pub fn RepairClock.time_blocked(self, now: Moment) -> Duration {
  outage = @outage else return @blocked_in_past_outages
  @blocked_in_past_outages + outage.time_blocked(now)
}

// A day adds a day to the count if the task is blocked, and nothing otherwise.
pub proof fn blocked_time_is_counted(clock: RepairClock, now: Moment, then: Moment) {
  require (clock.outage?.blocked_since else now) <= now <= then
  require clock.time_blocked(then) < 24h * 365 * 30_000  // A Duration can't be much longer.

  claim clock.time_blocked(then) - clock.time_blocked(now)
    == if clock.status() is :blocked { then - now } else { 0s }
}

pub fn RepairClock.days_blocked(self, now: Moment) -> Int {
  claim result >= 0 and 24h * result <= @time_blocked(now)
  claim @time_blocked(now) - 24h * result < 24h

  @time_blocked(now) / day
}

// The whole days with no route in the outage that's running, if any.
pub fn RepairClock.days_in_outage(self, now: Moment) -> Int {
  outage = @outage else return 0
  outage.time_blocked(now) / day
}

// Waiting never takes a day away, and nor does a change of status.
pub proof fn days_blocked_never_go_down(
  clock: RepairClock,
  status: Status,
  allowance: Allowance,
  now: Moment,
  then: Moment,
) {
  require now <= then

  claim clock.days_blocked(then) >= clock.days_blocked(now)
  claim clock.with_status(status, allowance, now).days_blocked(then) >= clock.days_blocked(now)
}

// The deadline that it would have if its outage had had this allowance all along.
pub spec fn RepairClock.deadline_under(self, allowance: Allowance) -> Moment? {
  outage = try @outage
  long = outage.started_at + 24h * allowance.detour_days
  if outage.blocked_since is some(since) {
    min(long, since + (24h * allowance.blocked_days - outage.blocked_earlier))
  } else {
    long
  }
}

pub spec fn RepairClock.has_same_past(self, other: RepairClock) -> Bool {
  @status() == other.status() and @started_at() == other.started_at() and every now: Moment {
    @time_blocked(now) == other.time_blocked(now)
      and @days_in_outage(now) == other.days_in_outage(now)
  }
}

pub fn RepairClock.deadline(self) -> Moment? {
  claim (result is none) == (@status() is :open)

  outage = try @outage
  held = outage.held_deadline else return outage.end_of_allowance()
  min(held, outage.end_of_allowance())
}

// Whether it's due sooner than this allowance would make it. Given its task's, that's the API's
// `deadline_held`. It isn't the same as having a hold, since a cut can overtake one, and in older
// data a clock may have a shorter allowance than its task.
pub fn RepairClock.is_due_sooner_than(self, allowance: Allowance) -> Bool {
  claim result
    == (@deadline() is some(due) and @deadline_under(allowance) is some(allowed) and due < allowed)

  outage = @outage else return false
  @deadline() is some(due) and due < Outage { ..outage, allowance }.end_of_allowance()
}

pub fn RepairClock.is_overdue(self, now: Moment) -> Bool {
  // A task is overdue once its outage has used up either allowance, or passed a deadline that's
  // held.
  claim if now >= Moment.epoch() {
    if @outage is some(outage) and now >= (outage.blocked_since else now) {
      result
        == (now - outage.started_at > 24h * outage.allowance.detour_days
          or (outage.held_deadline is some(held) and now > held)
          or (@status() is :blocked
            and outage.time_blocked(now) > 24h * outage.allowance.blocked_days))
    }
  }

  claim if @status() is :open { not result }

  @deadline() is some(deadline) and deadline < now
}

// Returns the clock as it is once the task has `status`. `allowance` is used if that starts it.
// `is_replayed_edit` says that a replay found an edit to have caused the change.
pub fn RepairClock.with_status(
  self,
  status: Status,
  allowance: Allowance,
  now: Moment,
  is_replayed_edit: Bool = false,
) -> RepairClock {
  claim result.status() == status
  claim if status == @status() { result == self }
  claim if @status() is :open and status is :blocked {
    result.deadline() == now + 24h * allowance.blocked_days
  }

  claim if @status() is :open and status is :detour {
    result.deadline() == now + 24h * allowance.detour_days
  }

  // An outage begins now, with all of both allowances, whichever of them applies first.
  claim if @status() is :open and result.outage is some(outage) {
    outage.started_at == now
      and outage.allowance == allowance
      and outage.blocked_earlier == 0s
      and outage.held_deadline is none
  }

  claim if status is :blocked and @status() is not :blocked { result.outage?.blocked_since == now }

  // Losing the detour leaves what's left of the short allowance, unless it was due sooner.
  claim if @outage is some(outage) and @status() is :detour and status is :blocked {
    long = outage.started_at + 24h * outage.allowance.detour_days
    result.deadline() == min(
      min(long, outage.held_deadline else long),
      now + (24h * outage.allowance.blocked_days - outage.time_blocked(now)),
    )
  }

  claim if @outage is some(outage)
      and status is :detour
      and ((@status() is :blocked and not is_replayed_edit) or outage.held_deadline is none) {
    result.deadline() == outage.started_at + 24h * outage.allowance.detour_days
  }

  // Going between a detour and being blocked starts nothing afresh.
  claim if @outage is some(earlier) and result.outage is some(later) {
    is_released = status.severity < @status().severity and not is_replayed_edit
    later.started_at == earlier.started_at
      and later.allowance == earlier.allowance
      and later.held_deadline == (if is_released { none } else { earlier.held_deadline })
      and later.time_blocked(now) == earlier.time_blocked(now)
  }

  // No blocked time is made up or lost. A change of status saves the time so far, which then
  // holds even if the machine's clock is set back.
  claim result.time_blocked(now) == @time_blocked(now)
  claim every then: Moment {
    if then >= now or status != @status() { result.time_blocked(then) >= @time_blocked(now) }
  }

  // Making things worse never buys time.
  claim if status.severity >= @status().severity and @deadline() is some(earlier) {
    result.deadline() is some(later) and later <= earlier
  }

  if status == @status() { return self }
  if status is :open {
    return RepairClock { blocked_in_past_outages: @time_blocked(now) }
  }

  var outage = @outage else Outage { started_at: now, allowance }
  outage.blocked_earlier = outage.time_blocked(now)
  outage.blocked_since = if status is :blocked { now } else { none }
  if @ends_hold(status, is_replayed_edit) { outage.held_deadline = none }
  RepairClock { ..self, outage }
}

// Returns the clock as if its outage had begun with `allowance`, but due no later than it is.
pub fn RepairClock.with_allowance(self, allowance: Allowance) -> RepairClock {
  spec would_be_later =
    @deadline() is some(own) and @deadline_under(allowance) is some(new) and own < new
  claim result.has_same_past(self)
  claim if @status() is :open { result == self } else { result.outage?.allowance == allowance }
  claim if @deadline() is some(was_due) {
    @deadline_under(allowance) is some(due) and result.deadline() == min(was_due, due)
  }

  claim result.outage?.held_deadline
    == if would_be_later { @deadline() } else { @outage?.held_deadline }

  // Unless it holds the deadline, later changes of status go by the new allowance alone.
  claim if not would_be_later {
    every status: Status {
      every now: Moment {
        next = result.with_status(status, allowance, now)
        next.deadline() == next.deadline_under(allowance)
      }
    }
  }

  outage = @outage else return self
  edited = RepairClock { ..self, outage: Outage { ..outage, allowance } }
  edited.with_hold(@hold_needed_by(edited))
}

// ## Holds
// Only a release may put off a repair. So when a raised allowance or a recount would, the clock is
// held at the deadline that it had. These three functions are all that begins or ends a hold.

// A hold begins when this clock is replaced by one that's due later. Returns the deadline to hold.
fn RepairClock.hold_needed_by(self, replacement: RepairClock) -> Moment? {
  (due, would_be_due) = (try @deadline(), try replacement.deadline())
  if would_be_due > due { due } else { none }
}

// Returns the clock, held at `deadline` unless that's none or it's already held at a sooner one.
pub fn RepairClock.with_hold(self, deadline: Moment?) -> RepairClock {
  claim result.has_same_past(self) and result.outage?.allowance == @outage?.allowance
  claim if @deadline() is some(due) { result.deadline() == min(due, deadline else due) }

  held = deadline else return self
  var outage = @outage else return self
  outage.held_deadline = min(held, outage.held_deadline else held)
  RepairClock { ..self, outage }
}

// A hold ends with its outage, or when a release improves the status. Nothing else improves a
// running clock's, but a replay can find that an edit did, and the hold outlasts that.
fn RepairClock.ends_hold(self, status: Status, is_replayed_edit: Bool) -> Bool {
  status.severity < @status().severity and not is_replayed_edit
}

// ## Recounts

// `hold` is the deadline that the recount held, if it did.
pub data Recounted { clock: RepairClock, hold: Moment? }

// Returns the clock that a recount saves in place of this one. That's `replayed`, held at this
// one's deadline if that's sooner.
pub fn RepairClock.recounted(self, replayed: RepairClock, now: Moment) -> Recounted {
  require replayed.status().severity >= @status().severity
  claim result.clock.status() == replayed.status()
  claim not result.clock.is_due_after(self) and not result.clock.is_due_after(replayed)
  claim result.clock.time_blocked(now) == max(@time_blocked(now), replayed.time_blocked(now))
  claim if not replayed.is_due_after(self) and replayed.time_blocked(now) >= @time_blocked(now) {
    result.clock == replayed
  }

  claim result.clock.outage?.allowance == replayed.outage?.allowance
  claim if replayed.deadline() is some(due) and replayed.takes_in(self, now) {
    result.clock.has_same_past(replayed)
      and result.clock.deadline() == min(due, @deadline() else due)
  }

  claim result.hold == if replayed.is_due_after(self) { @deadline() } else { none }

  hold = @hold_needed_by(replayed)
  sooner = if hold is none { replayed } else { replayed.with_hold(hold).started_by(self) }
  time_blocked = max(@time_blocked(now), replayed.time_blocked(now))
  Recounted { clock: sooner.blocked_at_least(time_blocked, now), hold }
}

pub spec fn RepairClock.is_due_after(self, other: RepairClock) -> Bool {
  @deadline() is some(own) and other.deadline() is some(due) and own > due
}

// This is so of a replay and the clock that it replaces, unless the machine's clock was set back.
// The next two functions make up for that.
spec fn RepairClock.takes_in(self, other: RepairClock, now: Moment) -> Bool {
  @time_blocked(now) >= other.time_blocked(now)
    and if other.started_at() is some(start) { @started_at() is some(own) and own <= start }
}

fn RepairClock.started_by(self, other: RepairClock) -> RepairClock {
  var outage = @outage else return self
  outage.started_at = min(outage.started_at, other.started_at() else return self)
  RepairClock { ..self, outage }
}

fn RepairClock.blocked_at_least(self, time: Duration, now: Moment) -> RepairClock {
  claim result.status() == @status() and not result.is_due_after(self)
  claim result.time_blocked(now) == max(time, @time_blocked(now))

  if @time_blocked(now) >= time { return self }

  // A running stretch is counted ahead, so that putting the machine's clock right adds nothing.
  if @outage is some(outage) and outage.blocked_since is some(since) {
    blocked_earlier = time - @blocked_in_past_outages
    blocked_since = since + (blocked_earlier - outage.blocked_earlier)
    return RepairClock { ..self, outage: Outage { ..outage, blocked_since, blocked_earlier } }
  }

  RepairClock {
    ..self,
    blocked_in_past_outages: @blocked_in_past_outages + (time - @time_blocked(now)),
  }
}
