// The list of a clock's outages.
import json { Json }
import ./clock { RepairClock }
import ./history { Change, History }
import ./names { Name }
import ./replay { Replay }

pub data OutageView { started_at: Moment, ended_at: Moment?, days_blocked: Int, release: Name? }
pub OutageView is Json { writes_null = true }

// `started_by` is the change that began it, which is its place in the list.
pub data ListedOutage { started_by: Int, view: OutageView }

// Returns them newest first. A running one is read from the saved clock.
pub fn list_outages(
  clock: RepairClock,
  replay: Replay,
  history: History,
  now: Moment,
) -> List<ListedOutage> {
  claim (clock.status() is not :open) == (result.size > 0 and result[0].view.ended_at is none)
  claim every i in 1..result.size { result[i].view.is_over_by(result[i - 1].view.started_at) }

  var outages = List<ListedOutage>()
  if clock.started_at() is some(started_at) {
    days_blocked = clock.days_in_outage(now)
    view = OutageView { started_at, ended_at: none, days_blocked, release: none }
    outages.push(ListedOutage { started_by: replay.started_by, view })
  }

  for ended in reverse replay.ended {
    Change { at, release } = history.change(ended.span.until)

    // If the machine's clock was set back, the recorded times can be out of order.
    ended_at = min(at, outages.last()?.view.started_at else at)
    started_at = min(ended.started_at, ended_at)
    view = OutageView { started_at, ended_at, days_blocked: ended.days_blocked, release }
    outages.push(ListedOutage { started_by: ended.span.from, view })
  }

  outages
}

pub spec fn OutageView.is_over_by(self, moment: Moment) -> Bool {
  @ended_at is some(end) and @started_at <= end <= moment
}
