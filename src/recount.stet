// What the history says of the clocks.
part of state

// Returns a clock's outages, newest first.
pub fn State.outages(self, id: Name, method: Name, now: Moment) -> List<ListedOutage> {
  changes = @history.changes.all().values()
  var blocked = BlockedSpans()
  replayed = @replay(id, method, @descriptions_of(id), changes, edit blocked)
  list_outages(@clock(id, method), replayed, changes, now)
}

fn State.descriptions_of(self, id: Name) -> List<Description> {
  @history.descriptions_of(id, @known_task(id)).map(((task, span)) => Description(task, span))
}

// `blocked` has the steps that have been read for this method, so that tasks can share them.
fn State.replay(
  self,
  id: Name,
  method: Name,
  descriptions: [Description],
  changes: [Change],
  edit blocked: BlockedSpans,
) -> Replay {
  var replayed = Replay { clock: @history.first_clock(id, method) else @clock(id, method) }
  for description in descriptions {
    for step in description.steps {
      if blocked.has(step) { continue }
      blocked[step] = @history.spans_of(Block { step, method }, @is_blocked(step, method))
    }

    replayed.follow(description, method, blocked, changes)
  }

  replayed
}
