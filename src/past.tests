import ./history { Span }
import ./samples { on_day, wifi }

test "the history has a step as blocked from its first bug until its last fix" {
  var state = with_wifi()
  for id in ["a", "b"] { state.report(id, ["menu", "menu"]) }
  for id in ["a", "b"] { state.ship("1.0", [id], on_day(0)) }
  state.report("c", ["menu"])
  expect state.history.spans_of(Block { step: "menu", method: "reader" }, is_blocked: true)
    == [Span { from: 2, until: 5 }, Span { from: 6, until: 7 }]
}

test "the history has each description, and ignores an edit that changes nothing" {
  var state = with_wifi()
  edited = Task { ..wifi(), title: "Get online" }
  state.report("a", ["menu"])
  for _ in 0..2 { state.describe_task("wifi", edited, on_day(0)) }
  var descriptions = List<(Task, Span)>()
  state.history.visit_descriptions("wifi", edited, (task, span) => descriptions.push((task, span)))
  expect descriptions
    == [(wifi(), Span { from: 1, until: 3 }), (edited, Span { from: 3, until: 4 })]
}

test "outages don't overlap, even if the machine's clock was set back" {
  var state = with_wifi()
  state.report("a", ["password"], day: 1)
  state.ship("r1", ["a"], on_day(9))
  state.report("b", ["password"], day: 6)
  state.ship("r2", ["b"], on_day(4))
  expect state.reader_outages(9) == [(on_day(4), on_day(4), 0), (on_day(1), on_day(4), 8)]
}
