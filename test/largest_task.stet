// A task of the largest size, with the longest names.
import json

pub const method_count = 16
pub const route_count = 16
pub const step_count = 64

pub fn long_name(kind: Str, number: Int) -> Text { "{kind}{number}".pad_start(64, 'x') }

pub fn names(kind: Str, count: Size, number: fn(Int) -> Int) -> List<Text> {
  List.filled_by(count, i => long_name(kind, number(i)))
}

data Route is json.Json { name: Text, steps: List<Text>, detour: Bool, only_for: List<Text> }

// Its steps are numbered from `first_step`, and each route has either the first or the 33rd.
pub fn description(title: Str, blocked_days: Int = 7, first_step: Int = 0) -> Text {
  methods = names("method", method_count, i => i)
  routes = List.filled_by(route_count, route => Route {
    name: long_name("route", route),
    steps: names("step", 32, i => first_step + (route * 4 + i) % step_count),
    detour: route >= route_count / 2,
    only_for: methods,
  })

  json.object()
    .put("title", title)
    .put("methods", methods)
    .put("routes", routes)
    .object("allowance", json.object().put("blocked_days", blocked_days))
    .finish()
}
