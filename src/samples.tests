// The values that most tests use.
import ./essential { Allowance, Route, Task }
import ./names { Name }

// The usual task, which has one main route and one detour.
pub fn wifi() -> Task {
  Task {
    title: "Join a wireless network",
    methods: ["reader", "voice"],
    routes: [
      Route { name: "by-menu", steps: ["menu", "password"] },
      Route { name: "by-settings", steps: ["settings", "password"], detour: true },
    ],
  }
}

// It has a second detour, for voice alone.
pub fn wifi_with_voice_command() -> Task {
  command = Route { name: "by-command", steps: ["command"], detour: true, only_for: ["voice"] }
  Task { ..wifi(), routes: wifi().routes + [command] }
}

pub fn wifi_without_detour() -> Task {
  Task { ..wifi(), routes: wifi().routes.filter(route => not route.detour) }
}

pub fn one_step_task(step: Name, methods: List<Name>) -> Task {
  Task { title: "A task", methods, routes: [Route { name: "only", steps: [step] }] }
}

pub fn allowing(task: Task, blocked_days: Int, detour_days: Int) -> Task {
  Task { ..task, allowance: Allowance { blocked_days, detour_days } }
}

pub fn on_day(number: Int) -> Moment { Moment.epoch() + 24h * number }
