// The values that most tests use.
import ./essential { Route, Task }

// Joining a wireless network has one main route, a detour, and a second detour for voice alone.
pub fn wifi() -> Task {
  Task {
    title: "Join a wireless network",
    methods: ["reader", "voice"],
    routes: [
      Route { name: "by-menu", steps: ["menu", "password"] },
      Route { name: "by-settings", steps: ["settings", "password"], detour: true },
      Route { name: "by-command", steps: ["command"], detour: true, only_for: ["voice"] },
    ],
  }
}

pub fn on_day(number: Int) -> Moment { Moment.epoch() + 24h * number }
