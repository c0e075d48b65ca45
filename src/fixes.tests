import ./samples { wifi_with_voice_command }

// Takes pairs of a bug and a step, and describes each fix for a screen reader.
fn fixes_with(blocks: [(Name, Name)]) -> List<Text> {
  blockers = blocks.map(((bug, step)) => Blocker { step, bug })
  fixes_for(wifi_with_voice_command(), "reader", blockers)
    .map(fix => "{fix.bugs.join("+")}: {fix.route}, {fix.status_after.name}")
}

test "with no bugs, there's nothing to fix" { expect fixes_with([]).is_empty() }

test "of two fixes that are as small, the one that opens a main route is first" {
  expect fixes_with([("a", "settings"), ("b", "menu")])
    == ["b: by-menu, open", "a: by-settings, detour"]
}

test "a blocked task's smallest fix is first, even if it opens only a detour" {
  expect fixes_with([("c", "menu"), ("b", "menu"), ("a", "settings")])
    == ["a: by-settings, detour", "b+c: by-menu, open"]
}

test "a bug on two steps is listed once, and may reopen more than its route" {
  expect fixes_with([("a", "settings"), ("a", "password")])
    == ["a: by-menu, open", "a: by-settings, open"]
}

test "a fix that only adds a second detour is last" {
  blockers = [
    Blocker { step: "settings", bug: "a" },
    Blocker { step: "menu", bug: "b" },
    Blocker { step: "menu", bug: "c" },
  ]

  expect fixes_for(wifi_with_voice_command(), "voice", blockers).map(fix => fix.route)
    == ["by-menu", "by-settings"]
}
