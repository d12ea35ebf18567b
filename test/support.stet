// What the programs in this folder share. It has no `main`, so it isn't run as a script.

import ../sensor { Bus, Write }

// Stands in for `expect`, which only a test can use.
pub fn check(holds: Bool, rule: Str) {
  if not holds { panic("broken: {rule}") }
}

// The tests in tests/ use this too. It's here because a program can't import a .tests file.
pub data DeadBus {}

pub DeadBus is Bus {
  fn write(self, _write: Write) -> Bus.write { :refused }
}
