// What the checking programs share. `stet test --scripts` runs those in this folder, in a
// development build. Those in tests/optimized/ are built and run by the shell scripts here.

import gammacounts { Counts }
import unix

pub data Failed { reason: Text }

pub Failed is Shown {
  fn text(self) -> Text { @reason }
}

pub fn check(holds: Bool, reason: Str) {
  if not holds { fail Failed { reason } }
}

// Compares a run with the plain list of its counts.
pub fn check_every_channel(name: Str, run: Counts, plain: [u64]) {
  check(run.size == plain.size, "{name}: the run has {run.size} channels")
  for channel, count in plain {
    if run.get(channel) != count { fail Failed { reason: "{name}: channel {channel} is wrong" } }
  }
}

// Returns the most bytes that the process has held so far, as the system measures them.
pub fn peak_memory() -> Int {
  :ok(_, _, bytes) = Process.resource_usage() else fail Failed { reason: "can't measure memory" }
  bytes
}
