// How the scripts measure the program's memory.

import runtime
import tasks

// The runtime only samples this, so it may be a little out of date.
pub fn last_resident_bytes() -> Int {
  runtime.read(:resident) else panic("a native program knows its memory")
}

// Waits for a fresh sample.
pub fn resident_bytes() -> Int {
  _ = tasks.sleep(50ms)
  last_resident_bytes()
}
