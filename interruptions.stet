// Counts the restarts, finishes and stops that may have cut a turn short, in all of the process.
//
// Asking a shard before each message would take its lock, which makes a light one cost 60% more.
// This count needs no lock, so a turn only asks once the count has moved.

import net { ProcessCounters }
import serving

const counter = serving.Counters.new(1).id(0)

internal fn add() uses tasks {
  if not ProcessCounters.take(counter, 1, Int.max_value()) {
    panic("the process has no counter left")
  }

  ProcessCounters.keep(counter, 1)  // Otherwise the count would fall again when this task ends.
}

internal fn count() -> Int uses tasks { ProcessCounters.count(counter) }
