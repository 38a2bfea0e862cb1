// What a supervisor does when one of its children fails, and how often it will do it.

// Which children a supervisor restarts.
//
// - `one_for_one`: only the child that failed.
// - `rest_for_one`: that child, and the siblings that were added after it.
// - `one_for_all`: the whole group.
pub type Strategy = one_for_one | rest_for_one | one_for_all

pub type Period = Duration where it > 0s

// A supervisor restarts at most `max_restarts` times in any `period`, which may be `forever`.
// Restarting several children for one failure counts once.
pub data Policy { strategy: Strategy = :one_for_one, max_restarts: Size = 3, period: Period = 5s }

// Returns the positions of the children to restart, as the bounds of a half-open range.
internal fn Strategy.span(self, failed: Size, child_count: Size) -> (Size, Size) {
  require failed < child_count

  claim result.0 <= failed < result.1 <= child_count
  claim every sibling in 0..child_count {
    (result.0 <= sibling < result.1) == @names(failed, sibling)
  }

  match self {
    :one_for_one => (failed, failed + 1)
    :rest_for_one => (failed, child_count)
    :one_for_all => (0, child_count)
  }
}

// Whether the child at position `sibling` is to be restarted when the one at `failed` fails.
internal spec fn Strategy.names(self, failed: Int, sibling: Int) -> Bool {
  sibling == failed or self is :one_for_all or (self is :rest_for_one and sibling > failed)
}

// Spends one restart of the allowance, or returns false if there's none left. `recent` has the
// times of the earlier restarts that may still count, oldest first.
internal fn Policy.spend_restart(
  self,
  edit recent: Deque<MonotonicTime>,
  now: MonotonicTime,
) -> Bool {
  spec before = (old recent).items()
  spec counted = before[(before.find_where(time => now - time < @period) else before.size)..]

  // The restarts that count begin with the first that's less than a period old.
  claim result == (counted.size < @max_restarts)
  claim recent.items() == if result { counted + [now] } else { counted }

  // However fast the failures come, the allowance is never overdrawn.
  claim if result { recent.size <= @max_restarts }

  while recent.first() is some(oldest) and now - oldest >= @period { recent.pop_front() }

  if recent.size >= @max_restarts { return false }
  recent.push_back(now)
  true
}
