// What a supervisor does when one of its children fails, and how often it will do it.

// Which children a supervisor restarts.
//
// - `one_for_one`: only the child that failed.
// - `rest_for_one`: that child, and the siblings that were added after it.
// - `one_for_all`: the whole group.
pub type Strategy = one_for_one | rest_for_one | one_for_all

pub type Period = Duration where it > 0s

// A supervisor restarts at most `max_restarts` times in any `period`, which may be `forever`.
// Restarting several children for one failure counts once.
//
// `max_added` limits how many actors that were added with `add` it has at once, as its own
// children.
pub data Policy {
  strategy: Strategy = :one_for_one,
  max_restarts: Size = 3,
  period: Period = 5s,
  max_added: Size? = none,
}

// Returns the positions of the children to restart, as the bounds of a half-open range.
internal fn Strategy.span(self, failed: Size, child_count: Size) -> (Size, Size) {
  require failed < child_count

  claim result.0 <= failed < result.1 <= child_count
  claim every sibling in 0..child_count {
    (result.0 <= sibling < result.1) == @names(failed, sibling)
  }

  match self {
    :one_for_one => (failed, failed + 1)
    :rest_for_one => (failed, child_count)
    :one_for_all => (0, child_count)
  }
}

// Whether the child at position `sibling` is to be restarted when the one at `failed` fails.
internal spec fn Strategy.names(self, failed: Int, sibling: Int) -> Bool {
  sibling == failed or self is :one_for_all or (self is :rest_for_one and sibling > failed)
}

// One supervisor's restarts, since it was last restarted itself.
internal type Allowance {
  pub readonly policy: Policy,
  pub readonly history: ProofOnly<List<MonotonicTime>> = proof_only([]),
  recent: Deque<MonotonicTime> = Deque(),  // Those that may still count, oldest first.
}
  claim every later in 0..@history.size {
    every earlier in 0..later { @history[earlier] <= @history[later] }
  }

  // However fast the failures come, no period has more than `max_restarts` restarts.
  claim every at in @policy.max_restarts..@history.size {
    @history[at] - @history[at - @policy.max_restarts] >= @policy.period
  }

  // A restart is only forgotten once there's another that's a period newer.
  claim @recent.size <= @history.size
    and @recent.items() == @history[@history.size - @recent.size..]
  claim every at in 0..@history.size - @recent.size {
    @history[@history.size - 1] - @history[at] >= @policy.period
  }
  claim @recent.size <= @policy.max_restarts

internal fn Allowance.new(policy: Policy) -> Allowance {
  claim result.policy == policy and result.history.size == 0

  Allowance { policy }
}

// Whether there have been fewer than `max_restarts` restarts in the period that ends at `now`.
internal spec fn Allowance.has_some_left(self, now: MonotonicTime) -> Bool {
  @history.count(time => now - time < @policy.period) < @policy.max_restarts
}

// Spends one restart, or returns false if there's none left.
internal fn Allowance.spend(edit self, now: MonotonicTime) -> Bool {
  require (@recent.last() else now) <= now

  claim result == (old self).has_some_left(now)
  claim if result { @history == old @history + [now] } else { identical(self, old self) }
  claim @policy == old @policy

  while @recent.first() is some(oldest) and now - oldest >= @policy.period {
    invariant @recent.size <= old @recent.size
      and @recent.items() == @history[@history.size - @recent.size..]
    invariant every at in 0..@history.size - @recent.size { now - @history[at] >= @policy.period }

    @recent.pop_front()
  }

  if @recent.size >= @policy.max_restarts { return false }
  @recent.push_back(now)
  @history = proof_only(@history + [now])
  true
}

internal fn Allowance.renew(edit self) {
  claim @history.size == 0 and @policy == old @policy

  self = Allowance.new(@policy)
}
