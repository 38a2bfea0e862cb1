test Strategy.span {
  :one_for_one, 1, 4  => (1, 2)
  :rest_for_one, 1, 4 => (1, 4)
  :rest_for_one, 3, 4 => (3, 4)
  :one_for_all, 1, 4  => (0, 4)
}

// Returns whether the policy allows a restart at each of these times.
fn answers(policy: Policy, times: [Duration]) -> List<Bool> {
  start = Clock.monotonic()
  var allowance = Allowance.new(policy)
  times.map(time => allowance.spend(start + time))
}

test "a restart stops counting when it's exactly one period old" {
  policy = Policy { max_restarts: 2, period: 5s }
  expect answers(policy, [0s, 1s, 4999ms, 5s, 5s, 6s]) == [true, true, false, true, false, true]
}

test "an allowance can be nothing, or last for all 31 years of `forever`" {
  expect answers(Policy { max_restarts: 0 }, [0s, 1h]) == [false, false]
  expect answers(Policy { max_restarts: 1, period: forever }, [0s, forever - 1us]) == [true, false]
}

test "the allowance agrees with counting every restart ever made" (limit: u8, gaps: List<u8>) {
  policy = Policy { max_restarts: limit % 5, period: 8s }
  var times = List<Duration>(), restarts = List<Duration>(), expected = List<Bool>(), now = 0s
  for gap in gaps {
    now += 1s * Int(gap % 10)
    is_allowed = restarts.count(time => time + 8s > now) < limit % 5
    if is_allowed { restarts.push(now) }
    times.push(now)
    expected.push(is_allowed)
  }

  expect answers(policy, times) == expected
}
