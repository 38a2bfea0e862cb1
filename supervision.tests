import sim
import ./policies { Policy, Strategy }

test "a spent allowance passes the failure upward, and a restart from above renews it" {
  var tree = Tree<Text>.new(Policy { strategy: :rest_for_one, max_restarts: 1 })
  root = tree.root()
  _ = tree.add_actor(root, "earlier")
  group = tree.add_supervisor(root, Policy { max_restarts: 1 })
  later = tree.add_actor(root, "later")
  steady = tree.add_actor(group, "steady")
  flaky = tree.add_actor(group, "flaky")

  by_group = Verdict { gave_up: [], restart: Restart { supervisor: group, actors: [flaky] } }
  by_root = Verdict {
    gave_up: [group],
    restart: Restart { supervisor: root, actors: [steady, flaky, later] },
  }

  var supervision = Supervision.new(tree)
  for expected in [by_group, by_root, by_group, Verdict { gave_up: [group, root], restart: none }] {
    expect supervision.judge(tree, Members.of(tree), flaky, Clock.monotonic()) == expected
  }
}

test "a tree can be deeper than the stack" {
  var tree = Tree<Int>.new(), lowest = tree.root()
  for _ in 0..100_000 {
    lowest = tree.add_supervisor(lowest, Policy { max_restarts: 0 })
  }

  actor = tree.add_actor(lowest, 0)

  var supervision = Supervision.new(tree)
  verdict = supervision.judge(tree, Members.of(tree), actor, Clock.monotonic())
  expect verdict.gave_up.size == 100_000
  expect verdict.restart == Restart { supervisor: tree.root(), actors: [actor] }
}

// The model has no links. Each node has the path that leads to it from the root, in which a node
// is known by when it was added, so that a later sibling has a larger number.
data ModelActor { address: Address, path: List<Int> }

data ModelSupervisor {
  id: Supervisor,
  path: List<Int>,
  policy: Policy,
  restarts: List<MonotonicTime> = [],
}

data Model { supervisors: List<ModelSupervisor>, actors: List<ModelActor> = [] }

fn extends(path: [Int], above: [Int]) -> Bool {
  path.size > above.size and path[..above.size] == above
}

fn ModelSupervisor.names(self, failed: [Int], other: [Int]) -> Bool {
  depth = @path.size
  extends(other, @path) and match @policy.strategy {
    :one_for_one => other[depth] == failed[depth]
    :rest_for_one => other[depth] >= failed[depth]
    :one_for_all => true
  }
}

fn Model.judge(edit self, failed: [Int], now: MonotonicTime) -> Verdict {
  var gave_up = List<Supervisor>()
  for at, judge in reverse copy @supervisors {
    if not extends(failed, judge.path) { continue }
    if judge.restarts.count(time => time + judge.policy.period > now) >= judge.policy.max_restarts {
      gave_up.push(judge.id)
      continue
    }

    @supervisors[at].restarts.push(now)
    for edit other in @supervisors {
      if judge.names(failed, other.path) { other.restarts.clear() }
    }

    actors = @actors
      .filter(actor => judge.names(failed, actor.path))
      .sorted_by(actor => actor.path)
      .map(actor => actor.address)
    return Verdict { gave_up, restart: Restart { supervisor: judge.id, actors } }
  }

  Verdict { gave_up, restart: none }
}

// Adds an actor under any supervisor, and may take away any that was added.
fn Model.turn_over(edit self, edit added: Members<Int>, node: Int) {
  parent = @supervisors[Sim.below(@supervisors.size)]
  address = added.add(parent.id, node, 1)
  @actors.push(ModelActor { address, path: parent.path + [node] })

  at = Sim.below(@actors.size)
  if not @actors[at].address.is_built() { added.remove(@actors.remove(at).address) }
}

fn any_policy() -> Policy {
  Policy {
    strategy: Strategy.all[Sim.below(3)],
    max_restarts: Sim.below(3),
    period: 1s * (1 + Sim.below(9)),
  }
}

test "any failures in any tree are judged as the model judges them" (
  _seed: u32,
  has_turnover: Bool,
) {
  root_policy = any_policy()
  var tree = Tree<Int>.new(root_policy)
  var model = Model {
    supervisors: [ModelSupervisor { id: tree.root(), path: [], policy: root_policy }],
  }

  for node in 0..16 {
    parent = model.supervisors[Sim.below(model.supervisors.size)]
    path = parent.path + [node]
    if node < 15 and Sim.below(3) == 0 {
      policy = any_policy()
      model.supervisors.push(ModelSupervisor {
        id: tree.add_supervisor(parent.id, policy),
        path,
        policy,
      })
    } else {
      model.actors.push(ModelActor { address: tree.add_actor(parent.id, node), path })
    }
  }

  var supervision = Supervision.new(tree), now = Clock.monotonic(), added = Members.of(tree)
  for round in 0..40 {
    if has_turnover { model.turn_over(edit added, node: 16 + round) }
    now += 1s * Sim.below(3)
    failed = model.actors[Sim.below(model.actors.size)]
    expect supervision.judge(tree, added, failed.address, now) == model.judge(failed.path, now)
  }
}
