// Decides what a failure leads to. It knows nothing of threads or mailboxes.

import ./policies { Allowance }
import ./trees { Address, Child, Place, Supervisor, Tree }

// The allowance of each of a tree's supervisors.
internal type Supervision { pub readonly allowances: List<Allowance> }

// `gave_up` lists the supervisors that passed the failure upward, lowest first. `restart` is none
// if even the root did.
internal data Verdict { gave_up: List<Supervisor>, restart: Restart? }

// A supervisor restarted some children, and these are the actors among them and below them, apart
// from any that are finished.
pub data Restart { supervisor: Supervisor, actors: List<Address> }

internal fn Supervision.empty() -> Supervision { Supervision { allowances: [] } }

internal fn Supervision.new<Role: Owned>(tree: Tree<Role>) -> Supervision {
  claim result.is_for(tree) and every allowance in result.allowances { allowance.history.size == 0 }

  Supervision { allowances: tree.supervisors.map(entry => Allowance.new(entry.policy)) }
}

// Takes an actor's failure up the tree, until it reaches a supervisor that has a restart to spend.
internal fn Supervision.judge<Role: Owned>(
  edit self,
  tree: Tree<Role>,
  failed: Address,
  now: MonotonicTime,
) -> Verdict {
  spec before = old @allowances
  spec actor = Child.actor(failed)

  require @allowances.size == tree.supervisors.size

  claim if (old self).is_for(tree) { @is_for(tree) }

  // The supervisor that restarts is above the actor, and had a restart left.
  claim if result.restart is some(restart) {
    tree.is_below(actor, restart.supervisor) and before[restart.supervisor.index].has_some_left(now)
  }

  // Those that give up are all that come before it on the way up, in order, and they had none left.
  claim every other: Supervisor {
    result.gave_up.has(other)
      == (tree.is_below(actor, other)
        and if result.restart is some(restart) { other.index > restart.supervisor.index })
  }

  claim every at in 1..result.gave_up.size {
    result.gave_up[at].index < result.gave_up[at - 1].index
  }

  claim every other in result.gave_up { not before[other.index].has_some_left(now) }

  // It restarts each actor that its strategy names once, and no other.
  claim if result.restart is some(restart) {
    every other: Address {
      restart.actors.count_of(other) == Int(names(tree, restart.supervisor, actor, :actor(other)))
    }
  }

  // The actor that failed is never left out, which would pause it for good.
  claim if result.restart is some(restart) { restart.actors.has(failed) }

  // That spends one restart, renews the supervisors that are named, and leaves the others alone.
  claim if result.restart is some(restart) {
    every other: Supervisor {
      if other == restart.supervisor {
        @allowances[other.index].history == before[other.index].history + [now]
      } else if names(tree, restart.supervisor, actor, :supervisor(other)) {
        @allowances[other.index].history.size == 0
      } else {
        identical(@allowances.get(other.index), before.get(other.index))
      }
    }
  } else {
    identical(@allowances, before)
  }

  var place = tree.actors[failed.index].place, gave_up = List<Supervisor>()
  loop {
    invariant identical(@allowances, before)
    invariant tree.branch_of(actor, place.parent) == Int(place.position)
    invariant every other: Supervisor {
      if other.index < place.parent.index {
        tree.branch_of(actor, other) == tree.branch_of(:supervisor(place.parent), other)
      }
    }

    invariant every other: Supervisor {
      gave_up.has(other) == (tree.is_below(actor, other) and other.index > place.parent.index)
    }

    invariant every other in gave_up {
      other.index < before.size and not before[other.index].has_some_left(now)
    }

    decreases place.parent.index

    supervisor = tree.supervisors[place.parent.index]
    if @allowances[place.parent.index].spend(now) {
      return Verdict { gave_up, restart: @restart_for(tree, place) }
    }

    gave_up.push(place.parent)
    place = supervisor.place else return Verdict { gave_up, restart: none }
  }
}

// A supervisor that's among those restarted gets its whole allowance back.
fn Supervision.restart_for<Role: Owned>(edit self, tree: Tree<Role>, failed: Place) -> Restart {
  proved require @allowances.size == tree.supervisors.size

  claim if (old self).is_for(tree) { @is_for(tree) }
  claim result.supervisor == failed.parent
  claim every other: Address {
    result.actors.count_of(other) == Int(goes_with(tree, failed, :actor(other)))
  }

  claim every other: Supervisor {
    if goes_with(tree, failed, :supervisor(other)) {
      @allowances[other.index].history.size == 0
    } else {
      identical(@allowances.get(other.index), (old @allowances).get(other.index))
    }
  }

  parent = tree.supervisors[failed.parent.index]
  (first, end) = parent.policy.strategy.span(failed.position, parent.children.size)
  var actors = List<Address>()
  named = tree.with_descendants(parent.children[first..end])
  prove every node: Child { named.count_of(node) == Int(goes_with(tree, failed, node)) } by {
    trees.siblings_are_apart(tree, node, failed.parent, first, end)
  }

  for at, child in named {
    invariant every other: Address {
      actors.count_of(other) == named[..at].count_of(:actor(other))
    }

    invariant every other: Supervisor {
      if named[..at].count_of(:supervisor(other)) > 0 {
        @allowances.get(other.index) is some(renewed) and renewed.history.size == 0
      } else {
        identical(@allowances.get(other.index), (old @allowances).get(other.index))
      }
    }

    match child {
      :actor(actor) => actors.push(actor)
      :supervisor(supervisor) => @allowances[supervisor.index].renew()
    }
  }

  Restart { supervisor: failed.parent, actors }
}

// Whether this has an allowance for each of the tree's supervisors, under that supervisor's policy.
internal spec fn Supervision.is_for<Role: Owned>(self, tree: Tree<Role>) -> Bool {
  @allowances.size == tree.supervisors.size
    and every index, entry in tree.supervisors { @allowances[index].policy == entry.policy }
}

// Whether a supervisor's strategy has it restart `other` when `failed` fails, both being below it.
spec fn names<Role: Owned>(
  tree: Tree<Role>,
  supervisor: Supervisor,
  failed: Child,
  other: Child,
) -> Bool {
  tree.branch_of(failed, supervisor) is some(failed_branch)
    and tree.branch_of(other, supervisor) is some(branch)
    and tree.supervisors[supervisor.index].policy.strategy.names(failed_branch, branch)
}

// The same, once a failure has been passed up as far as the child at this place.
spec fn goes_with<Role: Owned>(tree: Tree<Role>, failed: Place, other: Child) -> Bool {
  tree.branch_of(other, failed.parent) is some(branch)
    and tree.supervisors[failed.parent.index].policy.strategy.names(failed.position, branch)
}
