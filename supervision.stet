// Decides what a failure leads to. It knows nothing of threads or mailboxes.

import ./policies { Allowance }
import ./trees { Address, Place, Supervisor, Tree }

// The allowance of each of a tree's supervisors.
internal type Supervision { allowances: List<Allowance> }

// `gave_up` lists the supervisors that passed the failure upward, lowest first. `restart` is none
// if even the root did.
internal data Verdict { gave_up: List<Supervisor>, restart: Restart? }

// A supervisor restarted some children, and these are all the actors among them and below them.
pub data Restart { supervisor: Supervisor, actors: List<Address> }

internal fn Supervision.new<Role: Owned>(tree: Tree<Role>) -> Supervision {
  Supervision { allowances: tree.supervisors.map(entry => Allowance.new(entry.policy)) }
}

// Takes an actor's failure up the tree, until it reaches a supervisor that has a restart to spend.
internal fn Supervision.judge<Role: Owned>(
  edit self,
  tree: Tree<Role>,
  failed: Address,
  now: MonotonicTime,
) -> Verdict {
  var place = tree.actors[failed.index].place, gave_up = List<Supervisor>()
  loop {
    supervisor = tree.supervisors[place.parent.index]
    if @allowances[place.parent.index].spend(now) {
      return Verdict { gave_up, restart: @restart_for(tree, place) }
    }

    gave_up.push(place.parent)
    place = supervisor.place else return Verdict { gave_up, restart: none }
  }
}

// A supervisor that's among those restarted gets its whole allowance back.
fn Supervision.restart_for<Role: Owned>(edit self, tree: Tree<Role>, failed: Place) -> Restart {
  parent = tree.supervisors[failed.parent.index]
  (first, end) = parent.policy.strategy.span(failed.position, parent.children.size)
  var actors = List<Address>()
  for child in tree.with_descendants(parent.children[first..end]) {
    match child {
      :actor(actor) => actors.push(actor)
      :supervisor(supervisor) => @allowances[supervisor.index].renew()
    }
  }

  Restart { supervisor: failed.parent, actors }
}
