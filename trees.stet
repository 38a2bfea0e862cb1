// The shape of a system: its supervisors, and the actors under them. A tree doesn't change while
// the system runs, so every thread reads it without a lock.

import ./policies { Policy }

// Names an actor, and can be copied into states and messages. Actors are numbered from 0 in the
// order they're added. Nothing ties an address to its tree, so use it only with that one.
pub type Address { pub readonly index: u32 }

// Names a supervisor. They're numbered in the order they're added, and the root is 0.
pub type Supervisor { pub readonly index: u32 }

pub Address is Shown {
  fn text(self) -> LogLine { "actor {@index}" }
}

pub Supervisor is Shown {
  fn text(self) -> LogLine { "supervisor {@index}" }
}

// How many messages may wait in a mailbox.
pub type Capacity = u32 where it >= 1

internal type Child = actor(Address) | supervisor(Supervisor)

// Where a child is among its supervisor's children.
internal data Place { parent: Supervisor, position: u32 }

internal data ActorEntry<Role: Owned> { role: Role, capacity: Capacity, place: Place }
internal data SupervisorEntry { policy: Policy, place: Place?, children: List<Child> = [] }

// A Role is whatever the caller needs in order to start an actor, or to start it again.
pub type Tree<Role: Owned> {
  internal readonly actors: List<ActorEntry<Role>>,
  internal readonly supervisors: List<SupervisorEntry>,
}
  // Every supervisor but the root has an older one as its parent, so there are no cycles.
  claim @supervisors.size > 0
  claim every index, entry in @supervisors {
    if entry.place is some(place) { place.parent.index < index } else { index == 0 }
  }

  // The links up and the links down agree.
  claim every index, entry in @actors {
    child_at(@supervisors, entry.place) is some(:actor(actor)) and actor.index == index
  }
  claim every index, entry in @supervisors {
    if entry.place is some(place) {
      child_at(@supervisors, place) is some(:supervisor(supervisor)) and supervisor.index == index
    }
  }
  claim every index, entry in @supervisors {
    every position, child in entry.children {
      @place_of(child) is some(place) and place.parent.index == index and place.position == position
    }
  }

// Returns a tree that has only its root supervisor.
pub fn Tree.new(policy: Policy = Policy {}) -> Tree<Role> {
  claim result.actors.size == 0
    and result.supervisors.size == 1
    and result.supervisors[0].policy == policy

  Tree { actors: [], supervisors: [SupervisorEntry { policy, place: none }] }
}

pub fn Tree.root(self) -> Supervisor { Supervisor { index: 0 } }

// Adds a supervisor as the last child of `parent`.
pub fn Tree.add_supervisor(edit self, parent: Supervisor, policy: Policy) -> Supervisor {
  claim @has_grown_from(old self, parent, :supervisor(result))
  claim @supervisors[result.index].policy == policy and identical(@actors, old @actors)

  supervisor = Supervisor { index: u32(@supervisors.size) }
  place = adopt(edit @supervisors, parent, :supervisor(supervisor))
  @supervisors.push(SupervisorEntry { policy, place })
  supervisor
}

// Adds an actor as the last child of `parent`. A large capacity costs nothing until it's used.
pub fn Tree.add_actor(
  edit self,
  parent: Supervisor,
  take role: Role,
  capacity: Capacity = 1024,
) -> Address {
  claim @has_grown_from(old self, parent, :actor(result))
  claim identical(@actors[result.index].role, old role)
    and @actors[result.index].capacity == capacity
  claim identical(@actors[..result.index], old @actors)

  actor = Address { index: u32(@actors.size) }
  place = adopt(edit @supervisors, parent, :actor(actor))
  @actors.push(ActorEntry { role, capacity, place })
  actor
}

fn adopt(edit supervisors: [SupervisorEntry], parent: Supervisor, child: Child) -> Place {
  edit entry = supervisors.get(parent.index) else panic("the parent is from another tree")
  entry.children.push(child)
  Place { parent, position: u32(entry.children.size - 1) }
}

// Returns `children` and everything below them, with each supervisor just before its own children.
internal fn Tree.with_descendants(self, children: [Child]) -> List<Child> {
  var found = List<Child>(), to_visit = children.reversed()
  while to_visit.pop() is some(child) {
    found.push(child)
    if child is :supervisor(supervisor) {
      for below in reverse @supervisors[supervisor.index].children { to_visit.push(below) }
    }
  }

  found
}

internal fn Tree.address_at(self, index: Size) -> Address {
  require index < @actors.size

  Address { index: u32(index) }
}

// This is none for the root, and for a child that isn't in this tree.
internal spec fn Tree.place_of(self, child: Child) -> Place? {
  match child {
    :actor(actor) => @actors.get(actor.index)?.place
    :supervisor(supervisor) => @supervisors.get(supervisor.index)?.place
  }
}

spec fn child_at(supervisors: [SupervisorEntry], place: Place) -> Child? {
  (try supervisors.get(place.parent.index)).children.get(place.position)
}

// Whether this has the shape and the policies of `before`, with one more child, last under
// `parent`.
spec fn Tree.has_grown_from(self, before: Tree<Role>, parent: Supervisor, added: Child) -> Bool {
  before.place_of(added) is none
    and @place_of(added) is some(place)
    and place.parent == parent
    and before.supervisors.get(parent.index) is some(above)
    and place.position == above.children.size
    and (every other: Child { other == added or @place_of(other) == before.place_of(other) })
    and every index, entry in before.supervisors { @supervisors.get(index)?.policy == entry.policy }
}
