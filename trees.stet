// The shape of a system: its supervisors, and the actors built in. A tree doesn't change while
// the system runs, so every thread reads it without a lock.

import ./policies { Policy }

// Names an actor, and can be copied into states and messages, or be a key. Nothing ties an address
// to its tree, so use it only with that one.
//
// Built actors are numbered from 0, and their generation is 0. One that's added later may get the
// index of one that has ended, with a higher generation. So only whole addresses tell those apart.
pub type Address { pub readonly index: u32, pub readonly generation: u32 = 0 }

internal fn Address.new(index: u32, generation: u32) -> Address { Address { index, generation } }

internal fn Address.is_built(self) -> Bool { @generation == 0 }

// Names a supervisor. They're numbered in the order they're added, and the root is 0.
pub type Supervisor { pub readonly index: u32 }

pub Address is Shown {
  fn text(self) -> LogLine {
    if @is_built() { "actor {@index}" } else { "actor {@index}.{@generation}" }
  }
}

pub Supervisor is Shown {
  fn text(self) -> LogLine { "supervisor {@index}" }
}

// How many messages may wait in a mailbox.
pub type Capacity = u32 where it >= 1

internal type Child = actor(Address) | supervisor(Supervisor)

// Where a child is among its supervisor's children.
internal data Place { parent: Supervisor, position: u32 }

internal data ActorEntry<Role: Owned> {
  role: Role,
  capacity: Capacity,
  is_temporary: Bool,
  place: Place,
}

internal data SupervisorEntry { policy: Policy, place: Place?, children: List<Child> = [] }

// A Role is whatever the caller needs in order to start an actor, or to start it again.
pub type Tree<Role: Owned> {
  internal readonly actors: List<ActorEntry<Role>>,
  internal readonly supervisors: List<SupervisorEntry>,
}
  // Every supervisor but the root has an older one as its parent, so there are no cycles.
  claim @supervisors.size > 0
  claim every index, entry in @supervisors {
    if entry.place is some(place) { place.parent.index < index } else { index == 0 }
  }

  // The links up and the links down agree.
  claim every index, entry in @actors {
    child_at(@supervisors, entry.place) is some(:actor(actor))
      and actor.index == index
      and actor.is_built()
  }
  claim every index, entry in @supervisors {
    if entry.place is some(place) {
      child_at(@supervisors, place) is some(:supervisor(supervisor)) and supervisor.index == index
    }
  }
  claim every index, entry in @supervisors {
    every position, child in entry.children {
      @place_of(child) is some(place) and place.parent.index == index and place.position == position
    }
  }

// Returns a tree that has only its root supervisor.
pub fn Tree.new(policy: Policy = Policy {}) -> Tree<Role> {
  claim result.actors.size == 0
    and result.supervisors.size == 1
    and result.supervisors[0].policy == policy

  Tree { actors: [], supervisors: [SupervisorEntry { policy, place: none }] }
}

pub fn Tree.root(self) -> Supervisor { Supervisor { index: 0 } }

// Adds a supervisor as the last child of `parent`.
pub fn Tree.add_supervisor(edit self, parent: Supervisor, policy: Policy) -> Supervisor {
  claim @has_grown_from(old self, parent, :supervisor(result))
  claim @supervisors[result.index].policy == policy and identical(@actors, old @actors)

  supervisor = Supervisor { index: u32(@supervisors.size) }
  place = adopt(edit @supervisors, parent, :supervisor(supervisor))
  @supervisors.push(SupervisorEntry { policy, place })
  supervisor
}

// Adds an actor as the last child of `parent`. A large capacity costs nothing until it's used.
// A temporary actor is finished if it fails or a restart names it, and is never restarted.
pub fn Tree.add_actor(
  edit self,
  parent: Supervisor,
  take role: Role,
  capacity: Capacity = 1024,
  is_temporary: Bool = false,
) -> Address {
  claim @has_grown_from(old self, parent, :actor(result))
  claim identical(@actors[result.index].role, old role)
    and @actors[result.index].capacity == capacity
    and @actors[result.index].is_temporary == is_temporary
  claim identical(@actors[..result.index], old @actors)

  actor = Address { index: u32(@actors.size) }
  place = adopt(edit @supervisors, parent, :actor(actor))
  @actors.push(ActorEntry { role, capacity, is_temporary, place })
  actor
}

fn adopt(edit supervisors: [SupervisorEntry], parent: Supervisor, child: Child) -> Place {
  edit entry = supervisors.get(parent.index) else panic("the parent is from another tree")
  entry.children.push(child)
  Place { parent, position: u32(entry.children.size - 1) }
}

// Returns `children` and everything below them, with each supervisor just after its own children.
internal fn Tree.with_descendants(self, children: [Child]) -> List<Child> {
  claim every node: Child { result.count_of(node) == @times_within(node, children) }

  var found = List<Child>(), to_visit = copy children
  while to_visit.pop() is some(child) {
    invariant every node: Child {
      found.count_of(node) + @times_within(node, to_visit) == @times_within(node, children)
    }

    found.push(child)
    if child is :supervisor(supervisor) {
      below = @supervisors[supervisor.index].children
      prove every node: Child {
        @times_within(node, below) == Int(@is_below(node, supervisor))
      } by {
        siblings_are_apart(self, node, supervisor, 0, below.size)
      }

      spec rest = to_visit
      to_visit.extend(below)
      prove every node: Child {
        @times_within(node, to_visit) == @times_within(node, rest) + @times_within(node, below)
      }
    }
  }

  found.reverse()
  found
}

internal fn Tree.address_at(self, index: Size) -> Address {
  require index < @actors.size

  Address { index: u32(index) }
}

// This is none for the root, and for a child that isn't in this tree.
internal spec fn Tree.place_of(self, child: Child) -> Place? {
  match child {
    :actor(actor) => if actor.is_built() { @actors.get(actor.index)?.place } else { none }
    :supervisor(supervisor) => @supervisors.get(supervisor.index)?.place
  }
}

spec fn child_at(supervisors: [SupervisorEntry], place: Place) -> Child? {
  (try supervisors.get(place.parent.index)).children.get(place.position)
}

// Whether this has the shape and the policies of `before`, with one more child, last under
// `parent`.
spec fn Tree.has_grown_from(self, before: Tree<Role>, parent: Supervisor, added: Child) -> Bool {
  before.place_of(added) is none
    and @place_of(added) is some(place)
    and place.parent == parent
    and before.supervisors.get(parent.index) is some(above)
    and place.position == above.children.size
    and (every other: Child { other == added or @place_of(other) == before.place_of(other) })
    and every index, entry in before.supervisors { @supervisors.get(index)?.policy == entry.policy }
}

// Follows the links up from `node`, and returns the position among `above`'s children of the one
// that it passes through. That's none if the node isn't below that supervisor.
internal spec fn Tree.branch_of(self, node: Child, above: Supervisor) -> Int? {
  decreases if node is :supervisor(supervisor) { Int(supervisor.index) } else { 1 << 32 }

  claim if result is some(branch) {
    above.index < @supervisors.size and 0 <= branch < @supervisors[above.index].children.size
  }

  // Of two supervisors on one path, the lower has the larger index.
  claim if result is not none and node is :supervisor(lower) { lower.index > above.index }

  place = try @place_of(node)
  if place.parent == above {
    Int(place.position)
  } else {
    @branch_of(:supervisor(place.parent), above)
  }
}

internal spec fn Tree.is_below(self, node: Child, above: Supervisor) -> Bool {
  @branch_of(node, above) is not none
}

spec fn Tree.is_within(self, node: Child, top: Child) -> Bool {
  node == top or (top is :supervisor(above) and @is_below(node, above))
}

// How many of `tops` are this node or above it.
internal spec fn Tree.times_within(self, node: Child, tops: [Child]) -> Int {
  tops.count(top => @is_within(node, top))
}

proof fn is_within_its_branch<Role: Owned>(
  tree: Tree<Role>,
  node: Child,
  top: Child,
  place: Place,
) {
  require tree.place_of(top) == place
  decreases if node is :supervisor(supervisor) { Int(supervisor.index) } else { 1 << 32 }

  claim tree.is_within(node, top) == (tree.branch_of(node, place.parent) == Int(place.position))

  if tree.place_of(node) is some(up) {
    is_within_its_branch(tree, :supervisor(up.parent), top, place)
  }
}

// A node is within at most one of a supervisor's children.
internal proof fn siblings_are_apart<Role: Owned>(
  tree: Tree<Role>,
  node: Child,
  parent: Supervisor,
  first: Int,
  end: Int,
) {
  spec children = tree.supervisors[parent.index].children

  require parent.index < tree.supervisors.size, 0 <= first <= end <= children.size
  decreases end - first

  claim tree.times_within(node, children[first..end])
    == Int(tree.branch_of(node, parent) is some(branch) and first <= branch < end)

  if first < end {
    siblings_are_apart(tree, node, parent, first, end - 1)
    if tree.place_of(children[end - 1]) is some(place) {
      is_within_its_branch(tree, node, children[end - 1], place)
    }
  }
}
