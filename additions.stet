// How an actor is added to a running system. The register gives it an address and a place under its
// supervisor, and then its shard opens a slot for it.

part of actors

// - `no_such_supervisor`: it's from another tree, and this one has no supervisor with its number.
// - `stopped`: the system has stopped.
// - `at_limit`: the supervisor already has its policy's `max_added`.
pub type Refusal = no_such_supervisor | stopped | at_limit

// An add that was refused, with the first reason that applies.
pub data NotAdded<Role: Owned> { parent: Supervisor, role: Role, reason: Refusal }

pub NotAdded<Role> is Shown {
  fn text(self) -> LogLine {
    match @reason {
      :no_such_supervisor => "there is no {@parent}"
      :stopped => "{@parent} has stopped"
      :at_limit => "{@parent} has as many added actors as it may"
    }
  }
}

NotAdded<Role> is Refused {
  fn is_for_stop(self) -> Bool { @reason is :stopped }
}

// Adds an actor as the last child of `parent`, without waiting, and returns an address that takes
// mail at once. If it can't, the failure has the role. The other arguments are as in
// `Tree.add_actor`.
//
// If more than 64 finished actors have yet to have their ends reported, the new one doesn't start
// until the ends that are already due have been. But it starts at once if a sender waits for room
// in its mailbox while `report` waits for room in any.
pub fn add<Role: Owned, State: Owned, Message: Owned>(
  mail: port Mailboxes<Role, State, Message>,
  parent: Supervisor,
  take role: Role,
  capacity: Capacity = 1024,
  is_temporary: Bool = false,
) -> Address fails NotAdded<Role> {
  enrollment = mail.enroll(system_key, parent, role, capacity, is_temporary) catch refused {
    fail confirmed(mail, refused)
  }

  Enrollment { actor, is_held } = enrollment
  catch_up(mail)
  mail.open(key_of(actor), actor, capacity, is_held)
  actor
}

// A restart, a stop or the end of a hold can come upon an added actor before `add` has opened its
// slot. None of those leaves it held.
fn ensure_slot<Role: Owned, State: Owned, Message: Owned>(
  mail: port Shard<Role, State, Message>,
  actor: Address,
) {
  if not actor.is_built() and mail.capacity_of(system_key, actor) is some(capacity) {
    mail.open(key_of(actor), actor, capacity, false)
  }
}
