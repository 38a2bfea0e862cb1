// What belongs to the whole system, and not to any one shard.
//
// A program's port is a list of shards, so this has to be kept in one of them, and that's the
// first. The system stops as that shard closes. So one lock puts the stop, and every add, finish
// and restart, in a single order.

part of actors

// The key for an operation on the whole system, as all of those in this file are.
const system_key = 0

// A list's items all have one type, so the other shards have an empty one, which is never read.
type System<Role: Owned> {
  register: Register<Role>,
  holds: Holds = Holds {},
  is_used: Bool = false,  // Whether a run has begun.
}

fn System.empty() -> System<Role> { System { register: Register.empty() } }

// The other shards may still be open when this is first true. See `close_all`.
internal fn Shard.has_stopped(self, _key: Int) -> Bool { @is_closed }

// Shards close one at a time, from first to last. So whoever finds one closed calls this before it
// says that the system has stopped, or its caller could go on to find another still open.
fn close_all<Role: Owned, State: Owned, Message: Owned>(mail: port Shard<Role, State, Message>) {
  if not mail.has_stopped(system_key) { mail.close(system_key) }
  shard_count = shards_in_use(mail)
  if mail.has_closed(shard_count - 1) { return }
  for key in 1..shard_count { mail.close(key) }
}

// How many shards are in use, from the first on. It only grows, and not once the first has closed.
fn shards_in_use<Role: Owned, State: Owned, Message: Owned>(
  mail: port Shard<Role, State, Message>,
) -> Size {
  shard_count_for(mail.index_count(system_key))
}

internal fn Shard.get_built_count(self, _key: Int) -> Size { @built_count }

// Every address so far has a smaller index than this.
internal fn Shard.index_count(self, _key: Int) -> Size { @system.register.added.index_count() }

internal fn Shard.newest_at(self, _key: Int, index: Size) -> Address {
  @system.register.added.address_at(index)
}

// Returns none unless it's an added actor that has yet to end.
internal fn Shard.capacity_of(self, _key: Int, actor: Address) -> Capacity? {
  @system.register.added.capacity_of(actor)
}

internal fn Shard.swap_role(edit self, _key: Int, actor: Address, take role: Role?) -> Role? {
  @system.register.swap_role(actor, role)
}

// An actor that has just been added, and whether it's held back.
internal data Enrollment { actor: Address, is_held: Bool }

// Decides that an actor is added, and whether it's held back. Its shard has yet to be told.
internal fn Shard.enroll(
  edit self,
  _key: Int,
  parent: Supervisor,
  take role: Role,
  capacity: Capacity,
  is_temporary: Bool,
) -> Enrollment fails NotAdded<Role> uses tasks {
  // It's refused for the first reason that applies, and then hands back the role.
  claim if not (old @system).register.added.has_supervisor(parent) {
    fails NotAdded { reason: :no_such_supervisor, .. }
  } else if @is_closed {
    fails NotAdded { reason: :stopped, .. }
  } else if not (old @system).register.added.has_room_under(parent) {
    fails NotAdded { reason: :at_limit, .. }
  } else {
    succeeds
      and @system.register.has(result.actor)
      and @system.register.added.parent_of(result.actor) == parent
  }

  claim if succeeds {
    @system.register.is_temporary(result.actor) == is_temporary
      and @system.register.added.capacity_of(result.actor) == capacity
  }

  // It's held back exactly when too many are leaving, and then it's listed for the supervisors.
  claim if succeeds {
    result.is_held == ((old @system).register.leaving_count > max_leaving)
      and @system.holds.fresh
        == (old @system).holds.fresh + if result.is_held { [result.actor] } else { [] }
  }

  claim if fails NotAdded { role: returned, .. } {
    identical(returned, old role) and identical(self, old self)
  }

  if @refusal_under(parent) is some(reason) { fail NotAdded { parent, role, reason } }
  actor = @system.register.enroll(parent, role, capacity, is_temporary)
  Enrollment { actor, is_held: @hold_if_behind(actor) }
}

fn Shard.refusal_under(self, parent: Supervisor) -> Refusal? {
  if not @system.register.added.has_supervisor(parent) { return :no_such_supervisor }
  if @is_closed { return :stopped }
  if @system.register.added.has_room_under(parent) { none } else { :at_limit }
}

internal fn Shard.free_place(edit self, _key: Int, actor: Address) {
  @system.register.free_place(actor)
}

// Returns true the first time, and false ever after.
internal fn Shard.begin_run(edit self, _key: Int, tree: Tree<Role>) -> Bool {
  claim result == not old @system.is_used and @system.is_used
  claim if result { @system.register.supervision.is_for(tree) } else { identical(self, old self) }

  if replace(edit @system.is_used, true) { return false }
  @system.register.begin_run(tree)
  true
}

// Decides what an actor's failure leads to, which is nothing once the system is stopping.
internal fn Shard.judge(
  edit self,
  key: Int,
  tree: Tree<Role>,
  failed: Address,
  now: MonotonicTime,
) -> Ruling? uses tasks {
  claim if old @is_closed { result is none and identical(self, old self) }
  claim @is_closed == (old @is_closed or (result is some(ruling) and ruling.plan is none))

  // It goes by the tree that it's given, and by allowances that stay under that tree's policies.
  claim before Supervision.judge<Role>(allowances, given, _, actor, _) {
    identical(given, tree)
      and identical(allowances, (old @system).register.supervision)
      and actor == failed
  }

  claim if (old @system).register.supervision.is_for(tree) {
    @system.register.supervision.is_for(tree)
  }

  if @is_closed { return none }
  ruling = try @system.register.judge(tree, failed, now)
  if ruling.plan is none { @close(key) }
  ruling
}

internal fn Shard.has_ends_to_come(self, _key: Int) -> Bool { @system.register.leaving_count > 0 }

internal fn Shard.plan_in_hand(self, _key: Int) -> Frozen<Plan>? { @system.register.plan_in_hand }

internal fn Shard.put_plan_away(edit self, _key: Int, number: Size) {
  @system.register.put_plan_away(number)
}

// Decides that an actor is finished, and returns whether that's new. Its shard has yet to be told.
internal fn Shard.strike_off(edit self, _key: Int, actor: Address) -> Bool {
  claim result == (not @is_closed and (old @system).register.has(actor))
  claim if result { @system.register.is_struck_off(actor) } else { identical(self, old self) }

  not @is_closed and @system.register.strike_off(actor)
}

// This is for an actor that has failed, so a stop doesn't prevent it. Returns whether the actor is
// now struck off, whoever did that.
internal fn Shard.strike_off_if_temporary(edit self, _key: Int, actor: Address) -> Bool {
  claim result
    == ((old @system).register.is_temporary(actor) or (old @system).register.is_struck_off(actor))
  claim result == @system.register.is_struck_off(actor)

  if @system.register.is_temporary(actor) { _ = @system.register.strike_off(actor) }
  @system.register.is_struck_off(actor)
}

internal fn Shard.is_struck_off(self, _key: Int, actor: Address) -> Bool {
  @system.register.is_struck_off(actor)
}
