// The operations on the register. Only the first shard's is used, so their key is always 0. That
// shard is also the first to close, which puts a stop in the same order as the other decisions.

part of actors

// Every address so far has a smaller index than this.
internal fn Shard.index_count(self, _key: Int) -> Size { @register.added.index_count() }

internal fn Shard.newest_at(self, _key: Int, index: Size) -> Address {
  @register.added.address_at(index)
}

// Returns none unless it's an added actor that has yet to end.
internal fn Shard.capacity_of(self, _key: Int, actor: Address) -> Capacity? {
  @register.added.capacity_of(actor)
}

internal fn Shard.swap_role(edit self, _key: Int, actor: Address, take role: Role?) -> Role? {
  @register.swap_role(actor, role)
}

// Decides that an actor is added, and whether it's held back. Its shard has yet to be told.
internal fn Shard.enroll(
  edit self,
  _key: Int,
  parent: Supervisor,
  take role: Role,
  capacity: Capacity,
  is_temporary: Bool,
) -> (Address, Bool) fails NotAdded<Role> uses tasks {
  // It's refused for the first reason that applies, and then hands back the role.
  claim if not (old @register).added.has_supervisor(parent) {
    fails NotAdded { reason: :no_such_supervisor, .. }
  } else if @is_closed {
    fails NotAdded { reason: :stopped, .. }
  } else if not (old @register).added.has_room_under(parent) {
    fails NotAdded { reason: :at_limit, .. }
  } else {
    succeeds and @register.has(result.0) and @register.added.parent_of(result.0) == parent
  }

  claim if succeeds {
    @register.is_temporary(result.0) == is_temporary
      and @register.added.capacity_of(result.0) == capacity
  }

  // It's held back exactly when too many are leaving, and then it's listed for the supervisors.
  claim if succeeds {
    result.1 == ((old @register).leaving_count > registers.max_leaving)
      and @register.held == (old @register).held + if result.1 { [result.0] } else { [] }
  }

  claim if fails NotAdded { role: returned, .. } {
    identical(returned, old role) and identical(self, old self)
  }

  if @refusal_under(parent) is some(reason) { fail NotAdded { parent, role, reason } }
  actor = @register.enroll(parent, role, capacity, is_temporary)
  is_held = @register.hold_if_behind(actor)

  // The supervisors may be asleep, if all that are leaving still have something in hand.
  if is_held and @register.held.size == 1 { @schedule.end.notify.wake_all() }
  (actor, is_held)
}

// Returns the actors that have been held back since the last call.
internal fn Shard.take_held(edit self, _key: Int) -> List<Address> {
  claim result == (old @register).held and @register.held.size == 0

  @register.take_held()
}

// Returns the actors whose holds this wait for room ends. Their shards have yet to be told.
internal fn Shard.begin_wait(
  edit self,
  _key: Int,
  ticket: lines.Ticket,
  is_report: Bool,
  is_at_held: Bool,
) -> List<Address> uses tasks {
  @waits.begin(ticket, is_report, is_at_held)
}

internal fn Shard.end_wait(edit self, _key: Int, ticket: lines.Ticket) { @waits.end(ticket) }

fn Shard.refusal_under(self, parent: Supervisor) -> Refusal? {
  if not @register.added.has_supervisor(parent) { return :no_such_supervisor }
  if @is_closed { return :stopped }
  if @register.added.has_room_under(parent) { none } else { :at_limit }
}

internal fn Shard.release(edit self, _key: Int, actor: Address) { @register.release(actor) }

// Returns true the first time, and false ever after.
internal fn Shard.begin_run(edit self, _key: Int, tree: Tree<Role>) -> Bool {
  claim result == not old @is_used and @is_used
  claim if result { @register.supervision.is_for(tree) } else { identical(self, old self) }

  if replace(edit @is_used, true) { return false }
  @register.begin_run(tree)
  true
}

// Decides what an actor's failure leads to, which is nothing once the system is stopping.
internal fn Shard.judge(
  edit self,
  key: Int,
  tree: Tree<Role>,
  failed: Address,
  now: MonotonicTime,
) -> Ruling? uses tasks {
  claim if old @is_closed { result is none and identical(self, old self) }
  claim @is_closed == (old @is_closed or (result is some(ruling) and ruling.plan is none))

  // It goes by the tree that it's given, and by allowances that stay under that tree's policies.
  claim before Supervision.judge<Role>(allowances, given, _, actor, _) {
    identical(given, tree)
      and identical(allowances, (old @register).supervision)
      and actor == failed
  }

  claim if (old @register).supervision.is_for(tree) { @register.supervision.is_for(tree) }

  if @is_closed { return none }
  ruling = try @register.judge(tree, failed, now)
  if ruling.plan is none { @close(key) }
  ruling
}

internal fn Shard.has_ends_to_come(self, _key: Int) -> Bool { @register.leaving_count > 0 }

internal fn Shard.plan_in_hand(self, _key: Int) -> Frozen<Plan>? { @register.plan_in_hand }

internal fn Shard.put_plan_away(edit self, _key: Int, number: Size) {
  @register.put_plan_away(number)
}

// Decides that an actor is finished, and returns whether that's new. Its shard has yet to be told.
internal fn Shard.strike_off(edit self, _key: Int, actor: Address) -> Bool {
  claim result == (not @is_closed and (old @register).has(actor))
  claim if result { @register.is_struck_off(actor) } else { identical(self, old self) }

  not @is_closed and @register.strike_off(actor)
}

// This is for an actor that has failed, so a stop doesn't prevent it. Returns whether the actor is
// now struck off, whoever did that.
internal fn Shard.strike_off_if_temporary(edit self, _key: Int, actor: Address) -> Bool {
  claim result == ((old @register).is_temporary(actor) or (old @register).is_struck_off(actor))
  claim result == @register.is_struck_off(actor)

  if @register.is_temporary(actor) { _ = @register.strike_off(actor) }
  @register.is_struck_off(actor)
}

internal fn Shard.is_struck_off(self, _key: Int, actor: Address) -> Bool {
  @register.is_struck_off(actor)
}
