// What the supervisors know while a system runs. It's all under one lock, the system's, so
// each decision is wholly before or after every other. The shards are told of it afterward.

import ./members { Members }
import ./supervision { Restart, Supervision, Verdict }
import ./trees { Address, Capacity, Supervisor, Tree }

// An actor is struck off at the moment that it's decided that it's finished.
type Standing = permanent | temporary | struck_off

fn Standing.of(is_temporary: Bool) -> Standing {
  if is_temporary { :temporary } else { :permanent }
}

// `finished` has the other actors that the restart named, which are temporary or were struck off.
internal data Plan { number: Size, restart: Restart, finished: List<Address> }

// `gave_up` lists the supervisors that passed the failure upward, lowest first. `plan` is none if
// even the root did.
internal data Ruling { gave_up: List<Supervisor>, plan: Frozen<Plan>? }

internal type Register<Role: Owned> {
  standings: List<Standing>,  // That of the newest actor with each index.
  pub readonly added: Members<Role>,
  pub readonly supervision: Supervision = Supervision.empty(),
  restart_count: Size = 0,
  pub readonly leaving_count: Size = 0,  // How many actors are struck off, but have yet to end.
  pub readonly plan_in_hand: Frozen<Plan>? = none,  // The latest, until all its actors are halted.
}
  claim @standings.size == @added.index_count()

  // An added actor keeps its place under its supervisor at least until it's struck off.
  claim every actor: Address {
    if @has(actor) and not actor.is_built() { @added.has(actor) }
  }

  // An actor that's struck off stays so, and any other keeps its standing until then.
  claim every method {
    every actor: Address {
      if (old self).standing_of(actor) is some(before) {
        @standing_of(actor) == before or @is_struck_off(actor)
      }
    }
  }
  claim every method except [strike_off, judge, plan_for] {
    every actor: Address { @is_struck_off(actor) == (old self).is_struck_off(actor) }
  }

  // Only these two change the allowances, and only `begin_run` changes their policies.
  claim every method except [begin_run, judge] { identical(@supervision, old @supervision) }

internal fn Register.empty() -> Register<Role> {
  Register { standings: [], added: Members.empty() }
}

internal fn Register.of(tree: Tree<Role>) -> Register<Role> {
  claim result.added.built_count == tree.actors.size
    and result.added.index_count() == tree.actors.size
  claim every index, entry in tree.actors {
    result.has(tree.address_at(index))
      and result.is_temporary(tree.address_at(index)) == entry.is_temporary
  }

  Register {
    standings: tree.actors.map(entry => Standing.of(entry.is_temporary)),
    added: Members.of(tree),
  }
}

// Returns none if there has never been such an actor.
fn Register.standing_of(self, actor: Address) -> Standing? {
  standing = try @standings.get(actor.index)
  newest = @added.generation_at(actor.index)
  if actor.generation == newest { return standing }
  if 0 < actor.generation < newest { :struck_off } else { none }
}

// Whether there's such an actor, and it hasn't been struck off.
internal fn Register.has(self, actor: Address) -> Bool {
  @standing_of(actor) is :permanent | :temporary
}

fn Register.is_permanent(self, actor: Address) -> Bool { @standing_of(actor) is :permanent }

internal fn Register.is_temporary(self, actor: Address) -> Bool {
  @standing_of(actor) is :temporary
}

internal fn Register.is_struck_off(self, actor: Address) -> Bool {
  @standing_of(actor) is :struck_off
}

internal fn Register.enroll(
  edit self,
  parent: Supervisor,
  take role: Role,
  capacity: Capacity,
  is_temporary: Bool,
) -> Address {
  // No actor has had its address before.
  claim (old self).standing_of(result) is none and @has(result)
  claim @is_temporary(result) == is_temporary and @added.parent_of(result) == parent
  claim @added.capacity_of(result) == capacity
  claim @added.role_of(result) is some(kept) and identical(kept, old role)
  claim every other: Address {
    other == result or @standing_of(other) == (old self).standing_of(other)
  }

  actor = @added.add(parent, role, capacity)
  if actor.index == @standings.size {
    @standings.push(Standing.of(is_temporary))
  } else {
    @standings[actor.index] = Standing.of(is_temporary)
  }

  actor
}

internal fn Register.swap_role(edit self, actor: Address, take role: Role?) -> Role? {
  @added.swap_role(actor, role)
}

// Frees the place of an actor that has ended, if it was an added one.
internal fn Register.free_place(edit self, actor: Address) {
  require @is_struck_off(actor)

  claim not @added.has(actor)

  @leaving_count -= 1
  if not actor.is_built() { @added.remove(actor) }
}

// Returns false if there's no such actor, or it was already struck off.
internal fn Register.strike_off(edit self, actor: Address) -> Bool {
  claim result == (old self).has(actor)
  claim if result { @is_struck_off(actor) } else { identical(self, old self) }
  claim every other: Address {
    other == actor or @standing_of(other) == (old self).standing_of(other)
  }

  if not @has(actor) { return false }
  @standings[actor.index] = :struck_off
  @leaving_count += 1
  true
}

// Gives each of the tree's supervisors its whole allowance.
internal fn Register.begin_run(edit self, tree: Tree<Role>) {
  claim @supervision.is_for(tree)

  @supervision = Supervision.new(tree)
}

// Decides what an actor's failure leads to, which is nothing if it's temporary or struck off.
internal fn Register.judge(
  edit self,
  tree: Tree<Role>,
  failed: Address,
  now: MonotonicTime,
) -> Ruling? {
  claim (result is none) == not (old self).is_permanent(failed)
  claim if result is none { identical(self, old self) }
  claim if (old @supervision).is_for(tree) { @supervision.is_for(tree) }

  // A restart covers exactly the actors that its policy names, of those that there are now. The
  // permanent ones are restarted, each once, and the temporary ones are struck off.
  claim if result?.plan is some(plan) {
    every other: Address {
      is_named =
        supervision.names(tree, @added, plan.restart.supervisor, :actor(failed), :actor(other))
      plan.restart.actors.count_of(other) == Int(is_named and (old self).is_permanent(other))
        and plan.finished.has(other) == (is_named and not (old self).is_permanent(other))
        and @has(other) == ((old self).has(other) and not plan.finished.has(other))
    }
  }

  claim if result?.plan is some(plan) {
    plan.restart.actors.has(failed)
      and @plan_in_hand?.value == plan.value
      and plan.number == old @restart_count + 1
      and @restart_count == plan.number
  }

  claim identical(@added, old @added)

  if not @is_permanent(failed) { return none }
  Verdict { gave_up, restart } = @supervision.judge(tree, @added, failed, now)
  named = restart else return Ruling { gave_up, plan: none }
  @plan_in_hand = Frozen.of(@plan_for(named))
  Ruling { gave_up, plan: @plan_in_hand }
}

internal fn Register.put_plan_away(edit self, number: Size) {
  if @plan_in_hand?.number == number { @plan_in_hand = none }
}

// Strikes off the temporary actors that a restart names, and leaves just the permanent ones in it.
fn Register.plan_for(edit self, named: Restart) -> Plan {
  claim every other: Address {
    result.restart.actors.count_of(other)
        == (if (old self).is_permanent(other) { named.actors.count_of(other) } else { 0 })
      and result.finished.has(other)
        == (named.actors.has(other) and not (old self).is_permanent(other))
      and @has(other) == ((old self).has(other) and not result.finished.has(other))
  }

  claim result.restart.supervisor == named.supervisor and identical(@added, old @added)
  claim result.number == old @restart_count + 1 and @restart_count == result.number

  actors = named.actors.filter(actor => @is_permanent(actor))
  finished = named.actors.filter(actor => not @is_permanent(actor))
  for at, actor in finished {
    invariant every other: Address {
      @standing_of(other)
        == if (old self).has(other) and finished[..at].has(other) {
          some(Standing.struck_off)
        } else {
          (old self).standing_of(other)
        }
    }

    _ = @strike_off(actor)
  }

  @restart_count += 1
  Plan {
    number: @restart_count,
    restart: Restart { supervisor: named.supervisor, actors },
    finished,
  }
}
