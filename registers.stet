// What the supervisors know while a system runs. It's all under one lock, the first shard's, so
// each decision is wholly before or after every other. The shards are told of it afterward.

import ./members { Members }
import ./supervision { Restart, Supervision, Verdict }
import ./trees { Address, Capacity, Supervisor, Tree }

// An actor is struck off at the moment that it's decided that it's finished.
type Standing = permanent | temporary | struck_off

fn Standing.of(is_temporary: Bool) -> Standing {
  if is_temporary { :temporary } else { :permanent }
}

// `finished` has the other actors that the restart named, which are temporary or were struck off.
internal data Plan { number: Size, restart: Restart, finished: List<Address> }

// `gave_up` lists the supervisors that passed the failure upward, lowest first. `plan` is none if
// even the root did.
internal data Ruling { gave_up: List<Supervisor>, plan: Frozen<Plan>? }

internal type Register<Role: Owned> {
  standings: List<Standing>,  // That of the newest actor with each index.
  pub readonly added: Members<Role>,
  supervision: Supervision = Supervision.empty(),
  restart_count: Size = 0,
  pub readonly plan_in_hand: Frozen<Plan>? = none,  // The latest, until all its actors are halted.
}

internal fn Register.empty() -> Register<Role> {
  Register { standings: [], added: Members.empty() }
}

internal fn Register.of(tree: Tree<Role>) -> Register<Role> {
  Register {
    standings: tree.actors.map(entry => Standing.of(entry.is_temporary)),
    added: Members.of(tree),
  }
}

// Returns none if there has never been such an actor.
fn Register.standing_of(self, actor: Address) -> Standing? {
  standing = try @standings.get(actor.index)
  newest = @added.address_at(actor.index)
  if actor == newest { return standing }
  if 0 < actor.generation < newest.generation { :struck_off } else { none }
}

// Whether there's such an actor, and it hasn't been struck off.
internal fn Register.has(self, actor: Address) -> Bool {
  @standing_of(actor) is :permanent | :temporary
}

fn Register.is_permanent(self, actor: Address) -> Bool { @standing_of(actor) is :permanent }

internal fn Register.is_temporary(self, actor: Address) -> Bool {
  @standing_of(actor) is :temporary
}

internal fn Register.is_struck_off(self, actor: Address) -> Bool {
  @standing_of(actor) is :struck_off
}

internal fn Register.enroll(
  edit self,
  parent: Supervisor,
  take role: Role,
  capacity: Capacity,
  is_temporary: Bool,
) -> Address {
  actor = @added.add(parent, role, capacity)
  if actor.index == @standings.size {
    @standings.push(Standing.of(is_temporary))
  } else {
    @standings[actor.index] = Standing.of(is_temporary)
  }

  actor
}

internal fn Register.swap_role(edit self, actor: Address, take role: Role?) -> Role? {
  @added.swap_role(actor, role)
}

// Frees the place of an actor that has ended, if it was an added one.
internal fn Register.release(edit self, actor: Address) {
  require @is_struck_off(actor)

  if not actor.is_built() { @added.remove(actor) }
}

// Returns false if there's no such actor, or it was already struck off.
internal fn Register.strike_off(edit self, actor: Address) -> Bool {
  claim result == (old self).has(actor)
  claim if result { @is_struck_off(actor) } else { identical(self, old self) }
  claim every other: Address { @has(other) == ((old self).has(other) and other != actor) }

  if not @has(actor) { return false }
  @standings[actor.index] = :struck_off
  true
}

// Gives each of the tree's supervisors its whole allowance.
internal fn Register.begin_run(edit self, tree: Tree<Role>) {
  claim @supervision.is_for(tree)

  @supervision = Supervision.new(tree)
}

// Decides what an actor's failure leads to, which is nothing if it's temporary or struck off.
internal fn Register.judge(
  edit self,
  tree: Tree<Role>,
  failed: Address,
  now: MonotonicTime,
) -> Ruling? {
  if not @is_permanent(failed) { return none }
  Verdict { gave_up, restart } = @supervision.judge(tree, @added, failed, now)
  named = restart else return Ruling { gave_up, plan: none }
  @plan_in_hand = Frozen.of(@plan_for(named))
  Ruling { gave_up, plan: @plan_in_hand }
}

internal fn Register.put_plan_away(edit self, number: Size) {
  if @plan_in_hand?.number == number { @plan_in_hand = none }
}

// Strikes off the temporary actors that a restart names, and leaves just the permanent ones in it.
fn Register.plan_for(edit self, named: Restart) -> Plan {
  actors = named.actors.filter(actor => @is_permanent(actor))
  finished = named.actors.filter(actor => not @is_permanent(actor))
  for actor in finished { _ = @strike_off(actor) }
  @restart_count += 1
  Plan {
    number: @restart_count,
    restart: Restart { supervisor: named.supervisor, actors },
    finished,
  }
}
