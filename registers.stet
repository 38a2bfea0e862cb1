// What the supervisors know while a system runs. It's all under one lock, the first shard's, so
// each decision is wholly before or after every other. The shards are told of it afterward.

import ./supervision { Supervision, Verdict }
import ./trees { Address, Tree }

// An actor is struck off at the moment that it's decided that it's finished.
type Standing = permanent | struck_off

internal type Register {
  standings: List<Standing>,  // By the index in each actor's address.
  supervision: Supervision = Supervision.empty(),
}

internal fn Register.empty() -> Register { Register { standings: [] } }

internal fn Register.of<Role: Owned>(tree: Tree<Role>) -> Register {
  Register { standings: List.filled(tree.actors.size, Standing.permanent) }
}

// Whether there's such an actor, and it hasn't been struck off.
internal fn Register.has(self, actor: Address) -> Bool { @standings.get(actor.index) is :permanent }

internal fn Register.is_struck_off(self, actor: Address) -> Bool {
  @standings.get(actor.index) is :struck_off
}

// Returns false if there's no such actor, or it was already struck off.
internal fn Register.strike_off(edit self, actor: Address) -> Bool {
  claim result == (old self).has(actor)
  claim if result { @is_struck_off(actor) } else { identical(self, old self) }
  claim every other: Address { @has(other) == ((old self).has(other) and other != actor) }

  if not @has(actor) { return false }
  @standings[actor.index] = :struck_off
  true
}

// Gives each of the tree's supervisors its whole allowance.
internal fn Register.begin_run<Role: Owned>(edit self, tree: Tree<Role>) {
  claim @supervision.is_for(tree)

  @supervision = Supervision.new(tree)
}

// Decides what an actor's failure leads to, which is nothing if it has been struck off.
internal fn Register.judge<Role: Owned>(
  edit self,
  tree: Tree<Role>,
  failed: Address,
  now: MonotonicTime,
) -> Verdict? {
  if not @has(failed) { return none }
  var verdict = @supervision.judge(tree, failed, now)
  if edit verdict.restart is some(restart) { restart.actors.retain(actor => @has(actor)) }
  verdict
}
