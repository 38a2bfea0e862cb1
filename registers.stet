// What the supervisors know while a system runs. It's all under one lock, the first shard's, so
// each decision is wholly before or after every other. The shards are told of it afterward.

import ./supervision { Supervision, Verdict }
import ./trees { Address, Tree }

internal type Register { supervision: Supervision = Supervision.empty() }

internal fn Register.new() -> Register { Register {} }

// Gives each of the tree's supervisors its whole allowance.
internal fn Register.begin_run<Role: Owned>(edit self, tree: Tree<Role>) {
  claim @supervision.is_for(tree)

  @supervision = Supervision.new(tree)
}

// Decides what an actor's failure leads to.
internal fn Register.judge<Role: Owned>(
  edit self,
  tree: Tree<Role>,
  failed: Address,
  now: MonotonicTime,
) -> Verdict {
  @supervision.judge(tree, failed, now)
}
