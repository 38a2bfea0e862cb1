// How a run shares out its threads. Each is a core of its call of `cores.each`.

part of actors

// - `caller`: the thread that called `run`, which is left to its other tasks.
// - `supervisors`: the one that deals with failures and ends, and calls `report`.
// - `pool`: one of those that run actors, with its place among them.
type Core = caller | supervisors | pool(Int)

const cores_outside_pool = 2

fn Core.count_for(pool_size: ThreadCount) -> Int { cores_outside_pool + pool_size }

fn Core.numbered(number: Int) -> Core {
  match number {
    0 => :caller
    1 => :supervisors
    else => :pool(number - cores_outside_pool)
  }
}

// A thread that's computing doesn't hear of a cancel, so the caller's stops the system for it.
fn watch_for_cancel<Role: Owned, State: Owned, Message: Owned>(
  mail: port Shard<Role, State, Message>,
  news: tasks.Notify,
  workers_left: tasks.Notify,
) {
  _ = workers_left.wait_until(() => mail.has_stopped(system_key))
  announce_stop(mail, news)
}

// Stops the system if it hasn't stopped, and wakes the supervisors to find that.
fn announce_stop<Role: Owned, State: Owned, Message: Owned>(
  mail: port Shard<Role, State, Message>,
  news: tasks.Notify,
) {
  close_all(mail)
  news.wake_all()
}
