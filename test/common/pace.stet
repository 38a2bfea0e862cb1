// What has to hold beside a stream of jobs, however fast they come.

import actors { Address, Mailboxes }
import tasks
import ./memory { last_resident_bytes }
import ./posting { post }

const max_resident = 20_000_000
const max_restart_time = 100ms
const max_stop_time = 500ms

// The ends that have been reported.
pub type Ends {
  pub readonly count: Int = 0,
  generations: Map<u32, u32> = Map(),  // For each index, that of the last actor to end.
}

pub fn Ends.new() -> Ends { Ends {} }

pub fn Ends.add(edit self, actor: Address) {
  edit generation = @generations.get_or_insert(actor.index, 0)
  generation += 1
  if actor.generation != generation { panic("an end was lost or repeated") }
  @count += 1
}

pub fn check_memory(jobs_done: Int) {
  resident = last_resident_bytes()
  Console.print("  {jobs_done} jobs took {resident} bytes")
  if resident > max_resident { panic("jobs that are over still take memory") }
}

// `service` has to fail on its first message, and `start_count` says how often it has started.
pub fn check_restart<Role: Owned, State: Owned>(
  mail: port Mailboxes<Role, State, Int>,
  service: Address,
  start_count: fn() -> Int,
) {
  began = Clock.monotonic()
  post(mail, service, 0)
  while start_count() < 2 and tasks.sleep(1ms) is :woke {}
  taken = Clock.monotonic() - began
  Console.print("  a restart took {taken}")
  if taken > max_restart_time { panic("the jobs held up a restart") }
}

// Calls `system` beside `body`, and then stops it while its jobs are still coming.
pub fn check_stop<Role: Owned, State: Owned, E>(
  mail: port Mailboxes<Role, State, Int>,
  system: fn() fails E,
  body: concurrent fn(),
) fails E {
  (_, called_at) = tasks.all(system, () => {
    body()
    now = Clock.monotonic()
    tasks.limit_waits(100ms, () => actors.shut_down(mail))
    now
  })

  taken = Clock.monotonic() - called_at
  Console.print("  the stop took {taken}")
  if taken > max_stop_time { panic("the jobs held up the stop") }
}
