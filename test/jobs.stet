// Runs a stream of very short jobs on real threads, each an actor that adds the next. However fast
// they come, they mustn't take more memory as they go on, or hold up a restart or a stop.
//
// Each check runs for two seconds, or for its `full_time` if the program is given `full`.

import actors { Address, Event, Policy, Supervisor, Tree }
import tasks
import ./common/memory { last_resident_bytes }
import ./common/posting { post, post_when_room }

const max_resident = 20_000_000
const max_restart_time = 100ms
const max_stop_time = 500ms

// An actor's role and state are one of these.
const job = 0
const service = 1
const listener = 2

data Tally {
  finished: Int = 0,
  ended: Int = 0,
  passed_on: Int = 0,
  service_starts: Int = 0,
  generations: Map<u32, u32> = Map(),  // For each index, that of the last actor to end.
}

fn Tally.finish(edit self) { @finished += 1 }
fn Tally.hear(edit self) { @passed_on += 1 }
fn Tally.start_service(edit self) { @service_starts += 1 }
fn Tally.so_far(self) -> Tally { self }

fn Tally.end(edit self, actor: Address) {
  edit generation = @generations.get_or_insert(actor.index, 0)
  generation += 1
  if actor.generation != generation { panic("an end was lost or repeated") }
  @ended += 1
}

locked port Witness = Tally { finish, hear, start_service, so_far, end }
locked port Mail = actors.Mailboxes<Int, Int, Int>

fn begin_job(jobs: Supervisor) {
  next = actors.add(Mail, jobs, job, is_temporary: true) catch refused {
    if refused.reason is :stopped { return }
    panic("{refused}")
  }

  actors.send(Mail, next, 0) catch refused {
    if refused.reason is not :stopped { panic("{refused}") }
  }
}

fn start(role: Int) -> Int {
  if role == service { Witness.start_service() }
  role
}

fn receive(me: Address, role: Int, jobs: Supervisor) {
  if role == service { fail NoAnswer {} }
  if role == listener { return Witness.hear() }
  if actors.finish(Mail, me) { Witness.finish() }
  begin_job(jobs)
}

table Check  | jobs: Size | threads: actors.ThreadCount | limit: Size? | full_time: Duration {
  quiet      | 8          | 4                           | none         | 20s
  crowded    | 100        | 4                           | none         | 20s
  one_thread | 8          | 1                           | none         | 20s
  logged     | 8          | 4                           | none         | 20s
  limited    | 8          | 4                           | 10_000       | 5s
  passed_on  | 8          | 4                           | none         | 5s
}

fn check_stream(time: Duration) {
  _ = tasks.sleep(time - 1s)
  earlier = Witness.so_far().finished
  _ = tasks.sleep(1s)
  if Witness.so_far().finished == earlier { panic("no job was done in the last second") }

  resident = last_resident_bytes()
  Console.print("  {Witness.so_far().finished} jobs took {resident} bytes")
  if resident > max_resident { panic("jobs that are over still take memory") }
}

fn check_restart(flaky: Address) {
  began = Clock.monotonic()
  post(Mail, flaky, 0)
  while Witness.so_far().service_starts < 2 and tasks.sleep(1ms) is :woke {}
  taken = Clock.monotonic() - began
  Console.print("  a restart took {taken}")
  if taken > max_restart_time { panic("the jobs held up a restart") }
}

fn Check.run(self, time: Duration) {
  Console.print(@name)
  var tree = Tree<Int>.new()
  jobs = tree.add_supervisor(tree.root(), Policy { max_added: @limit })
  flaky = tree.add_actor(tree.add_supervisor(tree.root(), Policy {}), service)
  sink = tree.add_actor(tree.root(), listener, capacity: 1)
  with Witness = Tally {}, Mail = actors.Mailboxes<Int, Int, Int>.of(tree) {
    for _ in 0..@jobs { begin_job(jobs) }
    (_, stopped_at) = tasks.all(
      () => actors.run(
        Mail,
        tree,
        (_, role) => start(role),
        (me, edit role, take _message) => receive(me, role, jobs),
        (take event: Event<Int, NoAnswer>) => {
          if self is :logged { Log.line("{event}") }
          :ended(actor) = event else return
          Witness.end(actor)
          if self is :passed_on { post_when_room(Mail, sink, 0, 1m) }
        },
        actors.Options { threads: @threads },
      ),
      () => {
        check_stream(time)
        check_restart(flaky)
        called_at = Clock.monotonic()
        tasks.limit_waits(100ms, () => actors.shut_down(Mail))
        called_at
      },
    )

    taken = Clock.monotonic() - stopped_at
    Console.print("  the stop took {taken}")
    if taken > max_stop_time { panic("the jobs held up the stop") }

    Tally { finished, ended, passed_on, .. } = Witness.so_far()
    if ended != finished { panic("an end was never reported") }
    if (passed_on > 0) != (self is :passed_on) { panic("the reports went astray") }
  }
}

fn main() {
  is_full = Env.args().any(word => word == "full")
  for check in Check.all {
    check.run(if is_full { check.full_time } else { 2s })
  }
}
