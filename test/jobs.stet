// Runs a stream of very short jobs on real threads, each an actor that adds the next. However fast
// they come, they mustn't take more memory as they go on, or hold up a restart or a stop.
//
// Each check runs for two seconds, or for its `full_time` if the program is given `full`.

import actors { Address, Event, Policy, Supervisor, Tree }
import tasks
import ./common/pace { Ends }
import ./common/posting { post_when_room }

// A service fails on its first message, and a listener counts the reports that are passed to it.
type Role = job | service | listener

data Tally {
  finished: Int = 0,
  ends: Ends = Ends.new(),
  passed_on: Int = 0,
  service_starts: Int = 0,
}

fn Tally.finish(edit self) { @finished += 1 }
fn Tally.end(edit self, actor: Address) { @ends.add(actor) }
fn Tally.hear(edit self) { @passed_on += 1 }
fn Tally.start_service(edit self) { @service_starts += 1 }
fn Tally.so_far(self) -> Tally { self }

locked port Witness = Tally { finish, hear, start_service, so_far, end }
locked port Mail = actors.Mailboxes<Role, Role, Int>

fn begin_job(jobs: Supervisor) {
  next = actors.add(Mail, jobs, :job, is_temporary: true) catch refused {
    if refused.reason is :stopped { return }
    panic("{refused}")
  }

  actors.send(Mail, next, 0) catch refused {
    if refused.reason is not :stopped { panic("{refused}") }
  }
}

fn start(role: Role) -> Role {
  if role is :service { Witness.start_service() }
  role
}

fn receive(me: Address, role: Role, jobs: Supervisor) {
  match role {
    :job => {
      if actors.finish(Mail, me) { Witness.finish() }
      begin_job(jobs)
    }
    :service => fail NoAnswer {}
    :listener => Witness.hear()
  }
}

table Check  | jobs: Size | threads: actors.ThreadCount | limit: Size? | full_time: Duration {
  quiet      | 8          | 4                           | none         | 20s
  crowded    | 100        | 4                           | none         | 20s
  one_thread | 8          | 1                           | none         | 20s
  logged     | 8          | 4                           | none         | 20s
  limited    | 8          | 4                           | 10_000       | 5s
  passed_on  | 8          | 4                           | none         | 5s
}

fn check_stream(time: Duration) {
  _ = tasks.sleep(time - 1s)
  earlier = Witness.so_far().finished
  _ = tasks.sleep(1s)
  if Witness.so_far().finished == earlier { panic("no job was done in the last second") }
  pace.check_memory(Witness.so_far().finished)
}

fn Check.run(self, time: Duration) {
  Console.print(@name)
  var tree = Tree<Role>.new()
  jobs = tree.add_supervisor(tree.root(), Policy { max_added: @limit })
  flaky = tree.add_actor(tree.add_supervisor(tree.root(), Policy {}), :service)
  sink = tree.add_actor(tree.root(), :listener, capacity: 1)
  with Witness = Tally {}, Mail = actors.Mailboxes<Role, Role, Int>.of(tree) {
    for _ in 0..@jobs { begin_job(jobs) }
    pace.check_stop(
      Mail,
      () => actors.run(
        Mail,
        tree,
        (_, role) => start(role),
        (me, edit role, take _message) => receive(me, role, jobs),
        (take event: Event<Int, NoAnswer>) => {
          if self is :logged { Log.line("{event}") }
          :ended(actor) = event else return
          Witness.end(actor)
          if self is :passed_on { post_when_room(Mail, sink, 0, 1m) }
        },
        actors.Options { threads: @threads },
      ),
      () => {
        check_stream(time)
        pace.check_restart(Mail, flaky, () => Witness.so_far().service_starts)
      },
    )

    Tally { finished, ends, passed_on, .. } = Witness.so_far()
    if ends.count != finished { panic("an end was never reported") }
    if (passed_on > 0) != (self is :passed_on) { panic("the reports went astray") }
  }
}

fn main() {
  is_full = Env.args().any(word => word == "full")
  for check in Check.all {
    check.run(if is_full { check.full_time } else { 2s })
  }
}
