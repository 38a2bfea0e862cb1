// Runs jobs whose senders wait for room, on real threads. A report that waits for their dispatcher
// has to be served, and jobs whose reports wait for nobody still have to keep to their pace.

import actors { Address, Event, Options, Policy, Supervisor, Tree }
import tasks
import ./common/pace { Ends }
import ./common/posting { post_when_room }

// A relay passes each message on, and a service fails on its first.
type Role = dispatcher | job | relay(Address) | service
type State { role: Role, heard: Int = 0 }

data Tally {
  added: Int = 0,
  done: Int = 0,  // How many jobs have heard all of their messages.
  ends: Ends = Ends.new(),
  counted: Int = 0,
  service_starts: Int = 0,
}

fn Tally.add(edit self) { @added += 1 }
fn Tally.complete(edit self) { @done += 1 }
fn Tally.count(edit self) { @counted += 1 }
fn Tally.start_service(edit self) { @service_starts += 1 }
fn Tally.so_far(self) -> Tally { self }

// Returns how many have ended.
fn Tally.end(edit self, actor: Address) -> Int {
  @ends.add(actor)
  @ends.count
}

locked port Witness = Tally { add, complete, count, start_service, so_far, end }
locked port Mail = actors.Mailboxes<Role, State, Int>

// Jobs of one kind. Each is sent the numbers from 1 to `length`.
data Jobs {
  parent: Supervisor,
  capacity: actors.Capacity,
  length: Int,
  timeout: Duration = forever,
}

fn Jobs.begin(self) {
  job = actors.add(Mail, @parent, :job, @capacity) catch refused {
    if refused.reason is :stopped { return }
    panic("{refused}")
  }

  Witness.add()
  for number in 1..=@length { post_when_room(Mail, job, number, @timeout) }
}

// Returns whether that was the job's last message.
fn Jobs.hear(self, edit state: State, number: Int) -> Bool {
  state.heard += 1
  if number != state.heard { panic("a job's mail was lost or out of order") }
  if number == @length { Witness.complete() }
  number == @length
}

fn start(role: Role) -> State {
  if role is :service { Witness.start_service() }
  State { role }
}

// In the last of these, each report waits inside `tasks.isolated`.
table Setting | report_sleep: Duration | dispatcher_sleep: Duration | relays: Size {
  at_once     | 0s                     | 0s                         | 0
  late_report | 10ms                   | 0s                         | 0
  late_job    | 0s                     | 10ms                       | 0
  through_two | 0s                     | 0s                         | 2
  isolated    | 0s                     | 10ms                       | 0
}

// A dispatcher adds one job behind 100 ends, whose reports it has to count.
fn check_one_job(setting: Setting, options: Options) {
  begin = 0
  count = 1
  Console.print("one job, {setting.name}")
  var tree = Tree<Role>.new()
  jobs = Jobs { parent: tree.root(), capacity: 1, length: 3 }
  dispatcher = tree.add_actor(tree.root(), :dispatcher, capacity: 1)
  var front = dispatcher
  for _ in 0..setting.relays {
    front = tree.add_actor(tree.root(), :relay(front), capacity: 1)
  }

  with Witness = Tally {}, Mail = actors.Mailboxes<Role, State, Int>.of(tree) {
    for actor in List.filled_by(100, _ => actors.add(Mail, tree.root(), :job)) {
      actors.finish(Mail, actor)
    }

    actors.send(Mail, dispatcher, begin)
    _ = tasks.limit_waits(
      1s,
      () => tasks.all(
        () => actors.run(
          Mail,
          tree,
          (_, role) => start(role),
          (_, edit state, take number) => match state.role {
            :relay(next) => post_when_room(Mail, next, number)
            :dispatcher if number == count => Witness.count()
            :dispatcher => {
              if setting.dispatcher_sleep > 0s { _ = tasks.sleep(setting.dispatcher_sleep) }
              jobs.begin()
            }
            else => _ = jobs.hear(edit state, number)
          },
          (take event: Event<Int, NoAnswer>) => {
            :ended(actor) = event else panic("a report wasn't served in time: {event}")
            is_first = Witness.end(actor) == 1
            if is_first and setting.report_sleep > 0s { _ = tasks.sleep(setting.report_sleep) }
            if setting is not :isolated { return post_when_room(Mail, front, count) }
            tasks.isolated(() => post_when_room(Mail, front, count)) catch why { panic("{why}") }
          },
          options,
        ),
        () => actors.shut_down(Mail),
      ),
    )

    Tally { done, counted, .. } = Witness.so_far()
    if done != 1 or counted != 100 { panic("the job or a report went astray") }
  }
}

// The dispatcher keeps this many jobs going, and has a mailbox of this size.
table Load | jobs: Size | mailbox: actors.Capacity | job_mailbox: actors.Capacity | length: Int {
  small    | 200        | 16                       | 2                            | 10
  large    | 2000       | 1024                     | 1024                         | 2000
}

// For 3 s, a dispatcher begins a job for each end that's reported to it.
fn check_dispatcher(load: Load, timeout: Duration, options: Options) {
  Console.print("{load.name} jobs, with a timeout of {timeout}")
  var tree = Tree<Role>.new()
  parent = tree.add_supervisor(tree.root(), Policy {})
  jobs = Jobs { parent, capacity: load.job_mailbox, length: load.length, timeout }
  dispatcher = tree.add_actor(tree.root(), :dispatcher, load.mailbox)
  flaky = tree.add_actor(tree.add_supervisor(tree.root(), Policy {}), :service)
  last_moment = Clock.monotonic() + 3s
  with Witness = Tally {}, Mail = actors.Mailboxes<Role, State, Int>.of(tree) {
    _ = tasks.limit_waits(
      20s,
      () => tasks.all(
        () => actors.run(
          Mail,
          tree,
          (_, role) => start(role),
          (me, edit state, take number) => match state.role {
            :dispatcher => if Clock.monotonic() < last_moment { jobs.begin() }
            :job => if jobs.hear(edit state, number) { actors.finish(Mail, me) }
            else => fail NoAnswer {}
          },
          (take event: Event<Int, NoAnswer>) => if event is :ended(actor) {
            _ = Witness.end(actor)
            post_when_room(Mail, dispatcher, 0, timeout)
          },
          options,
        ),
        () => {
          _ = tasks.all(
            () => for _ in 0..load.jobs { post_when_room(Mail, dispatcher, 0, timeout) },
            () => if load is :small { check_progress(flaky) },
          )

          actors.shut_down(Mail)
        },
      ),
    )

    Tally { added, done, ends, .. } = Witness.so_far()
    Console.print("  {added} were added")
    if done != added or ends.count != added {
      panic("a job wasn't done, or its end wasn't reported")
    }
  }
}

fn check_progress(flaky: Address) {
  _ = tasks.sleep(2s)
  (began, earlier) = (Clock.monotonic(), Witness.so_far().done)
  pace.check_restart(Mail, flaky, () => Witness.so_far().service_starts)
  _ = tasks.sleep(began + 1s - Clock.monotonic())
  if Witness.so_far().done == earlier { panic("no job was done in the last second") }
  pace.check_memory(Witness.so_far().done)
}

// For 5 s, each of eight jobs adds the next and waits for room there, while reports only sleep.
fn check_slow_reports(options: Options) {
  Console.print("jobs that wait for the next")
  tree = Tree<Role>.new()
  jobs = Jobs { parent: tree.root(), capacity: 1, length: 3 }
  with Witness = Tally {}, Mail = actors.Mailboxes<Role, State, Int>.of(tree) {
    pace.check_stop(
      Mail,
      () => actors.run(
        Mail,
        tree,
        (_, role) => start(role),
        (me, edit state, take number) => if jobs.hear(edit state, number) {
          actors.finish(Mail, me)
          jobs.begin()
        },
        (take _event: Event<Int, NoAnswer>) => { _ = tasks.sleep(1ms) },
        options,
      ),
      () => {
        tasks.each_index(8, _ => jobs.begin())
        _ = tasks.sleep(5s)
        pace.check_memory(Witness.so_far().done)
      },
    )
  }
}

fn main() {
  pools = [Options { threads: 1 }, Options { threads: 4 }]
  for options in pools {
    Console.print("On {options.threads.with_noun("thread", "threads")}:")
    check_slow_reports(options)
    for setting in Setting.all { check_one_job(setting, options) }
    for timeout in [1s, forever] { check_dispatcher(:small, timeout, options) }
  }

  // These come last, since there's no limit on their memory.
  for options in pools { check_dispatcher(:large, forever, options) }
}
