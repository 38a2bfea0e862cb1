// An actor runtime that shares a few threads among many bounded mailboxes, and restarts failed
// actors according to a tree of supervisors.

pub module

part additions
part delays
part endings
part holds
part schedules
part sending
part shards
part supervisors
part systems
part threads
part workers

import cores
import runtime
import tasks
import ./interruptions
import ./lines { Lines }
import ./mailboxes { Mailbox }
import ./policies
import ./registers { Plan, Register, Ruling }
import ./shifts { Duty, Roster, Shift }
import ./slots { Slot, Turn }
import ./supervision { Supervision }
import ./timers { Delayed, Timers }
import ./trees

pub type Period = policies.Period

pub type Strategy = policies.Strategy
pub type Policy = policies.Policy

pub type Tree<Role: Owned> = trees.Tree<Role>
pub type Address = trees.Address
pub type Supervisor = trees.Supervisor
pub type Capacity = trees.Capacity
pub type Restart = supervision.Restart

// Holds the actors' states and messages, and the roles of added ones. Make a locked port from it,
// provide that with `of`, and pass the port to this module's functions.
pub type Mailboxes<Role: Owned, State: Owned, Message: Owned> = Shard<Role, State, Message>

// A program can have 256 threads, and the pool isn't given the caller's or the supervisors'.
pub type ThreadCount = Int where 1 <= it <= 254
pub type BatchSize = Size where it >= 1

// `batch_size` is the most messages that an actor handles before it gives up its thread.
pub data Options { threads: ThreadCount = 4, batch_size: BatchSize = 32 }

// `run` was given mailboxes that an earlier `run` has used. To try again, make new ones.
pub data AlreadyRun {}

pub AlreadyRun is Shown {
  fn text(self) -> LogLine { "these mailboxes have already been run" }
}

// Waits for a moment when every actor has started and has no message left to handle, and every end
// has been reported. A delayed message only counts once it's due. Returns false if the system stops
// first, or the task is canceled. An actor that called it would wait for itself.
pub fn wait_until_idle<Role: Owned, State: Owned, Message: Owned>(
  mail: port Mailboxes<Role, State, Message>,
) -> Bool uses tasks {
  // A message can pass from a shard that's yet to be looked at into one that has been. But if two
  // passes in a row find the same stamps, nothing moved between them.
  var last_total: Int? = none
  loop {
    var total = 0
    for key in 0..shards_in_use(mail) { total += wait_for_quiet(mail, key) else return false }

    if last_total == total { return true }
    last_total = total
  }
}

fn wait_for_quiet<Role: Owned, State: Owned, Message: Owned>(
  mail: port Mailboxes<Role, State, Message>,
  key: Int,
) -> Size? {
  quiet = mail.notify_for(key, :quiet)
  while tasks.may_wait() {
    if mail.has_closed(key) {
      close_all(mail)
      break
    }

    if mail.quiet_stamp(key) is some(stamp) { return stamp }
    _ = quiet.wait_until(() => mail.poll(key, :quiet))
  }

  none
}

// Waits until the actors are idle, and then ends `run`. If that wait is canceled or runs out of
// time, each running actor just finishes the message in hand, and the rest are reported.
//
// From the moment that this is first called, no more delayed messages fall due. They're still
// accepted, and are reported with the rest of their actor's mail.
pub fn shut_down<Role: Owned, State: Owned, Message: Owned>(
  mail: port Mailboxes<Role, State, Message>,
) uses tasks {
  cut_off_delays(mail)
  _ = wait_until_idle(mail)
  close_all(mail)
}

// Runs the tree's actors on a pool of threads, until `shut_down`. Only main's own task can start
// threads, so make this the first function of a `tasks.all`, and send messages from the others.
//
// - `start` makes an actor's state from its role, at first and after each restart.
// - `receive` handles one message. If it or `start` fails, the actor's supervisor is told.
// - `report` is given each Event, one at a time. Restarts and ends wait for it, so keep it quick.
//
// While `start` or `receive` waits, its thread serves other actors.
//
// If the root supervisor gives up or the task is canceled, the actors' waits are canceled, the
// messages that are left are reported, and this fails. `report` can wait for 5 s after a cancel.
//
// Mailboxes serve one run. A second fails at once with AlreadyRun, however the first one ended.
pub fn run<Role: Owned, State: Owned, Message: Owned, Failure: Copy + Owned>(
  mail: port Mailboxes<Role, State, Message>,
  tree: Tree<Role>,
  start: concurrent fn(Address, Role) -> State fails Failure,
  receive: concurrent fn(Address, edit State, take Message) fails Failure,
  report: concurrent fn(take Event<Message, Failure>),
  options: Options = Options {},
) fails GaveUp | AlreadyRun | tasks.CancelReason uses tasks, Clock.monotonic {
  // Every failure is judged by this tree, with the allowances that this call made from it.
  claim before judge<Role>(_, given, _, _) {
    identical(given, tree)
      and any begin_run<Role>(_, first) returned true { identical(first, tree) }
  }

  if not begin_run(mail, tree) { fail AlreadyRun {} }
  if mail.get_built_count(system_key) != tree.actors.size {
    panic("the mailboxes were made from another tree")
  }

  (news, workers_left) = (mail.notify_for(system_key, :end), tasks.Notify.new())
  with Incidents = IncidentQueue<Failure> { added: news } {
    cores.each(Core.count_for(options.threads), number => match Core.numbered(number) {
      :caller => watch_for_cancel(mail, news, workers_left)

      // This is a cleanup so that `report` outlasts a cancel.
      :supervisors => as_cleanup(() => supervise(mail, tree, news, report))
      :pool(place) => {
        work_in_pool(mail, place, options, tree, start, receive)
        announce_stop(mail, news)
        workers_left.wake_all()
      }
    }) catch gave_up {
      as_cleanup(() => wind_down(mail, report))
      fail gave_up
    }

    as_cleanup(() => wind_down(mail, report))
  }

  if tasks.cancel_reason() is some(reason) { fail reason }
}
