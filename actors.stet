// An actor runtime that shares a few threads among many bounded mailboxes, and restarts failed
// actors according to a tree of supervisors.

pub module

part shards, workers

import cores
import tasks
import ./policies
import ./slots { Slot, Turn }
import ./supervision
import ./trees

pub type Period = policies.Period

pub type Strategy = policies.Strategy
pub type Policy = policies.Policy

pub type Tree<Role: Owned> = trees.Tree<Role>
pub type Address = trees.Address
pub type Supervisor = trees.Supervisor
pub type Capacity = trees.Capacity
pub type Restart = supervision.Restart

// Holds the actors' states and messages. Make a locked port from it, provide that with `of`,
// and pass the port to this module's functions.
pub type Mailboxes<State: Owned, Message: Owned> = Shard<State, Message>

// A program can have 256 threads, and the pool isn't given the caller's or the supervisors'.
pub type ThreadCount = Int where 1 <= it <= 254
pub type BatchSize = Size where it >= 1

// `batch_size` is the most messages that an actor handles before it gives up its thread.
pub data Options { threads: ThreadCount = 4, batch_size: BatchSize = 32 }

// Puts a message in an actor's mailbox, without waiting. If it can't, the failure has the message.
pub fn send<State: Owned, Message: Owned>(
  mail: port Mailboxes<State, Message>,
  to: Address,
  take message: Message,
) fails Undelivered<Message> {
  if take mail.deliver(key_of(to), to, message) is some(refused) { fail refused }
}

// Waits for a moment when every actor has started and has no message left to handle. Returns false
// if the system stops first, or the task is canceled. An actor that called it would wait for
// itself.
pub fn wait_until_idle<State: Owned, Message: Owned>(mail: port Mailboxes<State, Message>) -> Bool
    uses tasks {
  // A message can pass from a shard that's yet to be looked at into one that has been. But if two
  // passes in a row find the same stamps, nothing moved between them.
  var last_total: Int? = none
  loop {
    var total = 0
    for key in 0..mail.get_layout(0).shard_count {
      total += wait_for_quiet(mail, key) else return false
    }

    if last_total == total { return true }
    last_total = total
  }
}

fn wait_for_quiet<State: Owned, Message: Owned>(
  mail: port Mailboxes<State, Message>,
  key: Int,
) -> Size? {
  quiet = mail.notify_for(key, :quiet)
  while tasks.may_wait() and not mail.has_closed(key) {
    if mail.quiet_stamp(key) is some(stamp) { return stamp }
    _ = quiet.wait_until(() => mail.poll(key, :quiet))
  }

  none
}

// Runs the tree's actors on a pool of threads, and `body` on the caller's. Once `body` has returned
// and all of the actors are idle, it stops them and returns `body`'s result.
pub fn run<Role: Owned, State: Owned, Message: Owned, Result: Owned, E>(
  mail: port Mailboxes<State, Message>,
  tree: Tree<Role>,
  options: Options = Options {},
  start: concurrent fn(Address, Role) -> State,
  receive: concurrent fn(Address, edit State, take Message),
  body: concurrent fn() -> Result fails E,
) -> Result fails E uses tasks {
  layout = mail.get_layout(0)
  if layout.actor_count != tree.actors.size { panic("the mailboxes were made from another tree") }

  (_, outcome) = tasks.all(
    // Core 0 is the caller's thread, which is left to `body`.
    () => cores.each(1 + options.threads, core => if core > 0 {
      first_key = (core - 1) * layout.shard_count / options.threads
      work(
        mail,
        first_key,
        options.batch_size,
        (edit turn) => play(edit turn, tree, start, receive),
      )
    }),
    () => {
      value = body()
      _ = wait_until_idle(mail)
      for key in 0..layout.shard_count { mail.close(key) }
      value
    },
  )

  outcome
}
