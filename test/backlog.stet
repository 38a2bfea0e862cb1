// Has senders give up waiting for room on real threads, behind a million delayed messages or a
// hundred thousand other senders. That mustn't hold up them, another actor or the end of the run.

import actors { Address, Event, Tree }
import tasks
import ./common/posting { post }

const max_wait = 500ms
const max_lateness = 100ms
const max_stop_time = 1500ms

// The sink's delayed messages are numbered from 0, and each sender's is its own index, negated.
type Role = sink | sender | bystander

data Tally {
  settled: Int = 0,  // How many delayed messages have been handled or reported.
  waiting: Int = 0,
  refused: Int = 0,
  longest_wait: Duration = 0s,
  bystander_heard_at: MonotonicTime? = none,
  canceled_at: MonotonicTime? = none,
}

fn Tally.settle(edit self, number: Int) {
  if number != @settled { panic("a message was lost, repeated or out of order") }
  @settled += 1
}

fn Tally.begin_wait(edit self) { @waiting += 1 }

fn Tally.refuse(edit self, wait: Duration) {
  @refused += 1
  @longest_wait = max(@longest_wait, wait)
}

fn Tally.hear(edit self, now: MonotonicTime) { @bystander_heard_at = now }
fn Tally.cancel(edit self, now: MonotonicTime) { @canceled_at = now }
fn Tally.so_far(self) -> Tally { self }

locked port Witness = Tally { settle, begin_wait, refuse, hear, cancel, so_far }
locked port Mail = actors.Mailboxes<Role, Role, Int>

table Check | delayed: Size | senders: Size | timeout: Duration {
  timeouts  | 1_000_000     | 10_000        | 100ms
  backlog   | 1_000_000     | 10_000        | forever
  crowd     | 0             | 100_000       | forever
}

fn Check.wait_for_room(self, me: Address, to: Address) {
  Witness.begin_wait()
  began = Clock.monotonic()
  actors.send_when_room(Mail, to, -Int(me.index), @timeout) catch refused {
    if refused.message != -Int(me.index) { panic("a sender got another's message back") }
    if self is :timeouts and refused.reason is not :full { panic("{refused}") }
    Witness.refuse(Clock.monotonic() - began)
  }
}

fn Check.receive(self, me: Address, role: Role, message: Int, slow: Address) {
  match role {
    :sink => {
      if message >= 0 { Witness.settle(message) }
      _ = tasks.sleep(1ms)
    }
    :sender => @wait_for_room(me, slow)
    :bystander => Witness.hear(Clock.monotonic())
  }
}

// The run is canceled as this returns.
fn Check.drive(self, slow: Address, senders: [Address], other: Address) {
  _ = actors.wait_until_idle(Mail)
  for number in 0..@delayed { post(Mail, slow, number, 1s) }
  if @delayed > 0 { _ = tasks.sleep(1500ms) }

  due = Clock.monotonic() + 500ms
  post(Mail, other, 0, 500ms)
  for actor in senders { post(Mail, actor, 0) }
  while Witness.so_far().waiting < senders.size and tasks.sleep(1ms) is :woke {}
  _ = tasks.sleep(1s)

  if self is :timeouts {
    Tally { refused, longest_wait, bystander_heard_at, .. } = Witness.so_far()
    if refused < senders.size or longest_wait > max_wait { panic("a timeout came late") }
    lateness = (bystander_heard_at else panic("the bystander heard nothing")) - due
    Console.print("the longest wait was {longest_wait}, and the bystander was {lateness} late")
    if lateness > max_lateness { panic("the senders held up another actor") }
  }

  Witness.cancel(Clock.monotonic())
}

fn Check.run(self) {
  var tree = Tree<Role>.new()
  slow = tree.add_actor(tree.root(), :sink, capacity: 16)
  senders = List.filled_by(@senders, _ => tree.add_actor(tree.root(), :sender))
  other = tree.add_actor(tree.root(), :bystander)
  with Witness = Tally {}, Mail = actors.Mailboxes<Role, Role, Int>.of(tree) {
    tasks.cancel_when(
      () => actors.run(
        Mail,
        tree,
        (_, role) => role,
        (me, edit role, take message) => @receive(me, role, message, slow),
        (take event: Event<Int, NoAnswer>) => {
          :undelivered(letter) = event else return
          if letter.to == slow and letter.message >= 0 { Witness.settle(letter.message) }
        },
      ) catch _ {},
      () => @drive(slow, senders, other),
    )

    taken = time_since_cancel()
    Console.print("{@name}: the run returned {taken} after the cancel")
    if taken > max_stop_time { panic("the senders held up the end of the run") }
    if Witness.so_far().settled != @delayed { panic("a message vanished") }
  }
}

// How a wait for room can end without any. A timeout ends it as a cancel does.
type Ending = cancel | finish | stop

const quitter_count = 5000
const max_gap = 200

// A cost that grew with the line, which has about 500,000, would make this take seconds.
const max_time_to_quit = 500ms

// Senders join a line at drawn places among delayed messages, and then all of them give up.
fn Ending.check_quitters(self) {
  var tree = Tree<Role>.new()
  to = tree.add_actor(tree.root(), :sink, capacity: 1)
  with Witness = Tally {}, Mail = actors.Mailboxes<Role, Role, Int>.of(tree) {
    post(Mail, to, 0)
    tasks.cancel_when(
      () => tasks.each_index(quitter_count, number => {
        for _ in 0..Random.below(max_gap) { post(Mail, to, 0, 1us) }
        Witness.begin_wait()
        actors.send_when_room(Mail, to, number, forever) catch refused {
          if refused.message == number { Witness.refuse(0s) }
        }
      }),
      () => {
        while Witness.so_far().waiting < quitter_count and tasks.sleep(1ms) is :woke {}
        Witness.cancel(Clock.monotonic())
        match self {
          :cancel => return
          :finish => actors.finish(Mail, to)
          :stop => tasks.limit_waits(0s, () => actors.shut_down(Mail))
        }

        _ = tasks.sleep(1m)
      },
    )

    taken = time_since_cancel()
    Console.print("{quitter_count} senders gave up in {taken}, after a {@name}")
    if Witness.so_far().refused != quitter_count { panic("a sender didn't get its message back") }
    if taken > max_time_to_quit { panic("giving up takes longer in a long line") }
  }
}

fn time_since_cancel() -> Duration {
  Clock.monotonic() - (Witness.so_far().canceled_at else panic("nothing was canceled"))
}

fn main() {
  for ending in Ending.all { ending.check_quitters() }
  for check in Check.all { check.run() }
}
