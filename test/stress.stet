// Checks the rules on real threads: senders flood small mailboxes, while the receivers keep failing
// under every strategy. The senders that are actors try again later, and the others wait for room.

import actors { Address, Event, Policy, Strategy, Tree }
import tasks

const sender_count = 12
const waiter_count = 2
const receiver_count = 60
const rounds = 400
const rounds_per_failure = 50

type Role = sender | receiver

// A sender sends itself `go_on` until it has sent each receiver a note for every round. A note has
// its sender's number and its round.
type Message = go_on | note(Int, Int)
data Poisoned {}

// What one actor did. It's kept outside the runtime, so that it outlasts restarts.
data Tally {
  is_running: Bool = false,
  has_failed: Bool = false,
  starts: Int = 0,
  failures: Int = 0,
  restarts: Int = 0,
  heard: Map<Int, Int> = Map(),
  heard_since_start: Int = 0,
}

fn Tally.set_running(edit self, _actor: Int, is_running: Bool) {
  if @is_running == is_running { panic("an actor ran on two threads at once") }
  @is_running = is_running
}

fn Tally.hear(edit self, _actor: Int, sender: Int, round: Int, remembered: Int) {
  if remembered != @heard_since_start { panic("an actor has a state that isn't its latest") }
  if @has_failed {
    panic("an actor was given mail between its failure and its restart")
  }

  @heard_since_start += 1
  @has_failed = round % rounds_per_failure == 0

  edit expected = @heard.get_or_insert(sender, 0)
  if round != expected { panic("a message was lost, repeated or out of order") }
  expected += 1
}

fn Tally.started(edit self, _actor: Int) {
  @starts += 1
  @heard_since_start = 0
  @has_failed = false
}

fn Tally.failed(edit self, _actor: Int) { @failures += 1 }
fn Tally.restarted(edit self, _actor: Int) { @restarts += 1 }
fn Tally.so_far(self, _actor: Int) -> Tally { self }

locked port Tallies = Tally { set_running, hear, started, failed, restarted, so_far }

// An actor's state is how many notes it has sent or heard.
locked port Mail = actors.Mailboxes<Role, Int, Message>

fn start(me: Address, role: Role) -> Int {
  Tallies.set_running(me.index, true)
  Tallies.started(me.index)
  if role is :sender { go_on(me) }
  Tallies.set_running(me.index, false)
  0
}

fn go_on(me: Address) {
  actors.send(Mail, me, :go_on) catch _ { panic("a sender's own mailbox is empty") }
}

fn send_notes(me: Address, edit sent: Int, receivers: [Address]) {
  while sent < rounds * receivers.size {
    actors.send(Mail, receivers[sent % receivers.size], :note(me.index, sent / receivers.size))
    sent += 1
  }
}

// The timeout outlasts the whole flood's, so a wake that's lost fails the script.
fn send_notes_when_room(waiter: Int, receivers: [Address]) {
  for receiver in receivers {
    for round in 0..rounds {
      actors.send_when_room(Mail, receiver, :note(waiter, round), 1h)
    }
  }
}

fn receive(me: Address, edit count: Int, message: Message, receivers: [Address]) {
  Tallies.set_running(me.index, true)
  match message {
    :go_on => send_notes(me, edit count, receivers) catch _ { go_on(me) }
    :note(sender, round) => {
      Tallies.hear(me.index, sender, round, count)
      count += 1
    }
  }

  Tallies.set_running(me.index, false)
  if message is :note(_, round) and round % rounds_per_failure == 0 { fail Poisoned {} }
}

fn report(take event: Event<Message, Poisoned>) {
  match event {
    :failed(actor, _) => Tallies.failed(actor.index)
    :restarted(restart) => for actor in restart.actors { Tallies.restarted(actor.index) }
    :gave_up(_) | :undelivered(_) => panic("the allowance is never spent")
    :ended(_) => panic("no actor is finished")
  }
}

fn flood(options: actors.Options) {
  var tree = Tree<Role>.new()
  groups = Strategy.all.map(strategy => tree.add_supervisor(tree.root(), Policy {
    strategy,
    max_restarts: 1_000_000,
  }))

  receivers = List.filled_by(
    receiver_count,
    at => tree.add_actor(groups[at % groups.size], :receiver, capacity: 8),
  )
  senders = List.filled_by(sender_count, _ => tree.add_actor(tree.root(), :sender, capacity: 1))

  tallies = List.filled(receiver_count + sender_count, Tally {})
  with Tallies = tallies, Mail = actors.Mailboxes<Role, Int, Message>.of(tree) {
    _ = tasks.limit_waits(
      2m,
      () => tasks.all(
        () => actors.run(
          Mail,
          tree,
          start,
          (me, edit count, take message) => receive(me, edit count, message, receivers),
          report,
          options,
        ),
        () => {
          // Receivers send nothing, so the waiters can have their numbers.
          tasks.each_index(waiter_count, waiter => send_notes_when_room(waiter, receivers))
          actors.shut_down(Mail)
        },
      ),
    )

    for sender in senders {
      if Tallies.so_far(sender.index).starts != 1 { panic("a bystander was restarted") }
    }

    for at, receiver in receivers {
      check(Tallies.so_far(receiver.index), Strategy.all[at % groups.size])
    }
  }
}

fn check(tally: Tally, strategy: Strategy) {
  note_count = (sender_count + waiter_count) * rounds
  if tally.heard.values().sum() != note_count { panic("some messages never arrived") }
  if tally.failures != note_count / rounds_per_failure { panic("a failure wasn't reported") }

  if not tally.failures <= tally.starts - 1 <= tally.restarts {
    panic("the starts don't match the restarts")
  }

  if strategy is :one_for_one and tally.restarts != tally.failures {
    panic("a sibling's failure restarted this actor")
  }
}

fn main() {
  for threads in [1, 2, 4, 16] {
    for batch_size in [1, 5, 32] { flood(actors.Options { threads, batch_size }) }
  }
}
