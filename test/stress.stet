// Checks the rules on real threads: senders flood small mailboxes, while the receivers keep failing
// under every strategy.

import actors { Address, Event, Policy, Strategy, Tree }
import tasks

const sender_count = 12
const receiver_count = 60
const rounds = 400
const rounds_per_failure = 50

type Role = sender | receiver

// A sender sends itself `go_on` until it has sent each receiver a note for every round.
type Message = go_on | note(Address, Int)
data Poisoned {}

// What one actor did. It's kept outside the runtime, so that it outlasts restarts.
data Tally {
  is_running: Bool = false,
  starts: Int = 0,
  failures: Int = 0,
  restarts: Int = 0,
  heard: Map<Address, Int> = Map(),
}

fn Tally.set_running(edit self, _actor: Int, is_running: Bool) {
  if @is_running == is_running { panic("an actor ran on two threads at once") }
  @is_running = is_running
}

fn Tally.hear(edit self, _actor: Int, sender: Address, round: Int) {
  edit expected = @heard.get_or_insert(sender, 0)
  if round != expected { panic("a message was lost, repeated or out of order") }
  expected += 1
}

fn Tally.started(edit self, _actor: Int) { @starts += 1 }
fn Tally.failed(edit self, _actor: Int) { @failures += 1 }
fn Tally.restarted(edit self, _actor: Int) { @restarts += 1 }
fn Tally.so_far(self, _actor: Int) -> Tally { self }

locked port Tallies = Tally { set_running, hear, started, failed, restarted, so_far }

// A sender's state is how many notes it has sent.
locked port Mail = actors.Mailboxes<Int, Message>

fn start(me: Address, role: Role) -> Int {
  Tallies.set_running(me.index, true)
  Tallies.started(me.index)
  if role is :sender { go_on(me) }
  Tallies.set_running(me.index, false)
  0
}

fn go_on(me: Address) {
  actors.send(Mail, me, :go_on) catch _ { panic("a sender's own mailbox is empty") }
}

fn send_notes(me: Address, edit sent: Int, receivers: [Address]) {
  while sent < rounds * receivers.size {
    actors.send(Mail, receivers[sent % receivers.size], :note(me, sent / receivers.size))
    sent += 1
  }
}

fn receive(me: Address, edit sent: Int, message: Message, receivers: [Address]) {
  Tallies.set_running(me.index, true)
  match message {
    :go_on => send_notes(me, edit sent, receivers) catch _ { go_on(me) }
    :note(sender, round) => Tallies.hear(me.index, sender, round)
  }

  Tallies.set_running(me.index, false)
  if message is :note(_, round) and round % rounds_per_failure == 0 { fail Poisoned {} }
}

fn report(take event: Event<Message, Poisoned>) {
  match event {
    :failed(actor, _) => Tallies.failed(actor.index)
    :restarted(restart) => for actor in restart.actors { Tallies.restarted(actor.index) }
    :gave_up(_) | :undelivered(_) => panic("the allowance is never spent")
  }
}

fn flood(options: actors.Options) {
  var tree = Tree<Role>.new()
  groups = Strategy.all.map(strategy => tree.add_supervisor(tree.root(), Policy {
    strategy,
    max_restarts: 1_000_000,
  }))

  receivers = List.filled_by(
    receiver_count,
    at => tree.add_actor(groups[at % groups.size], :receiver, capacity: 8),
  )
  senders = List.filled_by(sender_count, _ => tree.add_actor(tree.root(), :sender, capacity: 1))

  tallies = List.filled(receiver_count + sender_count, Tally {})
  with Tallies = tallies, Mail = actors.Mailboxes<Int, Message>.of(tree) {
    _ = tasks.limit_waits(
      2m,
      () => tasks.all(
        () => actors.run(
          Mail,
          tree,
          start,
          (me, edit sent, take message) => receive(me, edit sent, message, receivers),
          report,
          options,
        ),
        () => actors.shut_down(Mail),
      ),
    )

    for sender in senders {
      if Tallies.so_far(sender.index).starts != 1 { panic("a bystander was restarted") }
    }

    for at, receiver in receivers {
      check(Tallies.so_far(receiver.index), Strategy.all[at % groups.size])
    }
  }
}

fn check(tally: Tally, strategy: Strategy) {
  if tally.heard.values().sum() != sender_count * rounds { panic("some messages never arrived") }
  if tally.failures != sender_count * rounds / rounds_per_failure {
    panic("a failure wasn't reported")
  }

  if not tally.failures <= tally.starts - 1 <= tally.restarts {
    panic("the starts don't match the restarts")
  }

  if strategy is :one_for_one and tally.restarts != tally.failures {
    panic("a sibling's failure restarted this actor")
  }
}

fn main() {
  for threads in [1, 2, 4, 16] {
    for batch_size in [1, 5, 32] { flood(actors.Options { threads, batch_size }) }
  }
}
