// Has ten thousand actors wait at once on real threads, for room and in a sleep.

import actors { Address, Event, Policy, Tree }
import tasks
import ./common/memory { resident_bytes }
import ./common/posting { post }

const crowd_size = 10_000
const notes_each = 10
const doze_count = 200_000

// Scripts get a development build, which takes about 4,300 bytes. A release takes 3,400.
const max_bytes_each = 5000

// Each check takes well under a second, unless its cost grows with the square of the crowd.
const time_limit = 10s

// A note has its sender's number, and how many that sender had sent before it.
type Message = send_notes(Address) | note(Int, Int) | sleep | doze(Int)
data Refused {}

data Tally { heard: Map<Int, Int> = Map(), sleepers: Int = 0 }

fn Tally.hear(edit self, sender: Int, number: Int) {
  edit expected = @heard.get_or_insert(sender, 0)
  if number != expected { panic("a message was lost, repeated or out of order") }
  expected += 1
}

fn Tally.add_sleeper(edit self) { @sleepers += 1 }
fn Tally.sleeper_count(self) -> Int { @sleepers }
fn Tally.note_count(self) -> Int { @heard.values().sum() }

locked port Witness = Tally { hear, add_sleeper, sleeper_count, note_count }
locked port Mail = actors.Mailboxes<Int, Int, Message>

fn receive(me: Address, edit _state: Int, message: Message) {
  match message {
    :send_notes(to) => for number in 0..notes_each {
      actors.send_when_room(Mail, to, :note(me.index, number), 1m) catch _ { fail Refused {} }
    }
    :note(sender, number) => Witness.hear(sender, number)
    :sleep => {
      Witness.add_sleeper()
      _ = tasks.sleep(1h)
    }
    :doze(times) => {
      _ = tasks.sleep(0s)
      if times > 1 { post(Mail, me, :doze(times - 1)) }
    }
  }
}

fn report(take event: Event<Message, Refused>) {
  if event is :undelivered(_) { panic("mail was left over") }
}

fn check_sleepers(crowd: [Address], receiver: Address) {
  baseline = resident_bytes()
  for actor in crowd { post(Mail, actor, :sleep) }
  while Witness.sleeper_count() < crowd_size {
    if tasks.sleep(1ms) is not :woke { panic("some actors never got a turn") }
  }

  bytes_each = (resident_bytes() - baseline) / crowd_size
  Console.print("{bytes_each} bytes for each waiting actor")
  if bytes_each > max_bytes_each { panic("waiting actors take too much memory") }

  post(Mail, receiver, :note(0, 0))
  while Witness.note_count() == 0 {
    if tasks.sleep(1ms) is not :woke { panic("the sleepers kept an actor from its mail") }
  }
}

fn check_senders(crowd: [Address], receiver: Address) {
  began = Clock.monotonic()
  for actor in crowd { post(Mail, actor, :send_notes(receiver)) }
  if not actors.wait_until_idle(Mail) { panic("a send was refused, or they took too long") }
  if Witness.note_count() != crowd_size * notes_each { panic("some messages never arrived") }
  Console.print("the senders took {Clock.monotonic() - began}")
}

// Some actor is always waiting, so this fails if a wait that has ended is kept for a later one.
fn check_dozers(dozers: [Address]) {
  baseline = resident_bytes()
  for actor in dozers { post(Mail, actor, :doze(doze_count / dozers.size)) }
  if not actors.wait_until_idle(Mail) { panic("the dozers took too long") }
  bytes_each = (resident_bytes() - baseline) / doze_count
  if bytes_each > max_bytes_each / 20 { panic("waits that have ended still take memory") }
}

type Check = sleepers | dozers | senders

// The end of a check cancels the run, which has to end every sleep.
fn Check.run(self, threads: actors.ThreadCount) {
  var tree = Tree<Int>.new(Policy { max_restarts: 0 })
  receiver = tree.add_actor(tree.root(), 0, capacity: 4)
  crowd = List.filled_by(crowd_size, _ => tree.add_actor(tree.root(), 0))
  options = actors.Options { threads }
  with Witness = Tally {}, Mail = actors.Mailboxes<Int, Int, Message>.of(tree) {
    tasks.limit_waits(
      time_limit,
      () => tasks.cancel_when(
        () => actors.run(Mail, tree, (_, role) => role, receive, report, options) catch _ {},
        () => match self {
          :sleepers => check_sleepers(crowd, receiver)
          :dozers => check_dozers(crowd[..100])
          :senders => check_senders(crowd, receiver)
        },
      ),
    )
  }
}

fn main() {
  Check.sleepers.run(4)  // This goes first, since memory that was freed still counts as resident.
  Check.dozers.run(1)
  for threads in [1, 4] { Check.senders.run(threads) }
}
