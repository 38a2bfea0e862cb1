// Sends delayed messages by the million on real threads. None may be early or lost, and they
// mustn't take much memory, or keep any once their actor has ended.

import actors { Address, Event, Tree }
import tasks
import ./common/memory { resident_bytes }
import ./common/posting { post }

const message_count = 1_000_000
const actor_count = 100_000

// Scripts get a development build, where one of these takes about 140 bytes. In a release it's 114.
const max_bytes_each = 160
const max_growth = 4_000_000

// An idle thread is about a millisecond late. This leaves room for a busy machine.
const max_usual_lateness = 50ms

// A note has the soonest that it can be due. It also has a number, if its order is known.
type Message = note(MonotonicTime, Int?) | spin

data Tally { heard: Int = 0, returned: Int = 0, lateness: Duration = 0s }

fn Tally.hear(edit self, lateness: Duration) {
  @heard += 1
  @lateness += lateness
}

fn Tally.take_back(edit self) { @returned += 1 }
fn Tally.so_far(self) -> Tally { self }

locked port Witness = Tally { hear, take_back, so_far }

// An actor's state is how many notes it has heard.
locked port Mail = actors.Mailboxes<Int, Int, Message>

fn receive(me: Address, edit heard: Int, message: Message) {
  match message {
    :note(due, number) => {
      lateness = Clock.monotonic() - due
      if lateness < 0s { panic("a message was handled before its delay was over") }
      if number is some(it) and it != heard {
        panic("a message was lost, repeated or out of order")
      }

      heard += 1
      Witness.hear(lateness)
    }
    :spin => if heard == 0 { post(Mail, me, :spin) }
  }
}

fn post_note(to: Address, delay: Duration, number: Int? = none) {
  post(Mail, to, :note(Clock.monotonic() + delay, number), delay)
}

// It doesn't wait for idleness, since that would release what the threads had overlooked.
fn wait_until_heard(count: Int) {
  while Witness.so_far().heard < count {
    if tasks.sleep(1ms) is not :woke { panic("some messages never arrived") }
  }
}

fn check_pending(everyone: [Address]) {
  baseline = resident_bytes()
  for at in 0..message_count {
    post_note(everyone[at % everyone.size], 1h + 1ms * Random.below(2000))
  }

  bytes_each = (resident_bytes() - baseline) / message_count
  Console.print("{bytes_each} bytes for each pending message")
  if bytes_each > max_bytes_each { panic("pending messages take too much memory") }
}

fn check_drawn(everyone: [Address]) {
  for at in 0..message_count {
    post_note(everyone[at % everyone.size], 1us * Random.below(2_000_001))
  }

  wait_until_heard(message_count)
}

// They fall due faster than the actor can hear them, so most have to wait in line.
fn check_flood(to: Address) {
  for number in 0..message_count { post_note(to, 100ms, number) }
  wait_until_heard(message_count)
}

// A message that's due much later mustn't make a thread oversleep.
fn check_ticks(to: Address) {
  post_note(to, 1h)
  var latenesses = List<Duration>()
  for number in 0..21 {
    earlier = Witness.so_far().lateness
    post_note(to, 10ms, number)
    wait_until_heard(number + 1)
    latenesses.push(Witness.so_far().lateness - earlier)
  }

  if latenesses.sorted()[10] > max_usual_lateness { panic("an idle system was late") }
}

// The only thread never runs out of work until the note is heard, and nobody else sends anything.
fn check_busy(spinner: Address, other: Address) {
  post_note(other, 20ms)
  post(Mail, spinner, :spin)
  wait_until_heard(1)
  post_note(spinner, 20ms)
  wait_until_heard(2)
}

fn add_one(parent: actors.Supervisor) -> Address {
  actors.add(Mail, parent, 0) catch refused { panic("{refused}") }
}

// Each actor is finished long before its timeout, while the others have theirs pending.
fn check_turnover(root: actors.Supervisor, everyone: [Address]) {
  for actor in everyone { post_note(actor, 1h) }

  // Up to a thousand may be waiting for their ends, so the baseline has to have room for those.
  crowd = List.filled_by(1000, _ => add_one(root))
  for actor in crowd { actors.finish(Mail, actor) }
  if not actors.wait_until_idle(Mail) { panic("ends took too long") }

  var baseline = 0
  for number in 1..=message_count {
    actor = add_one(root)
    post_note(actor, 1h)
    actors.finish(Mail, actor)
    if number % 1000 == 0 and not actors.wait_until_idle(Mail) { panic("ends took too long") }
    if number == message_count / 10 { baseline = resident_bytes() }
  }

  if resident_bytes() - baseline > max_growth { panic("ended actors' messages still take memory") }
}

// Those that measure memory go first, since what was freed still counts as resident.
table Check | threads: actors.ThreadCount | heard: Int    | returned: Int {
  turnover  | 4                           | 0             | message_count + actor_count
  pending   | 4                           | 0             | message_count
  drawn     | 4                           | message_count | 0
  flood     | 4                           | message_count | 0
  ticks     | 4                           | 21            | 1
  busy      | 1                           | 2             | 0
}

fn Check.run(self) {
  var tree = Tree<Int>.new()
  everyone = List.filled_by(actor_count, _ => tree.add_actor(tree.root(), 0, capacity: 16))
  began = Clock.monotonic()
  with Witness = Tally {}, Mail = actors.Mailboxes<Int, Int, Message>.of(tree) {
    _ = tasks.all(
      () => actors.run(
        Mail,
        tree,
        (_, heard) => heard,
        receive,
        (take event: Event<Message, NoAnswer>) => if event is :undelivered(_) {
          Witness.take_back()
        },
        actors.Options { threads: @threads },
      ),
      () => tasks.limit_waits(1m, () => {
        _ = actors.wait_until_idle(Mail)
        match self {
          :turnover => check_turnover(tree.root(), everyone)
          :pending => check_pending(everyone)
          :drawn => check_drawn(everyone)
          :flood => check_flood(everyone[0])
          :ticks => check_ticks(everyone[0])
          :busy => check_busy(everyone[0], everyone[actor_count - 1])
        }

        actors.shut_down(Mail)
      }),
    )

    Tally { heard, returned, lateness } = Witness.so_far()
    if heard != @heard or returned != @returned { panic("a message vanished, or came twice") }
    Console.print("{@name} took {Clock.monotonic() - began}")
    if heard > 0 {
      Console.print("its messages were {lateness / heard} late on average")
    }
  }
}

fn main() {
  for check in Check.all { check.run() }
}
