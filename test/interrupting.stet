// Interrupts a batch on real threads, while its actor computes and never waits. A cancel only
// reaches such a thread by way of another, which a simulation doesn't show.

import actors { Address, Event, Policy, Tree }
import tasks
import ./common/posting { post }

const message_count = 10

// The message that's in hand when the interruption comes. It lasts until well after that.
const slow_message = 2
const slack = 500ms

type Interruption = restart | root_gives_up | shutdown | cancel
type Message = note(Int) | poison
data Poisoned {}

// `heard` has each note's number, and how many notes the state had heard before it.
data Journal {
  heard: List<(Int, Int)> = [],
  returned: List<Int> = [],
  was_interrupted: Bool = false,
}

fn Journal.hear(edit self, number: Int, remembered: Int) { @heard.push((number, remembered)) }
fn Journal.give_back(edit self, number: Int) { @returned.push(number) }
fn Journal.interrupt(edit self) { @was_interrupted = true }
fn Journal.so_far(self) -> Journal { self }

locked port Witness = Journal { hear, give_back, interrupt, so_far }
locked port Mail = actors.Mailboxes<Int, Int, Message>

fn receive(_me: Address, edit count: Int, message: Message) {
  :note(number) = message else fail Poisoned {}
  Witness.hear(number, count)
  count += 1
  if number != slow_message { return }

  while not Witness.so_far().was_interrupted {}
  began = Clock.monotonic()
  while Clock.monotonic() - began < slack {}
}

fn report(take event: Event<Message, Poisoned>) {
  if event is :undelivered(letter) and letter.message is :note(number) { Witness.give_back(number) }
}

// Returning from this cancels the run, if it's still going.
fn Interruption.bring_about(self, flaky: Address) {
  while Witness.so_far().heard.size <= slow_message and tasks.sleep(1ms) is :woke {}
  Witness.interrupt()
  match self {
    :restart | :root_gives_up => {
      post(Mail, flaky, :poison)
      actors.shut_down(Mail)
    }
    :shutdown => tasks.limit_waits(0s, () => actors.shut_down(Mail))
    :cancel => return
  }

  _ = tasks.sleep(forever)
}

fn check(interruption: Interruption) {
  max_restarts = Int(interruption is :restart)
  var tree = Tree<Int>.new(Policy { strategy: :one_for_all, max_restarts })
  (busy, flaky) = (tree.add_actor(tree.root(), 0), tree.add_actor(tree.root(), 0))
  with Witness = Journal {}, Mail = actors.Mailboxes<Int, Int, Message>.of(tree) {
    for number in 0..message_count { actors.send(Mail, busy, :note(number)) }

    // Without a second actor to run, one thread will do, and then every thread is computing.
    options = actors.Options { threads: if interruption is :shutdown | :cancel { 1 } else { 2 } }
    tasks.cancel_when(
      () => actors.run(Mail, tree, (_, count) => count, receive, report, options) catch _ {},
      () => interruption.bring_about(flaky),
    )

    by_old_state = List.filled_by(slow_message + 1, at => (at, at))
    rest = List.filled_by(message_count - by_old_state.size, at => (by_old_state.size + at, at))
    Journal { heard, returned, .. } = Witness.so_far()
    is_right = if interruption is :restart {
      heard == by_old_state + rest and returned.is_empty()
    } else {
      heard == by_old_state and returned == rest.map(note => note.0)
    }

    Console.print("{interruption.name}: heard {heard}, and returned {returned}")
    if not is_right { panic("the batch didn't end with the message in hand") }
  }
}

fn main() {
  for interruption in Interruption.all { check(interruption) }
}
