// Has millions of actors come and go on real threads. That mustn't take more memory as it goes on,
// or more time among more siblings, and an old address must never reach a new actor.

import actors { Address, Event, Policy, Tree }
import tasks
import ./common/memory { resident_bytes }
import ./common/posting { post }

const actor_count = 2_000_000
const warm_up_count = 100_000
const limit = 1000
const max_growth = 4_000_000

// A cost that grew with the siblings would be hundreds of times larger. This leaves room for
// caches.
const max_slowdown = 5

data Tally { heard: Int = 0, ends: Int = 0, has_first_ended: Bool = false }

fn Tally.hear(edit self) { @heard += 1 }

fn Tally.end(edit self, is_first: Bool) {
  @ends += 1
  if is_first { @has_first_ended = true }
}

fn Tally.so_far(self) -> Tally { self }

locked port Witness = Tally { hear, end, so_far }

// An actor's role and state are its number.
locked port Mail = actors.Mailboxes<Int, Int, Int>

fn receive(me: Address, number: Int, message: Int) {
  if message != number { panic("an actor heard what was meant for another") }
  Witness.hear()
  if not actors.finish(Mail, me) { panic("it was already finished") }
}

fn report(take event: Event<Int, NoAnswer>, first: Address) {
  :ended(actor) = event else panic("nothing fails or is left over")
  Witness.end(actor == first)
}

fn add_when_room(tree: Tree<Int>, number: Int) -> Address {
  loop {
    return actors.add(Mail, tree.root(), number) catch refused {
      if refused.reason is not :at_limit or refused.role != number { panic("{refused}") }
      _ = tasks.sleep(50us)
      continue
    }
  }
}

fn expect_finished(actor: Address) {
  actors.send(Mail, actor, -1) catch refused {
    if refused.reason is :finished { return }
  }

  panic("an address wasn't refused as finished")
}

// Returns what `body` does, once the actors have shut down after it.
fn run_beside<T: Owned>(tree: Tree<Int>, first: Address, body: concurrent fn() -> T) -> T {
  tasks.all(
    () => actors.run(
      Mail,
      tree,
      (_, number) => number,
      (me, edit number, take message) => receive(me, number, message),
      (take event: Event<Int, NoAnswer>) => report(event, first),
    ),
    () => {
      outcome = body()
      actors.shut_down(Mail)
      outcome
    },
  ).1
}

fn check_memory() {
  tree = Tree<Int>.new(Policy { max_restarts: 0, max_added: limit })
  with Witness = Tally {}, Mail = actors.Mailboxes<Int, Int, Int>.of(tree) {
    first = add_when_room(tree, 0)
    post(Mail, first, 0)
    run_beside(tree, first, () => {
      var baseline = 0
      for number in 1..actor_count {
        if number == warm_up_count { baseline = resident_bytes() }
        post(Mail, add_when_room(tree, number), number)
        if Witness.so_far().has_first_ended { expect_finished(first) }
      }

      _ = actors.wait_until_idle(Mail)
      growth = resident_bytes() - baseline
      Console.print("memory grew by {growth} bytes")
      if growth > max_growth { panic("actors that have ended still take memory") }
    })

    if Witness.so_far()
        != (Tally { heard: actor_count, ends: actor_count, has_first_ended: true }) {
      panic("an actor wasn't heard from, or didn't end")
    }
  }
}

// Returns the median time to replace a thousand actors, from all over their supervisor's children.
fn time_replacing(sibling_count: Size) -> Duration {
  tree = Tree<Int>.new()
  with Witness = Tally {}, Mail = actors.Mailboxes<Int, Int, Int>.of(tree) {
    siblings = List.filled_by(sibling_count, number => add_when_room(tree, number))
    run_beside(tree, siblings[0], () => {
      var present = copy siblings, times = List<Duration>()
      _ = actors.wait_until_idle(Mail)
      for round in 0..21 {
        began = Clock.monotonic()
        for step in 0..1000 {
          edit actor = present[(step * sibling_count / 1000 + round) % sibling_count]
          actors.finish(Mail, actor)
          actor = add_when_room(tree, 0)
        }

        _ = actors.wait_until_idle(Mail)
        times.push(Clock.monotonic() - began)
      }

      times.sorted()[times.size / 2]
    })
  }
}

fn main() {
  check_memory()
  (among_few, among_many) = (time_replacing(1000), time_replacing(1_000_000))
  Console.print("a thousand took {among_few} by themselves, and {among_many} among a million")
  if among_many > among_few * max_slowdown { panic("siblings slow down an add or a finish") }
}
