// Times the runtime on loads that each stress one part of it. Name loads to run only those.

import actors { Address, Tree }
import tasks

// - `idle`: a million actors are started, and each gets one message.
// - `ping_pong`: two actors pass one token back and forth.
// - `ring`: one token goes round a thousand actors.
// - `busy_ring`: a thousand tokens go round them.
// - `scatter`: tokens jump at random among a hundred thousand actors.
// - `batches`: every mailbox has enough mail to fill a batch.
// - `compute`: every message takes some microseconds of work.
table Load  | actors: Size | tokens: Size | hops: Size {
  idle      | 1_000_000    | 1_000_000    | 1
  ping_pong | 2            | 1            | 2_000_000
  ring      | 1000         | 1            | 2_000_000
  busy_ring | 1000         | 1000         | 10_000
  scatter   | 100_000      | 10_000       | 500
  batches   | 1000         | 100_000      | 200
  compute   | 1000         | 1000         | 100
}

data Token { hops_left: Size, seed: u64 }

locked port Mail = actors.Mailboxes<Bool, Int, Token>

fn scrambled(seed: u64) -> u64 { (seed ^ (seed >> 29)) *% 6364136223846793005 +% 1 }

fn forward(load: Load, everyone: [Address], me: Address, token: Token) {
  var seed = scrambled(token.seed)
  if load is :compute {
    for _ in 0..5000 { seed = scrambled(seed) }
  }

  if token.hops_left == 0 { return }
  next = if load is :scatter { Int(seed >> 33) } else { me.index + 1 }
  actors.send(Mail, everyone[next % everyone.size], Token { hops_left: token.hops_left - 1, seed })
}

// Returns how long the load takes, including the time to start and stop its actors.
fn time(load: Load, threads: actors.ThreadCount) -> Duration {
  began = Clock.monotonic()
  var tree = Tree<Bool>.new(actors.Policy { max_restarts: 0 })
  everyone = List.filled_by(load.actors, _ => tree.add_actor(tree.root(), true, u32(load.tokens)))
  with Mail = actors.Mailboxes<Bool, Int, Token>.of(tree) {
    _ = tasks.all(
      () => actors.run(
        Mail,
        tree,
        (_, _) => 0,
        (me, edit handled, take token) => {
          handled += 1
          forward(load, everyone, me, token)
        },
        _ => Log.line("an actor failed"),
        actors.Options { threads },
      ),
      () => {
        for number in 0..load.tokens {
          token = Token { hops_left: load.hops - 1, seed: u64(number) }
          actors.send(Mail, everyone[number % everyone.size], token)
        }

        actors.shut_down(Mail)
      },
    )
  }

  Clock.monotonic() - began
}

const job_count = 1_000_000

// Returns how long it takes to add actors, a thousand at a time, that each finish on one message.
fn time_jobs(threads: actors.ThreadCount) -> Duration {
  began = Clock.monotonic()
  tree = Tree<Bool>.new()
  with Mail = actors.Mailboxes<Bool, Int, Token>.of(tree) {
    _ = tasks.all(
      () => actors.run(
        Mail,
        tree,
        (_, _) => 0,
        (me, edit _handled, take _token) => actors.finish(Mail, me),
        (take _event: actors.Event<Token, NoAnswer>) => {},
        actors.Options { threads },
      ),
      () => {
        for number in 1..=job_count {
          actors.send(Mail, actors.add(Mail, tree.root(), true), Token { hops_left: 0, seed: 0 })
          if number % 1000 == 0 { _ = actors.wait_until_idle(Mail) }
        }

        actors.shut_down(Mail)
      },
    )
  }

  Clock.monotonic() - began
}

const delayed_count = 1_000_000

// Returns how long it takes to send messages with drawn delays to 100,000 actors, and then to
// handle them once they're all due.
fn time_delays(threads: actors.ThreadCount) -> (Duration, Duration) {
  var tree = Tree<Bool>.new()
  everyone = List.filled_by(100_000, _ => tree.add_actor(tree.root(), true))
  with Mail = actors.Mailboxes<Bool, Int, Token>.of(tree) {
    began = Clock.monotonic()
    var seed = u64(0)
    for number in 0..delayed_count {
      seed = scrambled(seed)
      delay = 1s + 1us * (Int(seed >> 33) % 1_000_000)
      actors.send_after(Mail, everyone[number % everyone.size], Token { hops_left: 0, seed }, delay)
    }

    sending = Clock.monotonic() - began
    _ = tasks.sleep(2s)
    all_due = Clock.monotonic()
    _ = tasks.all(
      () => actors.run(
        Mail,
        tree,
        (_, _) => 0,
        (_, edit handled, take _token) => { handled += 1 },
        (take _event: actors.Event<Token, NoAnswer>) => Log.line("a message was left over"),
        actors.Options { threads },
      ),
      () => actors.shut_down(Mail),
    )

    (sending, Clock.monotonic() - all_due)
  }
}

fn is_wanted(load: Str) -> Bool {
  Env.args().is_empty() or Env.args().any(name => name == load)
}

fn main() {
  for load in Load.all.filter(load => is_wanted(load.name)) {
    for threads in [1, 4] {
      nanos = time(load, threads).micros() * 1000 / (load.tokens * load.hops)
      Console.print("{load.name} on {threads.with_noun("thread", "threads")}: {nanos} ns a message")
    }
  }

  if is_wanted("jobs") {
    for threads in [1, 4] {
      nanos = time_jobs(threads).micros() * 1000 / job_count
      Console.print("jobs on {threads.with_noun("thread", "threads")}: {nanos} ns an actor")
    }
  }

  if is_wanted("delays") {
    for threads in [1, 4] {
      (sending, handling) = time_delays(threads)
      Console.print("delays on {threads.with_noun("thread", "threads")}:")
      Console.print("  {sending.micros() * 1000 / delayed_count} ns to send a message")
      Console.print("  {handling.micros() * 1000 / delayed_count} ns to release and handle it")
    }
  }
}
