// These use the actors and helpers of actors.tests.

import sim

with Witness = Record {}

// How a job comes to be finished. In each case, the next is added at about that moment.
type JobEnd = as_it_starts | by_itself | by_failing | by_its_successor | by_a_foreman
type StreamCount = Int where 1 <= it <= 20
type Millis = Int where 1 <= it <= 5

const job_count = 400

// The actors that aren't jobs are built. A message is the address of whoever sent it.
locked port Jobs = Mailboxes<Bool, Bool, Address>

// Adds a job and writes to it, unless there have been enough.
fn add_job(parent: Supervisor, sender: Address) {
  if Attempts.next() > job_count { return }
  job = add(Jobs, parent, true, is_temporary: true) catch refused { panic("{refused}") }
  send(Jobs, job, sender) catch refused { expect refused.reason == :finished }
}

fn JobEnd.receive(self, me: Address, sender: Address, parent: Supervisor, foreman: Address) {
  match self {
    :as_it_starts => panic("it's finished by now")
    :by_itself => finish(Jobs, me)
    :by_failing => {}
    :by_its_successor => if not sender.is_built() { finish(Jobs, sender) }
    :by_a_foreman => if me == foreman {
      finish(Jobs, sender)
    } else {
      return send(Jobs, foreman, me) catch refused { panic("{refused}") }
    }
  }

  add_job(parent, me)
  if self is :by_failing { fail Trouble.poisoned }
}

test "however jobs end and however slowly that's reported, they hold up no memory and no restart" (
  job_end: JobEnd,
  stream_count: StreamCount,
  threads: FewThreads,
  report_time: Millis,
  failure_time: Millis,
) {
  var tree = Tree<Bool>.new()
  parent = tree.add_supervisor(tree.root(), Policy {})
  (foreman, flaky) = (tree.add_actor(tree.root(), false), tree.add_actor(tree.root(), false))
  most_actors = 70 + 4 * stream_count
  with Attempts = Counter {}, Jobs = Mailboxes<Bool, Bool, Address>.of(tree) {
    for _ in 0..stream_count { add_job(parent, foreman) }
    Setup { ..exact, threads }.run_beside(
      Jobs,
      tree,
      (me, is_job) => {
        if me == flaky { Witness.started(me) }
        if is_job and job_end is :as_it_starts and finish(Jobs, me) { add_job(parent, me) }
        is_job
      },
      (me, edit _is_job, take sender) => {
        if me == flaky { fail Trouble.cut_off }
        job_end.receive(me, sender, parent, foreman)
      },
      (take event) => {
        _ = tasks.sleep(1ms * report_time)
        if event is :ended(actor) { report(:ended(actor)) }
      },
      () => {
        _ = tasks.sleep(20ms * failure_time)
        send(Jobs, flaky, flaky)

        // A job has at most two reports, as does the restart.
        _ = tasks.sleep(2ms * report_time * (most_actors + 1))
        expect start_counts([flaky]) == [2]
      },
    )

    // Each index is a seat, a slot and a standing, which are kept for the next actor.
    expect Jobs.index_count(system_key) <= most_actors
  }

  ends = Witness.so_far().events
  expect ends.size == job_count - if job_end is :by_its_successor { stream_count } else { 0 }
  expect Set.of(ends.map(end => "{end}")).size == ends.size
}

// Adds this many actors, and finishes them.
fn add_ends(parent: Supervisor, count: Size) {
  for actor in List.filled_by(count, _ => add_plain(parent)) { expect finish(Mail, actor) }
}

// Adds an actor with one note, which it hears as soon as it has started.
fn add_hearer(parent: Supervisor) -> Address {
  actor = add_plain(parent)
  expect refusal_of(actor) is none
  actor
}

test "an actor that's added behind more than 64 ends waits for those, and no other actor does" {
  (tree, _) = flat_tree(each(0, block_size))
  (root, end_count, began) = (tree.root(), each(64, 65), Clock.monotonic())
  with Mail = Mailboxes<Role, Memory, Letter>.of(tree) {
    early = add_hearer(root)
    add_ends(root, end_count)
    late = add_hearer(root)
    run_system(tree, exact, on_event: report_slowly, () => {
      expect tasks.sleep(500ms) == :woke and refusal_of(early) is none
      add_ends(root, 100)
    })

    late_time = if end_count > 64 { 1s * end_count } else { 0s }
    expect timeline(began, by_actor).sorted_by(it => it.0 == late)
      == [(early, 0s), (early, 500ms), (late, late_time)]
  }
}

test "finished actors that are still waiting don't keep a new one from starting" {
  (tree, sleepers) = flat_tree(100)
  began = Clock.monotonic()
  with Mail = Mailboxes<Role, Memory, Letter>.of(tree) {
    for actor in sleepers { send(Mail, actor, :slow_note(numbered(1))) }
    run_system(tree, exact, on_message: plod, () => {
      _ = tasks.sleep(100ms)
      for actor in sleepers { expect finish(Mail, actor) }
      for _ in 0..2 {
        _ = tasks.sleep(100ms)
        tasks.each_index(2, _ => { _ = add_hearer(tree.root()) })
      }
    })
  }

  expect timeline(began, by_actor)[..5].map(it => it.1) == [300ms, 300ms, 400ms, 400ms, 1s]
}

test "an actor that's held back can be finished, restarted or stopped like any other" {
  var (tree, built) = flat_tree(1, Policy { strategy: :one_for_all })
  root = tree.root()
  with Mail = Mailboxes<Role, Memory, Letter>.of(tree) {
    add_ends(root, 65)
    (quitter, stayer) = (add_hearer(root), add_hearer(root))
    expect finish(Mail, quitter)
    is_stop = each(false, true)
    if is_stop {
      tasks.limit_waits(0s, () => shut_down(Mail))
    } else {
      pass_on(built[0], :poison(0s))
    }

    run_system(tree, exact, on_event: report_slowly, () => {})

    events = Witness.so_far().events
    expect events.has(returned(quitter, 0)) and events.count(event => event is :ended(_)) == 66
    expect events.has(returned(stayer, 0, :stopped)) == is_stop
    expect start_counts([quitter]) == [0] and numbers_heard(stayer).size == Int(not is_stop)
    expect is_stop or restarts_reported() == [[built[0], stayer]]
  }
}

test "a restart starts an actor that's held back, and the end of its hold doesn't start it again" {
  (tree, built) = flat_tree(1, Policy { strategy: :one_for_all })
  began = Clock.monotonic()
  with Mail = Mailboxes<Role, Memory, Letter>.of(tree) {
    add_ends(tree.root(), 1)
    send(Mail, built[0], :poison(100ms))
    run_system(tree, exact, on_event: report_slowly, () => {
      _ = tasks.sleep(500ms)
      add_ends(tree.root(), 65)
      newcomer = add_hearer(tree.root())
      expect wait_until_idle(Mail) and start_counts([newcomer]) == [1]
      expect timeline(began, by_actor) == [(newcomer, 3s)]
    })
  }
}

test "a report that waits for room is served, even by an actor that was added behind its own end" {
  (tree, _) = flat_tree(each(0, block_size))
  began = Clock.monotonic()
  with Mail = Mailboxes<Role, Memory, Letter>.of(tree) {
    early = add(Mail, tree.root(), :plain, capacity: 1)
    add_ends(tree.root(), 100)
    late = add(Mail, tree.root(), :plain, capacity: 1)
    listener = each(early, late)
    run_system(
      tree,
      exact,
      on_event: (take _event) => {
        send_when_room(Mail, listener, :note(numbered(0)), 1m) catch refused { panic("{refused}") }
      },
      () => {},
    )

    expect numbers_heard(listener).size == 100 and Clock.monotonic() - began < 1s
  }
}

test "no other sender that waits for room makes an actor start before its turn" {
  (tree, _) = flat_tree(0)
  began = Clock.monotonic()
  with Mail = Mailboxes<Role, Memory, Letter>.of(tree) {
    add_ends(tree.root(), 65)
    late = add(Mail, tree.root(), :plain, capacity: 1)
    run_system(tree, exact, on_event: report_slowly, () => {
      for number in 0..2 { send_when_room(Mail, late, :note(numbered(number)), forever) }
      expect Clock.monotonic() - began == 65s
    })
  }
}

fn pass_on_when_room(to: Address, take letter: Letter) {
  send_when_room(Mail, to, letter, forever) catch _ { panic("a wait for room wasn't served") }
}

// Adds a job with room for one note, and sends it three.
fn dispatch_job(parent: Supervisor) {
  job = add_plain(parent, capacity: 1)
  for number in 1..=3 { pass_on_when_room(job, :note(numbered(number))) }
}

test "a report's wait for room ends a hold even if its timeout is zero" {
  (tree, built) = flat_tree(1, capacity: 1)
  (dispatcher, began) = (built[0], Clock.monotonic())
  with Attempts = Counter {}, Mail = Mailboxes<Role, Memory, Letter>.of(tree) {
    // The first report is of this actor's note, so all 65 still count when the job is added.
    // Without the note, the count can fall to 64 first, and then the job isn't held at all.
    expect finish(Mail, add_hearer(tree.root()))
    add_ends(tree.root(), 64)
    send(Mail, dispatcher, :chore)
    run_system(
      tree,
      exact,
      on_message: (me, edit memory, take letter) => match letter {
        :chore => dispatch_job(tree.root())
        else => receive(me, edit memory, letter)
      },
      on_event: (take _event) => if Attempts.next() == 1 {
        _ = tasks.sleep(100ms)
        expect refusal_of(dispatcher, 99, :when_room(0s)) == :full
        _ = tasks.sleep(100ms)
      },
      () => {
        expect tasks.sleep(20ms) == :woke and refusal_of(dispatcher) is none
      },
    )
  }

  expect numbers_heard(dispatcher) == [0]
  expect timeline(began).filter(it => it.0 > 0) == [(1, 100ms), (2, 100ms), (3, 100ms)]
}

test "a held job that a restart names starts after its reports, even if one waits for room" {
  var (tree, built) = flat_tree(1, capacity: 1)
  group = tree.add_supervisor(tree.root(), Policy { strategy: :one_for_all })
  (dispatcher, flaky, began) = (built[0], tree.add_actor(group, :plain), Clock.monotonic())
  with Attempts = Counter {}, Mail = Mailboxes<Role, Memory, Letter>.of(tree) {
    add_ends(tree.root(), 1)
    send(Mail, flaky, :poison(20ms))
    run_system(
      tree,
      exact,
      on_message: (me, edit memory, take letter) => match letter {
        :chore => dispatch_job(group)
        else => receive(me, edit memory, letter)
      },
      on_event: (take event) => {
        if Attempts.next() == 1 { _ = tasks.sleep(100ms) }
        if event is :failed(_, _) {
          expect refusal_of(dispatcher, 99, :when_room(200ms)) == :full
          expect Clock.monotonic() - began == 300ms
        }

        report(event)
      },
      () => {
        _ = tasks.sleep(40ms)
        add_ends(tree.root(), 65)
        send(Mail, dispatcher, :chore)
        expect tasks.sleep(20ms) == :woke and refusal_of(dispatcher) is none
      },
    )
  }

  job = Witness.so_far().hearings[0].actor
  expect restarts_reported() == [[flaky, job]] and numbers_heard(dispatcher) == [0]
  expect timeline(began).filter(it => it.0 > 0) == [(1, 300ms), (2, 300ms), (3, 300ms)]
}

type Sleeper = nobody | first_report | dispatcher

test "a dispatcher that waits for room at its job still serves the reports that wait for it" {
  (sleeper, relay_count, threads) = (each(Sleeper.all), each(0, 2), each(1, 4))
  (tree, route) = flat_tree(1 + relay_count, capacity: 1)
  dispatcher = route[0]
  with Attempts = Counter {}, Mail = Mailboxes<Role, Memory, Letter>.of(tree) {
    add_ends(tree.root(), 100)
    send(Mail, dispatcher, :chore)
    tasks.limit_waits(
      1s,
      () => run_system(
        tree,
        Setup { ..exact, threads },
        on_message: (me, edit memory, take letter) => if letter is :chore {
          if sleeper is :dispatcher { _ = tasks.sleep(10ms) }
          dispatch_job(tree.root())
        } else if me.is_built() and me != dispatcher {
          pass_on_when_room(route[me.index - 1], letter)
        } else {
          receive(me, edit memory, letter)
        },
        on_event: (take _event) => {
          if sleeper is :first_report and Attempts.next() == 1 { _ = tasks.sleep(10ms) }
          pass_on_when_room(route[relay_count], :note(numbered(0)))
        },
        () => {},
      ),
    )
  }

  by_job = Witness.so_far().hearings.filter(it => it.actor != dispatcher)
  expect by_job.map(it => it.note.number) == [1, 2, 3] and numbers_heard(dispatcher).size == 100
}

type Tens = Int where 0 <= it <= 6

// An actor in a chain. It first sleeps, and sends a burst of notes of its own to the next.
data Link { is_held: Bool, capacity: SmallCapacity, sleep: Tens, burst: Tens }
type Chain = List<Link> where 1 <= it.size <= 5

test "reports get through any chain of waits for room, whichever of its actors are held back" (
  chain: Chain,
  first_report_sleep: Tens,
  threads: FewThreads,
) {
  (tree, _) = flat_tree(0)
  with Attempts = Counter {}, Mail = Mailboxes<Role, Memory, Letter>.of(tree) {
    early = chain.map(link => add(Mail, tree.root(), :plain, link.capacity))
    add_ends(tree.root(), 65)
    route = List.filled_by(chain.size, at => if chain[at].is_held {
      add(Mail, tree.root(), :plain, chain[at].capacity)
    } else {
      early[at]
    })

    for at, actor in route { send(Mail, actor, :deal(chain[at].burst, [])) }

    // Nothing but the sleeps takes any time.
    time_limit = 10ms * (first_report_sleep + chain.sum(link => link.sleep) + 5)
    tasks.limit_waits(
      time_limit,
      () => run_system(
        tree,
        Setup { ..exact, threads },
        on_message: (me, edit memory, take letter) => {
          at = route.find(me) else panic("no other actor has mail")
          next = route.get(at + 1) else return hear(me, edit memory, numbered(0))
          :deal(burst, _) = letter else return pass_on_when_room(next, letter)
          _ = tasks.sleep(10ms * chain[at].sleep)
          for _ in 0..burst { pass_on_when_room(next, :note(numbered(0))) }
        },
        on_event: (take _event) => {
          if Attempts.next() == 1 { _ = tasks.sleep(10ms * first_report_sleep) }
          pass_on_when_room(route[0], :note(numbered(0)))
        },
        () => {},
      ),
    )
  }

  // The last actor also hears its own first message.
  expect Witness.so_far().hearings.size == 65 + chain[..chain.size - 1].sum(link => link.burst) + 1
}

// A wait for room that begins and ends at these many tens of milliseconds.
data Span { from: Tens, extra: Tens }

fn Span.length(self) -> Duration { 10ms * (@extra + 1) }

type WaitEnding = timeout | cancel | panic_beside

// Waits for room at an actor that has none, for the whole of `length`.
fn WaitEnding.wait(self, to: Address, length: Duration) {
  match self {
    :timeout => try_to_pass_on(to, length)
    :cancel => tasks.cancel_when(() => try_to_pass_on(to), () => { _ = tasks.sleep(length) })
    :panic_beside => tasks.isolated(() => {
      _ = tasks.all(
        () => try_to_pass_on(to),
        () => if tasks.sleep(length) is :woke { panic("on purpose") },
      )
    }) catch _ {}
  }
}

fn try_to_pass_on(to: Address, timeout: Duration = forever) {
  expect refusal_of(to, 1, :when_room(timeout)) is none | some(:full)
}

type ReportWaits = List<(Span, WaitEnding)> where it.size <= 3
type JobWaits = List<Span> where it.size <= 3

test "a job starts early just when a sender waits for room there while a report waits for room" (
  by_report: ReportWaits,
  at_jobs: [JobWaits; 3],
) {
  (tree, built) = flat_tree(1, capacity: 1)
  (sleeper, began) = (built[0], Clock.monotonic())
  sim.allow_panics(by_report.count(it => it.1 is :panic_beside))
  with Attempts = Counter {}, Mail = Mailboxes<Role, Memory, Letter>.of(tree) {
    // The sleeper has no room for a second, and the first report takes that long.
    send(Mail, sleeper, :slow_note(numbered(0)))
    send_after(Mail, sleeper, :note(numbered(0)), 1us)
    add_ends(tree.root(), 65)
    jobs = List.filled_by(at_jobs.size, _ => add(Mail, tree.root(), :plain, capacity: 1))
    for job in jobs {
      send(Mail, job, :note(numbered(0)))
      send_after(Mail, job, :note(numbered(0)), 1us)  // This is in line, but no sender is waiting.
    }

    run_system(
      tree,
      exact,
      on_event: (take _event) => if Attempts.next() == 1 {
        _ = tasks.all(
          () => tasks.sleep(1s),
          () => tasks.map(by_report, ((span, ending)) => {
            _ = tasks.sleep(10ms * span.from + 10ms)
            ending.wait(sleeper, span.length())
          }),
        )
      },

      // These come halfway between the report's moments, so that there are no ties.
      () => tasks.each_index(jobs.size, at => {
        _ = tasks.map(at_jobs[at], span => {
          _ = tasks.sleep(10ms * span.from + 5ms)
          try_to_pass_on(jobs[at], span.length())
        })
      }),
    )

    for at, job in jobs {
      var expected = 1s
      for (report_span, _) in by_report {
        for span in at_jobs[at] {
          (report_from, from) = (10ms * report_span.from + 10ms, 10ms * span.from + 5ms)
          if max(report_from, from)
              < min(report_from + report_span.length(), from + span.length()) {
            expected = min(expected, max(report_from, from))
          }
        }
      }

      // The simulator charges a little time for locks.
      expect timeline(began, by_actor).first_where(it => it.0 == job) is some((_, started))
        and expected <= started < expected + 5ms
    }
  }
}
