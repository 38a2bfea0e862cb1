// These use the actors and helpers of actors.tests.

import sim

with Witness = Record {}

// An actor that's sent this does the chore that `run_chores` was given.
const cue = Letter.poison(0s)

// Like `run_system`, but with batches of the usual size, and exact times.
fn run_chores<E>(
  tree: Tree<Role>,
  threads: ThreadCount,
  chore: concurrent fn(Address),
  body: concurrent fn() fails E,
) fails E | GaveUp | AlreadyRun | tasks.CancelReason {
  sim.set_max_delay(0ms)
  _ = simulate(
    only: [],
    () => tasks.all(
      () => run(
        Mail,
        tree,
        start,
        (me, edit memory, take letter) => {
          if letter == cue { chore(me) } else { receive(me, edit memory, letter) }
        },
        Witness.reported,
        Options { threads },
      ),
      () => {
        body()
        shut_down(Mail)
      },
    ),
  )
}

fn send_notes(me: Address, to: Address, count: Int, timeout: Duration) {
  for number in 0..count {
    send_when_room(Mail, to, :note(Note { sender: me.index, number }), timeout) catch _ {}
  }
}

// When each note was heard, and by whom.
fn times_heard(began: MonotonicTime) -> List<(Address, Duration)> {
  Witness.so_far().hearings.map(hearing => (hearing.actor, hearing.at - began))
}

test "actors that wait for room don't keep the receiver from making it" {
  (threads, sender_count, capacity, count, timeout) = each((1, 1, 1, 3, 2s), (4, 8, 4, 100, 200ms))
  (tree, actors) = flat_tree(1 + sender_count, capacity: u32(capacity))
  began = Clock.monotonic()
  with Mail = Mailboxes<Memory, Letter>.of(tree) {
    for sender in actors[1..] { send(Mail, sender, cue) }
    run_chores(tree, threads, me => send_notes(me, actors[0], count, timeout), () => {})
  }

  for sender in actors[1..] {
    expect numbers_heard(actors[0], sender.index) == counting(0, count)
  }

  expect Clock.monotonic() - began < timeout
}

test "sleeping actors hold up only their own mail, and aren't idle" {
  (tree, actors) = flat_tree(17)
  began = Clock.monotonic()
  with Mail = Mailboxes<Memory, Letter>.of(tree) {
    for sleeper in actors[..16] { send(Mail, sleeper, cue) }
    run_chores(
      tree,
      1,
      _ => { _ = tasks.sleep(1s) },
      () => {
        _ = tasks.sleep(100ms)
        for at in [16, 0] { send(Mail, actors[at], :note(numbered(1))) }
        _ = tasks.sleep(100ms)
        expect wait_until_idle(Mail) and Clock.monotonic() - began == 1s
      },
    )
  }

  expect times_heard(began) == [(actors[16], 100ms), (actors[0], 1s)]
}

test "of two actors that wait for room in each other's mailboxes, the first times out" {
  (tree, actors) = flat_tree(2, capacity: 1)
  (a, b) = (actors[0], actors[1])
  began = Clock.monotonic()
  with Mail = Mailboxes<Memory, Letter>.of(tree) {
    for actor in actors { send(Mail, actor, cue) }
    run_chores(
      tree,
      1,
      me => {
        pass_on(me, :note(numbered(1)))
        _ = tasks.sleep(10ms)
        if me == a {
          expect send_when_room(Mail, b, :note(numbered(2)), 1s) fails Undelivered {
            reason: :full,
            ..,
          }
        } else {
          send_when_room(Mail, a, :note(numbered(2)), 5s) catch _ {}
        }

        expect Clock.monotonic() - began == 1010ms
      },
      () => {},
    )
  }

  expect numbers_heard(a) == [1, 2] and numbers_heard(b) == [1]
}
