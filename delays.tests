// These use the actors and helpers of actors.tests.

import sim

with Witness = Record {}

fn send_note_after(to: Address, number: Int, delay: Duration) {
  send_after(Mail, to, :note(numbered(number)), delay) catch refused { panic("{refused}") }
}

test "delayed messages are handled as they fall due, and hold up neither the caller nor a plain one" {
  (tree, actors) = flat_tree(each(1, block_size + 1))
  to = actors[actors.size - 1]
  began = Clock.monotonic()
  with Mail = Mailboxes<Role, Memory, Letter>.of(tree) {
    run_system(tree, Setup { threads: each(1, 3), batch_size: 2 }, () => {
      expect wait_until_idle(Mail)
      send_note_after(to, 1, 300ms)
      send_note_after(to, 2, 100ms)
      expect refusal_of(to, 3) is none and Clock.monotonic() == began
      _ = tasks.sleep(1s)
    })
  }

  expect timeline(began) == [(3, 0ms), (2, 100ms), (1, 300ms)]
}

test "messages that fall due together go in the order of the calls" {
  (tree, actors) = flat_tree(1)
  began = Clock.monotonic()
  with Mail = Mailboxes<Role, Memory, Letter>.of(tree) {
    run_system(tree, Setup { threads: each(1, 3), batch_size: 2 }, () => {
      for number in [1, 2] { send_note_after(actors[0], number, 100ms) }
      _ = tasks.sleep(50ms)
      send_note_after(actors[0], 3, 50ms)
      _ = tasks.sleep(1s)
    })
  }

  expect timeline(began) == [(1, 100ms), (2, 100ms), (3, 100ms)]
}

test "an actor that sends itself ticks hears other mail between them, and is idle" {
  (tree, _) = flat_tree(each(0, block_size))
  began = Clock.monotonic()
  with Mail = Mailboxes<Role, Memory, Letter>.of(tree) {
    run_system(
      tree,
      exact,
      on_start: (me, role) => {
        if not me.is_built() { send_note_after(me, 1, 100ms) }
        start(me, role)
      },
      on_message: (me, edit memory, take letter) => {
        if letter is :note(tick) and 1 <= tick.number <= 4 {
          send_note_after(me, tick.number + 1, 100ms)
        }

        receive(me, edit memory, letter)
      },
      () => {
        ticker = add(Mail, tree.root(), :plain)
        _ = tasks.sleep(250ms)
        expect refusal_of(ticker, 0) is none
        _ = tasks.sleep(10ms)
        expect wait_until_idle(Mail) and Clock.monotonic() - began == 260ms
        _ = tasks.sleep(1s)
      },
    )
  }

  expect timeline(began) == [(1, 100ms), (2, 200ms), (0, 250ms), (3, 300ms), (4, 400ms), (5, 500ms)]
}

test "a restart leaves a delayed message for the new state" {
  (tree, actors) = flat_tree(1)
  began = Clock.monotonic()
  with Mail = Mailboxes<Role, Memory, Letter>.of(tree) {
    run_system(tree, Setup { threads: each(1, 3), batch_size: 2 }, () => {
      send_note_after(actors[0], 7, 100ms)
      expect refusal_of(actors[0], 0) is none
      _ = tasks.sleep(50ms)
      send(Mail, actors[0], :poison(0s))
      _ = tasks.sleep(1s)
    })
  }

  expect timeline(began) == [(0, 0ms), (7, 100ms)] and start_counts(actors) == [2]
  expect Witness.so_far().hearings[1].remembered == 0
}

test "a delay counts from the call, even before the run" {
  (tree, actors) = flat_tree(1)
  sim.set_max_delay(0ms)
  began = Clock.monotonic()
  with Mail = Mailboxes<Role, Memory, Letter>.of(tree) {
    send_note_after(actors[0], 1, 100ms)
    send_note_after(actors[0], 2, 300ms)
    _ = tasks.sleep(200ms)
    run_system(tree, Setup { threads: each(1, 3), batch_size: 2 }, () => { _ = tasks.sleep(1s) })
  }

  expect timeline(began) == [(1, 200ms), (2, 300ms)]
}

test "a full mailbox refuses a message with no delay, and accepts one that has a delay" {
  (tree, actors) = flat_tree(1, capacity: 1)
  to = actors[0]
  began = Clock.monotonic()
  with Mail = Mailboxes<Role, Memory, Letter>.of(tree) {
    run_system(tree, exact, on_message: plod, () => {
      for number in [1, 2] {
        expect refusal_of(to, number) is none and tasks.sleep(10ms) == :woke
      }

      expect refusal_of(to, 3, :after(each(0s, -1s))) == :full
        and refusal_of(to, 4, :after(500ms)) is none
      _ = tasks.sleep(1s)
    })
  }

  // A note is heard 100 ms after it's begun.
  expect timeline(began) == [(1, 100ms), (2, 200ms), (4, 620ms)]
}

test "a delayed message comes straight back if a plain one would, whatever room there was" {
  (tree, actors) = flat_tree(block_size + 2)
  (quitter, last, stranger) = (actors[1], actors[block_size + 1], flat_tree(99).1[98])
  began = Clock.monotonic()
  with Mail = Mailboxes<Role, Memory, Letter>.of(tree) {
    run_system(tree, exact, on_message: plod, () => {
      expect finish(Mail, quitter) and refusal_of(quitter, 1, :after(1m)) == :finished
      expect refusal_of(stranger, 2, :after(1m)) == :no_such_actor
      expect wait_until_idle(Mail)

      // It's as if a shutdown had stalled after the first shard.
      Mail.close(system_key)
      for to in [actors[0], last] { expect refusal_of(to, 3, :after(1m)) == :stopped }
    })

    expect refusal_of(last, 4, :after(1m)) == :stopped
  }

  expect Witness.so_far().events == [:ended(quitter)] and Clock.monotonic() == began
}

test "a message that falls due at a full mailbox takes its turn among the senders that wait" {
  (tree, actors) = flat_tree(1, capacity: 1)
  to = actors[0]
  began = Clock.monotonic()
  with Mail = Mailboxes<Role, Memory, Letter>.of(tree) {
    run_system(tree, exact, on_message: plod, () => {
      for number in [1, 2] {
        expect refusal_of(to, number) is none and tasks.sleep(10ms) == :woke
      }

      send_note_after(to, 3, 10ms)
      send_note_after(to, 5, 50ms)
      _ = tasks.sleep(20ms)
      expect send_when_room(Mail, to, :note(numbered(9)), 10ms) fails Undelivered {
        reason: :full,
        message: :note(Note { number: 9, .. }),
        ..,
      }

      send_when_room(Mail, to, :note(numbered(4)), 1h)
      expect Clock.monotonic() - began == 200ms and refusal_of(to, 9) == :full
    })
  }

  expect timeline(began) == [(1, 100ms), (2, 200ms), (3, 300ms), (4, 400ms), (5, 500ms)]
  expect Witness.so_far().events.is_empty()
}

// The actor is busy with note 1 until 100 ms. This returns at 20 ms, when note 2 has filled its
// mailbox. Note 3 falls due at 30 ms, note 4 at 70 ms, and the rest much later.
fn pile_up_notes(to: Address) {
  for number in [1, 2] {
    expect refusal_of(to, number) is none and tasks.sleep(10ms) == :woke
  }

  for (number, delay) in [(6, forever * 99), (4, 50ms), (5, 1h), (3, 10ms)] {
    send_note_after(to, number, delay)
  }
}

test "a finished actor's delayed messages are reported before its end, and reach no later actor" {
  (tree, _) = flat_tree(0)
  began = Clock.monotonic()
  with Mail = Mailboxes<Role, Memory, Letter>.of(tree) {
    (quitter, sibling) = (add(Mail, tree.root(), :plain, 1), add(Mail, tree.root(), :plain, 1))
    run_system(tree, exact, on_message: plod, () => {
      pile_up_notes(quitter)
      send_note_after(sibling, 7, 1h)
      _ = tasks.all(
        () => {
          expect send_when_room(Mail, quitter, :note(numbered(9)), 1h) fails Undelivered {
            reason: :finished,
            ..,
          }
        },
        () => { expect tasks.sleep(30ms) == :woke and finish(Mail, quitter) },
      )

      expect wait_until_idle(Mail) and Clock.monotonic() - began == 100ms
      expect add(Mail, tree.root(), :plain).index == quitter.index
      _ = tasks.sleep(2h)
    })

    expect Witness.so_far().events
      == counting(2, 7).map(it => returned(quitter, it)) + [:ended(quitter)]
  }

  expect timeline(began) == [(1, 100ms), (7, 1h + 120ms)]
}

test "however a system is stopped, its delayed messages are reported at once and in order" {
  (tree, actors) = flat_tree(each(1, block_size + 1), capacity: 1)
  (to, stop) = (actors[actors.size - 1], each(Stop.all))
  sim.set_max_delay(0ms)
  began = Clock.monotonic()
  with Mail = Mailboxes<Role, Memory, Letter>.of(tree) {
    _ = simulate(
      only: [],
      () => tasks.all(
        () => stop.bring_about(50ms, () => run(Mail, tree, start, plod, report)),
        () => pile_up_notes(to),
      ),
    )
  }

  expect Witness.so_far().events == counting(2, 7).map(it => returned(to, it, :stopped))
  expect Clock.monotonic() - began == if stop is :shutdown_deadline { 100ms } else { 50ms }
}

test "a shutdown doesn't wait for a message that isn't due" {
  (tree, actors) = flat_tree(1)
  began = Clock.monotonic()
  with Mail = Mailboxes<Role, Memory, Letter>.of(tree) {
    run_system(tree, exact, on_message: plod, () => send_note_after(actors[0], 1, each(1us, 1m)))
  }

  expect Witness.so_far().events == [returned(actors[0], 1, :stopped)]
  expect Clock.monotonic() == began
}

test "a message counts as sent once it's due, even if no thread has got to it" {
  (tree, actors) = flat_tree(1, capacity: 3)
  (to, waits, lateness) = (actors[0], each(false, true), each(0ms, 50ms))
  sim.set_max_delay(0ms)
  with Mail = Mailboxes<Role, Memory, Letter>.of(tree) {
    send_note_after(to, 1, 100ms)
    send_note_after(to, 3, 200ms)
    _ = tasks.sleep(100ms + lateness)
    note = Letter.note(numbered(2))
    if waits { send_when_room(Mail, to, note, 0s) } else { send(Mail, to, note) }
    expect tasks.sleep(100ms) == :woke and refusal_of(to, 4) == :full
    run_system(tree, () => {})
  }

  expect numbers_heard(to) == [1, 2, 3]
}

test "the system isn't idle once a message is due, whichever task wakes first" {
  (tree, actors) = flat_tree(each(1, block_size + 1))
  to = actors[actors.size - 1]
  with Mail = Mailboxes<Role, Memory, Letter>.of(tree) {
    run_system(tree, Setup { threads: each(1, 3), batch_size: 2 }, () => {
      send_note_after(to, 1, 100ms)
      expect tasks.sleep(100ms) == :woke and wait_until_idle(Mail) and numbers_heard(to) == [1]
      _ = tasks.sleep(1s)
    })
  }
}

type OneOfThree = Int where 0 <= it <= 2
type OneOfTen = Int where 0 <= it <= 9

// After `pause`, a note is sent to an actor with this delay. Both are counted in 40 ms.
data Sending { pause: OneOfThree, to: OneOfThree, delay: OneOfTen }

// Sends each in turn, and returns those that were accepted, with when each is due.
fn send_each(sendings: [Sending], actors: [Address]) -> List<(Address, Int, Duration)> {
  began = Clock.monotonic()
  var kept = List<(Address, Int, Duration)>()
  for number, sending in sendings {
    if sending.pause > 0 { _ = tasks.sleep(40ms * sending.pause) }
    (to, delay) = (actors[sending.to], 40ms * sending.delay)
    if refusal_of(to, number, :after(delay)) is some(reason) {
      expect (reason == :full and delay == 0s)
        or (reason == :stopped and Mail.has_stopped(system_key))
    } else {
      kept.push((to, number, Clock.monotonic() - began + delay))
    }
  }

  kept
}

// Compares a run with a plain model. Without a `shutdown_at`, it goes on until everything is due.
fn check_sendings(
  sendings: [Sending],
  capacity: Capacity,
  threads: ThreadCount,
  run_at: Duration,
  shutdown_at: Duration?,
) {
  (tree, all) = flat_tree(block_size + 1, capacity: capacity)
  actors = [all[0], all[1], all[block_size]]
  cutoff = shutdown_at else (80ms * sendings.size + 1s)
  sim.set_max_delay(0ms)
  began = Clock.monotonic()
  (ended_at, accepted, _) = with Mail = Mailboxes<Role, Memory, Letter>.of(tree) {
    tasks.all(
      () => {
        _ = tasks.sleep(run_at)
        run(Mail, tree, start, plod, report, Options { threads })
        Clock.monotonic() - began
      },
      () => send_each(sendings, actors),
      () => shut_down_after(cutoff),
    )
  }

  var left = List<Event<Letter, Trouble>>(), idle_at = cutoff
  for actor in actors {
    var expected = List<(Int, Duration)>(), free_at = run_at
    for (_, number, due) in accepted.filter(it => it.0 == actor).sorted_by(it => it.2) {
      if due > cutoff and sendings[number].delay > 0 {
        left.push(returned(actor, number, :stopped))
      } else {
        free_at = max(free_at, due) + 100ms
        expected.push((number, free_at))
      }
    }

    expect timeline(began).filter(it => actors[sendings[it.0].to] == actor) == expected
    idle_at = max(idle_at, free_at)
  }

  expect Witness.so_far().events == left and ended_at == idle_at
}

test "each actor hears what it accepted in the order that it fell due, and as soon as it can" (
  sendings: List<Sending>,
  capacity: SmallCapacity,
  extra_threads: OneOfThree,
  run_delay: OneOfTen,
) {
  check_sendings(sendings, capacity, 1 + extra_threads, 40ms * run_delay, none)
}

test "whenever a shutdown is called, it waits for just what was due by then, and for plain mail" (
  sendings: List<Sending>,
  capacity: SmallCapacity,
  extra_threads: OneOfThree,
  run_delay: OneOfTen,
  shutdown_delay: OneOfTen,
) {
  check_sendings(sendings, capacity, 1 + extra_threads, 40ms * run_delay, 60ms * shutdown_delay)
}

fn shut_down_after(pause: Duration) {
  _ = tasks.sleep(pause)
  shut_down(Mail)
}

test "a tick that's due when a shutdown is called is handled, and the next is reported" {
  (called_at, last, taken) = each((220ms, 3, 300ms), (250ms, 4, 400ms), (260ms, 4, 400ms))
  (tree, actors) = flat_tree(each(1, block_size + 1))
  (to, began) = (actors[actors.size - 1], Clock.monotonic())
  with Mail = Mailboxes<Role, Memory, Letter>.of(tree) {
    pass_on(to, :note(numbered(1)))
    run_system(
      tree,
      exact,
      on_message: (me, edit memory, take letter) => if letter is :note(tick) {
        hear(me, edit memory, tick)
        if tick.number < 9 { send_note_after(me, tick.number + 1, 50ms) }
        _ = tasks.sleep(100ms)
      },
      () => { _ = tasks.sleep(called_at) },
    )
  }

  expect Clock.monotonic() - began == taken
  expect numbers_heard(to) == counting(1, last + 1)
  expect Witness.so_far().events == [returned(to, last + 1, :stopped)]
}

test "a shutdown stops only messages that have a delay, and a wait for idleness stops none" {
  (tree, actors) = flat_tree(1, capacity: 16)
  (to, is_shutdown, began) = (actors[0], each(true, false), Clock.monotonic())
  with Mail = Mailboxes<Role, Memory, Letter>.of(tree) {
    for number in 1..=3 { pass_on(to, :note(numbered(number))) }
    send_note_after(to, 9, 150ms)
    run_system(
      tree,
      exact,
      on_message: (me, edit memory, take letter) => if letter is :note(note) {
        hear(me, edit memory, note)
        if note.number == 2 { send_note_after(me, 4, 0s) }
        _ = tasks.sleep(100ms)
      },
      () => {
        _ = tasks.sleep(50ms)
        if not is_shutdown {
          expect wait_until_idle(Mail) and Clock.monotonic() - began == 500ms
        }
      },
    )

    if is_shutdown {
      expect numbers_heard(to) == [1, 2, 3, 4] and Clock.monotonic() - began == 400ms
      expect Witness.so_far().events == [returned(to, 9, :stopped)]
    } else {
      expect numbers_heard(to) == [1, 2, 3, 4, 9] and Witness.so_far().events.is_empty()
    }
  }
}

test "a thousand heartbeats only hold up a shutdown for those that are in hand" {
  (tree, actors) = flat_tree(1000)
  began = Clock.monotonic()
  with Mail = Mailboxes<Role, Memory, Letter>.of(tree) {
    for at, actor in actors { send_note_after(actor, 0, 1050us * at) }
    run_system(
      tree,
      exact,
      on_message: (me, edit memory, take letter) => if letter is :note(tick) {
        hear(me, edit memory, tick)
        _ = tasks.sleep(50ms)
        if tick.number < 9 { send_note_after(me, tick.number + 1, 1s) }
      },
      () => {
        shut_down_after(1500ms)
        expect Clock.monotonic() - began == 1550ms
      },
    )

    // The simulator counts a millisecond for each thousand locks, and the stop takes five for each
    // actor as it reports their mail.
    expect Clock.monotonic() - began <= 1550ms + 5ms
  }

  Record { hearings, events, .. } = Witness.so_far()
  ticks = hearings.group_by(hearing => hearing.actor)
  expect events == actors.map(actor => returned(actor, ticks[actor].size, :stopped))
}

test "the first shutdown's moment holds for an actor that's added later, until its end or the stop" {
  (tree, actors) = flat_tree(block_size)
  (is_finished, began) = (each(false, true), Clock.monotonic())
  with Mail = Mailboxes<Role, Memory, Letter>.of(tree) {
    pass_on(actors[0], :slow_note(numbered(0)))
    run_system(tree, exact, on_message: plod, () => {
      _ = tasks.all(
        () => shut_down_after(100ms),
        () => {
          _ = tasks.sleep(200ms)
          newcomer = add(Mail, tree.root(), :plain)
          send_note_after(newcomer, 1, 10ms)
          expect tasks.sleep(100ms) == :woke and refusal_of(newcomer, 2) is none
          _ = tasks.all(
            () => shut_down(Mail),
            () => {
              _ = tasks.sleep(200ms)
              if is_finished { expect finish(Mail, newcomer) }
            },
          )

          expect timeline(began) == [(2, 400ms), (0, 1s)]
          left = returned(newcomer, 1, if is_finished { :finished } else { :stopped })
          expect tasks.sleep(1ms) == :woke and Witness.so_far().events[0] == left
        },
      )
    })
  }

  expect Witness.so_far().events.size == 1 + Int(is_finished)
}
