// These use the actors and helpers of actors.tests.

import sim

with Witness = Record {}

test "a run starts every actor, and handles all the mail before it shuts down" {
  (tree, actors) = flat_tree(each(0, 1, 40))
  with Mail = Mailboxes<Role, Memory, Letter>.of(tree) {
    for actor in actors { send(Mail, actor, :note(numbered(1))) }
    run_system(tree, () => {
      for actor in actors { send(Mail, actor, :note(numbered(2))) }
    })

    expect Witness.so_far().starts.sorted_by(actor => actor.index) == actors
    for actor in actors {
      expect numbers_heard(actor) == [1, 2]
      expect send(Mail, actor, :note(numbered(3))) fails Undelivered { reason: :stopped, .. }
    }
  }
}

test "the system isn't idle while a message is passing between shards" {
  (tree, actors) = flat_tree(33)
  route = [0, 32, 0, 16, 0, 16].map(at => actors[at])
  with Mail = Mailboxes<Role, Memory, Letter>.of(tree) {
    run_system(tree, () => {
      expect wait_until_idle(Mail)
      send(Mail, actors[32], :relay(numbered(1), route))
      expect wait_until_idle(Mail) and numbers_heard(actors[0]) == [1]
    })
  }
}

test "an actor that always has mail doesn't starve its own shard or another" {
  (tree, actors) = flat_tree(17)
  with Mail = Mailboxes<Role, Memory, Letter>.of(tree) {
    send(Mail, actors[0], :spin_until_heard(2))
    for at in [1, 16] { send(Mail, actors[at], :note(numbered(1))) }
    run_system(tree, Setup { ..short_turns, threads: 1 }, () => {})
  }

  expect Witness.so_far().hearings.size == 2
}

test "two busy actors take a batch each in turn, in one shard or in two" {
  (tree, actors) = flat_tree(17)
  pair = [actors[0], actors[each(1, 16)]]
  with Mail = Mailboxes<Role, Memory, Letter>.of(tree) {
    sim.set_max_delay(0ms)
    run_system(tree, Setup { ..short_turns, threads: 1 }, () => {
      expect wait_until_idle(Mail)  // Otherwise the turns that start actors would come between.

      // An actor sends the mail, so that the only thread is busy while it piles up.
      send(Mail, actors[2], :deal(4, pair))
    })
  }

  numbers = Witness.so_far().hearings.map(hearing => hearing.note.number)
  expect numbers == [0, 1, 0, 1, 2, 3, 2, 3]
}

test "sleeping threads wake to share out slow work" {
  (tree, actors) = flat_tree(3)
  sim.set_max_delay(0ms)
  with Mail = Mailboxes<Role, Memory, Letter>.of(tree) {
    run_system(tree, () => {
      _ = tasks.sleep(1m)
      for actor in actors { send(Mail, actor, :slow_note(numbered(1))) }
      expect tasks.limit_waits(1500ms, () => wait_until_idle(Mail))
    })
  }
}

test "mail for the last shard wakes a thread, and then every task that waits for it to be handled" {
  (tree, actors) = flat_tree(block_size * max_shards)
  last = actors[actors.size - 1]
  with Mail = Mailboxes<Role, Memory, Letter>.of(tree) {
    run_system(tree, exact, () => {
      _ = tasks.sleep(1m)
      sent_at = Clock.monotonic()
      send(Mail, last, :slow_note(numbered(1)))
      tasks.each_index(3, _ => {
        expect wait_until_idle(Mail) and Clock.monotonic() - sent_at == 1s
      })
    })
  }

  expect numbers_heard(last) == [1]
}

test "a shard whose actors are starting doesn't hold up another" {
  (tree, actors) = flat_tree(block_size + 1)
  with Mail = Mailboxes<Role, Memory, Letter>.of(tree) {
    run_system(tree, Setup { ..short_turns, threads: 1 }, () => {})
  }

  expect Witness.so_far().starts[..3] == [actors[0], actors[1], actors[block_size]]
}

fn send_notes(me: Address, to: Address, count: Int, timeout: Duration) {
  for number in 0..count {
    send_when_room(Mail, to, :note(Note { sender: me.index, number }), timeout) catch _ {}
  }
}

test "actors that wait for room don't keep the receiver from making it" {
  (threads, sender_count, capacity, count, timeout) = each((1, 1, 1, 3, 2s), (4, 8, 4, 100, 200ms))
  (tree, actors) = flat_tree(1 + sender_count, capacity: u32(capacity))
  began = Clock.monotonic()
  with Mail = Mailboxes<Role, Memory, Letter>.of(tree) {
    for sender in actors[1..] { send(Mail, sender, :chore) }
    run_system(
      tree,
      Setup { ..exact, threads },
      on_message: (me, edit memory, take letter) => match letter {
        :chore => send_notes(me, actors[0], count, timeout)
        else => receive(me, edit memory, letter)
      },
      () => {},
    )
  }

  for sender in actors[1..] {
    expect numbers_heard(actors[0], sender.index) == counting(0, count)
  }

  expect Clock.monotonic() - began < timeout
}

test "sleeping actors hold up only their own mail, and aren't idle" {
  (tree, actors) = flat_tree(17)
  began = Clock.monotonic()
  with Mail = Mailboxes<Role, Memory, Letter>.of(tree) {
    for sleeper in actors[..16] { send(Mail, sleeper, :chore) }
    run_system(
      tree,
      Setup { ..exact, threads: 1 },
      on_message: (me, edit memory, take letter) => match letter {
        :chore => _ = tasks.sleep(1s)
        else => receive(me, edit memory, letter)
      },
      () => {
        _ = tasks.sleep(100ms)
        for at in [16, 0] { send(Mail, actors[at], :note(numbered(1))) }
        _ = tasks.sleep(100ms)
        expect wait_until_idle(Mail) and Clock.monotonic() - began == 1s
      },
    )
  }

  expect timeline(began, by_actor) == [(actors[16], 100ms), (actors[0], 1s)]
}

test "of two actors that wait for room in each other's mailboxes, the first times out" {
  (tree, actors) = flat_tree(2, capacity: 1)
  (a, b) = (actors[0], actors[1])
  began = Clock.monotonic()
  with Mail = Mailboxes<Role, Memory, Letter>.of(tree) {
    for actor in actors { send(Mail, actor, :chore) }
    run_system(
      tree,
      Setup { ..exact, threads: 1 },
      on_message: (me, edit memory, take letter) => {
        if letter is not :chore { return receive(me, edit memory, letter) }
        pass_on(me, :note(numbered(1)))
        _ = tasks.sleep(10ms)
        if me == a {
          expect send_when_room(Mail, b, :note(numbered(2)), 1s) fails Undelivered {
            reason: :full,
            ..,
          }
        } else {
          send_when_room(Mail, a, :note(numbered(2)), 5s) catch _ {}
        }

        expect Clock.monotonic() - began == 1010ms
      },
      () => {},
    )
  }

  expect numbers_heard(a) == [1, 2] and numbers_heard(b) == [1]
}

type Wait = sleep | room | wake | other_tasks

// Waits for this long, unless it's canceled.
fn Wait.take_time(self, time: Duration) {
  match self {
    :sleep => _ = tasks.sleep(time)
    :room => {
      (tree, actors) = flat_tree(1, capacity: 1)
      with Mail = Mailboxes<Role, Memory, Letter>.of(tree) {
        send_notes(actors[0], actors[0], 2, time)
      }
    }
    :wake => _ = tasks.Notify.new().wait_until(time, () => false)
    :other_tasks => tasks.each_index(2, _ => { _ = tasks.sleep(time) })
  }
}

type Tenths = Int where 0 <= it <= 9
type Pick = Int where 0 <= it < 2 * block_size + 2

// After `pause`, a note is sent to an actor, which waits for `length` before it hears it.
data Job { pause: Tenths, to: Pick, wait: Wait, length: Tenths }

test "however actors wait, each keeps the times that a thread of its own would" (
  jobs: List<Job>,
  threads: FewThreads,
  start_wait: Wait,
  start_length: Tenths,
) {
  (tree, actors) = flat_tree(2 * block_size + 2, capacity: u32(jobs.size + 1))
  began = Clock.monotonic()

  var expected = List<(Address, Duration)>(), sent_at = 0s
  var free_at = List.filled(actors.size, 100ms * start_length)
  for job in jobs {
    sent_at += 10ms * job.pause
    free_at[job.to] = max(free_at[job.to], sent_at) + 100ms * job.length
    expected.push((actors[job.to], free_at[job.to]))
  }

  with Mail = Mailboxes<Role, Memory, Letter>.of(tree) {
    run_system(
      tree,
      Setup { ..exact, threads },
      on_start: (me, role) => {
        start_wait.take_time(100ms * start_length)
        start(me, role)
      },
      on_message: (me, edit memory, take letter) => if letter is :note(note) {
        Witness.enter(me)
        jobs[note.number].wait.take_time(100ms * jobs[note.number].length)
        hear(me, edit memory, note)
        Witness.leave(me)
      },
      () => for number, job in jobs {
        if job.pause > 0 { _ = tasks.sleep(10ms * job.pause) }
        send(Mail, actors[job.to], :note(numbered(number)))
      },
    )
  }

  expect Witness.so_far().overlaps == 0
  expect timeline(began, by_actor).sorted_by(it => it.0.index)
    == expected.sorted_by(it => it.0.index)
}

test "a cancel, or the root giving up, ends every actor's wait" {
  (wait, threads, gives_up) = (each(Wait.all), each(1, 3), each(false, true))
  (tree, actors) = flat_tree(40, Policy { max_restarts: 0 }, capacity: 2)
  began = Clock.monotonic()
  with Mail = Mailboxes<Role, Memory, Letter>.of(tree) {
    for actor in actors[1..] { send(Mail, actor, :chore) }
    if gives_up { send(Mail, actors[0], :poison(1s)) }
    outcome = tasks.limit_waits(2s, () => {
      run_system(
        tree,
        Setup { ..exact, threads },
        on_message: (me, edit memory, take letter) => {
          if letter is not :chore { return receive(me, edit memory, letter) }
          for _ in 0..2 { pass_on(me, :note(numbered(1))) }
          wait.take_time(1h)
          hear(me, edit memory, numbered(0))
        },
        () => { _ = tasks.sleep(1h) },
      ) catch failure {
        return some(failure)
      }

      none
    })

    expect if gives_up {
      outcome is some(GaveUp(_))
    } else {
      outcome is some(tasks.CancelReason(_))
    }
  }

  stopped_at = if gives_up { 1s } else { 2s }
  expect timeline(began, by_actor).sorted_by(it => it.0.index)
    == actors[1..].map(it => (it, stopped_at))
  expect Witness.so_far().events.count(event => event is :undelivered(_)) == 2 * 39
}

test "no sender waits for room longer than one message from each of the others takes" {
  (sender_count, capacity, threads) = (each(2, 7, 20), each(1, 4), each(1, 3))
  (tree, actors) = flat_tree(1 + sender_count, capacity: u32(capacity))
  with Mail = Mailboxes<Role, Memory, Letter>.of(tree) {
    for sender in actors[1..] { send(Mail, sender, :chore) }
    run_system(
      tree,
      Setup { ..exact, threads },
      on_message: (me, edit memory, take letter) => {
        if letter is not :chore { return receive(me, edit memory, letter) }

        // Each takes a second, and room only comes once the batch in hand is done.
        timeout = 1s * (sender_count + capacity)
        for number in 0..12 {
          note = Note { sender: me.index, number }
          send_when_room(Mail, actors[0], :slow_note(note), timeout) catch _ {}
        }
      },
      () => {},
    )
  }

  for sender in actors[1..] {
    expect numbers_heard(actors[0], sender.index) == counting(0, 12)
  }
}
