// These use the actors and helpers of actors.tests.

import sim

with Witness = Record {}

test "a finished actor completes the message in hand, and the rest are reported before its end" {
  (tree, actors) = flat_tree(1, capacity: 2)
  to = actors[0]
  began = Clock.monotonic()
  with Mail = Mailboxes<Role, Memory, Letter>.of(tree) {
    for number in [1, 2] { send(Mail, to, :note(numbered(number))) }
    run_system(tree, exact, on_message: plod, () => {
      _ = tasks.sleep(10ms)
      for number in [3, 4] { send(Mail, to, :note(numbered(number))) }
      _ = tasks.sleep(10ms)
      _ = tasks.all(
        () => {
          expect send_when_room(Mail, to, :note(numbered(5)), 1h) fails Undelivered {
            reason: :finished,
            message: :note(Note { number: 5, .. }),
            ..,
          }

          expect Clock.monotonic() - began == 50ms
        },
        () => {
          _ = tasks.sleep(30ms)
          expect finish(Mail, to)
          _ = tasks.sleep(10ms)
          expect refusal_of(to, 6) == :finished and not finish(Mail, to)
          _ = tasks.sleep(10ms)
          expect Witness.so_far().events.is_empty()
          expect wait_until_idle(Mail) and Clock.monotonic() - began == 100ms
          expect Witness.so_far().events == [2, 3, 4].map(it => returned(to, it)) + [:ended(to)]
        },
      )
    })

    expect refusal_of(to) == :stopped and Witness.so_far().events.size == 4
  }

  expect numbers_heard(to) == [1] and timeline(began, by_actor) == [(to, 100ms)]
}

test "an actor that's finished before it begins to start never does" {
  (tree, actors) = flat_tree(each(1, 2 * block_size + 1))
  last = actors[actors.size - 1]
  with Mail = Mailboxes<Role, Memory, Letter>.of(tree) {
    send(Mail, last, :note(numbered(7)))
    expect finish(Mail, last)
    if each(false, true) { tasks.limit_waits(0s, () => shut_down(Mail)) }
    run_system(tree, () => {})
  }

  expect start_counts([last]) == [0]
  expect Witness.so_far().events == [returned(last, 7), :ended(last)]
}

test "a finish has no effect on an unknown address, or once the system has stopped" {
  (tree, actors) = flat_tree(2 * block_size + 1)
  last = actors[actors.size - 1]
  with Mail = Mailboxes<Role, Memory, Letter>.of(tree) {
    expect not finish(Mail, flat_tree(99).1[98])
    Mail.close(system_key)
    expect not finish(Mail, last) and refusal_of(last) == :stopped
    run_system(tree, () => {})
  }

  expect Witness.so_far().events.is_empty()
}

test "an actor can finish itself as it starts or in a batch, and a failure then is only reported" {
  (tree, actors) = flat_tree(2, Policy { strategy: :one_for_all, max_restarts: 0 })
  (quitter, heard, fails_too) = (actors[0], each(0..3), each(false, true))
  with Mail = Mailboxes<Role, Memory, Letter>.of(tree) {
    for number in 0..4 { send(Mail, quitter, :note(numbered(number))) }
    run_system(
      tree,
      inexact,
      on_start: (me, role) => {
        memory = start(me, role)
        if me == quitter and heard == 0 and finish(Mail, me) and fails_too { fail Trouble.cut_off }
        memory
      },
      on_message: (me, edit memory, take letter) => {
        receive(me, edit memory, letter)
        if memory.heard == heard and finish(Mail, me) and fails_too { fail Trouble.cut_off }
      },
      () => {},
    )
  }

  failures: List<Event<Letter, Trouble>> = if fails_too { [:failed(quitter, :cut_off)] } else { [] }
  expect numbers_heard(quitter) == counting(0, heard) and start_counts(actors) == [1, 1]
  expect Witness.so_far().events
    == failures + counting(heard, 4).map(it => returned(quitter, it)) + [:ended(quitter)]
}

test "no later restart names a finished actor, and one that's under way doesn't bring it back" {
  (tree, actors) = flat_tree(4, Policy { strategy: :one_for_all })
  [a, b, c, d] = actors else panic("there are four")
  with Mail = Mailboxes<Role, Memory, Letter>.of(tree) {
    run_system(tree, exact, on_event: report_slowly, () => {
      expect wait_until_idle(Mail) and finish(Mail, b) and wait_until_idle(Mail)
      send(Mail, a, :poison(0s))
      _ = tasks.sleep(500ms)
      expect finish(Mail, c)
    })
  }

  expect start_counts(actors) == [2, 1, 1, 2]
  expect Witness.so_far().events == [
    :ended(b),
    :failed(a, :poisoned),
    :restarted(Restart { supervisor: tree.root(), actors: [a, c, d] }),
    :ended(c),
  ]
}

test "a failure that's still in the queue when its actor is finished spends nothing" {
  (tree, actors) = flat_tree(2, Policy { max_restarts: 0 })
  with Mail = Mailboxes<Role, Memory, Letter>.of(tree) {
    send(Mail, actors[1], :poison(100ms))
    expect finish(Mail, actors[0])
    run_system(tree, exact, on_event: report_slowly, () => {
      _ = tasks.sleep(500ms)
      expect finish(Mail, actors[1])
    })
  }

  expect Witness.so_far().events
    == [:ended(actors[0]), :failed(actors[1], :poisoned), :ended(actors[1])]
}

test "however a system is stopped, only an actor that was finished has its end reported" {
  (stop, delay) = (each(Stop.all), each(60ms, 150ms))
  (tree, actors) = flat_tree(2)
  (quitter, other) = (actors[0], actors[1])
  sim.set_max_delay(0ms)
  with Mail = Mailboxes<Role, Memory, Letter>.of(tree) {
    for actor in actors {
      for number in 0..3 { send(Mail, actor, :note(numbered(number))) }
    }

    _ = simulate(
      only: [],
      () => tasks.all(
        () => stop.bring_about(delay, () => run(Mail, tree, start, plod, report)),
        () => {
          _ = tasks.sleep(50ms)
          expect finish(Mail, quitter)
        },
      ),
    )
  }

  left = counting(numbers_heard(other).size, 3).map(it => returned(other, it, :stopped))
  expect Witness.so_far().events
    == [returned(quitter, 1), returned(quitter, 2), :ended(quitter)].list() + left
}

test "actors that keep failing don't hold up an end" {
  var tree = Tree<Role>.new(Policy { max_restarts: 99, period: forever })
  for _ in 0..3 { _ = tree.add_actor(tree.root(), :dud) }
  quitter = tree.add_actor(tree.root(), :plain)
  with Mail = Mailboxes<Role, Memory, Letter>.of(tree) {
    run_system(tree, exact, on_event: report_slowly, () => {
      expect tasks.sleep(500ms) == :woke and finish(Mail, quitter) and tasks.sleep(15s) == :woke
      expect Witness.so_far().events.has(:ended(quitter))
      tasks.limit_waits(0s, () => shut_down(Mail))
    })
  }
}

test "a temporary actor is finished by the time its failure is reported, which spends nothing" {
  var tree = Tree<Role>.new(Policy { strategy: :one_for_all, max_restarts: 0 })
  steady = tree.add_actor(tree.root(), :plain)
  is_dud = each(false, true)
  brief = tree.add_actor(tree.root(), if is_dud { :dud } else { :plain }, is_temporary: true)
  with Mail = Mailboxes<Role, Memory, Letter>.of(tree) {
    if not is_dud { send(Mail, brief, :poison(0s)) }
    send(Mail, brief, :note(numbered(2)))
    run_system(
      tree,
      inexact,
      on_event: (take event) => {
        expect refusal_of(brief) == :finished and not finish(Mail, brief)
        report(event)
      },
      () => {},
    )
  }

  trouble: Trouble = if is_dud { :cannot_start } else { :poisoned }
  expect Witness.so_far().events == [:failed(brief, trouble), returned(brief, 2), :ended(brief)]
  expect start_counts([steady, brief]) == [1, 1]
}

test "a restart finishes the temporary actors that it names, and no others" {
  var tree = Tree<Role>.new(Policy { strategy: :rest_for_one })
  root = tree.root()
  earlier = tree.add_actor(root, :plain, is_temporary: true)
  flaky = tree.add_actor(root, :plain)
  later = tree.add_actor(root, :plain, is_temporary: true)
  with Mail = Mailboxes<Role, Memory, Letter>.of(tree) {
    for number in 0..3 { send(Mail, later, :note(numbered(number))) }
    send(Mail, flaky, :poison(150ms))
    run_system(tree, exact, on_message: plod, () => {
      expect wait_until_idle(Mail)
        and refusal_of(earlier) is none
        and refusal_of(later) == :finished
    })
  }

  expect start_counts([earlier, flaky, later]) == [1, 2, 1]
  expect Witness.so_far().events == [
    :failed(flaky, :poisoned),
    :restarted(Restart { supervisor: root, actors: [flaky] }),
    returned(later, 2),
    :ended(later),
  ]
}

test "a stop only ends a temporary actor that fails" {
  var tree = Tree<Role>.new()
  actors = List.filled_by(2, _ => tree.add_actor(tree.root(), :plain, is_temporary: true))
  (flaky, steady) = (actors[0], actors[1])
  with Mail = Mailboxes<Role, Memory, Letter>.of(tree) {
    send(Mail, flaky, :poison(1s))
    send(Mail, steady, :slow_note(numbered(0)))
    for actor in actors { send(Mail, actor, :note(numbered(1))) }
    run_system(tree, exact, on_message: plod, () => tasks.limit_waits(500ms, () => shut_down(Mail)))
  }

  expect Witness.so_far().events
    == [:failed(flaky, :poisoned), returned(flaky, 1), :ended(flaky), returned(steady, 1, :stopped)]
}
