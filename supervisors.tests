// These use the actors and helpers of actors.tests.

import sim

// Returns the numbers of the notes that were reported as undelivered, to one actor or to any.
fn numbers_returned(actor: Address? = none) -> List<Int> {
  Witness.so_far().events.filter_map(event => {
    :undelivered(Undelivered { to, message: :note(note), reason: :stopped }) =
      event else return none
    if actor is none or actor == to { some(note.number) } else { none }
  })
}

with Witness = Record {}

test "each strategy gives a new state to just the actors that it names" {
  strategy = each(Strategy.all)
  (tree, actors) = flat_tree(3, Policy { strategy })
  named = match strategy {
    :one_for_one => actors[1..2]
    :rest_for_one => actors[1..]
    :one_for_all => actors[..]
  }

  with Mail = Mailboxes<Role, Memory, Letter>.of(tree) {
    run_system(tree, () => {
      for actor in actors { send(Mail, actor, :note(numbered(1))) }
      expect wait_until_idle(Mail)
      send(Mail, actors[1], :poison(0s))
      expect wait_until_idle(Mail) and Witness.so_far().events.size == 2
      for actor in actors { send(Mail, actor, :note(numbered(2))) }
    })
  }

  record = Witness.so_far()
  restart = Restart { supervisor: tree.root(), actors: named }
  expect record.events == [:failed(actors[1], :poisoned), :restarted(restart)]
  expect start_counts(actors) == actors.map(actor => if named.has(actor) { 2 } else { 1 })
  for hearing in record.hearings[3..6] {
    expect (hearing.remembered == 0) == named.has(hearing.actor)
  }
}

test "mail stays in order through restarts, and a new state never runs beside an old one" {
  (tree, actors) = flat_tree(2, Policy { strategy: :one_for_all })
  with Mail = Mailboxes<Role, Memory, Letter>.of(tree) {
    run_system(tree, () => {
      for number in 0..5 {
        if number % 2 == 0 { send(Mail, actors[0], :poison(300ms)) }
        send(Mail, actors[0], :note(numbered(number)))
        send(Mail, actors[1], :slow_note(numbered(number)))
      }
    })
  }

  expect Witness.so_far().overlaps == 0 and start_counts(actors)[0] == 4
  for actor in actors { expect numbers_heard(actor) == [0, 1, 2, 3, 4] }
}

test "what a restarted actor sends as it starts reaches its sibling's new state" {
  // The greeter is restarted first, as its supervisor is the first child.
  var tree = Tree<Role>.new(Policy { strategy: :one_for_all })
  front = tree.add_supervisor(tree.root(), Policy {})
  host = tree.add_actor(tree.root(), :plain)
  flaky = tree.add_actor(tree.root(), :plain)
  _ = tree.add_actor(front, :greeter(host))
  with Mail = Mailboxes<Role, Memory, Letter>.of(tree) {
    run_system(tree, () => {
      expect wait_until_idle(Mail)
      send(Mail, flaky, :poison(0s))
    })
  }

  expect Witness.so_far().hearings.map(hearing => hearing.remembered) == [0, 0]
}

test "siblings that fail together are both reported, and spend one restart" {
  (tree, actors) = flat_tree(2, Policy { strategy: :one_for_all, max_restarts: 1 })
  sim.set_max_delay(0ms)
  with Mail = Mailboxes<Role, Memory, Letter>.of(tree) {
    run_system(tree, () => {
      send(Mail, actors[0], :poison(1s))
      send(Mail, actors[1], :poison(2s))
    })
  }

  expect start_counts(actors) == [2, 2]
  expect Witness.so_far().events == [
    :failed(actors[0], :poisoned),
    :restarted(Restart { supervisor: tree.root(), actors }),
    :failed(actors[1], :poisoned),
  ]
}

test "an actor that can't start wears out each supervisor above it" {
  policy = Policy { max_restarts: 1, period: forever }
  var tree = Tree<Role>.new(policy)
  root = tree.root()
  group = tree.add_supervisor(root, policy)
  dud = tree.add_actor(group, :dud)
  with Mail = Mailboxes<Role, Memory, Letter>.of(tree) {
    send(Mail, dud, :note(numbered(1)))
    expect run_system(tree, () => { expect tasks.sleep(24h) == :canceled }) fails GaveUp { .. }
  }

  failed: Event<Letter, Trouble> = :failed(dud, :cannot_start)
  by_group: Event<Letter, Trouble> = :restarted(Restart { supervisor: group, actors: [dud] })
  round = [failed, by_group, failed, :gave_up(group)].list()
  returned = Undelivered<Letter> { to: dud, message: :note(numbered(1)), reason: :stopped }
  expect Witness.so_far().events
    == round
      + [:restarted(Restart { supervisor: root, actors: [dud] })]
      + round
      + [:gave_up(root), :undelivered(returned)]
}

test "a mailbox of one doesn't keep growing while its actor fails to start" {
  var tree = Tree<Role>.new(Policy { max_restarts: 50, period: forever })
  dud = tree.add_actor(tree.root(), :dud, capacity: 1)
  with Mail = Mailboxes<Role, Memory, Letter>.of(tree) {
    expect tasks.all(
      () => run(Mail, tree, (me, role) => {
        _ = tasks.sleep(10ms)
        start(me, role)
      }, receive, report),
      () => loop {
        send_when_room(Mail, dud, :note(numbered(0)), forever) catch _ { break }
      },
    ) fails GaveUp { .. }
  }

  // One was in the turn that failed, and the other came during it.
  expect numbers_returned().size == 2
}

test "failures that are far enough apart never spend the allowance" {
  (tree, actors) = flat_tree(1, Policy { max_restarts: 1, period: 5s })
  with Mail = Mailboxes<Role, Memory, Letter>.of(tree) {
    run_system(tree, () => {
      for _ in 0..3 {
        send(Mail, actors[0], :poison(0s))
        expect wait_until_idle(Mail) and tasks.sleep(5s) == :woke
      }
    })
  }

  expect start_counts(actors) == [4]
}

test "when the root gives up, every message that was accepted is either heard or reported" {
  (tree, actors) = flat_tree(2, Policy { max_restarts: 0 })
  with Mail = Mailboxes<Role, Memory, Letter>.of(tree) {
    send(Mail, actors[0], :poison(0s))
    for number in 0..6 { send(Mail, actors[1], :note(numbered(number))) }
    expect run_system(tree, () => { expect not wait_until_idle(Mail) }) fails GaveUp { .. }
    expect send(Mail, actors[1], :note(numbered(6))) fails Undelivered { reason: :stopped, .. }
  }

  expect numbers_heard(actors[1]) + numbers_returned() == [0, 1, 2, 3, 4, 5]
}

test "once any caller is told that the system has stopped, every shard refuses mail" {
  (tree, actors) = flat_tree(3 * block_size + 1, Policy { max_restarts: 0 })
  (first, last) = (actors[0], actors[actors.size - 1])
  message = Letter.note(numbered(0))
  learns_by_sending = each(false, true)
  with Mail = Mailboxes<Role, Memory, Letter>.of(tree) {
    expect run_system(tree, Setup { ..short_turns, threads: 1 }, () => as_cleanup(() => {
      send(Mail, first, :poison(0s))
      if learns_by_sending {
        loop {
          send_when_room(Mail, first, message, 1h) catch _ { break }
        }
      } else {
        expect not wait_until_idle(Mail)
      }

      expect send(Mail, last, message) fails Undelivered { reason: :stopped, .. }
    })) fails GaveUp { .. }
  }
}

test "a send that finds the shards half closed closes the rest" {
  (tree, actors) = flat_tree(2 * block_size + 1)
  with Mail = Mailboxes<Role, Memory, Letter>.of(tree) {
    Mail.close(system_key)
    for actor in actors {
      expect send(Mail, actor, :note(numbered(0))) fails Undelivered { reason: :stopped, .. }
    }
  }
}

// Sends up to four notes, and returns the numbers of those that were accepted.
fn send_until_stopped(to: Address) -> List<Int> {
  var accepted = List<Int>()
  for number in 0..4 {
    send_when_room(Mail, to, :note(numbered(number)), 1h) catch _ { break }
    accepted.push(number)
  }

  accepted
}

test "mail that's sent to any shard as the root gives up is heard, reported or handed back" {
  (tree, actors) = flat_tree(2 * block_size + 1, Policy { max_restarts: 0 }, capacity: 2)
  targets = [1, block_size, 2 * block_size].map(at => actors[at])
  with Mail = Mailboxes<Role, Memory, Letter>.of(tree) {
    (_, accepted) = simulate(
      only: [],
      () => tasks.all(
        () => {
          expect run(Mail, tree, start, receive, report) fails GaveUp { .. }
        },
        () => {
          expect wait_until_idle(Mail)
          pass_on(actors[0], :poison(0s))
          tasks.map(targets, send_until_stopped)
        },
      ),
    )

    for at, target in targets {
      expect numbers_heard(target) + numbers_returned(target) == accepted[at]
    }
  }
}

test "a cancel or a deadline stops the actors after the messages in hand" {
  (tree, actors) = flat_tree(1)
  sim.set_max_delay(0ms)
  with Mail = Mailboxes<Role, Memory, Letter>.of(tree) {
    send(Mail, actors[0], :slow_note(numbered(0)))
    for number in 1..5 { send(Mail, actors[0], :note(numbered(number))) }
    if each(true, false) {
      expect tasks.limit_waits(500ms, () => run_system(tree, () => {})) fails :timed_out
    } else {
      expect run_system(tree, () => {
        if tasks.sleep(500ms) is :woke { fail NoAnswer {} }
      }) fails NoAnswer {}
    }
  }

  expect numbers_heard(actors[0]) == [0] and numbers_returned() == [1, 2, 3, 4]
}

test "a failure after a shutdown's deadline is reported, with the rest of its batch" {
  (tree, actors) = flat_tree(1)
  sim.set_max_delay(0ms)
  with Mail = Mailboxes<Role, Memory, Letter>.of(tree) {
    send(Mail, actors[0], :poison(1s))
    for number in 0..2 { send(Mail, actors[0], :note(numbered(number))) }
    run_system(tree, () => tasks.limit_waits(500ms, () => shut_down(Mail)))
  }

  expect Witness.so_far().events[0] == :failed(actors[0], :poisoned)
  expect numbers_returned() == [0, 1] and start_counts(actors) == [1]
}

// Sends its letter to itself again, and so fails once the system has stopped. It gives up in the
// end, since a simulation may put the stop off for longer than it lets a task spin.
fn echo(me: Address, edit memory: Memory, take letter: Letter) {
  memory.heard += 1
  if memory.heard > 200 { return }
  send(Mail, me, letter) catch _ { fail Trouble.cut_off }
}

test "a send that a shutdown refuses doesn't make the root give up" {
  (tree, actors) = flat_tree(1, Policy { max_restarts: 0 })
  with Mail = Mailboxes<Role, Memory, Letter>.of(tree) {
    send(Mail, actors[0], :note(numbered(0)))
    run_system(tree, Setup { ..inexact, threads: 1 }, on_message: echo, () => {
      _ = tasks.sleep(0s)
      tasks.limit_waits(0s, () => shut_down(Mail))
    })
  }

  expect not Witness.so_far().events.has(:gave_up(tree.root()))
}

// What an actor can be doing when it finds that the system is stopping.
type Errand = send | wait_for_room | sleep

fn Errand.run(self, me: Address, edit memory: Memory, take letter: Letter) {
  match self {
    :send => echo(me, edit memory, letter)
    :wait_for_room => loop {
      send_when_room(Mail, me, letter, forever) catch _ { fail Trouble.cut_off }
    }
    :sleep => if tasks.sleep(1h) is not :woke { fail Trouble.cut_off }
  }
}

test "however a system is stopped, no supervisor acts on the failures that the stop causes" {
  (stop, errand) = (each(Stop.all), each(Errand.all))
  (tree, actors) = flat_tree(1, Policy { max_restarts: each(0, 1) }, capacity: 1)
  delay = if stop is :deadline { 1ms } else { 0s }
  with Mail = Mailboxes<Role, Memory, Letter>.of(tree) {
    send(Mail, actors[0], :note(numbered(0)))
    simulate(only: [], () => stop.bring_about(delay, () => {
      run(
        Mail,
        tree,
        start,
        (me, edit memory, take letter) => errand.run(me, edit memory, letter),
        report,
        Options { threads: 1 },
      )
    }))
  }

  expect Witness.so_far().events.all(event => event is :failed(_, _) | :undelivered(_))
}

// How many notes the actor's state had heard, as it heard each one.
fn memories() -> List<Int> { Witness.so_far().hearings.map(hearing => hearing.remembered) }

test "a sibling's failure leaves the rest of a batch to the new state" {
  (tree, actors) = flat_tree(2, Policy { strategy: :one_for_all })
  with Mail = Mailboxes<Role, Memory, Letter>.of(tree) {
    for number in 1..=40 { send(Mail, actors[0], :note(numbered(number))) }
    send(Mail, actors[1], :poison(250ms))
    run_system(tree, exact, on_message: plod, () => {})
  }

  expect numbers_heard(actors[0]) == counting(1, 41)
  expect memories() == counting(0, 3) + counting(0, 37)
  expect Witness.so_far().events.count(event => event is :restarted(_)) == 1
}

test "a shutdown's deadline only waits for the message in hand" {
  (tree, actors) = flat_tree(1)
  began = Clock.monotonic()
  with Mail = Mailboxes<Role, Memory, Letter>.of(tree) {
    for number in 1..=40 { send(Mail, actors[0], :note(numbered(number))) }
    run_system(tree, exact, on_message: plod, () => {
      tasks.limit_waits(250ms, () => shut_down(Mail))
    })
  }

  expect numbers_heard(actors[0]) == [1, 2, 3] and numbers_returned() == counting(4, 41)
  expect Clock.monotonic() - began == 300ms
}

// Like `start`, but it takes 100 ms.
fn start_slowly(me: Address, role: Role) -> Memory {
  _ = tasks.sleep(100ms)
  start(me, role)
}

test "whenever an actor is named for a restart, its old state begins nothing more" {
  (begun, batch_size) = (each(0..6), each(1, 3, 32))
  var tree = Tree<Role>.new(Policy { strategy: each(Strategy.rest_for_one, Strategy.one_for_all) })
  flaky = tree.add_actor(tree.root(), :plain)
  busy = tree.add_actor(tree.add_supervisor(tree.root(), Policy {}), :plain)
  report_time = each(0ms, 200ms)  // With a slow report, it's still paused when its message ends.
  with Mail = Mailboxes<Role, Memory, Letter>.of(tree) {
    for number in 0..6 { send(Mail, busy, :note(numbered(number))) }
    send(Mail, flaky, :poison(100ms * begun + 50ms))
    run_system(
      tree,
      Setup { ..exact, batch_size },
      on_start: (me, role) => if me == busy { start_slowly(me, role) } else { start(me, role) },
      on_message: plod,
      on_event: (take _event) => { _ = tasks.sleep(report_time) },
      () => {
        _ = tasks.sleep(100ms * begun + 25ms)
        send(Mail, busy, :note(numbered(6)))
      },
    )
  }

  expect numbers_heard(busy) == counting(0, 7)
  expect memories() == counting(0, begun) + counting(0, 7 - begun)
}

test "whenever and however a system is stopped, an actor begins nothing more" {
  (stop, begun, batch_size) = (each(Stop.all), each(0..6), each(1, 3, 32))
  (tree, actors) = flat_tree(1)
  sim.set_max_delay(0ms)
  with Mail = Mailboxes<Role, Memory, Letter>.of(tree) {
    for number in 0..6 { send(Mail, actors[0], :note(numbered(number))) }
    stop.bring_about(100ms * begun + 50ms, () => {
      run(Mail, tree, start_slowly, plod, report, Options { batch_size })
    })
  }

  expect numbers_heard(actors[0]) == counting(0, begun) and numbers_returned() == counting(begun, 6)
}

test "an actor begins nothing more once the root gives up, though `report` is still busy" {
  (tree, actors) = flat_tree(2, Policy { max_restarts: 0 })
  sim.set_max_delay(0ms)
  with Mail = Mailboxes<Role, Memory, Letter>.of(tree) {
    for number in 0..6 { send(Mail, actors[0], :note(numbered(number))) }
    send(Mail, actors[1], :poison(250ms))
    expect run(Mail, tree, start, plod, (take event) => {
      if event is :gave_up(_) { _ = tasks.sleep(1s) }
      report(event)
    }) fails GaveUp { .. }
  }

  expect numbers_heard(actors[0]) == [0, 1, 2] and numbers_returned() == [3, 4, 5]
}

test "mail that's sent during a restart reaches the new states, in every shard" {
  (strategy, remembered) = each(
    (Strategy.one_for_one, [1, 0, 1]),
    (Strategy.rest_for_one, [1, 0, 0]),
    (Strategy.one_for_all, [0, 0, 0]),
  )
  (tree, actors) = flat_tree(2 * block_size + 1, Policy { strategy })
  trio = [0, block_size, 2 * block_size].map(at => actors[at])
  with Mail = Mailboxes<Role, Memory, Letter>.of(tree) {
    run_system(tree, exact, on_event: report_slowly, () => {
      // This failure leaves the actors with different counts of restarts.
      send(Mail, trio[1], :poison(0s))
      expect wait_until_idle(Mail)
      for actor in trio { send(Mail, actor, :note(numbered(1))) }
      send(Mail, trio[1], :poison(1s))
      _ = tasks.sleep(1500ms)
      for actor in trio { send(Mail, actor, :note(numbered(2))) }
    })
  }

  second_notes = Witness.so_far().hearings[3..].sorted_by(hearing => hearing.actor.index)
  expect second_notes.map(hearing => hearing.remembered) == remembered
}

test "failures that pile up are dealt with in the order that they happened" {
  (tree, actors) = flat_tree(3)
  with Mail = Mailboxes<Role, Memory, Letter>.of(tree) {
    for at, actor in actors { send(Mail, actor, :poison(100ms * at)) }
    run_system(tree, exact, on_event: report_slowly, () => {})
  }

  for at, actor in actors {
    expect Witness.so_far().events[2 * at] == :failed(actor, :poisoned)
  }
}

test "a report that waits for room at the actor that failed holds up its restart until a timeout" {
  (tree, actors) = flat_tree(1, capacity: 1)
  (flaky, began) = (actors[0], Clock.monotonic())
  with Mail = Mailboxes<Role, Memory, Letter>.of(tree) {
    send(Mail, flaky, :poison(0s))
    run_system(
      tree,
      exact,
      on_message: (me, edit memory, take letter) => {
        if letter is :poison(_) { pass_on(me, :note(numbered(2))) }
        receive(me, edit memory, letter)
      },
      on_event: (take event) => {
        if event is :failed(_, _) { expect refusal_of(flaky, 99, :when_room(200ms)) == :full }
        expect Clock.monotonic() - began == 200ms
        report(event)
      },
      () => {},
    )
  }

  expect Witness.so_far().events
    == [:failed(flaky, :poisoned), :restarted(Restart { supervisor: tree.root(), actors })]
  expect numbers_heard(flaky) == [2] and timeline(began, by_actor) == [(flaky, 200ms)]
  expect start_counts(actors) == [2]
}

test "the system stops as the root gives up, without waiting for the reports" {
  (tree, actors) = flat_tree(2, Policy { max_restarts: 0 })
  with Mail = Mailboxes<Role, Memory, Letter>.of(tree) {
    send(Mail, actors[0], :poison(0s))
    expect run_system(tree, exact, on_event: report_slowly, () => {
      expect tasks.sleep(500ms) == :woke
      expect send(Mail, actors[1], :note(numbered(0))) fails Undelivered { reason: :stopped, .. }
    }) fails GaveUp { .. }
  }
}

test "a slow `report` learns why the root gave up, though a sender's failure cancels `run`" {
  (tree, actors) = flat_tree(1, Policy { max_restarts: 0 })
  with Mail = Mailboxes<Role, Memory, Letter>.of(tree) {
    send(Mail, actors[0], :poison(0s))
    expect run_system(tree, exact, on_event: report_slowly, () => {
      _ = tasks.sleep(500ms)
      send(Mail, actors[0], :note(numbered(0)))
    }) fails Undelivered { reason: :stopped, .. }
  }

  expect Witness.so_far().events == [:failed(actors[0], :poisoned), :gave_up(tree.root())]
}

test "whenever and however a system is stopped, `report` can wait to record every event" {
  (stop, delay) = (each(Stop.all), 100ms * each(0..12))

  // The first failure is passed upward, and the second comes when a restart has already named it.
  var tree = Tree<Role>.new(Policy { strategy: :one_for_all })
  group = tree.add_supervisor(tree.root(), Policy { max_restarts: 0 })
  (first, second) = (tree.add_actor(group, :plain), tree.add_actor(group, :plain))
  logger = tree.add_actor(tree.root(), :plain, capacity: 1)

  // A `report` that writes to an actor may be stuck until the stop, since restarts wait for it.
  writes_to_logger = each(false, true)
  sim.set_max_delay(0ms)
  with Mail = Mailboxes<Role, Memory, Letter>.of(tree) {
    send(Mail, first, :poison(50ms))
    send(Mail, second, :poison(150ms))
    for number in 0..3 { send(Mail, first, :note(numbered(number))) }
    stop.bring_about(delay, () => run(Mail, tree, start, receive, (take event) => {
      if writes_to_logger and event is not :undelivered(_) {
        send_when_room(Mail, logger, :note(numbered(0)), forever) catch _ {}
      }

      expect tasks.sleep(220ms) == :woke
      report(event)
    }))
  }

  expect numbers_heard(first) + numbers_returned(first) == [0, 1, 2]
}

test "a run that's out of time begins no more turns, lets `report` wait, and then refuses mail" {
  (tree, actors) = flat_tree(1)
  with Mail = Mailboxes<Role, Memory, Letter>.of(tree) {
    send(Mail, actors[0], :slow_note(numbered(0)))
    expect tasks.limit_waits(500ms, () => run_system(tree, exact, on_event: report_slowly, () => {
      _ = tasks.sleep(100ms)
      send(Mail, actors[0], :note(numbered(1)))

      // Until this returns, nothing but `run` can have closed the shards.
      as_cleanup(() => { _ = tasks.sleep(2s) })
      expect send(Mail, actors[0], :note(numbered(2))) fails Undelivered { reason: :stopped, .. }
    })) fails :timed_out
  }

  expect numbers_heard(actors[0]) == [0] and numbers_returned() == [1]
}

test "a slow `report` gets the leftover mail when the root gives up just before a deadline" {
  (tree, actors) = flat_tree(1, Policy { max_restarts: 0 })
  with Mail = Mailboxes<Role, Memory, Letter>.of(tree) {
    send(Mail, actors[0], :poison(0s))
    send(Mail, actors[0], :note(numbered(1)))
    expect tasks.limit_waits(
      500ms,
      () => run_system(tree, exact, on_event: report_slowly, () => {}),
    ) fails GaveUp { .. }
  }

  expect numbers_returned() == [1]
}

test "the mail of every actor in a large tree is reported once, even if `run` is called again" {
  (tree, actors) = flat_tree(block_size * max_shards + 1)
  with Mail = Mailboxes<Role, Memory, Letter>.of(tree) {
    for at, actor in actors { send(Mail, actor, :note(numbered(at))) }
    tasks.limit_waits(0s, () => shut_down(Mail))
    run(Mail, tree, start, receive, report)
    expect_run_refused(tree)
  }

  expect Witness.so_far().starts.is_empty()
  expect numbers_returned() == List.filled_by(actors.size, at => at)
}

test "a retry after the root gave up fails, and one on fresh mailboxes works" {
  (tree, actors) = flat_tree(1, Policy { max_restarts: 0 })
  with Mail = Mailboxes<Role, Memory, Letter>.of(tree) {
    send(Mail, actors[0], :poison(0s))
    expect run(Mail, tree, start, receive, report) fails GaveUp { .. }
    expect_run_refused(tree)
  }

  with Mail = Mailboxes<Role, Memory, Letter>.of(tree) {
    run_system(tree, () => send(Mail, actors[0], :note(numbered(1))))
  }

  expect numbers_heard(actors[0]) == [1]
}

// Expects a `run` to fail without waiting, and without calling any of its functions.
fn expect_run_refused(tree: Tree<Role>) {
  (record, began) = (Witness.so_far(), Clock.monotonic())
  expect run(Mail, tree, start, receive, report) fails AlreadyRun {}
  expect Witness.so_far() == record and Clock.monotonic() == began
}

test "however a run ends, no later one can use its mailboxes" {
  (tree, actors) = flat_tree(each(0, 1, block_size + 1))
  stop = each(none, some(Stop.cancel), some(Stop.deadline), some(Stop.shutdown_deadline))
  sim.set_max_delay(0ms)
  with Mail = Mailboxes<Role, Memory, Letter>.of(tree) {
    for actor in actors { send(Mail, actor, :slow_note(numbered(1))) }
    if stop is some(early) {
      early.bring_about(each(0s, 500ms), () => run(Mail, tree, start, receive, report))
    } else {
      run_system(tree, () => {})
    }

    for _ in 0..2 { expect_run_refused(tree) }
  }
}

test "a second run during the first fails, and leaves it running" {
  (tree, actors) = flat_tree(1)
  sim.set_max_delay(0ms)
  with Mail = Mailboxes<Role, Memory, Letter>.of(tree) {
    run_system(tree, () => {
      expect wait_until_idle(Mail)
      expect_run_refused(tree)
      send(Mail, actors[0], :note(numbered(1)))
    })
  }

  expect numbers_heard(actors[0]) == [1]
}

test "events can be logged as they are, and leave out what a message says" {
  (tree, actors) = flat_tree(2)
  events: List<Event<Text, Trouble>> = [
    :failed(actors[1], :poisoned),
    :gave_up(tree.root()),
    :restarted(Restart { supervisor: tree.root(), actors }),
    :undelivered(Undelivered { to: actors[0], message: "private", reason: :stopped }),
    :undelivered(Undelivered { to: actors[0], message: "private", reason: :finished }),
    :ended(actors[0]),
  ]

  expect events.map(event => "{event}") == [
    "actor 1 failed: poisoned",
    "supervisor 0 gave up",
    "supervisor 0 restarted 2 of its actors",
    "a message wasn't delivered: actor 0 has stopped",
    "a message wasn't delivered: actor 0 is finished",
    "actor 0 ended",
  ]
}

test "capacities come from the mailboxes' tree, and policies from the one that's run" {
  (first, _) = flat_tree(1, capacity: 1)
  (second, actors) = flat_tree(1, Policy { max_restarts: 0 }, capacity: 5)
  with Mail = Mailboxes<Role, Memory, Letter>.of(first) {
    send(Mail, actors[0], :poison(0s))
    expect refusal_of(actors[0]) == :full
    expect run_system(second, () => {}) fails GaveUp { actor: Address { index: 0, generation: 0 } }
  }
}

fn failure_text<E: Shown>(attempt: fn() fails E) -> Text {
  attempt() catch failure { return "{failure}" }
  panic("it was meant to fail")
}

test "each failure prints as a sentence that names its actor or supervisor" {
  var (tree, actors) = flat_tree(1, Policy { max_restarts: 0 }, capacity: 1)
  group = tree.add_supervisor(tree.root(), Policy { max_added: 0 })
  var other = copy tree
  stranger = other.add_supervisor(other.root(), Policy {})
  with Mail = Mailboxes<Role, Memory, Letter>.of(tree) {
    expect failure_text(() => { _ = add(Mail, group, :plain) })
      == "supervisor 1 has as many added actors as it may"
    expect failure_text(() => { _ = add(Mail, stranger, :plain) }) == "there is no supervisor 2"

    send(Mail, actors[0], :poison(0s))
    expect failure_text(() => send(Mail, actors[0], :poison(0s)))
      == "the mailbox of actor 0 is full"
    expect failure_text(() => run(Mail, tree, start, receive, report))
      == "the root supervisor gave up after actor 0 failed"
    expect failure_text(() => run(Mail, tree, start, receive, report))
      == "these mailboxes have already been run"
    expect failure_text(() => { _ = add(Mail, group, :plain) }) == "supervisor 1 has stopped"
  }
}
