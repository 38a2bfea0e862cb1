// These use the actors and helpers of actors.tests.

import sim

with Witness = Record {}

test "an actor runs on one thread at a time, and hears each sender in order" {
  (tree, actors) = flat_tree(18)
  target = actors[0]
  with Mail = Mailboxes<Role, Memory, Letter>.of(tree) {
    // Sender 0 writes to the target itself, and the others are actors in two shards.
    run_system(tree, () => tasks.each_index(3, sender => {
      for number in 0..4 {
        note = Note { sender, number }
        if sender == 0 {
          send(Mail, target, :slow_note(note))
        } else {
          send(Mail, actors[14 + sender], :relay(note, [target]))
        }

        _ = tasks.sleep(300ms * number)
      }
    }))
  }

  expect Witness.so_far().overlaps == 0
  for sender in 0..3 { expect numbers_heard(target, sender) == [0, 1, 2, 3] }
}

test "senders that wait for room all get through a mailbox of one, in order" {
  (tree, actors) = flat_tree(1, capacity: 1)
  with Mail = Mailboxes<Role, Memory, Letter>.of(tree) {
    run_system(tree, () => tasks.each_index(3, sender => {
      for number in 0..3 {
        send_when_room(Mail, actors[0], :note(Note { sender, number }), 1h)
      }
    }))
  }

  for sender in 0..3 { expect numbers_heard(actors[0], sender) == [0, 1, 2] }
}

test "a waiting sender goes on as soon as there's room, or gets its message back" {
  (tree, actors) = flat_tree(each(1, block_size + 1), capacity: 1)
  to = actors[actors.size - 1]
  message = Letter.slow_note(numbered(1))
  sim.set_max_delay(0ms)
  with Mail = Mailboxes<Role, Memory, Letter>.of(tree) {
    run_system(tree, () => {
      began = Clock.monotonic()
      for _ in 0..2 { send_when_room(Mail, to, message, 1h) }
      expect send(Mail, to, message) fails Undelivered { reason: :full, message: :slow_note(_), .. }
      expect send_when_room(Mail, to, message, 300ms) fails Undelivered {
        reason: :full,
        message: :slow_note(_),
        ..,
      }

      expect Clock.monotonic() - began == 300ms
      send_when_room(Mail, to, message, 1h)
      expect Clock.monotonic() - began == 1s
    })
  }

  expect numbers_heard(to).size == 3
}

test "a sender that always finds room doesn't keep another task from shutting down" {
  (tree, actors) = flat_tree(1, capacity: 100_000)
  with Mail = Mailboxes<Role, Memory, Letter>.of(tree) {
    (refusal, _) = tasks.all(
      () => {
        for number in 0..100_000 {
          send_when_room(Mail, actors[0], :note(numbered(number)), 1h) catch refused {
            return some(refused.reason)
          }
        }

        none
      },
      () => {
        _ = tasks.sleep(0s)
        tasks.limit_waits(0s, () => shut_down(Mail))
      },
    )

    expect refusal == :stopped
  }
}

test "a canceled task can send to a mailbox that has room, but doesn't wait for any" {
  (tree, actors) = flat_tree(1, capacity: 1)
  (to, began) = (actors[0], Clock.monotonic())
  sim.set_max_delay(0ms)
  with Mail = Mailboxes<Role, Memory, Letter>.of(tree) {
    tasks.cancel_when(
      () => {
        expect tasks.sleep(forever) == :canceled
        expect refusal_of(to, 1, :when_room(1h)) is none
          and refusal_of(to, 2, :when_room(1h)) == :full
      },
      () => {},
    )

    expect Clock.monotonic() == began
    run_system(tree, () => {})
  }

  expect numbers_heard(to) == [1] and Witness.so_far().events.is_empty()
}

test "a sender doesn't wait for an actor that has stopped, or that doesn't exist" {
  (tree, actors) = flat_tree(1, capacity: 1)
  stranger = flat_tree(99).1[98]
  message = Letter.note(numbered(1))
  sim.set_max_delay(0ms)
  began = Clock.monotonic()
  with Mail = Mailboxes<Role, Memory, Letter>.of(tree) {
    expect send_when_room(Mail, stranger, message, 1h) fails Undelivered {
      reason: :no_such_actor,
      ..,
    }

    send(Mail, actors[0], message)
    _ = tasks.all(
      () => {
        expect send_when_room(Mail, actors[0], message, 1h) fails Undelivered {
          reason: :stopped,
          ..,
        }
      },
      () => tasks.limit_waits(1s, () => shut_down(Mail)),
    )
  }

  expect Clock.monotonic() - began == 1s
}

test "room goes to the sender that has waited longest, and the others keep their deadlines" {
  (tree, actors) = flat_tree(1, capacity: 1)
  to = actors[0]
  sim.set_max_delay(0ms)
  began = Clock.monotonic()
  with Mail = Mailboxes<Role, Memory, Letter>.of(tree) {
    send(Mail, to, :slow_note(numbered(0)))
    run_system(tree, () => {
      // Room comes each second. Senders 3 and 5 give up, from the middle and the front of the line.
      deadlines = [1h, 1h, 500ms, 1h, 2500ms, 1h]
      outcomes = tasks.map_index(deadlines.size, at => {
        _ = tasks.sleep(10ms * (at + 1))
        timeout = deadlines[at] - 10ms * (at + 1)
        send_when_room(Mail, to, :slow_note(numbered(at + 1)), timeout) catch refused {
          expect refused.reason == :full and refused.message == :slow_note(numbered(at + 1))
        }

        Clock.monotonic() - began
      })

      expect outcomes == [10ms, 1s, 500ms, 2s, 2500ms, 3s]
    })
  }

  expect numbers_heard(to) == [0, 1, 2, 4, 6]
}

test "room in one mailbox wakes its sender, though others in the shard have waited longer" {
  (tree, actors) = flat_tree(3, capacity: 1)
  message = Letter.note(numbered(1))
  sim.set_max_delay(0ms)
  with Mail = Mailboxes<Role, Memory, Letter>.of(tree) {
    // These go before the run, so that none of them has to wait for a thread's nap to end.
    busy_for = [3s, 1s, 2s]
    for at, actor in actors { send(Mail, actor, :poison(busy_for[at])) }
    run_system(tree, () => {
      began = Clock.monotonic()
      tasks.each_index(3, at => {
        _ = tasks.sleep(100ms * (at + 1))
        for _ in 0..2 { send_when_room(Mail, actors[at], message, 1h) }
        expect Clock.monotonic() - began == busy_for[at]
      })
    })
  }
}

locked port VoucherMail = Mailboxes<Role, Voucher?, Voucher>

// It keeps each voucher until the next comes, and then passes it on.
fn hold_voucher(to: Address, edit held: Voucher?, take voucher: Voucher) {
  earlier = replace(edit held, voucher) else return
  send(VoucherMail, to, earlier) catch _ { fail Trouble.cut_off }
}

test "states and messages can be unique" {
  var tree = Tree<Role>.new()
  (holder, last) = (tree.add_actor(tree.root(), :plain), tree.add_actor(tree.root(), :plain))
  with VoucherMail = Mailboxes<Role, Voucher?, Voucher>.of(tree) {
    for number in 0..3 { send(VoucherMail, holder, Voucher { number }) }
    inexact.run_beside(
      VoucherMail,
      tree,
      (_, _) => none,
      (me, edit held, take voucher) => {
        if me == holder {
          hold_voucher(last, edit held, voucher)
        } else {
          var memory = Memory {}
          hear(me, edit memory, numbered(voucher.number))
        }
      },
      (take _event: Event<Voucher, Trouble>) => panic("nothing fails or is left over"),
      () => {},
    )
  }

  expect numbers_heard(last) == [0, 1]
}
