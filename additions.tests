// These use the actors and helpers of actors.tests.

with Witness = Record {}

locked port Bank = Mailboxes<Int, Int, Int>

test "an added actor starts from its role and takes mail at once, unless it's finished first" {
  tree = Tree<Int>.new()
  with Bank = Mailboxes<Int, Int, Int>.of(tree) {
    unborn = add(Bank, tree.root(), 0)
    send(Bank, unborn, 7)
    expect finish(Bank, unborn)
    inexact.run_beside(
      Bank,
      tree,
      (me, opening) => if me == unborn { panic("it was finished") } else { opening },
      (_, edit balance, take amount) => {
        balance += amount
        Console.print("{balance}")
      },
      (take event: Event<Int, Trouble>) => Console.print(
        if event is :undelivered(letter) { "{letter.message}: {letter}" } else { "{event}" }
      ),
      () => {
        expect wait_until_idle(Bank)
        account = add(Bank, tree.root(), 100)
        for amount in [5, 1] { send(Bank, account, amount) }
      },
    )
  }

  expect Console.print.calls.map(call => call.args.t)
    == ["7: actor 0.1 is finished", "actor 0.1 ended", "105", "106"]
}

test "added actors keep their order as their siblings come and go" {
  (tree, built) = flat_tree(1, Policy { strategy: :rest_for_one })
  root = tree.root()
  with Mail = Mailboxes<Role, Memory, Letter>.of(tree) {
    run_system(tree, () => {
      (b, c, d) = (add_plain(root), add_plain(root), add_plain(root))
      expect finish(Mail, c) and wait_until_idle(Mail) and Witness.so_far().events == [:ended(c)]
      e = add_plain(root)
      expect e != c and e.index == c.index and wait_until_idle(Mail)
      for flaky in [b, d] {
        send(Mail, flaky, :poison(0s))
        expect wait_until_idle(Mail)
      }

      expect restarts_reported() == [[b, d, e], [d, e]]
      expect start_counts([built[0], b, d, e]) == [1, 2, 3, 3]
      expect refusal_of(c) == :finished and not finish(Mail, c) and refusal_of(e) is none
    })
  }
}

test "a thousand temporary actors fail, and nobody is restarted" {
  (tree, built) = flat_tree(1, Policy { strategy: :one_for_all, max_restarts: 0 })
  with Mail = Mailboxes<Role, Memory, Letter>.of(tree) {
    crowd = List.filled_by(1000, _ => add_plain(tree.root(), is_temporary: true))
    for actor in crowd {
      send(Mail, actor, :poison(0s))
      send(Mail, actor, :note(numbered(2)))
    }

    run_system(tree, inexact, () => {})
    stories = Witness.so_far().events.group_by(event => match event {
      :failed(actor, _) | :ended(actor) => actor
      :undelivered(letter) => letter.to
      else => panic("no supervisor has anything to do")
    })

    for actor in crowd {
      expect stories[actor] == [:failed(actor, :poisoned), returned(actor, 2), :ended(actor)]
    }
  }

  expect start_counts(built) == [1]
}

test "a restart of their supervisor restarts the ordinary added actors, and finishes the others" {
  var (tree, built) = flat_tree(1, Policy { strategy: :one_for_all })
  group = tree.add_supervisor(tree.root(), Policy {})
  with Mail = Mailboxes<Role, Memory, Letter>.of(tree) {
    (a, b, c) = (built[0], add_plain(group), add_plain(group, is_temporary: true))
    run_system(tree, () => {
      expect wait_until_idle(Mail)
      send(Mail, a, :poison(0s))
    })

    restart = Restart { supervisor: tree.root(), actors: [a, b] }
    expect Witness.so_far().events == [:failed(a, :poisoned), :restarted(restart), :ended(c)]
    expect start_counts([a, b, c]) == [2, 2, 1]
  }
}

test "a refused add hands back its role, and a stop reports an added actor's mail but no end" {
  (tree, _) = flat_tree(0)
  var other = Tree<Role>.new()
  stranger = other.add_supervisor(other.root(), Policy {})
  with Mail = Mailboxes<Role, Memory, Letter>.of(tree) {
    crowd = List.filled_by(2 * block_size + 1, _ => add(Mail, tree.root(), :plain, capacity: 1))
    for actor in crowd {
      expect refusal_of(actor) is none and refusal_of(actor) == :full
    }

    Mail.close(system_key)
    expect add(Mail, stranger, :dud) fails NotAdded { role: :dud, reason: :no_such_supervisor, .. }
    expect add(Mail, tree.root(), :dud) fails NotAdded { role: :dud, reason: :stopped, .. }
    for actor in reverse crowd { expect refusal_of(actor) == :stopped }

    run_system(tree, () => {})
    expect Witness.so_far().events == crowd.map(actor => returned(actor, 0, :stopped))
  }
}

test "an actor in a shard that has just come into use is started and ended, by busy threads too" {
  (tree, built) = flat_tree(block_size)
  is_busy = each(false, true)
  with Mail = Mailboxes<Role, Memory, Letter>.of(tree) {
    run_system(tree, Setup { ..short_turns, threads: each(1, 2) }, () => {
      expect wait_until_idle(Mail)
      if is_busy { send(Mail, built[0], :spin_until_heard(1)) }
      newcomer = add_plain(tree.root())
      send(Mail, newcomer, :note(numbered(1)))
      expect wait_until_idle(Mail) and numbers_heard(newcomer) == [1]
      expect finish(Mail, newcomer) and wait_until_idle(Mail)
      expect Witness.so_far().events == [:ended(newcomer)]
    })
  }
}

locked port VoucherRoles = Mailboxes<Voucher, Int, Int>

test "roles can be unique, and an added actor keeps its own whether or not it fails to start" {
  tree = Tree<Voucher>.new()
  with Attempts = Counter {}, VoucherRoles = Mailboxes<Voucher, Int, Int>.of(tree) {
    send(VoucherRoles, add(VoucherRoles, tree.root(), Voucher { number: 7 }), 0)
    inexact.run_beside(
      VoucherRoles,
      tree,
      (_, voucher) => {
        Console.print("{voucher.number}")
        if Attempts.next() == 1 { fail Trouble.cannot_start }
        0
      },
      (_, edit _state, take _message) => fail Trouble.poisoned,
      (take _event) => {},
      () => {},
    )
  }

  expect Console.print.calls.map(call => call.args.t) == ["7", "7", "7"]
}

test "a limit counts only added actors, and a place is free as its actor's end is reported" {
  var (tree, built) = flat_tree(1, Policy { max_added: 2 })
  (root, group) = (tree.root(), tree.add_supervisor(tree.root(), Policy {}))
  with Mail = Mailboxes<Role, Memory, Letter>.of(tree) {
    (_, quitter, stayer) = (add_plain(group), add_plain(root), add_plain(root))
    expect add(Mail, root, :dud) fails NotAdded { role: :dud, reason: :at_limit, .. }
    run_system(
      tree,
      inexact,
      on_message: (me, edit _memory, take _letter) => finish(Mail, me),
      on_event: (take event) => {
        if event == :ended(quitter) { _ = add_plain(root) }
        expect add(Mail, root, :dud) fails NotAdded { reason: :at_limit, .. }
        report(event)
      },
      () => for actor in [built[0], quitter] { send(Mail, actor, :note(numbered(1))) },
    )

    expect Witness.so_far().events.size == 2 and Witness.so_far().starts.size == 5
    expect add(Mail, root, :dud) fails NotAdded { role: :dud, reason: :stopped, .. }
    expect not finish(Mail, stayer)
  }
}

test "tasks on several threads that add at once never pass the limit, or leave room unused" {
  limit = each(0, 1, 3)
  (tree, _) = flat_tree(block_size - 1, Policy { max_added: limit })
  with Mail = Mailboxes<Role, Memory, Letter>.of(tree) {
    simulate(only: [], () => cores.each(4, core => {
      actor = add(Mail, tree.root(), :plain) catch _ { return }
      expect refusal_of(actor, core) is none
    }))

    run_system(tree, () => {})
  }

  hearers = Witness.so_far().hearings.map(hearing => hearing.actor)
  expect hearers.size == limit and Set.of(hearers).size == limit
}

test "adds and finishes that overlap a restart are each wholly before it or wholly after" {
  (tree, built) = flat_tree(block_size + 2, Policy { strategy: :one_for_all })
  (flaky, quitter, host) = (built[0], built[1], built[block_size + 1])
  finishes_first = each(false, true)
  with Mail = Mailboxes<Role, Memory, Letter>.of(tree) {
    send(Mail, host, :note(numbered(0)))
    run_system(tree, Setup { ..short_turns, threads: 2 }, () => {
      expect wait_until_idle(Mail)
      send(Mail, flaky, :poison(0s))

      // The first step comes about as the restart is decided, and a note to the host follows each.
      for _ in 0..200 {
        key = key_of(flaky)
        if not Mail.is_in_service(key, flaky) or Mail.last_restart_of(key, flaky) > 0 { break }
        _ = tasks.yield_now()
      }

      var newcomers = List<Address>()
      for step in 1..=3 {
        if step == if finishes_first { 1 } else { 2 } {
          expect finish(Mail, quitter)
        } else {
          newcomers.push(add_plain(tree.root()))
        }

        send(Mail, host, :note(numbered(step)))
      }

      expect wait_until_idle(Mail)
      [restarted] = restarts_reported() else panic("there was one failure")
      var came_before = newcomers.map(actor => restarted.has(actor))
      came_before.insert(Int(not finishes_first), not restarted.has(quitter))
      expect came_before.reversed().is_sorted()

      // The old state has heard as many notes as a note's number.
      for hearing in Witness.so_far().hearings[1..] {
        expect hearing.remembered < hearing.note.number or came_before[hearing.note.number - 1]
      }

      expect start_counts([quitter]) == [1] or not came_before[Int(not finishes_first)]
    })
  }
}

// The register's steps are taken by hand here, as if the tasks that took them had then stalled.
test "a restart or a stop completes an add or a finish that has yet to reach its shard" {
  (tree, built) = flat_tree(block_size, Policy { strategy: :one_for_all })
  (flaky, quitter, is_stop) = (built[0], built[1], each(false, true))
  with Mail = Mailboxes<Role, Memory, Letter>.of(tree) {
    send(Mail, quitter, :slow_note(numbered(1)))
    send(Mail, quitter, :note(numbered(2)))
    run_system(tree, exact, on_message: plod, () => {
      _ = tasks.sleep(500ms)
      newcomer = Mail.enroll(system_key, tree.root(), :plain, 1, false).actor
      expect Mail.strike_off(system_key, quitter)
      if is_stop {
        tasks.limit_waits(0s, () => shut_down(Mail))
      } else {
        send(Mail, flaky, :poison(0s))
        expect wait_until_idle(Mail) and restarts_reported() == [[flaky] + built[2..] + [newcomer]]
        expect refusal_of(newcomer) is none and refusal_of(newcomer) == :full
      }
    })
  }

  expect Witness.so_far().events.last_items(2) == [returned(quitter, 2), :ended(quitter)]
}
