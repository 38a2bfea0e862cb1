// Returns one shard whose actors have all been started, and their addresses.
fn started(count: Size) -> (Shard<Int, Int, Text>, List<Address>) {
  var tree = Tree<Int>.new()
  addresses = List.filled_by(count, _ => tree.add_actor(tree.root(), 0, capacity: 3))
  var all = Shard<Int, Int, Text>.of(tree)
  var shard = all.remove(0)
  while take shard.next_turn(0, none, 1) is some(begun) {
    var turn = take begun
    turn.state = 0
    shard.end_turn(0, turn)
  }

  (shard, addresses)
}

test "an actor with mail left goes to the back of the queue" {
  var (shard, actors) = started(2)
  for word in ["a", "b", "c"] { expect shard.deliver(0, actors[0], word) is none }
  expect shard.deliver(0, actors[1], "d") is none

  var turns = List<(Address, Int)>(), last: Turn<Int, Text>? = none
  while take shard.next_turn(0, last.take(), 2) is some(turn) {
    expect shard.quiet_stamp(0) is none
    turns.push((turn.actor, turn.batch.size()))
    var drained = take turn
    while drained.batch.pop() is not none {}
    last = drained
  }

  expect turns == [(actors[0], 2), (actors[1], 1), (actors[0], 1)]
  expect shard.quiet_stamp(0) == 4
}

test "an actor that's running isn't given to a second thread" {
  var (shard, actors) = started(1)
  expect shard.deliver(0, actors[0], "a") is none
  turn = shard.next_turn(0, none, 1) else panic("it has mail")
  expect shard.deliver(0, actors[0], "b") is none
  expect not shard.poll(0, :work) and shard.next_turn(0, none, 1) is none
  shard.end_turn(0, turn)
  expect shard.poll(0, :work)
}

test "a message that's refused comes back with the reason" {
  var (shard, actors) = started(1)
  to = actors[0]
  stranger = started(2).1[1]
  for word in ["a", "b", "c"] { expect shard.deliver(0, to, word) is none }
  expect shard.deliver(0, to, "d") == Undelivered<Text> { to, message: "d", reason: :full }
  expect shard.deliver(0, stranger, "e")?.reason == :no_such_actor
  shard.close(0)
  expect shard.deliver(0, to, "f")?.reason == :stopped
  expect shard.next_turn(0, none, 1) is none
}

test "every actor has a slot of its own, however many shards there are" {
  all_shards = block_size * max_shards
  count = each(0, 1, block_size, block_size + 1, all_shards, all_shards + 1, 2 * all_shards + 5)
  var tree = Tree<Int>.new()
  actors = List.filled_by(count, _ => tree.add_actor(tree.root(), 0, capacity: 1))
  var shards = Shard<Int, Int, Int>.of(tree)
  for actor in actors {
    edit shard = shards[key_of(actor) % shards.size]
    expect shard.deliver(0, actor, 1) is none and shard.deliver(0, actor, 2)?.reason == :full
  }
}

test "an actor that's paused in the queue gets no turn until it's restarted" {
  var (shard, actors) = started(1)
  expect shard.deliver(0, actors[0], "a") is none
  shard.pause(0, actors[0], 1)
  expect shard.next_turn(0, none, 1) is none and shard.quiet_stamp(0) is none
  shard.restart(0, actors[0], 1)
  expect shard.next_turn(0, none, 1) is some(turn) and turn.must_start and turn.batch.size() == 1
}

test "a slot's next actor gets nothing that was meant for the last, however late it comes" {
  var (shard, _) = started(0)
  (first, second) = (Address.new(1, 1), Address.new(1, 2))
  expect shard.deliver(0, first, "early")?.reason == :no_such_actor
  shard.open(0, first, 1, is_held: false)
  expect shard.deliver(0, first, "a") is none
  :in_line(ticket) = shard.deliver_or_join_line(0, first, "b") else panic("the mailbox is full")

  // It's still in the queue, and its sender is still in line.
  shard.finish(0, first)
  expect shard.take_ends(0) == [first] and shard.begin_end(0, first).1.size() == 1
  shard.open(0, second, 1, is_held: false)
  expect shard.deliver(0, second, "c") is none

  shard.open(0, first, 1, is_held: false)
  shard.pause(0, first, 1)
  shard.finish(0, first)
  expect shard.deliver(0, first, "d")?.reason == :finished
  expect shard.deliver(0, Address.new(1, 3), "e")?.reason == :no_such_actor

  var turn = shard.next_turn(0, none, 9) else panic("it has to start")
  expect turn.actor == second and turn.must_start and turn.batch.pop() == "c"
  expect shard.next_turn(0, none, 9) is none
  expect shard.is_wait_over(0, ticket) and shard.leave_line(0, ticket) == "b"
}

test "a pause that comes after its restart does nothing, but the next restart's does" {
  var (shard, actors) = started(1)
  shard.pause(0, actors[0], 1)
  shard.restart(0, actors[0], 1)
  shard.pause(0, actors[0], 1)
  expect shard.slots[0].is_ready()
  shard.pause(0, actors[0], 2)
  expect not shard.slots[0].is_ready()
}

test "an end takes the delayed messages from a line, and leaves those whose senders are waiting" {
  var (shard, actors) = started(1)
  to = actors[0]
  for word in ["a", "b", "c"] { expect shard.deliver(0, to, word) is none }
  :in_line(ticket) = shard.deliver_or_join_line(0, to, "d") else panic("the mailbox is full")
  expect shard.deliver_later(0, to, "e", 1s) is none and tasks.sleep(1s) == :woke
  shard.release_due(0)
  shard.finish(0, to)

  var unread = shard.begin_end(0, to).1
  expect List.filled_by(unread.size(), _ => unread.pop()) == ["a", "b", "c", "e"]
  expect shard.leave_line(0, ticket) == "d"
}
