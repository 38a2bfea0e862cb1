// The state that threads share. Actors are dealt out to shards, each of which has its own lock and
// its own queue of actors that are ready. So a send takes one lock, and so does a change of turn.

part of actors

// Actors that were added together tend to talk to each other, so they're dealt out in blocks.
const block_size = 16

// A thread that's out of work looks in every shard, so more of them isn't always faster.
const max_shards = 32

// - `full`: the mailbox had no room.
// - `stopped`: the system stopped before the actor got to the message.
// - `no_such_actor`: the address is from another tree.
pub type Reason = full | stopped | no_such_actor

// A message that its actor will never get.
pub data Undelivered<Message: Owned> { to: Address, message: Message, reason: Reason }

pub Undelivered<Message> is Shown {
  fn text(self) -> LogLine {
    match @reason {
      :full => "the mailbox of {@to} is full"
      :stopped => "{@to} has stopped"
      :no_such_actor => "there is no {@to}"
    }
  }
}

// What a task can wait for in a shard: an actor to run, room in a mailbox, or all to be idle.
internal type Awaited = work | room(Address) | quiet

internal data Layout { shard_count: Size, actor_count: Size } where shard_count >= 1

// One shard. The first argument of each method is the key that picked it from the port's list.
pub port type Shard<State: Owned, Message: Owned> {
  layout: Layout,
  slots: List<Slot<State, Message>> = [],
  schedule: Schedule,
  is_closed: Bool = false,
  room: Signal,
}
  // An actor that's ready is in the queue exactly once, and none is there twice.
  claim every actor in @schedule.ready { position_of(actor) < @slots.size }
  claim every at, slot in @slots { @schedule.times_queued(at) == Int(slot.is_queued) }
  claim every slot in @slots {
    if slot.is_ready() { slot.is_queued }
  }

  claim @schedule.busy_count == @slots.count(slot => not slot.is_idle())

// Returns the key of an actor's shard. The port takes it modulo the number of shards.
fn key_of(actor: Address) -> Int { actor.index / block_size }

// Returns an empty mailbox for each of the tree's actors. They serve for one call of `run`.
pub fn Shard.of<State: Owned, Message: Owned, Role: Owned>(
  tree: Tree<Role>,
) -> List<Mailboxes<State, Message>> uses tasks {
  // Every actor has a slot where its address leads, with the capacity that it was given.
  claim result.size == shard_count_for(tree.actors.size)
  claim every shard in result {
    shard.layout.shard_count == result.size
      and shard.layout.actor_count == tree.actors.size
      and not shard.is_closed
  }

  claim every key, shard in result { shard.slots.size == slot_count(tree.actors.size, key) }
  claim every index, entry in tree.actors {
    has_new_slot(result, tree.address_at(index), entry.capacity)
  }

  block_count = tree.actors.size.ceil_div(block_size)
  layout = Layout { shard_count: block_count.clamp(1, max_shards), actor_count: tree.actors.size }

  // A thread waits for work in any shard, so they share that Notify.
  work = Signal { notify: tasks.Notify.new() }
  var shards = List.filled_by(layout.shard_count, _ => Shard<State, Message> {
    layout,
    schedule: Schedule { work, quiet: Signal { notify: tasks.Notify.new() } },
    room: Signal { notify: tasks.Notify.new() },
  })

  for edit shard in shards {
    shard.slots.reserve(block_count.ceil_div(layout.shard_count) * block_size)
  }

  for index, entry in tree.actors {
    invariant shards.size == layout.shard_count
    invariant every shard in shards { shard.layout == layout and not shard.is_closed }
    invariant every key, shard in shards { shard.slots.size == slot_count(index, key) }
    invariant every done in 0..index {
      has_new_slot(shards, tree.address_at(done), tree.actors[done].capacity)
    }

    actor = tree.address_at(index)
    shards[key_of(actor) % layout.shard_count].add(actor, Slot.new(entry.capacity))
  }

  shards
}

fn Shard.add(edit self, actor: Address, take slot: Slot<State, Message>) {
  proved require position_of(actor) == @slots.size and not slot.is_queued

  @slots.push(slot)
  @schedule.update(edit @slots[position_of(actor)], actor, was_idle: true)
}

// Returns where an actor is among its shard's slots. A system with fewer than `max_shards` shards
// has just one block in each.
fn position_of(actor: Address) -> Size {
  key_of(actor) / max_shards * block_size + actor.index % block_size
}

spec fn shard_count_for(actor_count: Int) -> Int {
  actor_count.ceil_div(block_size).clamp(1, max_shards)
}

// How many of the first `actor_count` actors are in the shard with this key.
spec fn slot_count(actor_count: Int, key: Int) -> Int {
  round = block_size * max_shards
  actor_count / round * block_size + (actor_count % round - key * block_size).clamp(0, block_size)
}

spec fn has_new_slot<State: Owned, Message: Owned>(
  shards: [Shard<State, Message>],
  actor: Address,
  capacity: Capacity,
) -> Bool {
  shards.get(key_of(actor) % max_shards) is some(shard)
    and shard.slots.get(position_of(actor)) is some(slot)
    and slot.capacity == capacity
    and slot.life is :starting
    and not slot.is_running
    and slot.waiting().size == 0
}

// Two of a tree's addresses never share a slot.
pub proof fn slots_are_apart(actor_count: Size, a: Address, b: Address) {
  spec shard_count = shard_count_for(actor_count)

  require a.index < actor_count, b.index < actor_count

  claim key_of(a) % shard_count == key_of(a) % max_shards
  claim if key_of(a) % shard_count == key_of(b) % shard_count and position_of(a) == position_of(b) {
    a == b
  }
}

internal fn Shard.get_layout(self, _key: Int) -> Layout { @layout }

// Puts a message in an actor's mailbox, or else returns it.
internal fn Shard.deliver(
  edit self,
  _key: Int,
  to: Address,
  take message: Message,
) -> Undelivered<Message>? uses tasks {
  spec at = position_of(to)

  claim (result is none)
    == (to.index < @layout.actor_count and not @is_closed and (old @slots)[at].has_room())
  claim if result is some(refused) {
    refused.to == to and identical(refused.message, old message) and identical(self, old self)
  } else {
    identical(@slots[at].waiting(), (old @slots)[at].waiting() + [old message])
  }

  claim every other, slot in old @slots { other == at or identical(@slots[other], slot) }

  if to.index >= @layout.actor_count { return Undelivered { to, message, reason: :no_such_actor } }
  if @is_closed { return Undelivered { to, message, reason: :stopped } }
  edit slot = @slots[position_of(to)]
  if not slot.has_room() { return Undelivered { to, message, reason: :full } }

  was_idle = slot.is_idle()
  slot.accept(message)
  @schedule.update(edit slot, to, was_idle)
  @schedule.offer_work()
  none
}

// Ends the caller's last turn, if it has one, and begins that of the actor that has waited longest.
internal fn Shard.next_turn(
  edit self,
  _key: Int,
  take last: Turn<State, Message>?,
  batch_size: Size,
) -> Turn<State, Message>? uses tasks {
  if take last is some(turn) { @schedule.take_back(edit @slots, turn) }
  while not @is_closed and @schedule.ready.pop_front() is some(actor) {
    edit slot = @slots[position_of(actor)]
    slot.leave_queue()
    if not slot.is_ready() { continue }

    if not slot.has_room() { @room.raise() }
    turn = slot.begin_turn(actor, batch_size)
    @schedule.offer_work()
    return turn
  }

  none
}

internal fn Shard.end_turn(edit self, _key: Int, take turn: Turn<State, Message>) uses tasks {
  @schedule.take_back(edit @slots, turn)
  @schedule.offer_work()
}

internal fn Shard.restarts_of(self, _key: Int, actor: Address) -> Size {
  @slots[position_of(actor)].restarts
}

internal fn Shard.pause(edit self, _key: Int, actor: Address) uses tasks {
  edit slot = @slots[position_of(actor)]
  was_idle = slot.is_idle()
  slot.pause()
  @schedule.update(edit slot, actor, was_idle)
}

internal fn Shard.restart(edit self, _key: Int, actor: Address) uses tasks {
  edit slot = @slots[position_of(actor)]
  was_idle = slot.is_idle()
  slot.restart()
  @schedule.update(edit slot, actor, was_idle)
  @schedule.offer_work()
}

internal fn Shard.vacate(edit self, _key: Int, actor: Address) -> (State?, Mailbox<Message>)
    uses tasks {
  edit slot = @slots[position_of(actor)]
  was_idle = slot.is_idle()
  contents = slot.vacate()
  @schedule.update(edit slot, actor, was_idle)
  contents
}

internal fn Shard.notify_for(self, _key: Int, awaited: Awaited) -> tasks.Notify {
  match awaited {
    :work => @schedule.work.notify
    :room(_) => @room.notify
    :quiet => @schedule.quiet.notify
  }
}

// Returns whether a wait is over, as all are once the shard is closed. If not, it asks for a wake.
internal fn Shard.poll(edit self, _key: Int, awaited: Awaited) -> Bool {
  if @is_closed { return true }
  match awaited {
    :work if @schedule.ready.is_empty() => @schedule.work.is_wanted = true
    :room(actor) if not @slots[position_of(actor)].has_room() => @room.is_wanted = true
    :quiet if @schedule.busy_count > 0 => @schedule.quiet.is_wanted = true
    else => return true
  }

  false
}

// Returns a number that grows whenever an idle actor gets work, or none if one has work now.
internal fn Shard.quiet_stamp(self, _key: Int) -> Size? {
  if @schedule.busy_count == 0 { @schedule.activations } else { none }
}

internal fn Shard.has_closed(self, _key: Int) -> Bool { @is_closed }

// From now on, no message is accepted and no turn begins.
internal fn Shard.close(edit self, _key: Int) uses tasks {
  @is_closed = true
  @schedule.work.raise()
  @room.raise()
  @schedule.quiet.raise()
}
