// What belongs to one shard. Actors are dealt out to shards, each of which has its own lock and its
// own queue of actors that are ready. So a send takes one lock, and so does a change of turn.

part of actors

// Actors that were added together tend to talk to each other, so they're dealt out in blocks.
const block_size = 16

// A thread that's out of work looks in every shard, so more of them isn't always faster. They
// come into use one at a time, as there are actors to fill them.
const max_shards = 32

// What a task can wait for in a shard: an actor to run, all to be idle, or an end to report.
internal type Awaited = work | quiet | end

// One shard. The first argument of each operation is the key that picked it from the port's list.
pub port type Shard<Role: Owned, State: Owned, Message: Owned> {
  built_count: Size,  // The shard's copy of how many actors the tree has.
  slots: List<Slot<State, Message>> = [],
  schedule: Schedule,
  is_closed: Bool = false,
  lines: Lines<Message>,
  timers: Timers<Message>,
  cutoff: MonotonicTime = MonotonicTime.distant_future(),  // Nothing falls due after this.

  // All of the above is the shard's own. This isn't, and systems.stet says why it's here.
  system: System<Role>,
}
  claim every at, slot in @slots { slot.life is :gone or position_of(slot.address) == at }

  // An actor that's ready is in the queue exactly once, and none is there twice.
  claim every at in @schedule.ready { at < @slots.size }
  claim every at, slot in @slots { @schedule.times_queued(at) == Int(slot.is_queued) }
  claim every slot in @slots {
    if slot.is_ready() { slot.is_queued }
  }

  claim @schedule.busy_count == @slots.count(slot => not slot.is_idle())

  // A request for a wake never stands once what it waits for has come, or the shard has closed.
  claim if @schedule.work.is_wanted { @schedule.ready.size == 0 and not @is_closed }
  claim if @schedule.quiet.is_wanted { not @schedule.is_quiet() and not @is_closed }
  claim if @schedule.end.is_wanted { @schedule.ends.size == 0 and not @is_closed }

  // And only a wake ends such a request.
  claim every method {
    is_answered((old @schedule).work, @schedule.work)
      and is_answered((old @schedule).quiet, @schedule.quiet)
      and is_answered((old @schedule).end, @schedule.end)
  }

  // An actor is offered to the supervisors as it becomes due to end, and at no other time.
  claim every method except [take_ends] {
    every at, before in old @slots {
      @schedule.times_offered(at)
        == (old @schedule).times_offered(at)
          + Int(@slots[at].is_due_to_end() and not before.is_due_to_end())
    }
  }

  claim every method except [begin_end, complete_end] {
    @schedule.reporting == (old @schedule).reporting
  }

  // Only these release the delayed messages that are due, since their answers depend on those. A
  // release moves mail from the timers to the slots and the lines, so the three claims below that
  // list what may change those also allow for one. `release_due` says exactly what it moves.
  claim every method except [
    release_and_deliver,
    release_and_deliver_or_join_line,
    release_and_next_turn,
    time_to_work,
    quiet_stamp,
  ] { Shard.release_due never called }

  // Nothing waits for room that's there.
  claim every slot in @slots {
    @lines.entries(slot.address).size == 0
      or not slot.has_room()
      or slot.is_finished()
      or @is_closed
  }
  claim every to: Address {
    @lines.entries(to).size == 0
      or (@slots.get(position_of(to)) is some(slot) and to.generation <= slot.address.generation)
  }

  // A line only changes as a message joins it, is taken back, gets the room that a turn makes, or
  // is taken away to be reported.
  claim every method except [
    release_due,
    deliver_or_join_line,
    leave_line,
    next_turn,
    begin_end,
    vacate,
  ] { Shard.release_due called or identical(@lines, old @lines) }

  // A delayed message is only kept for an actor that's still here.
  claim every it in @timers.pending() { @has_slot_for(it.value.to) }

  // None leaves before it's due, or at all if that's after the cutoff, except to be reported. Each
  // of these says which ones do.
  claim every method except [begin_end, vacate] {
    every it in (old @timers).pending() {
      (any kept in @timers.pending() { identical(kept, it) })
        or any Clock.monotonic returned now { it.key.due <= min(now, @cutoff) }
    }
  }
  claim every method except [cut_off] { @cutoff == old @cutoff }

  // The timers only change as a message is given its delay, or is taken away to be reported.
  claim every method except [release_due, deliver_later, begin_end, vacate] {
    Shard.release_due called or identical(@timers, old @timers)
  }

  // Nobody jumps the queue, and a shard that has closed stays so.
  claim every method except [next_turn, release_and_next_turn] {
    (old @schedule).ready.items().is_prefix_of(@schedule.ready.items())
  }
  claim every method except [close, judge] { @is_closed == old @is_closed }
  claim every method { @built_count == old @built_count }
  claim every method except [push_built_slot, open] { @slots.size == old @slots.size }

  // A slot only passes from an actor that's gone, and to one with a higher generation.
  claim every method {
    @slots.size >= old @slots.size and every at, before in old @slots {
      @slots[at].address == before.address
        or (before.life is :gone and @slots[at].address.generation > before.address.generation)
    }
  }

  // Only `finish` finishes an actor, and nothing brings one back.
  claim every method except [finish] {
    every at, before in old @slots {
      @slots[at].address != before.address or @slots[at].is_finished() == before.is_finished()
    }
  }

  // Only `restart` ends a pause, or makes an actor start again.
  claim every method except [restart, finish, open] {
    every at, before in old @slots {
      (before.life is not :paused or @slots[at].life is :paused)
        and (before.life is :held | :starting or @slots[at].life is not :starting)
    }
  }

  // An actor is only held back as it's added, so never once it has started.
  claim every method except [open] {
    every at, before in old @slots { before.life is :held or @slots[at].life is not :held }
  }

  // A turn can rely on the count of interruptions to tell it when to look.
  claim every method except [next_turn, release_and_next_turn, end_turn] {
    interruptions.add called
      or (@is_closed == old @is_closed and every at, before in old @slots {
        not before.is_running or @slots[at].life == before.life
      })
  }

  // These are the steps of an actor's life, and each says what it does to the slots.
  claim every method except [
    push_built_slot,
    open,
    start_if_held,
    release_due,
    deliver,
    deliver_or_join_line,
    next_turn,
    end_turn,
    pause,
    restart,
    finish,
    begin_end,
    vacate,
  ] { Shard.release_due called or identical(@slots, old @slots) }

  // Only a run uses up the system, and only a run or a failure changes its allowances.
  claim every method except [begin_run] { @system.is_used == (old @system).is_used }
  claim every method except [begin_run, judge] {
    identical(@system.register.supervision, (old @system).register.supervision)
  }

// Returns the key of an actor's shard. The port takes it modulo the number of shards.
fn key_of(actor: Address) -> Int { actor.index / block_size }

// Returns an empty mailbox for each of the tree's actors. They serve for one call of `run`.
pub fn Shard.of<Role: Owned, State: Owned, Message: Owned>(
  tree: Tree<Role>,
) -> List<Mailboxes<Role, State, Message>> uses tasks {
  // Every actor has a slot where its address leads, with the capacity that it was given.
  claim result.size == max_shards
  claim every shard in result {
    shard.built_count == tree.actors.size and not shard.is_closed and not shard.system.is_used
  }

  claim every shard in result { shard.cutoff == MonotonicTime.distant_future() }
  claim every key, shard in result { shard.slots.size == slot_count(tree.actors.size, key) }
  claim every index, entry in tree.actors {
    has_new_slot(result, tree.address_at(index), entry.capacity)
  }

  // A thread waits for work in any shard, and the supervisors for an end, so they share those.
  // They only ask the shards that are in use, so one that comes into use has to signal unasked.
  work = Signal { notify: tasks.Notify.new(), is_wanted: true }
  end = Signal { notify: tasks.Notify.new(), is_wanted: true }
  var shards = List.filled_by(max_shards, _ => Shard<Role, State, Message> {
    built_count: tree.actors.size,
    schedule: Schedule { work, quiet: Signal { notify: tasks.Notify.new() }, end },
    lines: Lines.new(),
    timers: Timers.new(),
    system: System.empty(),
  })

  for edit shard in shards[..shard_count_for(tree.actors.size)] {
    shard.slots.reserve(tree.actors.size.ceil_div(block_size * max_shards) * block_size)
  }

  for index, entry in tree.actors {
    invariant every shard in shards {
      shard.built_count == tree.actors.size and not shard.is_closed and not shard.system.is_used
    }

    invariant every shard in shards { shard.cutoff == MonotonicTime.distant_future() }
    invariant every key, shard in shards { shard.slots.size == slot_count(index, key) }
    invariant every done in 0..index {
      has_new_slot(shards, tree.address_at(done), tree.actors[done].capacity)
    }

    actor = tree.address_at(index)
    shards[key_of(actor) % max_shards].push_built_slot(Slot.new(actor, entry.capacity))
  }

  shards[system_key].system.register = Register.of(tree)
  shards
}

// Built actors get their slots in order, as the mailboxes are made.
fn Shard.push_built_slot(edit self, take slot: Slot<State, Message>) {
  proved require position_of(slot.address) == @slots.size and not slot.is_queued

  @slots.push(slot)
  @schedule.update(edit @slots[@slots.size - 1], was_idle: true)
  @schedule.offer_work()
}

// Gives an added actor its slot, unless it has had it already. Slots may be opened in any order.
internal fn Shard.open(edit self, _key: Int, actor: Address, capacity: Capacity, is_held: Bool)
    uses tasks {
  spec at = position_of(actor)

  require not actor.is_built()

  claim if (old self).knows(actor) {
    identical(self, old self)
  } else {
    @slots[at].is_new(actor, capacity, is_held)
  }

  claim every other, slot in old @slots { other == at or identical(@slots[other], slot) }

  if @knows(actor) { return }
  while @slots.size <= position_of(actor) { @slots.push(Slot.vacant()) }
  edit slot = @slots[position_of(actor)]
  slot.open(actor, capacity, is_held)
  @schedule.update(edit slot, was_idle: true)
  @schedule.offer_work()
}

// Whether this actor has a slot here, or had one once.
fn Shard.knows(self, actor: Address) -> Bool {
  if actor.is_built() { return actor.index < @built_count }
  @slots.get(position_of(actor)) is some(slot) and actor.generation <= slot.address.generation
}

// Whether this actor has a slot here now, even if it's finished.
spec fn Shard.has_slot_for(self, actor: Address) -> Bool {
  @knows(actor)
    and @slots.get(position_of(actor)) is some(slot)
    and slot.address == actor
    and slot.life is not :gone
}

// Returns where an actor is among its shard's slots.
fn position_of(actor: Address) -> Size {
  key_of(actor) / max_shards * block_size + actor.index % block_size
}

fn shard_count_for(index_count: Size) -> Size {
  index_count.ceil_div(block_size).clamp(1, max_shards)
}

// How many of the first `actor_count` actors are in the shard with this key.
spec fn slot_count(actor_count: Int, key: Int) -> Int {
  round = block_size * max_shards
  actor_count / round * block_size + (actor_count % round - key * block_size).clamp(0, block_size)
}

spec fn has_new_slot<Role: Owned, State: Owned, Message: Owned>(
  shards: [Shard<Role, State, Message>],
  actor: Address,
  capacity: Capacity,
) -> Bool {
  shards.get(key_of(actor) % max_shards) is some(shard)
    and shard.slots.get(position_of(actor)) is some(slot)
    and slot.is_new(actor, capacity, is_held: false)
}

// Every address leads to a shard that's in use, and two only share a slot if they share an index.
pub proof fn slots_are_apart(index_count: Size, a: Address, b: Address) {
  require a.index < index_count, b.index < index_count

  claim key_of(a) % max_shards < shard_count_for(index_count)
  claim if key_of(a) % max_shards == key_of(b) % max_shards and position_of(a) == position_of(b) {
    a.index == b.index
  }
}

// Begins the first turn of a thread's visit, once the delayed messages that are due have gone in.
internal fn Shard.release_and_next_turn(
  edit self,
  key: Int,
  batch_size: Size,
) -> Turn<State, Message>? uses tasks, Clock.monotonic {
  claim before Shard<Role, State, Message>.next_turn(shard, _, ended, size) {
    shard.has_only_released(old self) and ended is none and size == batch_size
  }

  claim Shard.next_turn.calls.size == 1
    and any Shard<Role, State, Message>.next_turn(left) returned turn {
      identical(self, left) and identical(result, turn)
    }

  @release_due(key)
  @next_turn(key, none, batch_size)
}

// Ends the caller's last turn, if it has one, and begins that of the actor that has waited longest.
internal fn Shard.next_turn(
  edit self,
  _key: Int,
  take last: Turn<State, Message>?,
  batch_size: Size,
) -> Turn<State, Message>? uses tasks {
  // A turn never begins during another, for a paused or finished actor, or once the shard has
  // closed.
  claim if result is some(turn) {
    before = (old @slots)[position_of(turn.actor)]
    (not before.is_running or is_turn_at(position_of(turn.actor), old last))
      and before.address == turn.actor
      and before.life is :starting | :live
      and not @is_closed
      and turn.must_start == (before.life is :starting)
      and (turn.must_start or turn.state is not none)
      and turn.last_restart == before.last_restart
  }

  // Mail and states only move between an actor's line, its slot and its own turn.
  claim every at, before in old @slots {
    before.life is :gone
      or identical(
        mail_at(at, @slots[at], result) + @lines.messages(before.address),
        mail_at(at, before, old last) + (old @lines).messages(before.address),
      )
  }

  claim every at, before in old @slots {
    identical(state_at(at, @slots[at], result), state_at(at, before, old last))
  }

  claim every at, before in old @slots {
    @slots[at].is_running
      == (is_turn_at(at, result) or (before.is_running and not is_turn_at(at, old last)))
  }

  // Each sender that's served is woken.
  claim every to: Address { @lines.has_served(to, old @lines) }
  claim every to: Address {
    result?.actor == to or identical(@lines.entries(to), (old @lines).entries(to))
  }

  // A turn gets a whole batch, if there's that much mail, and never more.
  claim if result is some(turn) {
    at = position_of(turn.actor)
    whole_batch = min(batch_size, @slots[at].capacity)
    turn.batch.messages().size == min(whole_batch, mail_at(at, (old @slots)[at], old last).size)
  }

  // While the shard is open, each actor that's ready gets this turn or moves up the queue.
  claim if result is none and not @is_closed {
    every slot in @slots { not slot.is_ready() }
  }

  claim every place, at in (old @schedule).ready.items() {
    if (old @slots)[at].is_ready() and not @is_closed {
      is_turn_at(at, result) or @schedule.ready.items().first_items(place).has(at)
    }
  }

  if take last is some(turn) { @schedule.take_back(edit @slots, turn) }
  spec queue = @schedule.ready.items()
  spec slots = @slots
  spec var passed = 0
  while not @is_closed and @schedule.ready.pop_front() is some(at) {
    // Only actors that aren't ready are passed over.
    invariant 0 <= passed <= queue.size
      and @schedule.ready.items() == queue[passed..]
      and every place in 0..passed { not slots[queue[place]].is_ready() }

    spec passed += 1
    edit slot = @slots[at]
    slot.leave_queue()
    if not slot.is_ready() { continue }

    was_full = not slot.has_room()
    turn = slot.begin_turn(batch_size)
    if was_full { @lines.admit(edit slot) }
    @schedule.offer_work()

    // The others have all moved up.
    prove every place in passed..queue.size {
      @schedule.ready.items().first_items(place)[place - passed] == queue[place]
    }

    return turn
  }

  // The loop ends in one of two ways, and neither leaves a request for work standing wrongly.
  prove if @is_closed { not @schedule.work.is_wanted } else { @schedule.ready.size == 0 }
  none
}

internal fn Shard.end_turn(edit self, _key: Int, take turn: Turn<State, Message>) uses tasks {
  spec at = position_of(old turn.actor)

  claim identical(@slots[at].waiting(), (old turn).batch.messages() + (old @slots)[at].waiting())
  claim identical(@slots[at].state, old turn.state) and not @slots[at].is_running
  claim differ_only_at(at, @slots, old @slots)

  @schedule.take_back(edit @slots, turn)
  @schedule.offer_work()
}

// This is false from the moment that a restart names the actor until its next turn begins, and once
// it's finished or the shard has closed.
internal fn Shard.is_in_service(self, _key: Int, actor: Address) -> Bool {
  not @is_closed and @slots[position_of(actor)].life is :live
}

internal fn Shard.last_restart_of(self, _key: Int, actor: Address) -> Size {
  @slots[position_of(actor)].last_restart
}

// Several tasks may pause an actor for one restart. It's ignored once that restart has been made.
internal fn Shard.pause(edit self, _key: Int, actor: Address, restart: Size) uses tasks {
  spec at = position_of(actor)

  claim if (old @slots)[at].serves(actor) and (old @slots)[at].last_restart < restart {
    @slots[at].life is :paused
  } else {
    identical(self, old self)
  }

  claim @slots[at].has_state_of((old @slots)[at])
  claim identical(@slots[at].waiting(), (old @slots)[at].waiting())
  claim differ_only_at(at, @slots, old @slots)

  edit slot = @slots[position_of(actor)]
  if not slot.serves(actor) or slot.last_restart >= restart { return }
  was_idle = slot.is_idle()
  if slot.is_running { interruptions.add() }
  slot.pause()
  @schedule.update(edit slot, was_idle)
}

internal fn Shard.restart(edit self, _key: Int, actor: Address, number: Size) uses tasks {
  spec at = position_of(actor)

  claim if (old @slots)[at].serves(actor) {
    @slots[at].life is :starting and @slots[at].last_restart == number
  } else {
    identical(self, old self)
  }

  claim @slots[at].has_state_of((old @slots)[at])
  claim identical(@slots[at].waiting(), (old @slots)[at].waiting())
  claim differ_only_at(at, @slots, old @slots)

  edit slot = @slots[position_of(actor)]
  if not slot.serves(actor) { return }
  was_idle = slot.is_idle()
  if slot.is_running { interruptions.add() }
  slot.restart(number)
  @schedule.update(edit slot, was_idle)
  @schedule.offer_work()
}

// From now on the actor takes no mail and begins nothing. Only the first call does anything.
internal fn Shard.finish(edit self, _key: Int, actor: Address) uses tasks {
  spec at = position_of(actor)

  claim not @slots[at].serves(actor) and @slots[at].has_state_of((old @slots)[at])
  claim identical(@slots[at].waiting(), (old @slots)[at].waiting())
  claim differ_only_at(at, @slots, old @slots)
  claim if (old @slots)[at].serves(actor) {
    every entry in @lines.entries(actor) { lines.was_woken(entry) }
  } else {
    identical(self, old self)
  }

  edit slot = @slots[position_of(actor)]
  if not slot.serves(actor) { return }
  was_idle = slot.is_idle()
  slot.finish()
  if slot.is_running { interruptions.add() } else { @schedule.offer_end(actor) }
  @schedule.update(edit slot, was_idle)
  @lines.wake(actor)
}

// Returns the actors that have become due to end since the last call, and asks to hear of the next.
internal fn Shard.take_ends(edit self, _key: Int) -> List<Address> {
  claim result == (old @schedule).ends and @schedule.ends.size == 0
  claim @schedule.end.is_wanted or @is_closed

  @schedule.end.is_wanted = not @is_closed
  replace(edit @schedule.ends, [])
}

// Vacates a finished actor's slot. The shard isn't quiet until `complete_end`.
internal fn Shard.begin_end(edit self, key: Int, actor: Address) -> (State?, Mailbox<Message>)
    uses tasks {
  spec at = position_of(actor)

  require @slots[position_of(actor)].is_due_to_end() and @slots[position_of(actor)].address == actor

  claim @has_given_up(result.1, actor, old self) and @slots[at].life is :gone
  claim differ_only_at(at, @slots, old @slots)
  claim @schedule.reporting == (old @schedule).reporting + 1

  @schedule.reporting += 1
  @vacate(key, actor)
}

internal fn Shard.complete_end(edit self, _key: Int) uses tasks {
  claim @schedule.reporting == (old @schedule).reporting - 1

  @schedule.reporting -= 1
  if @schedule.is_quiet() { @schedule.quiet.raise() }
}

// Takes away an actor's state and mail, delayed or not. That's done at a stop, or once its end has
// begun.
internal fn Shard.vacate(edit self, _key: Int, actor: Address) -> (State?, Mailbox<Message>)
    uses tasks {
  spec at = position_of(actor)

  require @slots[position_of(actor)].address == actor
  require @is_closed or (@slots[position_of(actor)].is_due_to_end() and @schedule.reporting > 0)

  claim @has_given_up(result.1, actor, old self) and @slots[at].waiting().size == 0
  claim (@slots[at].life is :gone) == (old @slots)[at].is_finished()
  claim differ_only_at(at, @slots, old @slots)

  edit slot = @slots[position_of(actor)]
  was_idle = slot.is_idle()
  var (state, unread) = slot.vacate()
  @schedule.update(edit slot, was_idle)
  @lines.take_delayed(actor, edit unread)
  @timers.take_all(actor, edit unread)
  (state, unread)
}

// All the shards have the same one for work, and for ends.
internal fn Shard.notify_for(self, _key: Int, awaited: Awaited) -> tasks.Notify {
  claim result == @signal_for(awaited).notify

  match awaited {
    :work => @schedule.work.notify
    :quiet => @schedule.quiet.notify
    :end => @schedule.end.notify
  }
}

// Returns whether a wait is over, as all are once the shard is closed. If not, it asks for a wake.
internal fn Shard.poll(edit self, _key: Int, awaited: Awaited) -> Bool {
  claim result
    == (@is_closed or match awaited {
      :work => @schedule.ready.size > 0
      :quiet => @is_quiet()
      :end => @schedule.ends.size > 0
    })

  claim result or @signal_for(awaited).is_wanted

  if @is_closed { return true }
  match awaited {
    :work if @schedule.ready.is_empty() => @schedule.work.is_wanted = true
    :quiet if not @schedule.is_quiet() => @schedule.quiet.is_wanted = true
    :end if @schedule.ends.is_empty() => @schedule.end.is_wanted = true
    else => return true
  }

  false
}

// Returns a number that grows whenever an idle actor gets work, or none if one has work now.
internal fn Shard.quiet_stamp(edit self, key: Int) -> Size? uses tasks, Clock.monotonic {
  claim (result is not none) == @is_quiet() and @has_only_released(old self)

  @release_due(key)
  if @schedule.is_quiet() { @schedule.activations } else { none }
}

internal fn Shard.has_closed(self, _key: Int) -> Bool { @is_closed }

// From now on, no message is accepted and no turn begins.
internal fn Shard.close(edit self, _key: Int) uses tasks {
  claim @is_closed
  claim every to: Address {
    every entry in @lines.entries(to) { lines.was_woken(entry) }
  }

  @is_closed = true
  interruptions.add()
  @schedule.work.raise()
  @lines.wake_all()
  @schedule.quiet.raise()
  @schedule.end.raise()
}

spec fn Shard.is_quiet(self) -> Bool {
  @schedule.reporting == 0 and every slot in @slots { slot.is_idle() }
}

spec fn Shard.signal_for(self, awaited: Awaited) -> Signal {
  match awaited {
    :work => @schedule.work
    :quiet => @schedule.quiet
    :end => @schedule.end
  }
}

spec fn differ_only_at<State: Owned, Message: Owned>(
  at: Int,
  after: [Slot<State, Message>],
  before: [Slot<State, Message>],
) -> Bool {
  after.size == before.size
    and every other, slot in before { other == at or identical(after[other], slot) }
}

// Whether there's a turn, and it's that of the actor at this position.
spec fn is_turn_at<State: Owned, Message: Owned>(at: Int, turn: Turn<State, Message>?) -> Bool {
  turn is some(lent) and position_of(lent.actor) == at
}

// The mail of the actor whose slot is at this position, including any that's in `turn`.
spec fn mail_at<State: Owned, Message: Owned>(
  at: Int,
  slot: Slot<State, Message>,
  turn: Turn<State, Message>?,
) -> [Message] {
  if turn is some(lent) and is_turn_at(at, turn) {
    lent.batch.messages() + slot.waiting()
  } else {
    slot.waiting()
  }
}

// That actor's state, wherever it is.
spec fn state_at<State: Owned, Message: Owned>(
  at: Int,
  slot: Slot<State, Message>,
  turn: Turn<State, Message>?,
) -> State? {
  if turn is some(lent) and is_turn_at(at, turn) { lent.state } else { slot.state }
}
