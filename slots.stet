// All that the runtime keeps for one actor, and the steps that it goes through.
//
// A thread runs an actor by moving its state and a batch of its mail out of the slot, as a Turn.
// So no lock is held while a behavior runs, and no other thread has anything to run the actor with.

import ./mailboxes { Mailbox }
import ./trees { Address, Capacity }

// - `held`: it has just been added, and gets no turn until some earlier ends have been reported.
// - `starting`: its next turn drops its state, and makes a new one.
// - `paused`: it gets no turn until it's restarted. It failed, or a supervisor has named it.
// - `finished`: it gets no more turns, and its end is still to be reported.
// - `gone`: it was finished, and its state and mail are taken away. The slot is free for another.
internal type Life = held | starting | live | paused | finished | gone

internal type Slot<State: Owned, Message: Owned> {
  pub readonly address: Address,
  pub readonly state: State? = none,
  mailbox: Mailbox<Message>,
  pub readonly capacity: Capacity,
  pub readonly last_restart: Size = 0,  // The system's restarts are numbered from 1.
  pub readonly life: Life = :starting,
  pub readonly is_running: Bool = false,
  pub readonly is_queued: Bool = false,  // Whether it's in its shard's queue.
}
  // While an actor runs, there's no state here to run it with. Between turns, a live one has one.
  claim if @is_running { @state is none } else if @life is :live { @state is not none }
  claim if @life is :held { not @is_running }
  claim if @life is :gone { not @is_running and @state is none and @waiting().size == 0 }

  claim every method except [open] { @address == old @address and @capacity == old @capacity }
  claim every method except [begin_turn, end_turn] { @is_running == old @is_running }
  claim every method except [begin_turn, end_turn, vacate] { identical(@state, old @state) }
  claim every method except [accept, begin_turn, end_turn, vacate] {
    identical(@waiting(), (old self).waiting())
  }

  // Only a restart ends a pause, or makes an actor start again.
  claim every method except [restart, open] { @last_restart == old @last_restart }
  claim every method except [restart, finish] {
    if old @life is :paused { @life is :paused }
  }
  claim every method except [restart, open, lift_hold] {
    if @life is :starting { old @life is :starting }
  }

  // An actor is only held as it's added, so never once it has started.
  claim every method except [open] {
    if @life is :held { old @life is :held }
  }

  // Nothing brings a finished actor back.
  claim every method except [finish, open] { @is_finished() == (old self).is_finished() }
  claim every method except [vacate, open] { (@life is :gone) == (old @life is :gone) }

  // An actor that has to start can't become live without a turn.
  claim every method except [begin_turn] {
    if @life is :live { old @life is :live }
  }

// The right to run an actor for one batch. If the actor fails, it comes back with no state.
internal unique type Turn<State: Owned, Message: Owned> {
  pub readonly actor: Address,
  pub readonly last_restart: Size,
  pub readonly must_start: Bool,
  pub state: State?,
  pub batch: Mailbox<Message>,
}

internal fn Slot.new(address: Address, capacity: Capacity) -> Slot<State, Message> {
  claim result.address == address
  claim result.life is :starting and result.waiting().size == 0 and result.capacity == capacity

  Slot { address, mailbox: Mailbox.new(), capacity }
}

// Returns a slot that no actor has had yet, so any added actor's generation is higher than its own.
internal fn Slot.vacant() -> Slot<State, Message> {
  claim result.life is :gone and result.address.is_built() and not result.is_queued

  Slot { address: Address.new(0, 0), mailbox: Mailbox.new(), capacity: 1, life: :gone }
}

// Gives a free slot to a new actor, which inherits nothing but any place in the queue.
internal fn Slot.open(edit self, address: Address, capacity: Capacity, is_held: Bool) {
  require @life is :gone

  claim @is_new(address, capacity, is_held) and @last_restart == 0

  (@address, @capacity, @last_restart) = (address, capacity, 0)
  @life = if is_held { :held } else { :starting }
}

internal fn Slot.lift_hold(edit self) {
  proved require @life is :held

  claim @life is :starting

  @life = :starting
}

// Whether this is that actor's slot, and the actor isn't finished.
internal fn Slot.serves(self, actor: Address) -> Bool { @address == actor and not @is_finished() }

// Whether the actor is waiting for a thread.
internal fn Slot.is_ready(self) -> Bool {
  claim result == not (@is_running or @life is :held | :paused or @is_finished() or @is_idle())

  not @is_running and (@life is :starting or (@life is :live and @mailbox.size() > 0))
}

// Whether the actor will do nothing more until it's sent a message.
internal fn Slot.is_idle(self) -> Bool {
  claim result
    == (@life is :gone or (@life is :live and @state is not none and @waiting().size == 0))

  not @is_running and @life is :live | :gone and @mailbox.size() == 0
}

internal fn Slot.is_finished(self) -> Bool { @life is :finished | :gone }

// Whether the actor is finished and has nothing in hand, so that its end can be reported.
internal fn Slot.is_due_to_end(self) -> Bool { @life is :finished and not @is_running }

internal fn Slot.has_room(self) -> Bool {
  claim result == (@waiting().size < @capacity)

  @mailbox.size() < @capacity
}

internal fn Slot.accept(edit self, take message: Message) {
  require @has_room()
  proved require @has_room() and not @is_finished()

  claim identical(@waiting(), (old self).waiting() + [old message])
  claim @waiting().size <= @capacity

  @mailbox.push(message)
}

// Returns whether the caller has to queue the actor, because it's ready and isn't queued yet.
internal fn Slot.join_queue(edit self) -> Bool {
  if @is_queued or not @is_ready() { return false }
  @is_queued = true
  true
}

internal fn Slot.leave_queue(edit self) { @is_queued = false }

internal fn Slot.begin_turn(edit self, batch_size: Size) -> Turn<State, Message> {
  require @is_ready()
  proved require @is_ready()

  // A turn never begins during another, and it leaves no state behind to run a second one with.
  claim not old @is_running and @is_running
  claim @state is none and identical(result.state, old @state)

  // A paused or finished actor gets no turn, and the first turn after a restart starts the actor.
  claim old @life is :starting | :live and @life is :live
  claim result.must_start == (old @life is :starting)
  claim result.must_start or result.state is not none
  claim result.actor == @address and result.last_restart == @last_restart

  claim identical(result.batch.messages() + @waiting(), (old self).waiting())

  // A failure puts its batch back, so one larger than the capacity would grow with each failure.
  claim result.batch.messages().size == min(min(batch_size, @capacity), (old self).waiting().size)

  must_start = @life is :starting
  @life = :live
  @is_running = true
  Turn {
    actor: @address,
    last_restart: @last_restart,
    must_start,
    state: @state.take(),
    batch: @mailbox.take_batch(min(batch_size, @capacity)),
  }
}

internal fn Slot.end_turn(edit self, take turn: Turn<State, Message>) {
  require @is_running

  claim identical(@waiting(), (old turn).batch.messages() + (old self).waiting())
  claim not @is_running and identical(@state, (old turn).state)

  // An actor that failed waits for a restart, and a turn never undoes one that was ordered.
  claim (@life is :starting) == (old @life is :starting)
  claim (@life is :live) == (old @life is :live and (old turn).state is not none)

  // If a restart was ordered during the turn, that deals with its failure too.
  if turn.state is none and @life is :live { @life = :paused }
  @state = take turn.state
  @mailbox.put_back(take turn.batch)
  @is_running = false
}

internal fn Slot.pause(edit self) {
  proved require not @is_finished()

  claim @life is :paused

  @life = :paused
}

internal fn Slot.restart(edit self, number: Size) {
  proved require not @is_finished()

  claim @life is :starting and @last_restart == number

  @life = :starting
  @last_restart = number
}

internal fn Slot.finish(edit self) {
  proved require not @is_finished()

  claim @life is :finished

  @life = :finished
}

// Takes away the actor's state and mail, which leaves it paused, or gone if it was finished.
internal fn Slot.vacate(edit self) -> (State?, Mailbox<Message>) {
  require not @is_running

  claim identical(result.1.messages(), (old self).waiting()) and @waiting().size == 0
  claim @life == if (old self).is_finished() { Life.gone } else { Life.paused }

  @life = if @is_finished() { :gone } else { :paused }
  (@state.take(), replace(edit @mailbox, Mailbox.new()))
}

// The messages that haven't been lent to a turn, oldest first.
internal spec fn Slot.waiting(self) -> [Message] { @mailbox.messages() }

internal spec fn Slot.is_new(self, actor: Address, capacity: Capacity, is_held: Bool) -> Bool {
  @address == actor
    and @capacity == capacity
    and @life == (if is_held { Life.held } else { Life.starting })
    and not @is_running
    and @state is none
    and @waiting().size == 0
}

// Whether the two hold the same state, or have both lent theirs to a turn.
internal spec fn Slot.has_state_of(self, other: Slot<State, Message>) -> Bool {
  identical(@state, other.state) and @is_running == other.is_running
}

internal spec fn Slot.differs_only_in_mail(self, other: Slot<State, Message>) -> Bool {
  @is_same_actor_as(other) and @is_queued == other.is_queued
}

// Whether the two differ at most in their mail, and in whether they're queued.
internal spec fn Slot.is_same_actor_as(self, other: Slot<State, Message>) -> Bool {
  @has_state_of(other)
    and @address == other.address
    and @capacity == other.capacity
    and @last_restart == other.last_restart
    and @life == other.life
}
