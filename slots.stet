// All that the runtime keeps for one actor, and the steps that it goes through.
//
// A thread runs an actor by moving its state and a batch of its mail out of the slot, as a Turn.
// So no lock is held while a behavior runs, and no other thread has anything to run the actor with.

import ./mailboxes { Mailbox }
import ./trees { Address, Capacity }

// - `starting`: its next turn drops its state, and makes a new one.
// - `paused`: it gets no turn until it's restarted. It failed, or a supervisor has named it.
internal type Life = starting | live | paused

internal type Slot<State: Owned, Message: Owned> {
  state: State? = none,
  mailbox: Mailbox<Message>,
  capacity: Capacity,
  pub readonly restarts: Size = 0,
  pub readonly life: Life = :starting,
  pub readonly is_running: Bool = false,
  is_queued: Bool = false,  // Whether it's in its shard's queue.
}
  claim every method except [begin_turn, end_turn] { @is_running == old @is_running }
  claim every method except [accept, begin_turn, end_turn, vacate] {
    identical(@waiting(), (old self).waiting())
  }

// The right to run an actor for one batch. If the actor fails, it comes back with no state.
internal unique type Turn<State: Owned, Message: Owned> {
  pub readonly actor: Address,
  pub readonly restarts: Size,
  pub readonly must_start: Bool,
  pub state: State?,
  pub batch: Mailbox<Message>,
}

internal fn Slot.new(capacity: Capacity) -> Slot<State, Message> {
  Slot { mailbox: Mailbox.new(), capacity }
}

// Whether the actor is waiting for a thread.
internal fn Slot.is_ready(self) -> Bool {
  not @is_running and (@life is :starting or (@life is :live and @mailbox.size() > 0))
}

// Whether the actor will do nothing more until it's sent a message.
internal fn Slot.is_idle(self) -> Bool {
  not @is_running and @life is :live and @mailbox.size() == 0
}

internal fn Slot.has_room(self) -> Bool {
  claim result == (@waiting().size < @capacity)

  @mailbox.size() < @capacity
}

internal fn Slot.accept(edit self, take message: Message) {
  require @has_room()

  claim identical(@waiting(), (old self).waiting() + [old message])
  claim @waiting().size <= @capacity

  @mailbox.push(message)
}

// Returns whether the caller has to queue the actor, because it's ready and isn't queued yet.
internal fn Slot.join_queue(edit self) -> Bool {
  if @is_queued or not @is_ready() { return false }
  @is_queued = true
  true
}

internal fn Slot.leave_queue(edit self) { @is_queued = false }

internal fn Slot.begin_turn(edit self, actor: Address, batch_size: Size) -> Turn<State, Message> {
  require @is_ready()

  // A turn never begins during another, and it leaves no state behind to run a second one with.
  claim not old @is_running and @is_running
  claim @state is none and identical(result.state, old @state)

  claim identical(result.batch.messages() + @waiting(), (old self).waiting())
  claim result.batch.messages().size == min(batch_size, (old self).waiting().size)

  must_start = @life is :starting
  @life = :live
  @is_running = true
  Turn {
    actor,
    restarts: @restarts,
    must_start,
    state: @state.take(),
    batch: @mailbox.take_batch(batch_size),
  }
}

internal fn Slot.end_turn(edit self, take turn: Turn<State, Message>) {
  require @is_running

  claim identical(@waiting(), (old turn).batch.messages() + (old self).waiting())
  claim not @is_running and identical(@state, (old turn).state)

  // If a restart was ordered during the turn, that deals with its failure too.
  if turn.state is none and @life is :live { @life = :paused }
  @state = take turn.state
  @mailbox.put_back(take turn.batch)
  @is_running = false
}

internal fn Slot.pause(edit self) { @life = :paused }

internal fn Slot.restart(edit self) {
  @life = :starting
  @restarts += 1
}

internal fn Slot.vacate(edit self) -> (State?, Mailbox<Message>) {
  claim identical(result.1.messages(), (old self).waiting()) and @waiting().size == 0

  (@state.take(), replace(edit @mailbox, Mailbox.new()))
}

// The messages that haven't been lent to a turn, oldest first.
internal spec fn Slot.waiting(self) -> [Message] { @mailbox.messages() }
