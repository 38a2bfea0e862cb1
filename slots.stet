// All that the runtime keeps for one actor, and the steps that it goes through.
//
// A thread runs an actor by moving its state and a batch of its mail out of the slot, as a Turn.
// So no lock is held while a behavior runs, and no other thread has anything to run the actor with.

import ./mailboxes { Mailbox }
import ./trees { Address, Capacity }

// - `starting`: its next turn drops its state, and makes a new one.
// - `paused`: it gets no turn until it's restarted. It failed, or a supervisor has named it.
internal type Life = starting | live | paused

internal type Slot<State: Owned, Message: Owned> {
  state: State? = none,
  mailbox: Mailbox<Message>,
  capacity: Capacity,
  pub readonly restarts: Size = 0,
  pub readonly life: Life = :starting,
  pub readonly is_running: Bool = false,
  pub is_queued: Bool = false,  // For its shard, which keeps it here to use up the padding.
}

// The right to run an actor for one batch. If the actor fails, it comes back with no state.
internal unique type Turn<State: Owned, Message: Owned> {
  pub readonly actor: Address,
  pub readonly restarts: Size,
  pub readonly must_start: Bool,
  pub state: State?,
  pub batch: Mailbox<Message>,
}

internal fn Slot.new(capacity: Capacity) -> Slot<State, Message> {
  Slot { mailbox: Mailbox.new(), capacity }
}

// Whether the actor is waiting for a thread.
internal fn Slot.is_ready(self) -> Bool {
  not @is_running and (@life is :starting or (@life is :live and @mailbox.size() > 0))
}

// Whether the actor will do nothing more until it's sent a message.
internal fn Slot.is_idle(self) -> Bool {
  not @is_running and @life is :live and @mailbox.size() == 0
}

internal fn Slot.has_room(self) -> Bool { @mailbox.size() < @capacity }

internal fn Slot.accept(edit self, take message: Message) {
  require @has_room()

  @mailbox.push(message)
}

internal fn Slot.begin_turn(edit self, actor: Address, batch_size: Size) -> Turn<State, Message> {
  require @is_ready()

  must_start = @life is :starting
  @life = :live
  @is_running = true
  Turn {
    actor,
    restarts: @restarts,
    must_start,
    state: @state.take(),
    batch: @mailbox.take_batch(batch_size),
  }
}

internal fn Slot.end_turn(edit self, take turn: Turn<State, Message>) {
  require @is_running

  // If a restart was ordered during the turn, that deals with its failure too.
  if turn.state is none and @life is :live { @life = :paused }
  @state = take turn.state
  @mailbox.put_back(take turn.batch)
  @is_running = false
}

internal fn Slot.pause(edit self) { @life = :paused }

internal fn Slot.restart(edit self) {
  @life = :starting
  @restarts += 1
}

internal fn Slot.vacate(edit self) -> (State?, Mailbox<Message>) {
  (@state.take(), replace(edit @mailbox, Mailbox.new()))
}
