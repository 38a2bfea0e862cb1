// The senders that are waiting for room, in a line for each mailbox.
//
// A sender leaves its message in the line, and is woken once that has gone into the mailbox. So
// room wakes only those that it serves, and nobody can lose a race for it.

import tasks
import ./slots { Slot }

// A sender's place in the line for the slot at position `at`. Later senders have larger numbers.
internal data Ticket { at: Size, number: Size, notify: tasks.Notify }

internal data Sender<Message: Owned> { ticket: Ticket, message: Message }

// A mailbox has no entry while nobody is waiting for it.
internal type Lines<Message: Owned> {
  by_slot: Map<Size, Deque<Sender<Message>>> = Map(),
  ticket_count: Size = 0,
}

internal fn Lines.new() -> Lines<Message> { Lines {} }

internal fn Lines.join(edit self, at: Size, take message: Message) -> Ticket uses tasks {
  ticket = Ticket { at, number: @ticket_count, notify: tasks.Notify.new() }
  @ticket_count += 1
  @by_slot.get_or_insert(at, Deque()).push_back(Sender { ticket, message })
  ticket
}

// Whether the line has moved past this ticket.
internal fn Lines.has_passed(self, ticket: Ticket) -> Bool {
  first = (@by_slot.get(ticket.at) else return true).first() else return true
  first.ticket.number > ticket.number
}

// Takes a sender's message back, unless it has gone into the mailbox.
internal fn Lines.leave(edit self, ticket: Ticket) -> Message? {
  if @has_passed(ticket) { return none }
  line = try @by_slot.get(ticket.at)
  for place, sender in line {
    if sender.ticket.number == ticket.number { return @remove(ticket.at, place).message }
  }

  none
}

// Moves messages from the front of a slot's line into its mailbox, for as long as there's room.
internal fn Lines.admit<Message: Owned, State: Owned>(
  edit self,
  at: Size,
  edit slot: Slot<State, Message>,
) uses tasks {
  while slot.has_room() and @by_slot.has(at) {
    Sender { ticket, message } = @remove(at, 0)
    slot.accept(message)
    ticket.notify.wake_all()
  }
}

internal fn Lines.wake_all(self) uses tasks {
  for _, line in @by_slot {
    for sender in line { sender.ticket.notify.wake_all() }
  }
}

fn Lines.remove(edit self, at: Size, place: Size) -> Sender<Message> {
  edit line = @by_slot[at]
  sender = line.remove(place)
  if line.is_empty() { _ = @by_slot.swap_remove(at) }
  sender
}
