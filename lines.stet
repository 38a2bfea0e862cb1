// The senders that are waiting for room, in a line for each mailbox.
//
// A sender leaves its message in the line, and is woken once that has gone into the mailbox. So
// room wakes only those that it serves, and nobody can lose a race for it.

import tasks
import ./slots { Slot }

// A sender's place in the line for the slot at position `at`. Later senders have larger numbers.
internal data Ticket { at: Size, number: Size, notify: tasks.Notify }

fn Ticket.wake(self) { @notify.wake_all() }

internal data Sender<Message: Owned> { ticket: Ticket, message: Message }

// A mailbox has no entry while nobody is waiting for it.
internal type Lines<Message: Owned> {
  by_slot: Map<Size, Deque<Sender<Message>>> = Map(),
  ticket_count: Size = 0,
}
  claim every _, line in @by_slot { line.size > 0 }
  claim every _, line in @by_slot {
    every sender in line { sender.ticket.number < @ticket_count }
  }
  claim every _, line in @by_slot { is_in_order(line.items()) }

internal fn Lines.new() -> Lines<Message> {
  claim every at: Size { result.senders(at).size == 0 }

  Lines {}
}

internal fn Lines.join(edit self, at: Size, take message: Message) -> Ticket uses tasks {
  claim result.at == at and @differs_only_at(at, old self)
  claim identical(
    @senders(at),
    (old self).senders(at) + [Sender { ticket: result, message: old message }],
  )

  ticket = Ticket { at, number: @ticket_count, notify: tasks.Notify.new() }
  @ticket_count += 1
  @by_slot.get_or_insert(at, Deque()).push_back(Sender { ticket, message })
  ticket
}

// Whether the line has moved past this ticket.
internal fn Lines.has_passed(self, ticket: Ticket) -> Bool {
  claim result == every sender in @senders(ticket.at) { sender.ticket.number > ticket.number }

  first = (@by_slot.get(ticket.at) else return true).first() else return true
  first.ticket.number > ticket.number
}

// Takes a sender's message back, unless it has gone into the mailbox.
internal fn Lines.leave(edit self, ticket: Ticket) -> Message? {
  claim @has_given_back(result, ticket, old self)

  if @has_passed(ticket) { return none }
  line = try @by_slot.get(ticket.at)
  for place, sender in line {
    if sender.ticket.number == ticket.number { return @remove(ticket.at, place).message }
  }

  none
}

// Moves messages from the front of a slot's line into its mailbox, for as long as there's room.
internal fn Lines.admit<Message: Owned, State: Owned>(
  edit self,
  at: Size,
  edit slot: Slot<State, Message>,
) uses tasks {
  spec mail = (old slot).waiting() + (old self).messages(at)

  proved require not slot.is_finished()

  claim @has_served(at, old self) and @differs_only_at(at, old self)
  claim identical(slot.waiting() + @messages(at), mail) and slot.differs_only_in_mail(old slot)
  claim @senders(at).size == 0 or not slot.has_room()

  while slot.has_room() and @by_slot.has(at) {
    invariant @has_served(at, old self) and @differs_only_at(at, old self)
    invariant identical(slot.waiting() + @messages(at), mail)
      and slot.differs_only_in_mail(old slot)

    Sender { ticket, message } = @remove(at, 0)
    slot.accept(message)
    ticket.wake()
  }
}

internal fn Lines.wake(self, at: Size) uses tasks {
  claim every sender in @senders(at) { was_woken(sender) }

  if @by_slot.get(at) is some(line) { wake_each(line) }
}

internal fn Lines.wake_all(self) uses tasks {
  claim every at: Size {
    every sender in @senders(at) { was_woken(sender) }
  }

  for _, line in @by_slot {
    invariant every done: Size {
      _rest.has(done) or every sender in @senders(done) { was_woken(sender) }
    }

    wake_each(line)
  }
}

fn wake_each<Message: Owned>(line: Deque<Sender<Message>>) {
  claim every sender in line { was_woken(sender) }

  for sender in line { sender.ticket.wake() }
}

fn Lines.remove(edit self, at: Size, place: Size) -> Sender<Message> {
  proved require place < @senders(at).size

  claim identical(result, (old self).senders(at)[place])
  claim identical(@senders(at), (old self).senders(at).without(place))
  claim @differs_only_at(at, old self)

  edit line = @by_slot[at]
  proof stays_in_order(line.items(), place)
  sender = line.remove(place)
  if line.is_empty() { _ = @by_slot.swap_remove(at) }
  sender
}

// The line for the slot at this position, from its front.
internal spec fn Lines.senders(self, at: Size) -> [Sender<Message>] {
  if @by_slot.get(at) is some(line) { line.items() } else { [] }
}

internal spec fn Lines.messages(self, at: Size) -> [Message] {
  @senders(at).map(sender => sender.message)
}

internal spec fn Lines.differs_only_at(self, at: Size, before: Lines<Message>) -> Bool {
  every other: Size {
    other == at or identical(@senders(other), before.senders(other))
  }
}

// Whether the line has only lost senders from its front, and each of those was woken.
internal spec fn Lines.has_served(self, at: Size, before: Lines<Message>) -> Bool {
  served = before.senders(at).size - @senders(at).size
  served >= 0
    and identical(@senders(at), before.senders(at)[served..])
    and every place in 0..served { was_woken(before.senders(at)[place]) }
}

// Whether just this ticket's sender has left, with its own message, or else wasn't there.
internal spec fn Lines.has_given_back(
  self,
  unsent: Message?,
  ticket: Ticket,
  before: Lines<Message>,
) -> Bool {
  line = before.senders(ticket.at)
  @differs_only_at(ticket.at, before)
    and if unsent is some(message) {
      any place, sender in line {
        sender.ticket.number == ticket.number
          and identical(sender.message, message)
          and identical(@senders(ticket.at), line.without(place))
      }
    } else {
      identical(@senders(ticket.at), line)
        and every sender in line { sender.ticket.number != ticket.number }
    }
}

internal spec fn was_woken<Message: Owned>(sender: Sender<Message>) -> Bool {
  Ticket.wake(sender.ticket) called
}

spec fn is_in_order<Message: Owned>(line: [Sender<Message>]) -> Bool {
  every later in 0..line.size {
    every earlier in 0..later { line[earlier].ticket.number < line[later].ticket.number }
  }
}

proof fn stays_in_order<Message: Owned>(line: [Sender<Message>], place: Int) {
  require is_in_order(line), 0 <= place < line.size

  claim is_in_order(line.without(place))
}
