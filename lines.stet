// The senders that are waiting for room, in a line for each mailbox.
//
// A sender leaves its message in the line, and is woken once that has gone into the mailbox. So
// room wakes only those that it serves, and nobody can lose a race for it.
//
// A delayed message that falls due at a full mailbox joins the line too, with no task behind it.
//
// A line belongs to an address and not to a slot, since a finished actor's senders may still be in
// it when the slot has gone to another.

import sorted { SortedMap }
import tasks
import ./mailboxes { Mailbox }
import ./slots { Slot }
import ./trees { Address }

// A sender's place in the line for the mailbox of `to`. Later senders have larger numbers.
internal data Ticket { to: Address, number: Size, notify: tasks.Notify, is_delayed: Bool }

fn Ticket.wake(self) {
  if not @is_delayed { @notify.wake_all() }
}

internal data Sender<Message: Owned> { ticket: Ticket, message: Message }

// One mailbox's senders, by ticket number. So one can leave however many are ahead or behind.
type Line<Message: Owned> { by_number: SortedMap<Int, Sender<Message>> = SortedMap.new() }
  claim @by_number.is_valid()
  claim every it in @by_number.entries() { it.key == it.value.ticket.number }

fn Line.is_empty(self) -> Bool {
  claim result == (@senders().size == 0)

  @by_number.is_empty()
}

fn Line.first_number(self) -> Int? {
  claim (result is none) == (@senders().size == 0)
  claim if result is some(number) { number == @senders()[0].ticket.number }
  claim every sender in @senders() { result is some(number) and number <= sender.ticket.number }

  @by_number.first()?.key
}

fn Line.push(edit self, take sender: Sender<Message>) {
  proved require every earlier in @senders() { earlier.ticket.number < sender.ticket.number }

  claim identical(@senders(), (old self).senders() + [old sender])

  _ = @by_number.put(sender.ticket.number, sender)
}

fn Line.pop(edit self) -> Sender<Message>? {
  spec before = (old self).senders()

  claim if result is some(sender) {
    before.size > 0 and identical(sender, before[0]) and identical(@senders(), before[1..])
  } else {
    before.size == 0 and @senders().size == 0
  }

  take (try @by_number.pop_first()).value
}

fn Line.remove(edit self, number: Int) -> Sender<Message>? {
  spec before = (old self).senders()

  claim if result is some(gone) {
    any place, sender in before {
      sender.ticket.number == number
        and identical(sender, gone)
        and identical(@senders(), before.without(place))
    }
  } else {
    identical(@senders(), before) and every sender in before { sender.ticket.number != number }
  }

  @by_number.remove(number)
}

fn Line.wake(self) {
  claim every sender in @senders() { was_woken(sender) }

  for it in @by_number.iter() { it.value.ticket.wake() }
}

spec fn Line.senders(self) -> [Sender<Message>] { @by_number.entries().map(it => it.value) }

// A mailbox has no entry while nobody is waiting for it.
internal type Lines<Message: Owned> {
  by_actor: Map<Address, Line<Message>> = Map(),
  ticket_count: Size = 0,
}
  claim every _, line in @by_actor { line.senders().size > 0 }
  claim every _, line in @by_actor {
    every sender in line.senders() { sender.ticket.number < @ticket_count }
  }

internal fn Lines.new() -> Lines<Message> {
  claim every to: Address { result.senders(to).size == 0 }

  Lines {}
}

internal fn Lines.join(edit self, to: Address, take message: Message, is_delayed: Bool) -> Ticket
    uses tasks {
  claim result.to == to and result.is_delayed == is_delayed and @differs_only_at(to, old self)
  claim identical(
    @senders(to),
    (old self).senders(to) + [Sender { ticket: result, message: old message }],
  )

  ticket = Ticket { to, number: @ticket_count, notify: tasks.Notify.new(), is_delayed }
  @ticket_count += 1
  @by_actor.get_or_insert(to, Line {}).push(Sender { ticket, message })
  ticket
}

// Whether the line has moved past this ticket.
internal fn Lines.has_passed(self, ticket: Ticket) -> Bool {
  claim result == every sender in @senders(ticket.to) { sender.ticket.number > ticket.number }

  first = (@by_actor.get(ticket.to) else return true).first_number() else return true
  first > ticket.number
}

// Takes a sender's message back, unless it has gone into the mailbox.
internal fn Lines.leave(edit self, ticket: Ticket) -> Message? {
  claim @has_given_back(result, ticket, old self)

  edit line = try @by_actor.get(ticket.to)
  sender = try line.remove(ticket.number)
  if line.is_empty() { _ = @by_actor.swap_remove(ticket.to) }
  take sender.message
}

// Moves messages from the front of a slot's line into its mailbox, for as long as there's room.
internal fn Lines.admit<Message: Owned, State: Owned>(edit self, edit slot: Slot<State, Message>)
    uses tasks {
  spec to = old slot.address
  spec mail = (old slot).waiting() + (old self).messages(to)

  proved require not slot.is_finished()

  claim @has_served(to, old self) and @differs_only_at(to, old self)
  claim identical(slot.waiting() + @messages(to), mail) and slot.differs_only_in_mail(old slot)
  claim @senders(to).size == 0 or not slot.has_room()

  while slot.has_room() and take @pop(slot.address) is some(Sender { ticket, message }) {
    // Each pass only moves the boundary between the mailbox and its line.
    invariant identical(slot.waiting() + @messages(to), mail)
      and slot.differs_only_in_mail(old slot)

    slot.accept(message)
    ticket.wake()
  }
}

// Moves a line's delayed messages to the back of `unread`. Any others stay for their senders to
// take.
internal fn Lines.take_delayed(edit self, to: Address, edit unread: Mailbox<Message>) {
  spec whole = (old self).senders(to)

  claim identical(unread.messages(), (old unread).messages() + delayed_among(whole))
  claim identical(@senders(to), waiting_among(whole)) and @differs_only_at(to, old self)

  var line = @by_actor.swap_remove(to) else return
  var others = Line<Message> {}
  spec var done = 0
  while take line.pop() is some(sender) {
    invariant 0 <= done <= whole.size and identical(line.senders(), whole[done..])
    invariant identical(others.senders(), waiting_among(whole[..done]))
    invariant identical(unread.messages(), (old unread).messages() + delayed_among(whole[..done]))
    invariant every earlier in others.senders() {
      earlier.ticket.number < @ticket_count
        and every later in line.senders() { earlier.ticket.number < later.ticket.number }
    }

    spec done += 1
    if sender.ticket.is_delayed { unread.push(take sender.message) } else { others.push(sender) }
  }

  if not others.is_empty() { @by_actor[to] = others }
}

internal fn Lines.wake(self, to: Address) uses tasks {
  claim every sender in @senders(to) { was_woken(sender) }

  if @by_actor.get(to) is some(line) { line.wake() }
}

internal fn Lines.wake_all(self) uses tasks {
  claim every to: Address {
    every sender in @senders(to) { was_woken(sender) }
  }

  for _, line in @by_actor { line.wake() }
}

fn Lines.pop(edit self, to: Address) -> Sender<Message>? {
  spec before = (old self).senders(to)

  claim if result is some(sender) {
    before.size > 0 and identical(sender, before[0]) and identical(@senders(to), before[1..])
  } else {
    before.size == 0 and @senders(to).size == 0
  }

  claim @differs_only_at(to, old self)

  edit line = try @by_actor.get(to)
  sender = line.pop()
  if line.is_empty() { _ = @by_actor.swap_remove(to) }
  sender
}

// The line for this actor's mailbox, from its front.
internal spec fn Lines.senders(self, to: Address) -> [Sender<Message>] {
  if @by_actor.get(to) is some(line) { line.senders() } else { [] }
}

internal spec fn Lines.messages(self, to: Address) -> [Message] {
  @senders(to).map(sender => sender.message)
}

internal spec fn Lines.differs_only_at(self, to: Address, before: Lines<Message>) -> Bool {
  every other: Address {
    other == to or identical(@senders(other), before.senders(other))
  }
}

// Whether the line has only lost senders from its front, and each of those was woken.
internal spec fn Lines.has_served(self, to: Address, before: Lines<Message>) -> Bool {
  served = before.senders(to).size - @senders(to).size
  served >= 0
    and identical(@senders(to), before.senders(to)[served..])
    and every place in 0..served { was_woken(before.senders(to)[place]) }
}

// Whether just this ticket's sender has left, with its own message, or else wasn't there.
internal spec fn Lines.has_given_back(
  self,
  unsent: Message?,
  ticket: Ticket,
  before: Lines<Message>,
) -> Bool {
  line = before.senders(ticket.to)
  @differs_only_at(ticket.to, before)
    and if unsent is some(message) {
      any place, sender in line {
        sender.ticket.number == ticket.number
          and identical(sender.message, message)
          and identical(@senders(ticket.to), line.without(place))
      }
    } else {
      identical(@senders(ticket.to), line)
        and every sender in line { sender.ticket.number != ticket.number }
    }
}

internal spec fn delayed_among<Message: Owned>(line: [Sender<Message>]) -> [Message] {
  line.filter(sender => sender.ticket.is_delayed).map(sender => sender.message)
}

internal spec fn waiting_among<Message: Owned>(line: [Sender<Message>]) -> [Sender<Message>] {
  line.filter(sender => not sender.ticket.is_delayed)
}

internal spec fn was_woken<Message: Owned>(sender: Sender<Message>) -> Bool {
  Ticket.wake(sender.ticket) called
}
