// The messages that are waiting for room, in a line for each mailbox.
//
// A sender leaves its message in the line, and is woken once that has gone into the mailbox. So
// room wakes only those that it serves, and nobody can lose a race for it.
//
// A delayed message that falls due at a full mailbox joins the line too, with no task behind it.
//
// A line belongs to an address and not to a slot, since a finished actor's senders may still be in
// it when the slot has gone to another.

import sorted { SortedMap }
import tasks
import ./mailboxes { Mailbox }
import ./slots { Slot }
import ./trees { Address }

// What a sender holds while its message is in the line for the mailbox of `to`.
internal data Ticket { to: Address, number: Size, notify: tasks.Notify }

// How a message came to be in line: its sender is waiting to be woken, or its delay is over.
internal type Origin = sender(tasks.Notify) | delay

fn Origin.wake(self) {
  if self is :sender(notify) { notify.wake_all() }
}

// A message in line. Later ones have larger numbers.
internal data Entry<Message: Owned> { number: Size, origin: Origin, message: Message }

// One mailbox's line, by number. So a sender can leave however many are ahead or behind.
type Line<Message: Owned> { by_number: SortedMap<Int, Entry<Message>> = SortedMap.new() }
  claim @by_number.is_valid()
  claim every it in @by_number.entries() { it.key == it.value.number }

fn Line.is_empty(self) -> Bool {
  claim result == (@entries().size == 0)

  @by_number.is_empty()
}

fn Line.first_number(self) -> Int? {
  claim (result is none) == (@entries().size == 0)
  claim if result is some(number) { number == @entries()[0].number }
  claim every entry in @entries() { result is some(number) and number <= entry.number }

  @by_number.first()?.key
}

fn Line.push(edit self, take entry: Entry<Message>) {
  proved require every earlier in @entries() { earlier.number < entry.number }

  claim identical(@entries(), (old self).entries() + [old entry])

  _ = @by_number.put(entry.number, entry)
}

fn Line.pop(edit self) -> Entry<Message>? {
  spec before = (old self).entries()

  claim if result is some(entry) {
    before.size > 0 and identical(entry, before[0]) and identical(@entries(), before[1..])
  } else {
    before.size == 0 and @entries().size == 0
  }

  take (try @by_number.pop_first()).value
}

fn Line.remove(edit self, number: Int) -> Entry<Message>? {
  spec before = (old self).entries()

  claim if result is some(gone) {
    any place, entry in before {
      entry.number == number
        and identical(entry, gone)
        and identical(@entries(), before.without(place))
    }
  } else {
    identical(@entries(), before) and every entry in before { entry.number != number }
  }

  @by_number.remove(number)
}

fn Line.wake(self) {
  claim every entry in @entries() { was_woken(entry) }

  for it in @by_number.iter() { it.value.origin.wake() }
}

spec fn Line.entries(self) -> [Entry<Message>] { @by_number.entries().map(it => it.value) }

// A mailbox has no entry while nobody is waiting for it.
internal type Lines<Message: Owned> {
  by_actor: Map<Address, Line<Message>> = Map(),
  entry_count: Size = 0,
}
  claim every _, line in @by_actor { line.entries().size > 0 }
  claim every _, line in @by_actor {
    every entry in line.entries() { entry.number < @entry_count }
  }

internal fn Lines.new() -> Lines<Message> {
  claim every to: Address { result.entries(to).size == 0 }

  Lines {}
}

// Puts a sender's message at the back of a line.
internal fn Lines.join(edit self, to: Address, take message: Message) -> Ticket uses tasks {
  claim result.to == to and @differs_only_at(to, old self)
  claim identical(@entries(to), (old self).entries(to) + [result.entry_for(old message)])

  notify = tasks.Notify.new()
  Ticket { to, number: @push(to, :sender(notify), message), notify }
}

// Puts a message at the back of a line, and returns its number.
internal fn Lines.push(edit self, to: Address, origin: Origin, take message: Message) -> Size {
  claim @differs_only_at(to, old self)
  claim identical(
    @entries(to),
    (old self).entries(to) + [Entry { number: result, origin, message: old message }],
  )

  number = @entry_count
  @entry_count += 1
  @by_actor.get_or_insert(to, Line {}).push(Entry { number, origin, message })
  number
}

// Whether the line has moved past this ticket.
internal fn Lines.has_passed(self, ticket: Ticket) -> Bool {
  claim result == every entry in @entries(ticket.to) { entry.number > ticket.number }

  first = (@by_actor.get(ticket.to) else return true).first_number() else return true
  first > ticket.number
}

// Takes a sender's message back, unless it has gone into the mailbox.
internal fn Lines.leave(edit self, ticket: Ticket) -> Message? {
  claim @has_given_back(result, ticket, old self)

  edit line = try @by_actor.get(ticket.to)
  entry = try line.remove(ticket.number)
  if line.is_empty() { _ = @by_actor.swap_remove(ticket.to) }
  take entry.message
}

// Moves messages from the front of a slot's line into its mailbox, for as long as there's room.
internal fn Lines.admit<Message: Owned, State: Owned>(edit self, edit slot: Slot<State, Message>)
    uses tasks {
  spec to = old slot.address
  spec mail = (old slot).waiting() + (old self).messages(to)

  proved require not slot.is_finished()

  claim @has_served(to, old self) and @differs_only_at(to, old self)
  claim identical(slot.waiting() + @messages(to), mail) and slot.differs_only_in_mail(old slot)
  claim @entries(to).size == 0 or not slot.has_room()

  while slot.has_room() and take @pop(slot.address) is some(Entry { origin, message, .. }) {
    // Each pass only moves the boundary between the mailbox and its line.
    invariant identical(slot.waiting() + @messages(to), mail)
      and slot.differs_only_in_mail(old slot)

    slot.accept(message)
    origin.wake()
  }
}

// Moves a line's delayed messages to the back of `unread`. Any others stay for their senders to
// take.
internal fn Lines.take_delayed(edit self, to: Address, edit unread: Mailbox<Message>) {
  spec whole = (old self).entries(to)

  claim identical(unread.messages(), (old unread).messages() + delayed_among(whole))
  claim identical(@entries(to), waiting_among(whole)) and @differs_only_at(to, old self)

  var line = @by_actor.swap_remove(to) else return
  var others = Line<Message> {}
  spec var done = 0
  while take line.pop() is some(entry) {
    invariant 0 <= done <= whole.size and identical(line.entries(), whole[done..])
    invariant identical(others.entries(), waiting_among(whole[..done]))
    invariant identical(unread.messages(), (old unread).messages() + delayed_among(whole[..done]))
    invariant every earlier in others.entries() {
      earlier.number < @entry_count
        and every later in line.entries() { earlier.number < later.number }
    }

    spec done += 1
    if entry.origin is :delay { unread.push(take entry.message) } else { others.push(entry) }
  }

  if not others.is_empty() { @by_actor[to] = others }
}

internal fn Lines.wake(self, to: Address) uses tasks {
  claim every entry in @entries(to) { was_woken(entry) }

  if @by_actor.get(to) is some(line) { line.wake() }
}

internal fn Lines.wake_all(self) uses tasks {
  claim every to: Address {
    every entry in @entries(to) { was_woken(entry) }
  }

  for _, line in @by_actor { line.wake() }
}

fn Lines.pop(edit self, to: Address) -> Entry<Message>? {
  spec before = (old self).entries(to)

  claim if result is some(entry) {
    before.size > 0 and identical(entry, before[0]) and identical(@entries(to), before[1..])
  } else {
    before.size == 0 and @entries(to).size == 0
  }

  claim @differs_only_at(to, old self)

  edit line = try @by_actor.get(to)
  entry = line.pop()
  if line.is_empty() { _ = @by_actor.swap_remove(to) }
  entry
}

// The line for this actor's mailbox, from its front.
internal spec fn Lines.entries(self, to: Address) -> [Entry<Message>] {
  if @by_actor.get(to) is some(line) { line.entries() } else { [] }
}

internal spec fn Lines.messages(self, to: Address) -> [Message] {
  @entries(to).map(entry => entry.message)
}

internal spec fn Lines.differs_only_at(self, to: Address, before: Lines<Message>) -> Bool {
  every other: Address {
    other == to or identical(@entries(other), before.entries(other))
  }
}

// Whether the line has only lost entries from its front, and each of those was woken.
internal spec fn Lines.has_served(self, to: Address, before: Lines<Message>) -> Bool {
  served = before.entries(to).size - @entries(to).size
  served >= 0
    and identical(@entries(to), before.entries(to)[served..])
    and every place in 0..served { was_woken(before.entries(to)[place]) }
}

// Whether just this ticket's sender has left, with its own message, or else wasn't there.
internal spec fn Lines.has_given_back(
  self,
  unsent: Message?,
  ticket: Ticket,
  before: Lines<Message>,
) -> Bool {
  line = before.entries(ticket.to)
  @differs_only_at(ticket.to, before)
    and if unsent is some(message) {
      any place, entry in line {
        entry.number == ticket.number
          and identical(entry.message, message)
          and identical(@entries(ticket.to), line.without(place))
      }
    } else {
      identical(@entries(ticket.to), line) and every entry in line { entry.number != ticket.number }
    }
}

// What's in line for the sender that holds this ticket.
internal spec fn Ticket.entry_for<Message: Owned>(self, message: Message) -> Entry<Message> {
  Entry { number: @number, origin: :sender(@notify), message }
}

internal spec fn delayed_among<Message: Owned>(line: [Entry<Message>]) -> [Message] {
  line.filter(entry => entry.origin is :delay).map(entry => entry.message)
}

internal spec fn waiting_among<Message: Owned>(line: [Entry<Message>]) -> [Entry<Message>] {
  line.filter(entry => entry.origin is not :delay)
}

internal spec fn was_woken<Message: Owned>(entry: Entry<Message>) -> Bool {
  Origin.wake(entry.origin) called
}
