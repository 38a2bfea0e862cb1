// How a message gets into a mailbox, or back to its sender.
//
// Each way of sending is one step under the lock of the actor's shard. A send that has no delay
// first releases the delayed messages that are due there, since those count as sent before it.

part of actors

// - `full`: the mailbox had no room.
// - `stopped`: the system stopped before the actor got to the message.
// - `no_such_actor`: the address is from another tree, and this one has no actor with its number.
// - `finished`: the actor was finished before it got to the message.
pub type Reason = full | stopped | no_such_actor | finished

// A message that its actor will never get.
pub data Undelivered<Message: Owned> { to: Address, message: Message, reason: Reason }

pub Undelivered<Message> is Shown {
  fn text(self) -> LogLine {
    match @reason {
      :full => "the mailbox of {@to} is full"
      :stopped => "{@to} has stopped"
      :no_such_actor => "there is no {@to}"
      :finished => "{@to} is finished"
    }
  }
}

// What became of a message whose sender is willing to wait for room.
internal type Delivery<Message: Owned> =
  | accepted
  | refused(Undelivered<Message>)
  | in_line(lines.Ticket)

// Puts a message in an actor's mailbox, without waiting. If it can't, the failure has the message.
pub fn send<Role: Owned, State: Owned, Message: Owned>(
  mail: port Mailboxes<Role, State, Message>,
  to: Address,
  take message: Message,
) fails Undelivered<Message> {
  refused = mail.release_and_deliver(key_of(to), to, message) else return
  fail confirmed(mail, refused)
}

// Like `send`, but if the mailbox is full, it waits up to `timeout` for room, which goes to whoever
// has waited longest. If the time runs out or the task is canceled, it fails with the reason
// `:full`. A cancel only ends the wait, so a canceled task can still send to a mailbox with room.
// If the actor is finished meanwhile, it fails at once with the reason `:finished`.
//
// Careful: an actor is given no mail while it waits here. So if actors wait for room in each
// other's mailboxes, nothing makes any until one of them times out.
pub fn send_when_room<Role: Owned, State: Owned, Message: Owned>(
  mail: port Mailboxes<Role, State, Message>,
  to: Address,
  take message: Message,
  timeout: Duration,
) fails Undelivered<Message> uses tasks {
  // Otherwise a loop of these would keep the thread's other tasks waiting while there's room.
  _ = tasks.yield_now()

  key = key_of(to)
  refused = match take mail.release_and_deliver_or_join_line(key, to, message) {
    :accepted => return
    :refused(letter) => letter
    :in_line(ticket) => {
      in_time = wait_in_line(mail, ticket, timeout)
      unsent = mail.leave_line(key, ticket) else return
      reason: Reason = if not in_time {
        :full
      } else if mail.is_struck_off(system_key, to) {
        :finished
      } else {
        :stopped
      }

      Undelivered { to, message: unsent, reason }
    }
  }

  fail confirmed(mail, refused)
}

// Like `send`, but the message only goes on to the mailbox once `delay` is over, counting from this
// call. Until then it takes no room there, and doesn't keep the system from being idle. If the
// mailbox is full by then, the message waits in line for room. If the system stops or the actor is
// finished first, it's reported with the rest of the actor's mail, whether or not it's due. It
// never falls due once `shut_down` has been called.
//
// A delay of zero or less makes this a plain `send`, which is the only way to fail with `:full`.
pub fn send_after<Role: Owned, State: Owned, Message: Owned>(
  mail: port Mailboxes<Role, State, Message>,
  to: Address,
  take message: Message,
  delay: Duration,
) fails Undelivered<Message> {
  if delay <= 0s { return send(mail, to, message) }
  refused = mail.deliver_later(key_of(to), to, message, delay) else return
  fail confirmed(mail, refused)
}

// Returns false if the time runs out or the task is canceled first.
fn wait_in_line<Role: Owned, State: Owned, Message: Owned>(
  mail: port Mailboxes<Role, State, Message>,
  ticket: lines.Ticket,
  timeout: Duration,
) -> Bool uses tasks {
  key = key_of(ticket.to)
  is_listed = announce_wait(mail, ticket)
  in_time = ticket.notify.wait_until(timeout, () => mail.is_wait_over(key, ticket))
  if is_listed { mail.unlist_wait(system_key, ticket) }
  in_time
}

// What a send or an add fails with.
trait Refused { is_for_stop(self) -> Bool }

Undelivered<Message> is Refused {
  fn is_for_stop(self) -> Bool { @reason is :stopped }
}

// Returns a refusal once it's wholly true. A caller that's told of a stop mustn't go on to find
// another shard still open.
fn confirmed<Role: Owned, State: Owned, Message: Owned, Answer: Owned + Refused>(
  mail: port Shard<Role, State, Message>,
  take refused: Answer,
) -> Answer {
  if refused.is_for_stop() { close_all(mail) }
  refused
}

// The shard's part in `send`.
internal fn Shard.release_and_deliver(
  edit self,
  key: Int,
  to: Address,
  take message: Message,
) -> Undelivered<Message>? uses tasks, Clock.monotonic {
  claim any Shard<Role, State, Message>.release_due(released) returned _ {
    released.has_released(old self)
      and @has_delivered(result, to, old message, released)
      and identical(@lines, released.lines)
      and identical(@timers, released.timers)
  }

  @release_due(key)
  spec after_release = self
  answer = @deliver(key, to, message)

  // These show the prover which release the claim is about, which spares it a long search.
  prove @has_delivered(answer, to, old message, after_release)
  prove identical(@lines, after_release.lines) and identical(@timers, after_release.timers)
  answer
}

// The shard's part in `send_when_room`.
internal fn Shard.release_and_deliver_or_join_line(
  edit self,
  key: Int,
  to: Address,
  take message: Message,
) -> Delivery<Message> uses tasks, Clock.monotonic {
  claim before Shard<Role, State, Message>.deliver_or_join_line(shard, _, address, given) {
    shard.has_only_released(old self) and address == to and identical(given, old message)
  }

  claim Shard.deliver_or_join_line.calls.size == 1
    and any Shard<Role, State, Message>.deliver_or_join_line(left) returned answer {
      identical(self, left) and identical(result, answer)
    }

  @release_due(key)
  @deliver_or_join_line(key, to, message)
}

// The shard's part in `send_after`. It keeps a message until its delay is over, or else returns it.
internal fn Shard.deliver_later(
  edit self,
  _key: Int,
  to: Address,
  take message: Message,
  delay: Duration,
) -> Undelivered<Message>? uses tasks, Clock.monotonic {
  // Room plays no part, and the delay counts from now.
  claim result?.reason == (old self).bar_to(to)
  claim if result is some(refused) {
    refused.to == to and identical(refused.message, old message) and identical(self, old self)
  } else {
    last Clock.monotonic returned now
      and @timers.has_added(Delayed { to, message: old message }, now + delay, old @timers)
  }

  // A thread is only left to sleep if nothing is due sooner than it was told.
  claim if @schedule.work.is_wanted { @timers.next_due() == (old @timers).next_due() }

  if @bar_to(to) is some(reason) { return Undelivered { to, message, reason } }
  next_due = @timers.next_due()
  @timers.add(to, message, Clock.monotonic() + delay)
  if @timers.next_due() != next_due { @schedule.work.raise() }  // Or the threads would oversleep.
  none
}

// Returns why a message for this address would be refused however much room there was.
fn Shard.bar_to(self, to: Address) -> Reason? {
  claim (result is :no_such_actor) == not @knows(to)
  claim (result is :stopped) == (result is not :no_such_actor and @is_closed)
  claim (result is :finished)
    == (result is not :no_such_actor | :stopped and not @slots[position_of(to)].serves(to))
  claim result is not :full

  if not @knows(to) { return :no_such_actor }
  if @is_closed { return :stopped }
  if @slots[position_of(to)].serves(to) { none } else { :finished }
}

// Puts a message in an actor's mailbox, or else returns it.
fn Shard.deliver(edit self, _key: Int, to: Address, take message: Message) -> Undelivered<Message>?
    uses tasks {
  claim @has_delivered(result, to, old message, old self)

  if @bar_to(to) is some(reason) { return Undelivered { to, message, reason } }
  edit slot = @slots[position_of(to)]
  if not slot.has_room() { return Undelivered { to, message, reason: :full } }

  was_idle = slot.is_idle()
  slot.accept(message)
  @schedule.update(edit slot, was_idle)
  @schedule.offer_work()
  none
}

// Whether the message went to the back of its mailbox if it could, and otherwise came back.
spec fn Shard.has_delivered(
  self,
  answer: Undelivered<Message>?,
  to: Address,
  message: Message,
  before: Shard<Role, State, Message>,
) -> Bool {
  at = position_of(to)
  (answer is none) == (before.bar_to(to) is none and before.slots[at].has_room())
    and differ_only_at(at, @slots, before.slots)
    and if answer is some(refused) {
      refused.to == to
        and identical(refused.message, message)
        and refused.reason == (@bar_to(to) else Reason.full)
        and identical(self, before)
    } else {
      identical(@slots[at].waiting(), before.slots[at].waiting() + [message])
        and @slots[at].address == to
        and @slots[at].is_same_actor_as(before.slots[at])
    }
}

// Like `deliver`, but if the mailbox is full, the message waits in its line.
fn Shard.deliver_or_join_line(
  edit self,
  key: Int,
  to: Address,
  take message: Message,
) -> Delivery<Message> uses tasks {
  spec at = position_of(to)
  spec is_open = (old self).bar_to(to) is none

  claim match result {
    :accepted => is_open
      and (old @slots)[at].has_room()
      and identical(@slots[at].waiting(), (old @slots)[at].waiting() + [old message])
      and @slots[at].life == (old @slots)[at].life
      and @slots[at].has_state_of((old @slots)[at])
      and identical(@lines, old @lines)
    :in_line(ticket) => is_open
      and not @slots[at].has_room()
      and ticket.to == to
      and identical(@lines.entries(to), (old @lines).entries(to) + [ticket.entry_for(old message)])
      and identical(@slots, old @slots)
    :refused(refused) => not is_open
      and refused.to == to
      and identical(refused.message, old message)
      and @bar_to(to) == refused.reason
      and identical(self, old self)
  }

  claim differ_only_at(at, @slots, old @slots) and @lines.differs_only_at(to, old @lines)

  refused = @deliver(key, to, message) else return :accepted
  if refused.reason is not :full { return :refused(refused) }
  :in_line(@lines.join(to, take refused.message))
}

// Whether a sender's message has gone into the mailbox, or never will.
internal fn Shard.is_wait_over(self, _key: Int, ticket: lines.Ticket) -> Bool {
  claim result
    == (@is_closed
      or not @slots[position_of(ticket.to)].serves(ticket.to)
      or every entry in @lines.entries(ticket.to) { entry.number > ticket.number })

  @is_closed or not @slots[position_of(ticket.to)].serves(ticket.to) or @lines.has_passed(ticket)
}

// Returns a sender's message, unless it has gone into the mailbox.
internal fn Shard.leave_line(edit self, _key: Int, ticket: lines.Ticket) -> Message? {
  claim @lines.has_given_back(result, ticket, old @lines)

  @lines.leave(ticket)
}
