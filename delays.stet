// How a message is sent after a delay. It's kept in its actor's shard, and has no task or thread of
// its own. A thread releases what has fallen due as it comes to a shard, and one that's out of work
// sleeps no longer than until the next is due.
//
// A send and a test for idleness release those too, under the same lock. So however busy the
// threads are, nobody can tell that a message didn't move at the moment that it fell due.

part of actors

// Like `send`, but the message only goes on to the mailbox once `delay` is over, counting from this
// call. Until then it takes no room there, and doesn't keep the system from being idle. If the
// mailbox is full by then, the message waits in line for room. If the system stops or the actor is
// finished first, it's reported with the rest of the actor's mail, whether or not it's due.
//
// A delay of zero or less makes this a plain `send`, which is the only way to fail with `:full`.
pub fn send_after<Role: Owned, State: Owned, Message: Owned>(
  mail: port Mailboxes<Role, State, Message>,
  to: Address,
  take message: Message,
  delay: Duration,
) fails Undelivered<Message> {
  if delay <= 0s { return send(mail, to, message) }
  refused = mail.post_later(key_of(to), to, message, delay) else return
  if refused.reason is :stopped { close_all(mail) }
  fail refused
}

// Keeps a message until its delay is over, or else returns it.
internal fn Shard.post_later(
  edit self,
  _key: Int,
  to: Address,
  take message: Message,
  delay: Duration,
) -> Undelivered<Message>? uses tasks, Clock.monotonic {
  if @bar_to(to) is some(reason) { return Undelivered { to, message, reason } }
  next_due = @timers.next_due()
  @timers.add(to, message, Clock.monotonic() + delay)
  if @timers.next_due() != next_due { @schedule.work.raise() }  // Or the threads would oversleep.
  none
}

// Moves each message that's due into its actor's mailbox, or its line if the mailbox won't take it.
fn Shard.release_due(edit self, key: Int) uses tasks, Clock.monotonic {
  if @timers.is_empty() or @is_closed { return }
  now = Clock.monotonic()
  while take @timers.pop_due(now) is some(Delayed { to, message }) {
    refused = @deliver(key, to, message) else continue
    _ = @lines.join(to, take refused.message, is_delayed: true)
  }
}

// Like `deliver`, but behind whatever has fallen due.
internal fn Shard.post(
  edit self,
  key: Int,
  to: Address,
  take message: Message,
) -> Undelivered<Message>? uses tasks, Clock.monotonic {
  @release_due(key)
  @deliver(key, to, message)
}

internal fn Shard.post_or_join_line(
  edit self,
  key: Int,
  to: Address,
  take message: Message,
) -> Delivery<Message> uses tasks, Clock.monotonic {
  @release_due(key)
  @deliver_or_join_line(key, to, message)
}

// Begins the first turn of a thread's visit.
internal fn Shard.first_turn(edit self, key: Int, batch_size: Size) -> Turn<State, Message>?
    uses tasks, Clock.monotonic {
  @release_due(key)
  @next_turn(key, none, batch_size)
}

// Returns how long a thread may sleep. If that's more than zero, it has asked for a wake.
internal fn Shard.time_to_work(edit self, key: Int) -> Duration uses tasks, Clock.monotonic {
  @release_due(key)
  if @poll(key, :work) { return 0s }
  if @timers.next_due() is some(due) { due - Clock.monotonic() } else { forever }
}
