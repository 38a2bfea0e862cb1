// What becomes of a message that has a delay. It's kept in its actor's shard, and has no task or
// thread of its own. A thread releases what has fallen due as it comes to a shard, and one that's
// out of work sleeps no longer than until the next is due.
//
// A send and a test for idleness release those too, under the same lock. So however busy the
// threads are, nobody can tell that a message didn't move at the moment that it fell due.

part of actors

// Keeps any more messages from falling due. That includes the shards that aren't in use yet, since
// actors can still be added.
fn cut_off_delays<Role: Owned, State: Owned, Message: Owned>(
  mail: port Shard<Role, State, Message>,
) {
  var cutoff = MonotonicTime.distant_future()
  for key in 0..max_shards { cutoff = mail.cut_off(key, cutoff) }
}

// Brings the cutoff forward to now, or to `latest` if that's sooner, and returns it.
internal fn Shard.cut_off(edit self, _key: Int, latest: MonotonicTime) -> MonotonicTime
    uses Clock.monotonic {
  claim last Clock.monotonic returned now and @cutoff == min(old @cutoff, min(latest, now))
  claim result == @cutoff

  @cutoff = min(@cutoff, min(latest, Clock.monotonic()))
  @cutoff
}

// Moves each message that's due into its actor's mailbox, or its line if the mailbox won't take it.
fn Shard.release_due(edit self, key: Int) uses tasks, Clock.monotonic {
  spec pending = (old @timers).pending()

  claim @has_released(old self)

  // That's exactly those that are due, and a shard that has none doesn't even read the clock.
  claim if pending.size == 0 or @is_closed {
    identical(self, old self) and Clock.monotonic never called
  } else {
    last Clock.monotonic returned now and every at, it in pending {
      (at < pending.size - @timers.pending().size) == (it.key.due <= min(now, @cutoff))
    }
  }

  if @timers.is_empty() or @is_closed { return }
  now = min(Clock.monotonic(), @cutoff)
  while take @timers.pop_due(now) is some(Delayed { to, message }) {
    invariant @has_released(old self) and not @is_closed
    invariant every at in 0..pending.size - @timers.pending().size { pending[at].key.due <= now }

    refused = @deliver(key, to, message) else continue
    _ = @lines.push(to, :delay, take refused.message)
  }
}

// Returns how long a thread may sleep. If that's more than zero, it has asked for a wake.
internal fn Shard.time_to_work(edit self, key: Int) -> Duration uses tasks, Clock.monotonic {
  claim @has_only_released(old self)
  claim if result > 0s { @schedule.work.is_wanted }
  claim every it in @timers.pending() {
    result <= 0s
      or it.key.due > @cutoff
      or (last Clock.monotonic returned now and result <= it.key.due - now)
  }

  // A message that will never fall due doesn't keep a thread awake.
  claim if every it in @timers.pending() { it.key.due > @cutoff } {
    result == if @is_closed or @schedule.ready.size > 0 { 0s } else { forever }
  }

  @release_due(key)
  if @poll(key, :work) { return 0s }
  if @timers.next_due() is some(due) and due <= @cutoff { due - Clock.monotonic() } else { forever }
}

// Whether the first few timers, if any, have gone in order to the back of their own actors' mail.
spec fn Shard.has_released(self, before: Shard<Role, State, Message>) -> Bool {
  pending = before.timers.pending()
  count = pending.size - @timers.pending().size
  count >= 0
    and identical(@timers.pending(), pending[count..])
    and @slots.size == before.slots.size
    and every at, slot in before.slots {
      @slots[at].is_same_actor_as(slot)
        and (slot.life is :gone
          or identical(
            @slots[at].waiting() + @lines.messages(slot.address),
            slot.waiting()
              + before.lines.messages(slot.address)
              + timers.messages_for(slot.address, pending[..count]),
          ))
    }
}

// Whether what's due has been released, and nothing else has happened to any actor or its mail.
spec fn Shard.has_only_released(self, before: Shard<Role, State, Message>) -> Bool {
  Shard.release_due returned _ and @has_released(before)
}

// Whether `unread` is all that the actor had coming, in order, apart from what waiting senders will
// take back.
spec fn Shard.has_given_up(
  self,
  unread: Mailbox<Message>,
  actor: Address,
  before: Shard<Role, State, Message>,
) -> Bool {
  (line, pending) = (before.lines.entries(actor), before.timers.pending())
  identical(
    unread.messages(),
    before.slots[position_of(actor)].waiting()
      + lines.delayed_among(line)
      + timers.messages_for(actor, pending),
  )
    and identical(@lines.entries(actor), lines.waiting_among(line))
    and @lines.differs_only_at(actor, before.lines)
    and identical(@timers.pending(), timers.not_for(actor, pending))
}
