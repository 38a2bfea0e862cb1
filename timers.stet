// The delayed messages of one shard's actors, until they fall due.
//
// They're also listed by actor. So one that ends takes its own with it at once, however many the
// others have.

import sorted { Entry, SortedMap }
import ./mailboxes { Mailbox }
import ./trees { Address }

// A message's place in time. Numbers go up with each call, so they settle ties.
internal data Timer { due: MonotonicTime, number: Size }

pub Timer is Ordered

data Listing { index: u32, generation: u32, timer: Timer }

Listing is Ordered

fn Listing.of(to: Address, timer: Timer) -> Listing {
  Listing { index: to.index, generation: to.generation, timer }
}

fn Listing.is_for(self, to: Address) -> Bool { @index == to.index and @generation == to.generation }

internal data Delayed<Message: Owned> { to: Address, message: Message }

internal type Pending<Message: Owned> = Entry<Timer, Delayed<Message>>

internal type Timers<Message: Owned> {
  by_time: SortedMap<Timer, Delayed<Message>> = SortedMap.new(),
  by_actor: SortedMap<Listing, ()> = SortedMap.new(),
  count: Size = 0,  // How many there have ever been.
}
  claim @by_time.is_valid() and @by_actor.is_valid()
  claim every it in @by_time.entries() { it.key.number < @count }

  // The two lists agree.
  claim every it in @by_time.entries() { @by_actor.has(Listing.of(it.value.to, it.key)) }
  claim every it in @by_actor.entries() {
    @by_time.value_of(it.key.timer) is some(delayed) and it.key.is_for(delayed.to)
  }

internal fn Timers.new() -> Timers<Message> {
  claim result.pending().size == 0

  Timers {}
}

internal fn Timers.is_empty(self) -> Bool {
  claim result == (@pending().size == 0)

  @by_time.is_empty()
}

internal fn Timers.next_due(self) -> MonotonicTime? {
  claim result == @pending().first()?.key.due
  claim every it in @pending() { result is some(due) and due <= it.key.due }

  @by_time.first()?.key.due
}

internal fn Timers.add(edit self, to: Address, take message: Message, due: MonotonicTime) {
  claim @has_added(Delayed { to, message: old message }, due, old self)

  timer = Timer { due, number: @count }
  spec before = @pending()
  spec place = sorted.count_below(before, timer)
  spec entry = Entry { key: timer, value: Delayed { to, message } }
  proof splits_at(@by_time, timer)

  @count += 1
  _ = @by_time.put(timer, Delayed { to, message })
  _ = @by_actor.put(Listing.of(to, timer), ())

  prove identical(@by_time.entries(), before[..place] + [entry] + before[place..]) by {
    unfold sorted.with_entry(before, entry)
  }

  prove @by_time.entries()[place].key == timer
    and identical(@by_time.entries().without(place), before)
}

// Removes the first message to fall due, unless that's after `now`.
internal fn Timers.pop_due(edit self, now: MonotonicTime) -> Delayed<Message>? {
  spec before = (old self).pending()

  claim if result is some(delayed) {
    before.size > 0
      and before[0].key.due <= now
      and identical(delayed, before[0].value)
      and identical(@pending(), before[1..])
  } else {
    identical(self, old self) and every it in before { it.key.due > now }
  }

  timer = try @by_time.first()?.key
  if timer.due <= now { @remove(timer) } else { none }
}

// Moves all of an actor's messages to the back of `unread`, in the order that they'd fall due.
internal fn Timers.take_all(edit self, to: Address, edit unread: Mailbox<Message>) {
  spec mail = (old unread).messages() + messages_for(to, (old self).pending())

  claim identical(unread.messages(), mail)
  claim identical(@pending(), not_for(to, (old self).pending()))

  while take @pop_for(to) is some(message) {
    invariant identical(unread.messages() + messages_for(to, @pending()), mail)
    invariant identical(not_for(to, @pending()), not_for(to, (old self).pending()))

    unread.push(message)
  }
}

fn Timers.pop_for(edit self, to: Address) -> Message? {
  spec before = (old self).pending()

  claim if result is some(message) {
    identical(messages_for(to, before), [message] + messages_for(to, @pending()))
      and identical(not_for(to, @pending()), not_for(to, before))
  } else {
    identical(self, old self) and every it in before { it.value.to != to }
  }

  earliest = Listing.of(to, Timer { due: MonotonicTime.distant_past(), number: 0 })
  var listings = @by_actor.iter().at_least(earliest)
  listing = try listings.next()?.key
  if not listing.is_for(to) { return none }

  spec place = sorted.index_of(before, listing.timer)
  proof @by_time.is_ascending_when_valid()
  prove every at in 0..place { before[at].key < listing.timer } by {
    unfold sorted.is_ascending(before)
  }

  prove every at in 0..place { before[at].value.to != to }
  proof takes_the_first(to, before, place)
  @remove(listing.timer).message
}

fn Timers.remove(edit self, timer: Timer) -> Delayed<Message> {
  spec place = sorted.index_of((old self).pending(), timer)

  proved require @by_time.has(timer)

  claim identical(result, (old self).pending()[place].value)
  claim identical(@pending(), (old self).pending().without(place))

  proof splits_at(@by_time, timer)
  prove place == sorted.count_below(@pending(), timer)
  delayed = @by_time.remove(timer) else panic("both lists have the same timers")
  prove identical(@by_time.entries(), (old self).pending().without(place))

  _ = @by_actor.remove(Listing.of(delayed.to, timer))
  delayed
}

// The messages, in the order that they'll be released.
internal spec fn Timers.pending(self) -> [Pending<Message>] { @by_time.entries() }

// Whether just this message is new, behind those that are due by then and ahead of the rest.
internal spec fn Timers.has_added(
  self,
  delayed: Delayed<Message>,
  due: MonotonicTime,
  before: Timers<Message>,
) -> Bool {
  any place, added in @pending() {
    added.key.due == due
      and identical(added.value, delayed)
      and identical(@pending().without(place), before.pending())
      and every at, other in before.pending() { (at < place) == (other.key.due <= due) }
  }
}

internal spec fn messages_for<Message: Owned>(to: Address, all: [Pending<Message>]) -> [Message] {
  all.filter(it => it.value.to == to).map(it => it.value.message)
}

internal spec fn not_for<Message: Owned>(
  to: Address,
  all: [Pending<Message>],
) -> [Pending<Message>] {
  all.filter(it => it.value.to != to)
}

proof fn takes_the_first<Message: Owned>(to: Address, all: [Pending<Message>], place: Int) {
  require 0 <= place < all.size, all[place].value.to == to
  require every at in 0..place { all[at].value.to != to }

  claim identical(
    messages_for(to, all),
    [all[place].value.message] + messages_for(to, all.without(place)),
  )
  claim identical(not_for(to, all.without(place)), not_for(to, all))

  prove identical(all, all[..place] + [all[place]] + all[place + 1..])

  filter_none(all[..place], it => it.value.to == to)
}

// Says what the map's own claims mean by the entries below and above a timer.
proof fn splits_at<Message: Owned>(by_time: SortedMap<Timer, Delayed<Message>>, timer: Timer) {
  spec all = by_time.entries()
  spec place = sorted.count_below(all, timer)

  require by_time.is_valid()

  claim every at, it in all {
    (it.key < timer) == (at < place) and (it.key != timer or at == place)
  }

  claim identical(sorted.entries_below(all, timer), all[..place])
  claim identical(sorted.entries_above(all, timer), all[place + Int(by_time.has(timer))..])

  sorted.ranges_split_at_key(all, sorted.WrappedKey { key: timer })
  prove identical(sorted.entries_below(all, timer), all[..place])

  prove identical(sorted.entries_above(all, timer), all[sorted.count_up_to(all, timer)..])
}
