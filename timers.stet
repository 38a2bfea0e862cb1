// The delayed messages of one shard's actors, until they fall due.
//
// They're also listed by actor. So one that ends takes its own with it at once, however many the
// others have.

import sorted { SortedMap }
import ./mailboxes { Mailbox }
import ./trees { Address }

// A message's place in time. Numbers go up with each call, so they settle ties.
data Timer { due: MonotonicTime, number: Size }

Timer is Ordered

data Listing { index: u32, generation: u32, timer: Timer }

Listing is Ordered

fn Listing.of(to: Address, timer: Timer) -> Listing {
  Listing { index: to.index, generation: to.generation, timer }
}

fn Listing.is_for(self, to: Address) -> Bool { @index == to.index and @generation == to.generation }

internal data Delayed<Message: Owned> { to: Address, message: Message }

internal type Timers<Message: Owned> {
  by_time: SortedMap<Timer, Delayed<Message>> = SortedMap.new(),
  by_actor: SortedMap<Listing, ()> = SortedMap.new(),
  count: Size = 0,  // How many there have ever been.
}

internal fn Timers.new() -> Timers<Message> { Timers {} }

internal fn Timers.is_empty(self) -> Bool { @by_time.is_empty() }

internal fn Timers.next_due(self) -> MonotonicTime? { @by_time.first()?.key.due }

internal fn Timers.add(edit self, to: Address, take message: Message, due: MonotonicTime) {
  timer = Timer { due, number: @count }
  @count += 1
  _ = @by_time.put(timer, Delayed { to, message })
  _ = @by_actor.put(Listing.of(to, timer), ())
}

// Removes the first message to fall due, unless that's after `now`.
internal fn Timers.pop_due(edit self, now: MonotonicTime) -> Delayed<Message>? {
  timer = try @by_time.first()?.key
  if timer.due <= now { @remove(timer) } else { none }
}

// Moves all of an actor's messages to the back of `unread`, in the order that they'd fall due.
internal fn Timers.take_all(edit self, to: Address, edit unread: Mailbox<Message>) {
  while take @pop_for(to) is some(message) { unread.push(message) }
}

fn Timers.pop_for(edit self, to: Address) -> Message? {
  earliest = Listing.of(to, Timer { due: MonotonicTime.distant_past(), number: 0 })
  var listings = @by_actor.iter().at_least(earliest)
  listing = try listings.next()?.key
  if listing.is_for(to) { @remove(listing.timer).message } else { none }
}

fn Timers.remove(edit self, timer: Timer) -> Delayed<Message> {
  delayed = @by_time.remove(timer) else panic("both lists have the same timers")
  _ = @by_actor.remove(Listing.of(delayed.to, timer))
  delayed
}
