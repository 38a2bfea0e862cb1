// A queue of messages that takes one word while it's empty.

internal type Mailbox<Message: Owned> { queue: Box<Deque<Message>>? = none }

internal fn Mailbox.new() -> Mailbox<Message> {
  claim result.messages().size == 0

  Mailbox {}
}

internal fn Mailbox.size(self) -> Size {
  claim result == @messages().size

  if @queue is some(queue) { queue.value.size } else { 0 }
}

internal fn Mailbox.push(edit self, take message: Message) {
  claim identical(@messages(), (old self).messages() + [old message])

  if edit @queue is some(queue) {
    queue.value.push_back(message)
  } else {
    var queue = Deque<Message>()
    queue.push_back(message)
    @queue = Box.of(queue)
  }
}

internal fn Mailbox.pop(edit self) -> Message? {
  claim if result is some(message) {
    identical((old self).messages(), [message] + @messages())
  } else {
    (old self).messages().size == 0 and @messages().size == 0
  }

  if edit @queue is some(queue) { queue.value.pop_front() } else { none }
}

// Removes at most `limit` of the oldest messages. If that's all of them, the memory goes with them.
internal fn Mailbox.take_batch(edit self, limit: Size) -> Mailbox<Message> {
  claim identical(result.messages() + @messages(), (old self).messages())
  claim result.messages().size == min(limit, (old self).messages().size)
  claim if @messages().size == 0 { @queue is none }

  if edit @queue is some(queue) and queue.value.size > limit {
    var batch = Deque<Message>()
    batch.reserve(limit)
    while batch.size < limit and queue.value.pop_front() is some(message) {
      batch.push_back(message)
    }

    return Mailbox { queue: Box.of(batch) }
  }

  Mailbox { queue: @queue.take() }
}

// Puts what's left of a batch back, ahead of the messages that came after it.
internal fn Mailbox.put_back(edit self, take rest: Mailbox<Message>) {
  claim identical(@messages(), (old rest).messages() + (old self).messages())

  if rest.size() == 0 { return }
  var older = take rest.queue else return
  if edit @queue is some(queue) {
    spec in_order = older.value.items() + queue.value.items()
    while older.value.pop_back() is some(message) {
      invariant identical(older.value.items() + queue.value.items(), in_order)

      queue.value.push_front(message)
    }
  } else {
    @queue = older
  }
}

// The messages, oldest first.
internal spec fn Mailbox.messages(self) -> [Message] {
  if @queue is some(queue) { queue.value.items() } else { [] }
}
