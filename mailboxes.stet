// A queue of messages that takes one word while it's empty.

internal type Mailbox<Message: Owned> { queue: Box<Deque<Message>>? = none }

internal fn Mailbox.new() -> Mailbox<Message> { Mailbox {} }

internal fn Mailbox.size(self) -> Size {
  if @queue is some(queue) { queue.value.size } else { 0 }
}

internal fn Mailbox.push(edit self, take message: Message) {
  if edit @queue is some(queue) {
    queue.value.push_back(message)
  } else {
    var queue = Deque<Message>()
    queue.push_back(message)
    @queue = Box.of(queue)
  }
}

internal fn Mailbox.pop(edit self) -> Message? {
  if edit @queue is some(queue) { queue.value.pop_front() } else { none }
}

// Removes at most `limit` of the oldest messages. If that's all of them, the memory goes with them.
internal fn Mailbox.take_batch(edit self, limit: Size) -> Mailbox<Message> {
  if edit @queue is some(queue) and queue.value.size > limit {
    var batch = Deque<Message>()
    batch.reserve(limit)
    while batch.size < limit and queue.value.pop_front() is some(message) {
      batch.push_back(message)
    }

    return Mailbox { queue: Box.of(batch) }
  }

  Mailbox { queue: @queue.take() }
}

// Puts what's left of a batch back, ahead of the messages that came after it.
internal fn Mailbox.put_back(edit self, take rest: Mailbox<Message>) {
  if rest.size() == 0 { return }
  var older = take rest.queue else return
  if edit @queue is some(queue) {
    while older.value.pop_back() is some(message) { queue.value.push_front(message) }
  } else {
    @queue = older
  }
}
