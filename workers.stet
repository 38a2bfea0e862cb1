// What each thread of the pool does.

part of actors

// A thread that was woken for nothing stays away this long before it asks to be woken again. The
// others are evidently keeping up, and it would only fight them for their locks.
const nap = 50us

// Goes round the shards, from `first_key` on, and passes each turn to `play`. It sleeps while there
// are none, and returns once the shards are closed or the task is canceled.
fn work<State: Owned, Message: Owned>(
  mail: port Shard<State, Message>,
  first_key: Size,
  batch_size: Size,
  play: fn(edit Turn<State, Message>),
) {
  shard_count = mail.get_layout(0).shard_count
  work_arrived = mail.notify_for(0, :work)
  var key = first_key
  while tasks.yield_now() and not mail.has_closed(key) {
    var empty_visits = 0, found_work = false
    while empty_visits < shard_count and tasks.yield_now() {
      had_work = visit(mail, key, batch_size, play)
      found_work = found_work or had_work
      empty_visits = if had_work { 0 } else { empty_visits + 1 }
      key = (key + 1) % shard_count
    }

    if not found_work { _ = tasks.sleep(nap) }
    _ = work_arrived.wait_until(() => any_has_work(mail, shard_count))
  }
}

// Plays a shard's turns until they add up to a batch, and returns whether it had any. Staying for
// several short turns keeps the shard in this thread's cache, and leaving then is fair to the rest.
fn visit<State: Owned, Message: Owned>(
  mail: port Shard<State, Message>,
  key: Int,
  batch_size: Size,
  play: fn(edit Turn<State, Message>),
) -> Bool {
  var turn = mail.next_turn(key, none, batch_size) else return false
  var played = 0
  loop {
    played += max(1, turn.batch.size())  // A turn that only starts its actor counts too.
    play(edit turn)
    if played >= batch_size or tasks.is_canceled() { break }
    turn = mail.next_turn(key, turn, batch_size) else return true
  }

  mail.end_turn(key, turn)
  true
}

// If this is false, every shard has been asked to wake the threads when it next has work.
fn any_has_work<State: Owned, Message: Owned>(
  mail: port Shard<State, Message>,
  shard_count: Size,
) -> Bool {
  for key in 0..shard_count {
    if mail.poll(key, :work) { return true }
  }

  false
}

// Runs an actor for one turn. If that fails, the turn is left with no state, and with the messages
// that the actor didn't get to.
fn play<Role: Owned, State: Owned, Message: Owned, Failure>(
  edit turn: Turn<State, Message>,
  tree: Tree<Role>,
  start: fn(Address, Role) -> State fails Failure,
  receive: fn(Address, edit State, take Message) fails Failure,
) fails Failure {
  // The old state goes first, in case it holds something that the new one needs.
  if turn.must_start { turn.state = none }
  var state = turn.state.take() else start(turn.actor, tree.actors[turn.actor.index].role)
  while take turn.batch.pop() is some(message) { receive(turn.actor, edit state, message) }
  turn.state = state
}
