// What each thread of the pool does.

part of actors

// A thread that was woken for nothing stays away this long before it asks to be woken again. The
// others are evidently keeping up, and it would only fight them for their locks.
const nap = 50us

// Runs actors until the system stops or the task is canceled. The pool's threads each begin at a
// different shard, by their `place`.
fn work_in_pool<Role: Owned, State: Owned, Message: Owned, Failure: Owned>(
  mail: port Shard<Role, State, Message>,
  place: Int,
  options: Options,
  tree: Tree<Role>,
  start: concurrent fn(Address, Role) -> State fails Failure,
  receive: concurrent fn(Address, edit State, take Message) fails Failure,
) {
  first_key = place * shards_in_use(mail) / options.threads
  work(mail, first_key, options.batch_size, (edit turn, interruption_count) => {
    play(mail, edit turn, interruption_count, tree, start, receive) catch failure {
      raise_fault(mail, Fault { actor: turn.actor, last_restart: turn.last_restart, failure })
    }
  })
}

// Passes a turn's failure to the supervisors. A temporary actor is finished first, so that doesn't
// wait for them.
fn raise_fault<Role: Owned, State: Owned, Message: Owned, Failure: Owned>(
  mail: port Shard<Role, State, Message>,
  take fault: Fault<Failure>,
) {
  // If a cancel caused this, the supervisors have to hear of that first.
  if tasks.is_canceled() { close_all(mail) }
  if mail.strike_off_if_temporary(system_key, fault.actor) { finish_slot(mail, fault.actor) }
  Incidents<Failure>.add_fault(fault)
}

// Goes round the shards, from `first_key` on, and passes each turn to `play`. It sleeps while there
// are none. Once the shards are closed or the task is canceled, it returns as its last turn ends.
fn work<Role: Owned, State: Owned, Message: Owned>(
  mail: port Shard<Role, State, Message>,
  first_key: Size,
  batch_size: Size,
  play: concurrent fn(edit Turn<State, Message>, Int),
) {
  with Duty = Roster.new(first_key) {
    shifts.in_shifts(shift => work_shift(mail, shift, batch_size, play))
  }
}

// One task's part of that, which ends early if one of its turns waits.
fn work_shift<Role: Owned, State: Owned, Message: Owned>(
  mail: port Shard<Role, State, Message>,
  shift: Shift,
  batch_size: Size,
  play: fn(edit Turn<State, Message>, Int),
) {
  work_arrived = mail.notify_for(system_key, :work)
  var was_woken_for_nothing = false
  while tasks.yield_now() and not mail.has_stopped(system_key) {
    var shard_count = shards_in_use(mail), empty_visits = 0
    while empty_visits < shard_count and tasks.yield_now() {
      key = Duty.next_key(shard_count)
      if key == 0 { shard_count = shards_in_use(mail) }  // A thread that's kept busy looks too.
      had_work = visit(mail, key, shift, batch_size, play)
      if not Duty.is_on(shift) { return }
      if had_work { was_woken_for_nothing = false }
      empty_visits = if had_work { 0 } else { empty_visits + 1 }
    }

    if was_woken_for_nothing { _ = tasks.sleep(nap) }
    wait_for_work(mail, work_arrived)
    was_woken_for_nothing = true
  }
}

// Plays a shard's turns until they add up to a batch, and returns whether it had any. Staying for
// several short turns keeps the shard in this thread's cache, and leaving then is fair to the rest.
fn visit<Role: Owned, State: Owned, Message: Owned>(
  mail: port Shard<Role, State, Message>,
  key: Int,
  shift: Shift,
  batch_size: Size,
  play: fn(edit Turn<State, Message>, Int),
) -> Bool {
  interruption_count = interruptions.count()  // Read any later, it could miss one during the turn.
  var turn = mail.release_and_next_turn(key, batch_size) else return false
  var played = 0
  loop {
    played += max(1, turn.batch.size())  // A turn that only starts its actor counts too.
    Duty.begin_turn()
    play(edit turn, interruption_count)
    Duty.end_turn(shift)
    if played >= batch_size or not Duty.is_on(shift) or tasks.is_canceled() { break }
    turn = mail.next_turn(key, turn, batch_size) else return true
  }

  mail.end_turn(key, turn)
  true
}

// Sleeps until a shard has work or has closed, or the task is canceled. Each shard is asked for a
// wake, which also comes if a delayed message will be due sooner than the shard said.
fn wait_for_work<Role: Owned, State: Owned, Message: Owned>(
  mail: port Shard<Role, State, Message>,
  work_arrived: tasks.Notify,
) {
  loop {
    var timeout = forever
    for key in 0..shards_in_use(mail) {
      timeout = min(timeout, mail.time_to_work(key))
      if timeout <= 0s { return }
    }

    if work_arrived.wait(timeout) is :canceled { return }
  }
}

// Runs an actor for one turn, which is left with the messages that the actor didn't get to. If it
// fails, the turn is left with no state.
fn play<Role: Owned, State: Owned, Message: Owned, Failure>(
  mail: port Shard<Role, State, Message>,
  edit turn: Turn<State, Message>,
  interruption_count: Int,
  tree: Tree<Role>,
  start: fn(Address, Role) -> State fails Failure,
  receive: fn(Address, edit State, take Message) fails Failure,
) fails Failure {
  spec batch = (old turn).batch.messages()

  // An actor that has to start gets a state from its own role. Any other keeps the one it had.
  claim starts() == Int(old turn.must_start or old turn.state is none)
  claim before make_state<State, Role>(actor, role, _) {
    actor == old turn.actor and actor.is_built() and identical(role, tree.actors[actor.index].role)
  }

  claim before start_added(_, actor, _) { actor == old turn.actor and not actor.is_built() }
  claim before hand_over<State>(actor, state, _, _) {
    actor == old turn.actor and is_latest(state, old turn)
  }

  claim if succeeds {
    turn.state is some(state) and is_latest(state, old turn)
  } else {
    turn.state is none
  }

  // Each message is handed over once and in order, or else stays in the batch.
  claim before hand_over<State, Message>(_, _, message, _) {
    hand_over.calls.size < batch.size and identical(message, batch[hand_over.calls.size])
  }

  claim identical(turn.batch.messages(), batch[hand_over.calls.size..])

  // After each start or message it asks before it goes on, and only a no ends the turn early.
  claim before hand_over {
    may_go_on.calls.size == starts() + hand_over.calls.size and not may_go_on returned false
  }

  claim before may_go_on(_, actor, count) {
    actor == old turn.actor and count == interruption_count
  }

  claim if succeeds {
    turn.batch.messages().size == 0 or last may_go_on returned false
  }

  // The old state goes first, in case it holds something that the new one needs.
  if turn.must_start { turn.state = none }
  var must_ask = turn.state is none  // Otherwise, being given the turn answers for one message.
  var state = turn.state.take()
    else if turn.actor.is_built() {
      make_state(turn.actor, tree.actors[turn.actor.index].role, start)
    } else {
      start_added(mail, turn.actor, start)
    }

  while turn.batch.size() > 0
      and (not must_ask or may_go_on(mail, turn.actor, interruption_count))
      and take turn.batch.pop() is some(message) {
    invariant turn.state is none and turn.actor == old turn.actor and is_latest(state, old turn)
    invariant identical(turn.batch.messages(), batch[hand_over.calls.size..])
    invariant may_go_on.calls.size + Int(must_ask) == starts() + hand_over.calls.size

    hand_over(turn.actor, edit state, message, receive)
    must_ask = true
  }

  turn.state = state
}

// An added actor's role is moved out of the register for as long as it takes to start.
fn start_added<State: Owned, Role: Owned, Message: Owned, Failure>(
  mail: port Shard<Role, State, Message>,
  actor: Address,
  start: fn(Address, Role) -> State fails Failure,
) -> State fails Failure {
  role =
    mail.swap_role(system_key, actor, none) else panic("an actor only starts in one turn at a time")
  state = start(actor, role) catch failure {
    _ = mail.swap_role(system_key, actor, role)
    fail failure
  }

  _ = mail.swap_role(system_key, actor, role)
  state
}

// Whether an actor that's in a turn may begin another message. `interruption_count` has to be from
// before the turn began.
fn may_go_on<Role: Owned, State: Owned, Message: Owned>(
  mail: port Shard<Role, State, Message>,
  actor: Address,
  interruption_count: Int,
) -> Bool {
  not tasks.is_canceled()
    and (interruptions.count() == interruption_count or mail.is_in_service(key_of(actor), actor))
}

// Whether `state` is what the actor's behavior last left in this turn, or else what the turn
// brought.
spec fn is_latest<State: Owned, Message: Owned>(state: State, turn: Turn<State, Message>) -> Bool {
  if hand_over.calls.size > 0 {
    last hand_over<State>(_, left) returned _ and identical(state, left)
  } else if turn.state is some(kept) and not turn.must_start {
    identical(state, kept)
  } else {
    (any make_state<State> returned fresh { identical(state, fresh) })
      or any start_added<State> returned fresh { identical(state, fresh) }
  }
}

spec fn starts() -> Int { make_state.calls.size + start_added.calls.size }

// A claim can't name a parameter's calls, so `play` calls the behavior through these two.
fn make_state<State: Owned, Role: Owned, Failure>(
  actor: Address,
  role: Role,
  start: fn(Address, Role) -> State fails Failure,
) -> State fails Failure {
  start(actor, role)
}

fn hand_over<State: Owned, Message: Owned, Failure>(
  actor: Address,
  edit state: State,
  take message: Message,
  receive: fn(Address, edit State, take Message) fails Failure,
) fails Failure {
  receive(actor, edit state, message)
}
