// The thread that acts for all of the supervisors. It takes failures one at a time, so restarts
// never overlap, and reports come in the order that things were decided.

part of actors

// What `run` reports.
//
// - `failed`: an actor failed as it started or handled a message.
// - `gave_up`: a supervisor had spent its allowance, and passed that failure upward.
// - `restarted`: a supervisor dealt with the failure.
// - `undelivered`: a message was still in its mailbox when the system stopped.
pub type Event<Message: Owned, Failure: Owned> =
  | failed(Address, Failure)
  | gave_up(Supervisor)
  | restarted(Restart)
  | undelivered(Undelivered<Message>)

pub Event<Message, Failure: Shown> is Shown {
  fn text(self) -> LogLine {
    match self {
      :failed(actor, failure) => "{actor} failed: {failure}"
      :gave_up(supervisor) => "{supervisor} gave up"
      :restarted(restart) => "{restart.supervisor} restarted {restart.actors.size} of its actors"
      :undelivered(letter) => "a message wasn't delivered: {letter}"
    }
  }
}

// The system stopped, because a failure of `actor` reached the root after its allowance was spent.
pub data GaveUp { actor: Address }

pub GaveUp is Shown {
  fn text(self) -> LogLine { "the root supervisor gave up after {@actor} failed" }
}

// `restarts` is how often the actor had been restarted when the turn that failed began.
data Incident<Failure: Owned> { actor: Address, restarts: Size, failure: Failure }

port Incidents<Failure: Owned> {
  add(take incident: Incident<Failure>)
  next() -> Incident<Failure>?
}

// The queue needs no limit, since an actor that has failed can't fail again until it's restarted.
locked type IncidentQueue<Failure: Owned> {
  added: tasks.Notify,
  waiting: Deque<Incident<Failure>> = Deque(),
}

IncidentQueue<Failure> is Incidents<Failure> {
  fn add(edit self, take incident: Incident<Failure>) {
    @waiting.push_back(incident)
    @added.wake_all()
  }

  fn next(edit self) -> Incident<Failure>? { @waiting.pop_front() }
}

// Deals with failures until the shards are closed, the task can't wait any more or the root gives
// up. `news` is woken for each incident, and after the shards are closed.
fn supervise<Role: Owned, State: Owned, Message: Owned, Failure: Owned>(
  mail: port Shard<State, Message>,
  tree: Tree<Role>,
  news: tasks.Notify,
  report: fn(take Event<Message, Failure>),
) fails GaveUp {
  // Each verdict is carried out once, on just the actors that it names.
  claim before pause_each(_, actors) {
    last Supervision.judge returned verdict
      and verdict.restart is some(restart)
      and restart.actors == actors
  }

  claim before Supervision.judge { restart_each.calls.size == Supervision.judge.calls.size }
  claim if succeeds { restart_each.calls.size == Supervision.judge.calls.size }
  claim if fails {
    last Supervision.judge returned verdict and verdict.restart is none
  }

  // No actor is restarted until all of them are paused. Otherwise one could start and write to a
  // sibling, whose old state would handle the message and then be dropped.
  claim before restart_each(_, actors) {
    pause_each.calls.size == restart_each.calls.size + 1
      and last pause_each(_, paused) returned _
      and paused == actors
  }

  var supervisors = Supervision.new(tree)
  while tasks.may_wait() and not mail.has_closed(0) {
    Incident { actor, restarts, failure } = Incidents<Failure>.next() else {
      _ = news.wait()
      continue
    }

    // A stop makes actors fail, and may have come since this loop last looked. And if two siblings
    // fail together and the first failure restarts both, the second needs nothing.
    if mail.has_closed(0) or mail.restarts_of(key_of(actor), actor) != restarts {
      report(:failed(actor, failure))
      continue
    }

    verdict = supervisors.judge(tree, actor, Clock.monotonic())
    if verdict.restart is some(planned) {
      pause_each(mail, planned.actors)
    } else {
      close_all(mail)
    }

    // The reports come before the restarts, so the system is never idle with them still to come.
    report(:failed(actor, failure))
    for supervisor in verdict.gave_up { report(:gave_up(supervisor)) }
    restart = verdict.restart else fail GaveUp { actor }
    report(:restarted(restart))
    restart_each(mail, restart.actors)
  }
}

// A claim can't name a port parameter's operations, so `supervise` calls them through these two.
fn pause_each<State: Owned, Message: Owned>(mail: port Shard<State, Message>, actors: [Address]) {
  for actor in actors { mail.pause(key_of(actor), actor) }
}

fn restart_each<State: Owned, Message: Owned>(mail: port Shard<State, Message>, actors: [Address]) {
  for actor in actors { mail.restart(key_of(actor), actor) }
}

// Shards close one at a time, from first to last. So whoever finds one closed calls this before it
// says that the system has stopped, or its caller could go on to find another still open.
fn close_all<State: Owned, Message: Owned>(mail: port Shard<State, Message>) {
  shard_count = mail.get_layout(0).shard_count
  if mail.has_closed(shard_count - 1) { return }
  for key in 0..shard_count { mail.close(key) }
}

// Once the threads have ended, this drops the actors' states, and reports whatever was left.
fn wind_down<Role: Owned, State: Owned, Message: Owned, Failure: Owned>(
  mail: port Shard<State, Message>,
  tree: Tree<Role>,
  report: fn(take Event<Message, Failure>),
) {
  close_all(mail)
  while take Incidents<Failure>.next() is some(Incident { actor, failure, .. }) {
    report(:failed(actor, failure))
  }

  for index in 0..tree.actors.size {
    to = tree.address_at(index)
    var (_, unread) = mail.vacate(key_of(to), to)
    while take unread.pop() is some(message) {
      report(:undelivered(Undelivered { to, message, reason: :stopped }))
    }
  }
}
