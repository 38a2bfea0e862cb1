// The thread that acts for all of the supervisors. It takes failures one at a time, so restarts
// never overlap, and reports come in the order that things were decided.

part of actors

// What `run` reports.
//
// - `failed`: an actor failed as it started or handled a message.
// - `gave_up`: a supervisor had spent its allowance, and passed that failure upward.
// - `restarted`: a supervisor dealt with the failure.
// - `undelivered`: a message was still in its mailbox when the system stopped.
pub type Event<Message: Owned, Failure: Owned> =
  | failed(Address, Failure)
  | gave_up(Supervisor)
  | restarted(Restart)
  | undelivered(Undelivered<Message>)

pub Event<Message, Failure: Shown> is Shown {
  fn text(self) -> LogLine {
    match self {
      :failed(actor, failure) => "{actor} failed: {failure}"
      :gave_up(supervisor) => "{supervisor} gave up"
      :restarted(restart) => "{restart.supervisor} restarted {restart.actors.size} of its actors"
      :undelivered(letter) => "a message wasn't delivered: {letter}"
    }
  }
}

// The system stopped, because a failure of `actor` reached the root after its allowance was spent.
pub data GaveUp { actor: Address }

pub GaveUp is Shown {
  fn text(self) -> LogLine { "the root supervisor gave up after {@actor} failed" }
}

// `restarts` is how often the actor had been restarted when the turn that failed began.
data Incident<Failure: Owned> { actor: Address, restarts: Size, failure: Failure }

port Incidents<Failure: Owned> {
  add(take incident: Incident<Failure>)
  next() -> Incident<Failure>?
}

// The queue needs no limit, since an actor that has failed can't fail again until it's restarted.
locked type IncidentQueue<Failure: Owned> {
  added: tasks.Notify,
  waiting: Deque<Incident<Failure>> = Deque(),
}

IncidentQueue<Failure> is Incidents<Failure> {
  fn add(edit self, take incident: Incident<Failure>) {
    @waiting.push_back(incident)
    @added.wake_all()
  }

  fn next(edit self) -> Incident<Failure>? { @waiting.pop_front() }
}

// Deals with failures until the shards are closed, the task can't wait any more or the root gives
// up. `news` is woken for each incident, and after the shards are closed.
fn supervise<Role: Owned, State: Owned, Message: Owned, Failure: Owned>(
  mail: port Shard<Role, State, Message>,
  tree: Tree<Role>,
  news: tasks.Notify,
  report: fn(take Event<Message, Failure>),
) fails GaveUp {
  // Each verdict is carried out once, before the next failure is judged.
  claim before carry_out(_, verdict, _, _, _) {
    last judge returned some(latest) and latest == verdict
  }

  claim before judge {
    carry_out.calls.size == judge.calls.count(call => call.result is not none)
  }

  claim carry_out.calls.size == judge.calls.count(call => call.result is not none)
  claim if fails {
    last judge returned some(verdict) and verdict.restart is none
  }

  while tasks.may_wait() and not mail.has_closed(0) {
    Incident { actor, restarts, failure } = Incidents<Failure>.next() else {
      _ = news.wait()
      continue
    }

    if judge(mail, tree, actor, restarts) is some(verdict) {
      carry_out(mail, verdict, actor, failure, report)
    } else {
      report(:failed(actor, failure))
    }
  }
}

// Returns none if the failure is only to be reported.
fn judge<Role: Owned, State: Owned, Message: Owned>(
  mail: port Shard<Role, State, Message>,
  tree: Tree<Role>,
  failed: Address,
  restarts: Size,
) -> Verdict? {
  // If two siblings fail together and the first failure restarts both, the second needs nothing.
  if mail.restarts_of(key_of(failed), failed) != restarts { return none }
  mail.judge(0, tree, failed, Clock.monotonic())
}

fn carry_out<Role: Owned, State: Owned, Message: Owned, Failure: Owned>(
  mail: port Shard<Role, State, Message>,
  verdict: Verdict,
  actor: Address,
  take failure: Failure,
  report: fn(take Event<Message, Failure>),
) fails GaveUp {
  // It acts once, on just the actors that the verdict names.
  claim fails == (verdict.restart is none)
  claim restart_each.calls.size == Int(succeeds) and pause_each.calls.size == Int(succeeds)
  claim before pause_each(_, actors) { verdict.restart?.actors == actors }

  // No actor is restarted until all of them are paused. Otherwise one could start and write to a
  // sibling, whose old state would handle the message and then be dropped.
  claim before restart_each(_, actors) { pause_each(_, actors) returned _ }

  if verdict.restart is some(planned) { pause_each(mail, planned.actors) } else { close_all(mail) }

  // The reports come before the restarts, so the system is never idle with them still to come.
  report(:failed(actor, failure))
  for supervisor in verdict.gave_up { report(:gave_up(supervisor)) }
  restart = verdict.restart else fail GaveUp { actor }
  report(:restarted(restart))
  restart_each(mail, restart.actors)
}

// A claim can't name a port parameter's operations, so `carry_out` calls them through these two.
fn pause_each<Role: Owned, State: Owned, Message: Owned>(
  mail: port Shard<Role, State, Message>,
  actors: [Address],
) {
  for actor in actors { mail.pause(key_of(actor), actor) }
}

fn restart_each<Role: Owned, State: Owned, Message: Owned>(
  mail: port Shard<Role, State, Message>,
  actors: [Address],
) {
  for actor in actors { mail.restart(key_of(actor), actor) }
}

// Shards close one at a time, from first to last. So whoever finds one closed calls this before it
// says that the system has stopped, or its caller could go on to find another still open.
fn close_all<Role: Owned, State: Owned, Message: Owned>(mail: port Shard<Role, State, Message>) {
  shard_count = mail.get_layout(0).shard_count
  if mail.has_closed(shard_count - 1) { return }
  for key in 0..shard_count { mail.close(key) }
}

// Once the threads have ended, this drops the actors' states, and reports whatever was left.
fn wind_down<Role: Owned, State: Owned, Message: Owned, Failure: Owned>(
  mail: port Shard<Role, State, Message>,
  tree: Tree<Role>,
  report: fn(take Event<Message, Failure>),
) {
  close_all(mail)
  while take Incidents<Failure>.next() is some(Incident { actor, failure, .. }) {
    report(:failed(actor, failure))
  }

  for index in 0..tree.actors.size {
    to = tree.address_at(index)
    var (_, unread) = mail.vacate(key_of(to), to)
    while take unread.pop() is some(message) {
      report(:undelivered(Undelivered { to, message, reason: :stopped }))
    }
  }
}
