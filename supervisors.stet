// The thread that acts for all of the supervisors. It takes failures one at a time, so restarts
// never overlap, and reports come in the order that things were decided.

part of actors

// What `run` reports.
//
// - `failed`: an actor failed as it started or handled a message.
// - `gave_up`: a supervisor had spent its allowance, and passed that failure upward.
// - `restarted`: a supervisor dealt with the failure.
// - `undelivered`: a message was still in its mailbox or its delay when the system stopped, or when
//   its actor was finished.
// - `ended`: a finished actor's state is dropped, and all of its mail has been reported.
pub type Event<Message: Owned, Failure: Owned> =
  | failed(Address, Failure)
  | gave_up(Supervisor)
  | restarted(Restart)
  | undelivered(Undelivered<Message>)
  | ended(Address)

pub Event<Message, Failure: Shown> is Shown {
  fn text(self) -> LogLine {
    match self {
      :failed(actor, failure) => "{actor} failed: {failure}"
      :gave_up(supervisor) => "{supervisor} gave up"
      :restarted(restart) => "{restart.supervisor} restarted {restart.actors.size} of its actors"
      :undelivered(letter) => "a message wasn't delivered: {letter}"
      :ended(actor) => "{actor} ended"
    }
  }
}

// The system stopped, because a failure of `actor` reached the root after its allowance was spent.
pub data GaveUp { actor: Address }

pub GaveUp is Shown {
  fn text(self) -> LogLine { "the root supervisor gave up after {@actor} failed" }
}

// `last_restart` is the actor's latest as of when the turn that failed began.
data Fault<Failure: Owned> { actor: Address, last_restart: Size, failure: Failure }

// A fault is queued before its turn is handed back. So it's always ahead of its actor's end.
type Incident<Failure: Owned> = fault(Fault<Failure>) | end(Address)

port Incidents<Failure: Owned> {
  add_fault(take fault: Fault<Failure>)
  add_ends(actors: [Address])
  count() -> Size
  next() -> Incident<Failure>?
}

// The queue needs no limit, since an actor ends once, and one that has failed can't fail again
// until it's restarted.
locked type IncidentQueue<Failure: Owned> {
  added: tasks.Notify,
  waiting: Deque<Incident<Failure>> = Deque(),
}

IncidentQueue<Failure> is Incidents<Failure> {
  fn add_fault(edit self, take fault: Fault<Failure>) {
    @waiting.push_back(:fault(fault))
    @added.wake_all()
  }

  fn add_ends(edit self, actors: [Address]) {
    for actor in actors { @waiting.push_back(:end(actor)) }
  }

  fn count(self) -> Size { @waiting.size }
  fn next(edit self) -> Incident<Failure>? { @waiting.pop_front() }
}

// Gives the supervisors their allowances, unless the mailboxes have been run before.
//
// A claim can't name a port parameter's operations. So this and `judge` claim instead that they
// have no tree to pass on but the one that they're given.
fn begin_run<Role: Owned, State: Owned, Message: Owned>(
  mail: port Shard<Role, State, Message>,
  tree: Tree<Role>,
) -> Bool {
  claim never uses Tree.new

  mail.begin_run(system_key, tree)
}

// Deals with incidents until the shards are closed, the task can't wait any more or the root gives
// up. `news` is woken for each of them, and after the shards are closed.
fn supervise<Role: Owned, State: Owned, Message: Owned, Failure: Owned>(
  mail: port Shard<Role, State, Message>,
  tree: Tree<Role>,
  news: tasks.Notify,
  report: fn(take Event<Message, Failure>),
) fails GaveUp {
  claim before judge<Role>(_, given, _, _) { identical(given, tree) }

  // Each ruling is carried out once, before the next failure is judged.
  claim before carry_out(_, ruling, _, _, _) {
    last judge returned some(latest) and latest == ruling
  }

  claim before judge {
    carry_out.calls.size == judge.calls.count(call => call.result is some(some(_)))
  }

  claim carry_out.calls.size == judge.calls.count(call => call.result is some(some(_)))
  claim if fails { last judge returned some(ruling) and ruling.plan is none }

  // The shards are asked for ends once in each pass over the queue, so failures can't starve those.
  var held = List<Address>()
  while may_supervise(mail) {
    held = advance_holds(mail, held)
    gather_ends(mail, Incidents<Failure>.add_ends)
    count = Incidents<Failure>.count()
    if count == 0 and held.is_empty() { _ = news.wait() }

    for done in 0..count {
      if done > 0 and not may_supervise(mail) { return }  // A stop doesn't wait for the pass.
      deal_with_next(mail, tree, report)
    }
  }
}

fn may_supervise<Role: Owned, State: Owned, Message: Owned>(
  mail: port Shard<Role, State, Message>,
) -> Bool {
  tasks.may_wait() and not mail.has_stopped(system_key)
}

// Deals with the incident at the front of the queue.
fn deal_with_next<Role: Owned, State: Owned, Message: Owned, Failure: Owned>(
  mail: port Shard<Role, State, Message>,
  tree: Tree<Role>,
  report: fn(take Event<Message, Failure>),
) fails GaveUp {
  match take Incidents<Failure>.next() else panic("only this task takes incidents") {
    :end(actor) => report_end(mail, actor, report)
    :fault(Fault { actor, last_restart, failure }) => {
      if judge(mail, tree, actor, last_restart) is some(ruling) {
        carry_out(mail, ruling, actor, failure, report)
      } else {
        report(:failed(actor, failure))
      }
    }
  }
}

// Returns none if the failure is only to be reported.
fn judge<Role: Owned, State: Owned, Message: Owned>(
  mail: port Shard<Role, State, Message>,
  tree: Tree<Role>,
  failed: Address,
  last_restart: Size,
) -> Ruling? {
  claim never uses Tree.new

  // If two siblings fail together and the first failure restarts both, the second needs nothing.
  if mail.last_restart_of(key_of(failed), failed) != last_restart { return none }
  mail.judge(system_key, tree, failed, Clock.monotonic())
}

fn carry_out<Role: Owned, State: Owned, Message: Owned, Failure: Owned>(
  mail: port Shard<Role, State, Message>,
  ruling: Ruling,
  actor: Address,
  take failure: Failure,
  report: fn(take Event<Message, Failure>),
) fails GaveUp {
  // It acts once, on just the actors that the ruling names.
  claim fails == (ruling.plan is none)
  claim restart_each.calls.size == Int(succeeds) and halt_each.calls.size == Int(succeeds)
  claim before halt_each(_, plan) { ruling.plan?.value == plan }

  // No actor is restarted until all of them are halted. Otherwise one could start and write to a
  // sibling, whose old state would handle the message and then be dropped.
  claim before restart_each(_, plan) { halt_each(_, plan) returned _ }

  if ruling.plan is some(plan) { halt_each(mail, plan) } else { close_all(mail) }

  // The reports come before the restarts, so the system is never idle with them still to come.
  report(:failed(actor, failure))
  for supervisor in ruling.gave_up { report(:gave_up(supervisor)) }
  plan = ruling.plan else fail GaveUp { actor }
  report(:restarted(plan.restart))
  restart_each(mail, plan)
}

// A restart halts its actors one at a time. So an add or a finish that's decided just after it
// calls this, or its caller could go on to find one of them still running with its old state.
fn catch_up<Role: Owned, State: Owned, Message: Owned>(mail: port Shard<Role, State, Message>) {
  if mail.plan_in_hand(system_key) is some(plan) { halt_each(mail, plan) }
}

// A claim can't name a port parameter's operations, so `carry_out` calls them through these two.
fn halt_each<Role: Owned, State: Owned, Message: Owned>(
  mail: port Shard<Role, State, Message>,
  plan: Plan,
) {
  for actor in plan.restart.actors {
    ensure_slot(mail, actor)
    mail.pause(key_of(actor), actor, plan.number)
  }

  for actor in plan.finished { finish_slot(mail, actor) }
  mail.put_plan_away(system_key, plan.number)
}

fn restart_each<Role: Owned, State: Owned, Message: Owned>(
  mail: port Shard<Role, State, Message>,
  plan: Plan,
) {
  for actor in plan.restart.actors { mail.restart(key_of(actor), actor, plan.number) }
}

// Once the threads have ended, this drops the actors' states, and reports whatever was left.
fn wind_down<Role: Owned, State: Owned, Message: Owned, Failure: Owned>(
  mail: port Shard<Role, State, Message>,
  report: fn(take Event<Message, Failure>),
) {
  close_all(mail)

  // An add or a finish that came just before the stop may not have reached its shard yet.
  index_count = mail.index_count(system_key)
  for index in 0..index_count {
    actor = mail.newest_at(system_key, index)
    ensure_slot(mail, actor)
    if mail.is_struck_off(system_key, actor) { mail.finish(key_of(actor), actor) }
  }

  gather_ends(mail, Incidents<Failure>.add_ends)
  while take Incidents<Failure>.next() is some(incident) {
    match take incident {
      :end(actor) => report_end(mail, actor, report)
      :fault(Fault { actor, failure, .. }) => report(:failed(actor, failure))
    }
  }

  for index in 0..index_count {
    actor = mail.newest_at(system_key, index)
    (_, unread) = mail.vacate(key_of(actor), actor)
    report_unread(actor, unread, :stopped, report)
  }
}
