// How jobs are kept to the pace of their reports.
//
// An actor takes memory until its end is reported. One thread reports ends, and several do jobs, so
// the jobs could outrun it. The rule that prevents that has three parts:
//
// 1. An actor that's added while too many are leaving is held back. It only takes mail.
// 2. It starts once the supervisors have reported the ends that were due.
// 3. It starts at once if a sender waits for room in its mailbox while `report` waits for any.
//
// The third is there because a held actor is waiting for `report`, so `report` mustn't wait for it
// in turn, even through other actors. A sender doesn't say which actor it is, so such a chain can't
// be followed. But it has to begin with a report that waits for room, and end with a sender that
// waits for room at the held actor.

part of actors

// How many actors may be finished but yet to end, before new ones are held back. With fewer,
// threads would wait for each other more, and with more, restarts would wait longer.
const max_leaving = 64

// What the system keeps for that rule. Each actor's slot says whether it's held.
type Holds {
  fresh: List<Address> = [],  // Those that are newly held, until the supervisors take them.

  // The waits of reports. Each has its unit of work, since one that a panic stops inside
  // `tasks.isolated` is never unlisted.
  by_reports: Map<lines.Ticket, tasks.UnitId> = Map(),
  at_held: Set<lines.Ticket> = Set(),  // The waits whose actors have yet to be told to start.
}
  // No report waits while a sender is left waiting at an actor that's held back.
  claim @by_reports.is_empty() or @at_held.is_empty()

// Part 1. Decides whether an actor that the system has just enrolled is held back.
fn Shard.hold_if_behind(edit self, actor: Address) -> Bool uses tasks {
  if @system.register.leaving_count <= max_leaving { return false }
  @system.holds.fresh.push(actor)

  // The supervisors may be asleep, if all that are leaving still have something in hand.
  if @system.holds.fresh.size == 1 { @schedule.end.notify.wake_all() }
  true
}

// Part 2. The supervisors call this before each pass over the ends that are due. It starts the
// actors that have `waited` through the last pass, and returns those that have to wait through this
// one.
fn advance_holds<Role: Owned, State: Owned, Message: Owned>(
  mail: port Shard<Role, State, Message>,
  waited: [Address],
) -> List<Address> {
  for actor in waited { end_hold(mail, actor) }
  mail.take_held(system_key)
}

// Returns the actors that the system has held back since the last call.
internal fn Shard.take_held(edit self, _key: Int) -> List<Address> {
  claim result == (old @system).holds.fresh and @system.holds.fresh.size == 0

  replace(edit @system.holds.fresh, [])
}

// Part 3. A sender calls this as it begins to wait for room, which may end some holds. Returns
// whether the wait is now listed, and so has to be unlisted once it's over.
fn announce_wait<Role: Owned, State: Owned, Message: Owned>(
  mail: port Shard<Role, State, Message>,
  ticket: lines.Ticket,
) -> Bool uses tasks {
  // No other wait can end a hold, so the rest leave the system's lock alone.
  (is_report, is_at_held) = (is_in_report(), mail.is_held(key_of(ticket.to), ticket.to))
  if not is_report and not is_at_held { return false }
  for actor in mail.list_wait(system_key, ticket, is_report, is_at_held) { end_hold(mail, actor) }
  true
}

// The supervisors have a core to themselves, where `report` is the only code of the program's that
// runs. A task that it starts stays on that core, so that counts too. The last reports come from
// another core, but by then the system has stopped, and nobody waits for room.
fn is_in_report() -> Bool uses tasks {
  runtime.read(:core) is some(number) and Core.numbered(number) is :supervisors
}

// Returns the actors whose holds this wait ends. Their shards have yet to be told.
internal fn Shard.list_wait(
  edit self,
  _key: Int,
  ticket: lines.Ticket,
  is_report: Bool,
  is_at_held: Bool,
) -> List<Address> uses tasks {
  @system.holds.add_wait(ticket, is_report, is_at_held)
}

internal fn Shard.unlist_wait(edit self, _key: Int, ticket: lines.Ticket) {
  @system.holds.remove_wait(ticket)
}

// Returns the actors that have to start now.
fn Holds.add_wait(
  edit self,
  ticket: lines.Ticket,
  is_report: Bool,
  is_at_held: Bool,
) -> List<Address> uses tasks {
  // While a report waits, that's every actor with a sender. Otherwise it's none, and they're kept.
  claim every wait: lines.Ticket {
    was_listed = (old @at_held).has(wait) or (is_at_held and wait == ticket)
    if was_listed { @at_held.has(wait) or result.has(wait.to) } else { not @at_held.has(wait) }
  }

  claim every actor in result {
    not @by_reports.is_empty()
      and ((is_at_held and ticket.to == actor) or any wait in old @at_held { wait.to == actor })
  }

  claim every wait, _ in @by_reports {
    (old @by_reports).has(wait) or (is_report and wait == ticket)
  }

  if is_report { @by_reports[ticket] = tasks.current_unit() }
  if is_at_held { @at_held.add(ticket) }
  if @at_held.is_empty() { return [] }

  @by_reports.retain((_, unit) => not unit.has_ended())
  if @by_reports.is_empty() { return [] }
  replace(edit @at_held, Set()).map(wait => wait.to)
}

fn Holds.remove_wait(edit self, ticket: lines.Ticket) {
  claim every wait: lines.Ticket {
    @by_reports.has(wait) == ((old @by_reports).has(wait) and wait != ticket)
      and @at_held.has(wait) == ((old @at_held).has(wait) and wait != ticket)
  }

  @by_reports.swap_remove(ticket)
  @at_held.swap_remove(ticket)
}

// Tells an actor's shard that its hold is over.
fn end_hold<Role: Owned, State: Owned, Message: Owned>(
  mail: port Shard<Role, State, Message>,
  actor: Address,
) {
  ensure_slot(mail, actor)
  mail.start_if_held(key_of(actor), actor)
}

internal fn Shard.is_held(self, _key: Int, actor: Address) -> Bool {
  slot = @slots[position_of(actor)]
  slot.address == actor and slot.life is :held
}

// This does nothing if a finish or a restart has come to the actor first.
internal fn Shard.start_if_held(edit self, _key: Int, actor: Address) uses tasks {
  spec at = position_of(actor)

  claim if (old @slots)[at].address == actor and (old @slots)[at].life is :held {
    @slots[at].is_ready() and @slots[at].life is :starting
  } else {
    identical(self, old self)
  }

  claim @slots[at].has_state_of((old @slots)[at])
  claim identical(@slots[at].waiting(), (old @slots)[at].waiting())
  claim differ_only_at(at, @slots, old @slots)

  edit slot = @slots[position_of(actor)]
  if slot.address != actor or slot.life is not :held { return }
  slot.lift_hold()
  @schedule.update(edit slot, was_idle: false)
  @schedule.offer_work()
}
