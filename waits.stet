// The waits for room that can end a hold early.
//
// An actor that's held back is waiting for `report`, so `report` mustn't wait for it in turn, even
// through other actors. A sender doesn't say which actor it is, so such a chain can't be followed.
// But it has to begin with a report that waits for room, and end with a sender that waits for room
// at the held actor. So that actor starts as soon as both are waiting.

import tasks
import ./lines { Ticket }
import ./trees { Address }

internal type Waits {
  // Each has its unit of work, since a wait that a panic stops in `tasks.isolated` never ends here.
  by_reports: Map<Ticket, tasks.UnitId> = Map(),
  at_held: Set<Ticket> = Set(),  // Those whose actors have yet to be told to start.
}
  // No report waits while a sender is left waiting at an actor that's held back.
  claim @by_reports.is_empty() or @at_held.is_empty()

internal fn Waits.new() -> Waits { Waits {} }

// Returns the actors that have to start now.
internal fn Waits.begin(
  edit self,
  ticket: Ticket,
  is_report: Bool,
  is_at_held: Bool,
) -> List<Address> uses tasks {
  // While a report waits, that's every actor with a sender. Otherwise it's none, and they're kept.
  claim every wait: Ticket {
    was_listed = (old @at_held).has(wait) or (is_at_held and wait == ticket)
    if was_listed { @at_held.has(wait) or result.has(wait.to) } else { not @at_held.has(wait) }
  }

  claim every actor in result {
    not @by_reports.is_empty()
      and ((is_at_held and ticket.to == actor) or any wait in old @at_held { wait.to == actor })
  }

  claim every wait, _ in @by_reports {
    (old @by_reports).has(wait) or (is_report and wait == ticket)
  }

  if is_report { @by_reports[ticket] = tasks.current_unit() }
  if is_at_held { @at_held.add(ticket) }
  if @at_held.is_empty() { return [] }

  @by_reports.retain((_, unit) => not unit.has_ended())
  if @by_reports.is_empty() { return [] }
  replace(edit @at_held, Set()).map(wait => wait.to)
}

internal fn Waits.end(edit self, ticket: Ticket) {
  claim every wait: Ticket {
    @by_reports.has(wait) == ((old @by_reports).has(wait) and wait != ticket)
      and @at_held.has(wait) == ((old @at_held).has(wait) and wait != ticket)
  }

  @by_reports.swap_remove(ticket)
  @at_held.swap_remove(ticket)
}
