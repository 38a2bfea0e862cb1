// How an actor is finished. The register strikes it off, its shard stops giving it mail and turns,
// and once it has nothing in hand, the supervisors' thread reports what's left.

part of actors

// Finishes an actor, without waiting. Its address takes no more mail, and it completes the start or
// the message in hand and begins nothing else. Then the rest of its mail is reported, and its end.
//
// Returns false if it was already finished, there's no such actor, or the system has stopped.
pub fn finish<Role: Owned, State: Owned, Message: Owned>(
  mail: port Mailboxes<Role, State, Message>,
  actor: Address,
) -> ignorable Bool {
  took_effect = mail.strike_off(system_key, actor)
  catch_up(mail)

  // If another task struck it off, that one may not have told the shard yet.
  if took_effect or mail.is_struck_off(system_key, actor) { finish_slot(mail, actor) }
  if not took_effect and mail.has_stopped(system_key) { close_all(mail) }
  took_effect
}

// Tells its shard that an actor has been struck off.
fn finish_slot<Role: Owned, State: Owned, Message: Owned>(
  mail: port Shard<Role, State, Message>,
  actor: Address,
) {
  ensure_slot(mail, actor)
  mail.finish(key_of(actor), actor)
}

// Passes on the actors that are due to end. Every shard is left asked to signal its next.
fn gather_ends<Role: Owned, State: Owned, Message: Owned>(
  mail: port Shard<Role, State, Message>,
  keep: fn([Address]),
) {
  // This spares each failure a lock for every shard.
  if not mail.has_ends_to_come(system_key) { return }
  for key in 0..shards_in_use(mail) {
    if mail.poll(key, :end) { keep(mail.take_ends(key)) }
  }
}

// Drops a finished actor's state, and reports its mail and then its end.
fn report_end<Role: Owned, State: Owned, Message: Owned, Failure: Owned>(
  mail: port Shard<Role, State, Message>,
  actor: Address,
  report: fn(take Event<Message, Failure>),
) {
  var (state, unread) = mail.begin_end(key_of(actor), actor)
  _ = state.take()
  report_unread(actor, unread, :finished, report)
  mail.free_place(system_key, actor)
  report(:ended(actor))
  mail.complete_end(key_of(actor))
}

fn report_unread<Message: Owned, Failure: Owned>(
  to: Address,
  take unread: Mailbox<Message>,
  reason: Reason,
  report: fn(take Event<Message, Failure>),
) {
  while take unread.pop() is some(message) {
    report(:undelivered(Undelivered { to, message, reason }))
  }
}
