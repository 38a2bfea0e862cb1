// Sends that a script expects to be accepted.

import actors { Address, Mailboxes }

// With no delay, this is a plain `send`.
pub fn post<Role: Owned, State: Owned, Message: Owned>(
  mail: port Mailboxes<Role, State, Message>,
  to: Address,
  take message: Message,
  delay: Duration = 0s,
) {
  actors.send_after(mail, to, message, delay) catch refused { panic("{refused}") }
}

// Only a stop may refuse this.
pub fn post_when_room<Role: Owned, State: Owned, Message: Owned>(
  mail: port Mailboxes<Role, State, Message>,
  to: Address,
  take message: Message,
  timeout: Duration = forever,
) {
  actors.send_when_room(mail, to, message, timeout) catch refused {
    if refused.reason is not :stopped { panic("a wait for room wasn't served: {refused}") }
  }
}
