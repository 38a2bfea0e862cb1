# Notes

## Rules that must always hold
1. An actor never runs on two threads at once. It handles one message at a time, and never with an old state once it has finished the message that was in hand at its restart.
2. Messages from one sender arrive in the order they were sent, even across a restart. A delayed one counts as sent when it falls due, and ties go in the order of the calls.
3. No message vanishes or arrives twice: each that was accepted is handed to its actor once, or reported as undeliverable.
4. A mailbox takes a message when it has room, and never when it's full.
5. A restart covers exactly the children that the policy names, among those that the supervisor has at that moment.
6. A supervisor never restarts more often than its allowance, and passes the failure upward once that is spent.
7. An actor with mail gets its turn, however busy the others are and however many of them are waiting.
8. An address never reaches any actor but its own, and no two actors of one system ever have equal ones.
9. A finished actor begins nothing after what it has in hand, and no restart brings it back. Its remaining mail is reported in order, and then its end, once, even if the system stops.
10. An add or a finish that overlaps a restart or a stop counts as wholly before it or wholly after.
11. An idle actor, built or added, costs under 128 bytes. Memory follows the most unfinished actors that there have been at once, however short their jobs are, apart from the three uses that README.md names.
12. A delayed message is never handled before its delay is over, or at all if that's after `shut_down` was first called.
13. A crowd doesn't slow those who come and go. An add or a finish never waits, and takes about as long however many siblings there are. Giving up a wait for room takes about as long however many are in line.
14. A `report` that waits for room is never stuck because an actor is held back, so long as each wait between the two is a wait for room. An actor that has started is never held back, and one that's held starts early, whichever wait began first and through any number of actors. This outranks rule 11. Its limit is a restart: the actors that a restart names start after its reports, whether or not they were held back. So if one of those reports waits for room at such an actor, even through others, it waits until a timeout.

## Other rules that a user would notice

### Mail
- Capacity counts the messages that are waiting, and not the batch that's being handled. The rest of a batch goes back after a failure or a restart, so a mailbox can then be over its capacity by at most one batch. A batch is never larger than the capacity.
- Room goes to a waiting sender at the moment that it's made. So while any are waiting, a plain `send` finds the mailbox full.
- A cancel only ends a wait for room, so a canceled task can still send to a mailbox that has some.
- A sender that was waiting for room when the actor was finished is refused as finished, even if the system stops before it wakes.
- A delayed message is ahead of a plain one that's sent at the very moment that it falls due. From then on it also keeps the system from being idle, even if no thread has got to it.
- At an end or a stop, an actor's mail is reported in the order that it would have been handled. So delayed messages that aren't due come last, and are reported at once, without waiting for their delays.

### Threads
- Actors start, and restart, in no particular order. Mail waits for an actor that hasn't started, even before `run`.
- A waiting actor is in the middle of its message, so it isn't idle. It goes on with its turn on the thread where it began, so it's late if another actor is computing there when its wait ends, even if other threads are free.
- Threads go round groups of actors, giving each group about a batch. So under overload, an actor in a busy group waits longer than one in a quiet group.

### Failures and restarts
- The message that an actor fails on counts as delivered, and isn't tried again.
- One failure spends one restart, however many children are restarted. A restart stops counting once it's exactly one period old.
- Nothing that a restarted actor sends reaches an old state from the same restart. An actor that's named twice before it gets a thread starts once.
- A restart is decided before its first report. So an actor that's added during those reports isn't in it, and one that's finished then is still listed, but doesn't start again.
- A failure is only reported, and spends nothing, if a restart has already named its actor, if the actor is finished before its supervisor has dealt with it, or if it comes once the system is stopping. In the first case `wait_until_idle` needn't wait for that report, so a `report` that passes it to an actor may find the system shut down.
- A temporary actor's failure finishes it at once, however busy `report` is. That holds even once the system is stopping, so its mail is reported as finished, and then its end.
- A finished actor's failure is reported before its mail and its end.

### Adding and finishing
- Supervisors are built first, and stay fixed. Adding and finishing actors leaves the tree as it was built.
- A supervisor's limit counts the actors that were added directly under it. A finished one counts until just before its end is reported, so a slow `report` holds up adds.
- An actor that's held back behind ends may also wait for other reports, including ones that come due soon after its add. It isn't idle meanwhile. A restart that names it starts it, and a finish ends it unstarted.
- For ending a hold early, a sender or a report waits for room from when it finds the mailbox full until its `send_when_room` returns, however short its timeout. Any task counts as a sender, but a delayed message that's in line doesn't.
- A supervisor or a set of mailboxes isn't tied to its tree. One from another tree is accepted if its number or size fits. Capacities, limits and which actors are temporary come from the tree that the mailboxes were made from.

### Stopping
- Once any call has found the system stopped, every later send fails with `:stopped`. A send that overlaps the stop may still be accepted, and its message is then handled or reported like any other. A `wait_until_idle` that returns false because its own task was canceled stops nothing.
- A cancel or the root giving up ends an actor's wait. A `shut_down` that runs out of time only ends waits for room.
- When the root gives up, a sender beside `run` may fail with `:stopped` before `run` fails with `GaveUp`. `report` is told the cause either way.
- If `run` is canceled or runs out of time, `report` is still given every failure and all the leftover mail, but its own waits only work for 5 s more, unless it uses `tasks.uncanceled`.
- Ends that are still due at a stop are reported once every actor has completed what it had in hand.
- `shut_down` takes its moment at the first shard, and then tells the others one at a time, which usually takes microseconds. A delayed message that a shard releases before it's told is still handled.
- After a run, every send fails with `:stopped`. A `run` that's called while the first is still going fails with `AlreadyRun` too. A first `run` on mailboxes that were already stopped starts nothing, reports their mail and succeeds.
