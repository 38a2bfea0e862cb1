# Notes

## Open questions
- **Is a panic a "reported failure"?** Taken as no. An actor reports a failure with `fail`, and a panic ends the program. Containing every panic would mean copying an actor's state for each batch. A behavior can put risky work in `tasks.isolated`, which turns a panic into a failure.
- **Can actors be added while the system runs?** The spec doesn't ask for it, so the tree is built first and then stays fixed.

## Rules that must always hold
1. An actor never runs on two threads at once.
2. Messages from one sender arrive in the order they were sent, even across a restart.
3. No message vanishes or arrives twice: each is handed to its actor once, or reported as undeliverable.
4. A mailbox takes a message when it has room, and never when it's full.
5. A supervisor restarts exactly the children its policy names.
6. A supervisor never restarts more often than its allowance, and passes the failure upward once that is spent.
7. An actor with mail gets its turn, however busy the others are, and an idle one costs very little memory.
