# Reviews

## 2027-01-07, at ad05b51

One bug, about time. No message was lost, repeated, early or out of order.

### Bug: behind a backlog of delayed messages, a 100 ms timeout takes a minute, and other actors stall

**Input.** A build by `stet build`, with the default options, on four cores. The tree has a sink of capacity 16 that sleeps 1 ms on each message, then 10,000 senders, and then one bystander.
1. Send the sink a million messages by `send_after`, each with a delay of 1 s, and wait 1.5 s.
2. Send the bystander a message with a delay of 500 ms.
3. Send each sender a message, on which it calls `send_when_room(Mail, sink, 1, 100ms)` once, and catches the failure.

**The right answer.** Each sender is refused as full after about 100 ms, since `send_when_room` "waits up to `timeout`". The bystander is in another shard and has no other mail, so it hears its message on time. The ticket allows a million pending messages.

**What it did.** The slowest call took 65 s, and the bystander's message was 46 s late.

| Delayed messages | Senders | The slowest 100 ms wait | The bystander was late by |
|-:|-:|-:|-:|
| 0 | 10,000 | 0.11 s | 1 ms |
| 1,000,000 | 0 | | 1 ms |
| 100,000 | 10,000 | 4 s | 2.5 s |
| 1,000,000 | 1,000 | 7 s | 3 to 5 s |
| 1,000,000 | 10,000 | 65 s | 46 s |

A stop is held up too. With the senders waiting `forever`, a canceled `run` took 65 s to return, against 0.07 s without the delayed messages. README.md says that giving up takes time in proportion to the senders ahead, but its figure for 10,000 is "under 0.1 s".

### For the owner to decide

README.md or NOTES.md gives the rule behind each of these. I tried each, and it could hurt a user.
- **A burst of delayed messages can stop the system.** While they're in line, every plain send to that actor is refused. With 1,000 due at a mailbox of one, another actor that didn't catch `Undelivered` failed four times, and the root gave up. This bears on the first open question in NOTES.md.
- **Repeating timers can keep `shut_down` from returning.** With 1,000 actors that each wait 20 ms on a tick and set the next for 1 s later, the system is never idle. `shut_down` only returned at its 10 s deadline.
- **A deadline on `shut_down` doesn't end an actor's sleep.** With a deadline of 100 ms, `run` went on for the whole of a 3 s sleep.
- **After a cancel, `report` has 5 s of waiting for all the leftover mail,** which now includes every pending message. With 10,000 pending and a 1 ms wait to record each, all were reported, but over half of the waits were cut off. It's the same when the root gives up and a sender beside `run` fails because of that.
- **A `report` that waits for room can hold up the restart that would make it.** Writing to the actor that had just failed, whose mailbox was full, delayed its restart by the whole 2 s timeout.
- **Actors that wait for room in each other's mailboxes** are stuck until the first timeout.
- **A very large `batch_size` starves other shards.** With `Size.largest()` on one thread, an actor that wrote to itself for 3 s made another's message 2.9 s late. With the default it was on time.
- **An address from another tree** reached this tree's actor, with no warning.
- **Canceling 100,000 senders** that wait for one mailbox took 4 s, even with no delayed messages.

### What else was tried, and held

All of it was on real threads.
- 1,000 drawn runs of about 10,000 messages, on 1 to 5 threads. They mixed plain, waiting and delayed sends to mailboxes of 1 to 3, with each strategy, failures, finishes, temporary actors and a stop at a drawn time. Each accepted message was heard or reported once, in order, and none was heard early.
- Delays of 1 us, 30 days, `forever` and both ends of an Int. Also 254 threads, the largest capacity, and an empty tree.
- `shut_down` with a million pending, and with over 300,000 quick ticks a second. It took at most 19 ms.
- Sending, adding and finishing inside `tasks.isolated`, with Text messages and panics, and 10,000 calls of `send_when_room` from a task that was past its deadline.

### What's called proved

With all three of these slips in a copy, all 340 claims were still proved. The tests catch each one, and README.md now calls those parts only tested.
- A delayed message that falls due at a full mailbox joins the line as if a sender were waiting for it, so an end or a stop never reports it.
- The register renews every allowance at each restart, so a supervisor that allows any restarts never gives up.
- A sender that's waiting for room is never woken.
