# Reviews

## 2027-01-07, at ad05b51

One bug, about time. No message was lost, repeated, early or out of order.

### Bug: behind a backlog of delayed messages, a 100 ms timeout takes a minute, and other actors stall

**Input.** A build by `stet build`, with the default options, on four cores. The tree has a sink of capacity 16 that sleeps 1 ms on each message, then 10,000 senders, and then one bystander.
1. Send the sink a million messages by `send_after`, each with a delay of 1 s, and wait 1.5 s.
2. Send the bystander a message with a delay of 500 ms.
3. Send each sender a message, on which it calls `send_when_room(Mail, sink, 1, 100ms)` once, and catches the failure.

**The right answer.** Each sender is refused as full after about 100 ms, since `send_when_room` "waits up to `timeout`". The bystander is in another shard and has no other mail, so it hears its message on time. The ticket allows a million pending messages.

**What it did.** The slowest call took 65 s, and the bystander's message was 46 s late.

| Delayed messages | Senders | The slowest 100 ms wait | The bystander was late by |
|-:|-:|-:|-:|
| 0 | 10,000 | 0.11 s | 1 ms |
| 1,000,000 | 0 | | 1 ms |
| 100,000 | 10,000 | 4 s | 2.5 s |
| 1,000,000 | 1,000 | 7 s | 3 to 5 s |
| 1,000,000 | 10,000 | 65 s | 46 s |

A stop is held up too. With the senders waiting `forever`, a canceled `run` took 65 s to return, against 0.07 s without the delayed messages. README.md says that giving up takes time in proportion to the senders ahead, but its figure for 10,000 is "under 0.1 s".

### For the owner to decide

README.md or NOTES.md gives the rule behind each of these. I tried each, and it could hurt a user.
- **A burst of delayed messages can stop the system.** While they're in line, every plain send to that actor is refused. With 1,000 due at a mailbox of one, another actor that didn't catch `Undelivered` failed four times, and the root gave up. This bears on the first open question in NOTES.md.
- **Repeating timers can keep `shut_down` from returning.** With 1,000 actors that each wait 20 ms on a tick and set the next for 1 s later, the system is never idle. `shut_down` only returned at its 10 s deadline.
- **A deadline on `shut_down` doesn't end an actor's sleep.** With a deadline of 100 ms, `run` went on for the whole of a 3 s sleep.
- **After a cancel, `report` has 5 s of waiting for all the leftover mail,** which now includes every pending message. With 10,000 pending and a 1 ms wait to record each, all were reported, but over half of the waits were cut off. It's the same when the root gives up and a sender beside `run` fails because of that.
- **A `report` that waits for room can hold up the restart that would make it.** Writing to the actor that had just failed, whose mailbox was full, delayed its restart by the whole 2 s timeout.
- **Actors that wait for room in each other's mailboxes** are stuck until the first timeout.
- **A very large `batch_size` starves other shards.** With `Size.largest()` on one thread, an actor that wrote to itself for 3 s made another's message 2.9 s late. With the default it was on time.
- **An address from another tree** reached this tree's actor, with no warning.
- **Canceling 100,000 senders** that wait for one mailbox took 4 s, even with no delayed messages.

### What else was tried, and held

All of it was on real threads.
- 1,000 drawn runs of about 10,000 messages, on 1 to 5 threads. They mixed plain, waiting and delayed sends to mailboxes of 1 to 3, with each strategy, failures, finishes, temporary actors and a stop at a drawn time. Each accepted message was heard or reported once, in order, and none was heard early.
- Delays of 1 us, 30 days, `forever` and both ends of an Int. Also 254 threads, the largest capacity, and an empty tree.
- `shut_down` with a million pending, and with over 300,000 quick ticks a second. It took at most 19 ms.
- Sending, adding and finishing inside `tasks.isolated`, with Text messages and panics, and 10,000 calls of `send_when_room` from a task that was past its deadline.

### What's called proved

With all three of these slips in a copy, all 340 claims were still proved. The tests catch each one, and README.md now calls those parts only tested.
- A delayed message that falls due at a full mailbox joins the line as if a sender were waiting for it, so an end or a stop never reports it.
- The register renews every allowance at each restart, so a supervisor that allows any restarts never gives up.
- A sender that's waiting for room is never woken.

## 2027-01-07, at d09d12a

A second look at the same code, so the bug above is still open. This one found another, in a program with no delayed messages.

### Bug: with 8 short jobs at a time, memory grows without limit, and a restart takes up to 40 s

**Input.** A build by `stet build`, with the default options and policies, on four cores. The root has one built actor, `service`, and a supervisor, `jobs`. Each job is a temporary actor that finishes itself and then adds the next, so there are never more than 8 that are unfinished.

```stet
// This is `receive`.
if message is :bad { fail Oops {} }
actors.finish(Mail, me)
next = actors.add(Mail, jobs, 0, is_temporary: true) catch _ { return }
actors.send(Mail, next, :job) catch _ {}
```

1. Add 8 such actors under `jobs`, and send each `:job`.
2. After 60 s, send `service` `:bad`, and time how long it is until its `start` is called again.
3. Then call `shut_down` with a deadline of 100 ms.

**The right answer.** Memory stays at a few MB, and `service` restarts at once. Rule 11 in NOTES.md says that memory follows the most actors that there have been at once, and README.md says that an actor that has ended leaves its memory to the next. An actor for each job is README.md's own example. It warns of a slow `report`, but this happens with one that does nothing.

**What it did.** Memory rose steadily, by 10 MB a second or more, and `service` was down for seconds.

| Jobs at a time | `report` | Memory at 20, 40 and 60 s | The restart took | `run` returned after the stop in |
|-:|-|-|-:|-:|
| 0 | does nothing | 2 MB, in a run of 3 s | 0.3 ms | 0.2 ms |
| 1 | does nothing | 3 MB, in a run of 30 s | 0.1 ms | 0.4 ms |
| 8 | does nothing | 223, 451 and 697 MB | 23 s, and 21 and 7 s in two more runs | 2 s |
| 100 | does nothing | 246, 480 and 749 MB | 4 s | 1.5 s |
| 8 | logs each event, as in README.md | 414, 806 and 1,303 MB | 40 s, by which time it had 2,280 MB | 16 s |

- With the `report` that logs, it also happens on one thread, and with one job at a time (82 MB in 30 s).
- It takes very short jobs. With a few microseconds of work in each, it still grew if `report` logged, but not if it did nothing. With five times that work, it didn't grow even with logging.
- `max_added: 10_000`, as in README.md, keeps the memory down. But then each of the 8 had an add refused as `:at_limit` within a second, with a `report` that does nothing.

### For the owner to decide

These follow from the rules as they're written. I tried each, and it could hurt a user.
- **A slow `report` can keep a supervisor from ever giving up.** With the default allowance, and 0.9 s for each event, an actor whose `start` always failed was restarted 12 times in 20 s, until I stopped it. The restarts were too far apart to spend the allowance.
- **Neither `finish` nor a restart ends an actor's wait.** An actor that was finished 0.1 s into a 3 s sleep ended at 3 s. Under `:one_for_all` it restarted at 3 s, while its sibling's new state had begun at 0.1 s. So `finish` can't be used to drop an actor that's waiting for a silent peer.
- **A program can run only one system at a time.** A second `run` beside the first, on other mailboxes, doesn't compile. README.md says where `run` has to be, but not that this follows.

### What else was tried, and held

All of it was on real threads, from a separate project that added this one with `stet add`.
- README.md's first example printed the right answer 200 times, and passed `stet release`. One actor's 300,000 printed lines came through a pipe in order.
- Roles, states and messages that are optionals or `()`. Timeouts of zero, below zero, and both ends of an Int.
- A state, a role and a message of 100 MB, which weren't copied at each turn. 20,000 restarts were as quick beside a million other actors as beside none.
- Sockets, which no test uses: 2,000 added actors each kept a connection as its state and echoed on it, with idle threads and with busy ones. A failure closed its connection, and a deadline ended every read.
- An HTTP server beside `run`, whose handlers made 16,000 waiting and delayed sends to a mailbox of 2. All were heard. It stopped at once on SIGTERM, and when the root gave up.
- SIGTERM during a sleep, with mail left and a `report` that took 8 s in `tasks.uncanceled`. Every message was reported, and no wait was cut off.
- A million senders that wait for one mailbox got through in 5 s. Also 100,000 actors waiting inside `tasks.isolated`, `cores.compute` in 1,000 actors, recursion 10,000 deep, and four threads on one processor.
