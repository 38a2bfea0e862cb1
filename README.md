# actors

This package runs actors in a Stet program. An actor is a part of a service that owns its state, and receives messages one at a time from a mailbox of bounded size. A few threads serve any number of actors, and a tree of supervisors restarts those that fail.

To use it, read [Getting started](#getting-started) and the [Warnings](#warnings). To decide how far to trust it, read [How each promise is checked](#how-each-promise-is-checked).

## Getting started

Add the package to your project with `stet add DIR local/actors`, where DIR is this folder. Then write `trusted` at the end of its line in your package.stet, since only a trusted package may start threads. Save this as src/main.stet:

```stet
import local/actors { Address, Event, Policy, Tree }
import tasks

data Overdrawn {}

// Each actor's role is its opening balance, its state is a balance, and a message is an amount.
locked port Mail = actors.Mailboxes<Int, Int, i32>

fn receive(_me: Address, edit balance: Int, take amount: i32) {
  balance += amount
  if balance < 0 { fail Overdrawn {} }
  Console.print("{balance}")
}

fn report(take event: Event<i32, Overdrawn>) { Log.line("{event}") }

fn main() {
  var tree = Tree<Int>.new(Policy { strategy: :one_for_one, max_restarts: 3, period: 5s })
  account = tree.add_actor(tree.root(), role: 100, capacity: 16)

  with Mail = actors.Mailboxes<Int, Int, i32>.of(tree) {
    _ = tasks.all(
      () => actors.run(Mail, tree, (_, opening_balance) => opening_balance, receive, report),
      () => {
        for amount in [i32(5), -500, 1] { actors.send(Mail, account, amount) }
        actors.shut_down(Mail)
      },
    )
  }
}
```

`stet run` prints 105 and then 101, and logs a failure and a restart. The second amount made the actor fail, so it began again from its opening balance. For several kinds of actor, make the state and the message variants, as demo/main.stet does.

| Call | What it does |
|-|-|
| `Tree.new(policy)` | It makes a tree with a root supervisor. |
| `tree.add_supervisor(parent, policy)` | It adds a supervisor below another. |
| `tree.add_actor(parent, role, capacity, is_temporary)` | It builds an actor in, and returns its address. The role is any value that you can start the actor from. |
| `Mailboxes<Role, State, Message>.of(tree)` | It makes the mailboxes, to provide your locked port with. |
| `run(Mail, tree, start, receive, report, options)` | It runs the actors until `shut_down`, by default on 4 threads in batches of 32 messages. One more thread acts for the supervisors, and tells `report` of each event. |
| `send(Mail, to, message)` | It sends without waiting, from an actor or any other task. |
| `send_when_room(Mail, to, message, timeout)` | It waits if the mailbox is full. Room goes to whoever has waited longest. |
| `send_after(Mail, to, message, delay)` | It returns at once, and the message is sent when the delay is over. |
| `add(Mail, parent, role, capacity, is_temporary)` | It adds an actor once the mailboxes exist, and returns its address. |
| `finish(Mail, actor)` | It finishes any actor, and returns whether that took effect. |
| `wait_until_idle(Mail)` | It waits until no actor has anything to do, and every end has been reported. |
| `shut_down(Mail)` | It stops delayed messages from falling due, waits in the same way, and then ends `run`. For a deadline, call it inside `tasks.limit_waits`. |

## How each promise is checked

The proofs cover single steps, such as accepting one message or judging one failure. **No proof is about how threads interleave, or follows a call such as `send` from start to end.** That is only tested, in simulation and on real threads. [The limits of the proofs](#the-limits-of-the-proofs) has the details.

| The promise | What is proved | What is only tested |
|-|-|-|
| An actor never runs on two threads at once. | An actor is never given to a thread while another has it, and its only state goes with it. | The threads hand each actor back to the right place. |
| One sender's messages arrive in order. | An accepted message goes to the back of its mailbox, and no later step reorders that mail. | A sender's order holds from its calls to your `receive`. |
| No message vanishes or arrives twice. | A refused message is handed back, and no step loses or repeats one that's in a mailbox. | Leftover mail reaches `report`. |
| A mailbox is bounded. | It accepts a message only when it has room, and refuses one as full only when it has none. | An actor never holds more than a full mailbox and one batch. |
| A restart covers exactly the children that the policy names. | The decision names exactly those. | Each of them is then reached and restarted. |
| A supervisor passes a failure upward once its allowance is spent. | Judging one failure follows the allowances exactly. | The count is kept for the next failure, and the decision is passed on. |
| An actor with mail gets a thread. | Each time that a thread asks its queue for work, it gets the thread or moves up. | Threads wake, visit every queue, and serve others while an actor waits. |
| A finished actor stays finished, and its address reaches no other. | Nothing brings it back, and no address is given twice. | Sends to it are refused in time, and its mail and then its end are reported, once. |
| A delayed message is never early. | It stays in its delay until the clock says that it's due. | It's then handled on time. |
| Short jobs don't outrun their reports. | A new actor is held back exactly when more than 64 ends are counted. | The count is right, memory stays small, and the hold ends when it should. |
| An idle actor takes under 128 bytes. | Nothing about memory is proved. | It's measured on a million actors. |

## How it behaves

NOTES.md has the finer rules, such as what happens when two things overlap.

### Failures

When `start` or `receive` fails, the actor's supervisor restarts that child (`:one_for_one`), that child and its later siblings (`:rest_for_one`), or the whole group (`:one_for_all`). A restarted actor gets a new state, and keeps its address and its mail. If it was running, it first completes its `start` or the message in hand, and the rest of its batch waits for the new state. A stop or a cancel ends a batch in the same way, and the rest is reported as undelivered.

A supervisor that has made `max_restarts` restarts within `period` passes the failure to its parent instead. If the root does, the system stops and `run` fails with `GaveUp`. A supervisor that's restarted gets its whole allowance back, as do those below it.

A message that can't be delivered comes back in an `Undelivered`, with the reason. If it's refused, that's the failure of the send. If it's still in a mailbox or its delay when the system stops or its actor is finished, it goes to `report`.

### Delayed messages

Any task can call `send_after`, before or during the run. For example, an actor can try again later with `actors.send_after(Mail, me, :try_again, 1s)`, and go on hearing its other mail meanwhile.

- The call is refused if there's no such actor, the system has stopped or the actor is finished. A delay of zero or less makes it a plain send, which can also be refused as full.
- The delay counts from the call. During it, the message takes no room in the mailbox, and doesn't keep the system from being idle. A restart leaves it for the new state. It can't be canceled, and doesn't repeat.
- When the message falls due, it counts as sent at that moment, and ties go in the order of the calls. If the mailbox is full, it joins the line of senders that wait for room, with no time limit.
- Once `shut_down` has been called, no more fall due, so repeating timers don't keep it waiting. Those that were due by then are handled. The rest stay accepted, as do any that are sent later, until they're reported.

### Actors that come and go

Any task can call `add` and `finish`, including an actor and `report`, before or during the run. Neither waits. So each job can have an actor of its own, and a job that fails affects no other:

```stet
worker = actors.add(Mail, jobs, job, is_temporary: true)  // `jobs` is a supervisor.
actors.send(Mail, worker, :begin)  // When it's done, the worker calls actors.finish(Mail, me).
```

- An added actor is its supervisor's last child, and takes mail at once. A policy's `max_added` limits how many there are, and by default there's no limit. A refusal is a `NotAdded`, which has the role and the first reason that applies: `:no_such_supervisor`, `:stopped` or `:at_limit`.
- A finished actor completes its start or the message in hand, and begins nothing else. Sends to it are refused as `:finished`, as are those that were waiting for room. Then its state is dropped, and `report` is given its remaining mail and lastly `:ended`, even if the system stops meanwhile. Its place under `max_added` is free by then. No restart brings it back.
- A temporary actor is finished if it fails, which spends no allowance and restarts nobody. It's also finished if a restart names it.

An actor takes memory until its end is reported, and ends are reported one at a time. So one rule keeps short jobs from outrunning `report`:

**If more than 64 finished actors have yet to have their ends reported, an actor that's added is held back until the ends that are already due have been. But it starts at once if a sender waits for room in its mailbox while `report` waits for room in any.**

A held actor still takes mail. Built actors, restarts and actors that have started are never held back. It doesn't matter whether the sender or `report` began to wait first, and the sender may be `report` itself. A stream of jobs needs room for about 64 actors, plus up to four for each job that's going at once, so allow that much in `max_added`. A restart waits behind no more ends than that.

## Warnings

### Setting up
- `run` has to be in main's own task, which includes the first function of a `tasks.all`. So a program runs one system at a time.
- `run` only begins once the functions beside it have waited or ended, and `send` never waits. So to send more than a mailbox holds, use `send_when_room`.
- Mailboxes serve one run. A second `run` on them fails with `AlreadyRun`, however the first ended. To try again, make new ones from the same tree.
- States and messages are moved, so they may be large or `unique`, but the compiler refuses a type with a `cleanup`. A role has to be able to cross a port too, so it can't hold a secret, such as a `settings.Secret`. Have `start` capture that instead.
- An address is only a pair of numbers, so one from another tree reaches this tree's actor with those numbers. An ended actor's `index` may be used again with a higher `generation`, so use the whole address as a key. A built actor prints as `actor 5`, and an added one as `actor 5.1`.

### Failing and stopping
- A panic ends the program. To have one count as a failure, put the risky part of a behavior in `tasks.isolated`.
- An actor that doesn't catch a refused send fails, and is restarted. An actor's failure can't be `unique`, so one that sends `unique` messages has to catch `Undelivered`.
- Restarts wait for `report`. So slow reports can space them so far apart that an allowance is never spent.
- A finish, a restart or a shutdown's deadline doesn't end an actor's sleep or read. To bound a stop, cancel the run.

### Waits that can get stuck
- Don't call `wait_until_idle` or `shut_down` in `start`, `receive` or `report`, where they would wait for themselves.
- While an actor waits, its thread serves others, but the actor itself is given no mail. So if actors wait for room in each other's mailboxes, nobody makes any until one of them times out.
- If `report` waits for room at an actor that has failed or is being restarted, even through other actors, it waits until a timeout. That's because the actors that a restart names start after its reports, whether or not they were held back.
- `report` may wait for room at a held-back job, even through actors that do the same. But it mustn't wait for that job in any other way, or through an actor that does, since neither would go on until a timeout. Waiting for the job's reply is one such way, and so is retrying a plain `send` to it.

### Late or refused messages
- An actor that computes keeps its thread, and so does one that makes a blocking call, as most calls on files are.
- While delayed messages are in line for an actor, plain sends to it are refused as full.
- A delayed message is late if the run hasn't begun, or if its actor is starting, restarting, waiting or busy with earlier mail. It's also late if every thread is computing or blocked, or other actors are ahead of it. A slow `report` or a busy main task only matters as it would to a plain message.
- A thread's sleep can last up to a millisecond longer than it asked. On an idle system, delayed messages were about 0.2 ms late.
- Delayed messages that fall due together are all moved before anything else happens to the actors that share a lock with theirs. A million for one actor held those up for 0.2 s.
- A restart holds up the other threads while it lists its actors, which takes about 15 ms for a million. An add or a finish that comes just then also helps to pause them.

### Memory that can grow
Only memory limits the number of delayed messages, and of actors that are waiting. Holding jobs back also can't bound these three uses:
- **A loop that adds actors and finishes them itself,** without waiting to hear from them, isn't slowed. Set `max_added`, or call `wait_until_idle` now and then.
- **A job that goes on after it's finished** doesn't end until its message is done. So jobs that finish themselves, add the next and then sleep take memory for as long as they sleep.
- **Jobs whose senders wait for room while `report` waits for room** start at once, even if the report isn't waiting for them. Jobs that each waited at the next, beside a `report` that waited for a slow logger, grew by 20 MB a second. Set `max_added`, give each job room for all of its mail, or only begin a job when another's end is reported.

## Speed and memory

These are nanoseconds a message on four cores, from `stet build bench/main.stet -o tmp/bench && tmp/bench`.

| Load | 1 thread | 4 threads |
|-|-:|-:|
| A thousand actors, with full batches | 67 | 30 |
| A thousand tokens on a ring | 74 | 40 |
| Random sends among 100,000 actors | 551 | 271 |
| Two actors passing one token | 149 | 264 |
| Messages that take real work | 14,040 | 3,560 |

- **An idle actor** whose role and state are Ints takes about 92 bytes, whatever its capacity.
- **An added actor** with one message takes 1,900 to 2,700 ns in all, and more threads don't help. Its memory goes to the next that's added, but a built actor's isn't used again. While added actors grow in number, the allocator may keep about 10 MB more.
- **A waiting actor** takes about 1,500 ns and 3.4 KB more, or 16 KB if thousands of other waits come and go on its thread meanwhile.
- **A delayed message** takes up to 1,300 ns to send. An Int takes 60 to 110 bytes, and a larger one adds up to twice its extra size. While an actor has one pending, each send to the actors that share its lock also reads the clock.

## The limits of the proofs

Actors are kept in groups called *shards*, each with its own lock and queue. Adds, finishes and restarts are decided in one place, the *register*, and the shards are told afterward. A thread runs an actor for one batch at a time, which is a *turn*.

Each proof is about one thread's work, or one step under a lock, for the role, message and state types that this repository's programs use. Where a task is woken, it's proved that the wake is asked for, and only tested that the task wakes.

**Supervisors.** It's proved that every failure is judged by the tree that `run` was given, that it goes to the lowest supervisor with allowance left, and that this names exactly the actors that its strategy says. Halting them is proved to come before restarting them. The rules on allowances are proved of the function that judges one failure. It's only tested that the register gives that function the right time, passes on who restarts or gives up, and keeps the count of restarts. The two loops that take each actor to its shard are also only tested, as is the order of the actors in a `Restart`.

**Adding and finishing.** It's proved when an add is refused and when a finish takes effect, that no supervisor passes its limit, and that a finished actor gets no mail or turn once its shard has been told. An index is given up for good after 4 billion actors have had it. It's only tested that the register is given the tree's limits and temporary actors, and that an add or a finish is wholly before or after a restart or a stop. It's also only tested that a temporary actor is finished before its failure is reported, and that a place is free in time.

**Holding jobs back.** It's proved that a held actor gets no turn, and that none is held once it has started. Of the waits for room that are listed, one at a held actor has that actor picked to start exactly when a report's is listed too. It's only tested that the count of ends is right, that the actor's shard is told, and that it starts after the right ends. It's also only tested that the right waits are listed, that a report's stays so for as long as it lasts, and that a picked actor then starts.

**Mail.** It's proved when a shard accepts a message, refuses it or puts it in line, that a line moves into its mailbox in order, and that a sender that gives up gets its own message back if that's still in line. The proofs only limit what's accepted and the size of a batch, so the most mail that an actor can hold is only tested.

**Delayed messages.** It's proved that an open shard releases exactly those that are due, in order, and none that's due after the moment of a shutdown that it was told of. That `shut_down` gives every shard the moment of its call is only tested. A shard never tells a thread to sleep past the next one that will fall due, but that the threads act on this is only tested. An end or a stop is proved to take all of an actor's delayed messages, except those that fell due at a full mailbox and are in its line, for which it's only tested.

**Turns.** It's proved that a turn hands over its messages once each and in order, with the actor's latest state, and asks before each further one whether it may go on. It's only tested that the answer is no after a restart, a finish, a stop or a cancel. The two helpers that call your `start` and `receive` are only tested, as is that an added actor starts from its own role. Mailboxes are proved to agree to one run, but that `run` asks them is only tested.

**Across threads,** everything is only tested. That includes taking each step to the right shard, getting a failure to the supervisors, skipping one that a restart has dealt with or that a stop caused, what `report` is told, and that it can wait during a stop. It also includes finding the whole system idle, stopping all of it, and every figure for time or memory. No test uses a socket.

**At run time,** the program panics if one of these is false:
- `run` is given a tree with as many actors as the mailboxes have, and an actor that fails is under one of that tree's supervisors.
- The clock hasn't gone back since a supervisor's last restart, which the proof of its allowance relies on.
- The process has a counter to spare, of the 4,096 that Stet allows. All systems share one.
- A turn is only handed back for an actor that's running, an added actor is only given a mailbox that's free, and only a finished actor gives up its place.
- A mailbox is only emptied under its own actor's address, once its shard has closed or the actor is finished and has nothing in hand.

## Working on the package

Begin with actors.stet, which has `run`. Each other file says at its top what it's for, and its tests are beside it.

- `stet prove --thorough` runs the proofs, which takes about 20 minutes the first time. `stet prove --list-claims` lists exactly what's proved.
- `stet test --thorough --scripts` runs the tests in simulation, and then the scripts in test/ on real threads.
- `sh slow/jobs.sh` runs streams of jobs for longer than those scripts do.
