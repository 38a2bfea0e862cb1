# actors

An actor runtime for Stet programs. It shares a few threads among many bounded mailboxes, and restarts failed actors according to a tree of supervisors.

## Start here

Add the package with `stet add DIR local/actors`. Then write `trusted` at the end of its line in your package.stet, since only a trusted package may start threads.

```stet
import local/actors { Address, Event, Policy, Tree }
import tasks

data Overdrawn {}

// Each actor's role is its opening balance, its state is a balance, and a message is an amount.
locked port Mail = actors.Mailboxes<Int, Int, i32>

fn receive(_me: Address, edit balance: Int, take amount: i32) {
  balance += amount
  if balance < 0 { fail Overdrawn {} }
  Console.print("{balance}")
}

fn report(take event: Event<i32, Overdrawn>) { Log.line("{event}") }

fn main() {
  var tree = Tree<Int>.new(Policy { strategy: :one_for_one, max_restarts: 3, period: 5s })
  account = tree.add_actor(tree.root(), role: 100, capacity: 16)

  with Mail = actors.Mailboxes<Int, Int, i32>.of(tree) {
    _ = tasks.all(
      () => actors.run(Mail, tree, (_, opening_balance) => opening_balance, receive, report),
      () => {
        for amount in [i32(5), -500, 1] { actors.send(Mail, account, amount) }
        actors.shut_down(Mail)
      },
    )
  }
}
```

It prints 105 and then 101, since the failure in between gave the actor a fresh state. For several kinds of actor, make the state and the message variants, as demo/main.stet does.

| Call | What it does |
|-|-|
| `Tree.new(policy)` | Makes a tree with a root supervisor. |
| `tree.add_supervisor(parent, policy)` | Adds a supervisor below another. |
| `tree.add_actor(parent, role, capacity, is_temporary)` | Builds an actor in, and returns its address. The role is any value that you can start it from. |
| `Mailboxes<Role, State, Message>.of(tree)` | Makes the mailboxes, to provide your locked port with. |
| `run(Mail, tree, start, receive, report, options)` | Runs the actors until `shut_down`, by default on 4 threads in batches of 32 messages. The supervisors share one more thread. |
| `send(Mail, to, message)` | Sends without waiting, from an actor or any other task. |
| `send_when_room(Mail, to, message, timeout)` | Waits if the mailbox is full. Room goes to whoever has waited longest. |
| `send_after(Mail, to, message, delay)` | Sends once the delay is over, without waiting. |
| `add(Mail, parent, role, capacity, is_temporary)` | Adds an actor once the mailboxes exist, and returns its address. |
| `finish(Mail, actor)` | Finishes any actor, and returns whether that took effect. |
| `wait_until_idle(Mail)` | Waits until no actor has anything to do, and every end has been reported. |
| `shut_down(Mail)` | Stops delayed messages from falling due, waits in the same way, and then ends `run`. For a deadline, call it inside `tasks.limit_waits`. |

`run` has to be in main's own task, which includes the first function of a `tasks.all`. The last two calls are for other tasks: in `start`, `receive` or `report` they'd wait for themselves. States and messages are moved, so they may be large or `unique`, but the compiler refuses a type with a `cleanup`. An actor's failure can't be `unique`, so an actor that sends `unique` messages has to catch `Undelivered`.

Things to watch for:
- `run` only begins once the functions beside it have waited or ended, and `send` never waits. So to send more than a mailbox holds, use `send_when_room`.
- While an actor waits, its thread serves others, but the actor itself is given no mail. So if actors wait for room in each other's mailboxes, nobody makes any until one of them times out. Computing keeps the thread, and so does a call that blocks it, as most calls on files do.
- An address is only a pair of numbers. One from another tree reaches this tree's actor with those numbers.
- A finish, a restart or a shutdown's deadline doesn't end an actor's sleep or read. To bound a stop, cancel the run.
- While delayed messages are in line for an actor, plain sends to it are refused as full.
- Restarts wait for `report`. So slow reports can space them so far apart that an allowance is never spent. And if `report` waits for room at an actor that has failed or is being restarted, even through other actors, it waits until a timeout.
- A program runs one system at a time.

## Delayed messages

Any task can call `send_after`, before or during the run. An actor can use it to try again later, and goes on hearing its other mail meanwhile:

```stet
actors.send_after(Mail, me, :try_again, 1s)
```

- **It's refused** as a plain send is, if there's no such actor, the system has stopped or the actor is finished. A delay of zero or less makes it a plain send, which can also be refused as full.
- **During its delay,** which counts from the call, it takes no room in the mailbox, and doesn't keep the system from being idle. A restart leaves it for the new state. It can't be canceled, and doesn't repeat.
- **When it falls due,** it counts as sent at that moment, and ties go in the order of the calls. If the mailbox is full, it joins the line of senders that wait for room, with no time limit.
- **Once `shut_down` has been called,** no more fall due, so repeating timers don't keep it waiting. Those that were due by then are handled. The rest stay accepted, as do any that are sent later, until they're reported. Plain sends and `wait_until_idle` work as before.
- **If its actor is finished or the system stops,** it's reported with the rest of that actor's mail, whether or not it's due.

It's never early. These can make it late:
- The run hasn't begun, or its actor is starting, restarting, waiting or busy with earlier mail.
- Every thread is computing or blocked, or other actors are ahead in the queue. The pool's own threads keep the time, so a slow `report` or a busy main task only matters as it would to a plain message.
- A thread's sleep can last up to a millisecond longer than it asked. On an idle system, messages were about 0.2 ms late.
- Many fall due together. They're all moved before their shard does anything else, by whichever thread or sender comes to it first. A million for one actor held that up for 0.2 s.

A pending message that's an Int takes 60 to 110 bytes, and the most if the delays vary. That's measured on a million, and only memory limits their number. A larger message adds up to twice its extra size, besides anything that it owns. It has no task or thread, and its memory is freed for reuse when it's handled or reported.

With a million pending, sending one takes about 1,300 ns if the delays vary, and 150 to 300 if they're all the same. Releasing and handling it takes about 550 ns on one thread, and 230 on four. While an actor has one pending, each send to its shard, which is the group of actors that share its lock, also reads the clock. A program that sends none is as fast as before: passing tokens takes the same number of instructions to within 1%, and no difference in time showed through the machine's noise.

## Actors that come and go

Any task can call `add` and `finish`, including an actor and `report`, before or during the run. Neither waits. This gives each job an actor of its own, and a job that fails affects no other:

```stet
var tree = Tree<Job>.new()
jobs = tree.add_supervisor(tree.root(), Policy { max_added: 10_000 })
…
worker = actors.add(Mail, jobs, job, is_temporary: true) catch refused {
  Log.line("couldn't take the job: {refused}")  // It's in refused.role.
  return
}

actors.send(Mail, worker, :begin)  // When it's done, the worker calls actors.finish(Mail, me).
```

- **An added actor** is its supervisor's last child, and takes mail at once. A refusal is a `NotAdded`, which has the role and the first reason that applies: `:no_such_supervisor`, `:stopped` or `:at_limit`. By default there's no limit. A place is free again by the time that its actor's end is reported.
- **A finished actor** completes the start or the message in hand, and begins nothing else. Sends to it are refused as `:finished`, as are those that were waiting for room. Then its state is dropped, and `report` is given its remaining mail and lastly `:ended`, even if the system stops meanwhile. No restart brings it back, and a failure of what it had in hand is only reported.
- **A temporary actor** is finished if it fails, which spends no allowance and restarts nobody. It's also finished if a restart names it.
- **An address** never reaches a later actor. Its `index` may be used again, with a higher `generation`, so use the whole address as a key. A built actor prints as `actor 5`, and an added one as `actor 5.1`.

### Jobs keep to the pace of their reports

An actor takes memory until its end is reported, and ends are reported one at a time. So there's one rule that keeps short jobs from outrunning `report`:

**If more than 64 finished actors have yet to have their ends reported, an actor that's added doesn't start until the ends that are already due have been. But it starts at once if a sender waits for room in its mailbox while `report` waits for room in any.**

A held actor takes mail, and neither `add` nor `finish` waits. Built actors, restarts and actors that have started are never held back. A stream of jobs then needs room for about 64 actors, plus up to four for each job that's going at once, so allow that much in `max_added`. A restart waits behind no more ends than that. Eight at a time did 7 million jobs in 20 s, in 3 MB, and another actor's restart took about 1 ms.

It doesn't matter whether the sender or `report` began to wait first, and the sender may be `report` itself. So a hold never blocks a `report` that waits for room, through any number of actors that do the same, such as a dispatcher that's writing to its new job. But `report` mustn't wait for a held-back job in any other way, or through an actor that does, since neither would go on until a timeout. Waiting for the job's reply is one such way, and so is retrying a plain `send` to it.

The rule can't bound these three uses:
- **Finishing actors that haven't started.** A loop that adds actors and finishes them itself, without waiting to hear from them, isn't slowed. Set `max_added`, or call `wait_until_idle` now and then.
- **Going on after a finish.** An end isn't due until the message in hand is done. So jobs that finish themselves, add the next and then sleep take memory for as long as they sleep.
- **Waiting for room at jobs while `report` waits for room.** Those jobs start at once, even if the report isn't waiting for them. Jobs that each waited at the next, beside a `report` that waited for a slow logger, grew by 20 MB a second. Set `max_added`, give each job room for all of its mail, or only begin a job when another's end is reported. A dispatcher that kept 200 going in that way stayed under 6 MB.

### Edits for a program that was written before these

- Put the role's type first in `Mailboxes<Role, State, Message>`.
- A `match` that lists every case needs `:ended` for an `Event`, and `:finished` for a `Reason`.
- A pattern that lists every field needs `max_added` or `..` for a `Policy`, and `generation` or `..` for an `Address`.
- A role now has to be a type that can cross a port, as a message does. So it can't hold a secret, such as a `settings.Secret`. Have `start` capture that instead.

## Failures

When `start` or `receive` fails, the actor's supervisor restarts that child (`:one_for_one`), that child and its later siblings (`:rest_for_one`), or the whole group (`:one_for_all`). A restarted actor gets a new state, and keeps its address and its mail. If it was running, it first finishes the message in hand, or its `start`, and the rest of its batch waits for the new state. A stop or a cancel ends a batch in the same way, and the rest is reported as undelivered.

A supervisor that has made `max_restarts` restarts within `period` passes the failure to its parent instead. If the root does, the system stops and `run` fails with `GaveUp`. To try again, make new mailboxes from the same tree: a second `run` on the old ones fails with `AlreadyRun`, however the first ended.

A panic ends the program. To have one count as a failure, put the risky part of a behavior in `tasks.isolated`.

An undeliverable message is handed back in an `Undelivered`, with the reason. If it's refused, that's the failure of `send`, so an actor that doesn't catch it is restarted. If it's still in a mailbox or its delay when the system stops or its actor is finished, it goes to `report`.

## Speed and memory

An idle actor whose role and state are Ints takes about 92 bytes, built or added, whatever its capacity. That's measured on a million, and includes its place in the tree and 8 bytes for your copy of its address. While added actors grow in number, the allocator may also keep about 10 MB of the lists that they've outgrown.

An actor that has ended leaves its memory to the next that's added, so two million that came and went under a limit of 1,000 took 1 MB more at the end than after the first 100,000. A built actor's memory isn't used again.

The whole life of an added actor, with one message, takes about 1,900 ns on one thread and 2,700 on four. More threads don't help, since adds and finishes share one lock and ends are reported one at a time. Finishing one and adding another took 2,600 ns among a thousand siblings, and 3,200 among a million. A restart holds that lock while it lists its actors, which holds up the other threads for about 15 ms if there are a million. An add or a finish that comes just then also helps to pause them.

A waiting actor takes about 3.4 KB more, besides what its behavior holds, and that's freed for reuse when its turn ends. It can be about 16 KB for one that goes on waiting while thousands of other waits come and go on its thread. Only memory limits their number, and a million at once took 3.2 GB. Giving up a wait for room takes about as long however many are in line, which was 2,000 ns among half a million. A canceled run with 100,000 senders in one line returned in 0.15 s.

These are nanoseconds a message on four cores, as the median of nine runs of `stet build bench/main.stet -o tmp/bench && tmp/bench`. A turn that waits costs about 1,500 more. Side by side with the version before `add` and `finish`, on a noisy machine, one token between two actors is 5 to 25% slower, and the other loads are within 5% or faster.

| Load | 1 thread | 4 threads |
|-|-:|-:|
| A thousand actors, with full batches | 67 | 30 |
| A thousand tokens on a ring | 74 | 40 |
| Random sends among 100,000 actors | 551 | 271 |
| Two actors passing one token | 149 | 264 |
| Messages that take real work | 14,040 | 3,560 |

## What's proved

Actors are kept in groups called shards, each with its own lock and its own queue. Adds, finishes and restarts are decided in one place, the register, and the shards are told afterward. A thread runs an actor for one batch at a time, which is a turn.

These limits apply to all of the rules below:
- Each proof is about one thread's work, or one step under a lock. None is about how threads interleave, or follows a call such as `send` from start to end.
- Where a task is woken or a signal is raised, it's proved that the wake is asked for. That the task then wakes is only tested.
- The proofs are for the role, message and state types that this repository's programs use.

**Supervisors** (policies.stet, trees.stet, supervision.stet, registers.stet, supervisors.stet)
- A tree has the parents, the order of children and the policies that it was built with.
- Every failure is judged by the tree that `run` was given. The run first gives each supervisor an allowance under its policy in that tree, no later step changes those policies, and each judgment is passed that same tree.
- A failure of a finished or temporary actor changes nothing for any supervisor.
- Judging any other failure picks the lowest supervisor above the actor that has allowance left. Those on the way give up, lowest first, and if none has any left, they all do.
- The supervisor that's picked names exactly the children that its strategy says, and every actor below them, each once. It goes by the built and added actors that it has at that moment.
- Of the actors that are named, the temporary ones are finished, the finished ones stay so, and the rest are to be restarted. The actor that failed is always among the rest.
- That spends one of the supervisor's restarts, renews the allowances of the supervisors that it names, and leaves all the others alone.
- A supervisor has allowance left exactly when it has made fewer than `max_restarts` restarts in the last `period`, so no period ever has more. Restarts from before it was last restarted itself don't count.
- A restart halts its actors, and then restarts them, before the next failure is judged. The two loops that take each one to its shard are only tested.

The rules on allowances and giving up are proved of the function that judges one failure. It's only tested that the register gives that function the right time, passes on who restarts or gives up, and keeps the count of restarts for the next failure.

**Adding and finishing** (members.stet, registers.stet, decisions.stet, waits.stet)
- An add is refused exactly when there's no such supervisor, the system has stopped or the supervisor is at its limit, with the first of those reasons. It then hands back the role, and changes nothing. No supervisor ever has more added actors than its limit. That the register is given the tree's limits and temporary actors is only tested.
- An added actor gets an address that no actor has had. It's recorded with its supervisor, role and capacity, after all its siblings, and nobody's coming or going changes the others' order.
- The register decides to hold an added actor back exactly when it counts more than 64 as finished but not yet ended, and then lists it for the supervisors. A held actor gets no turn, and no actor is ever held once it has started. It's only tested that the count is right, that the actor's shard is told, and that the supervisors let it start after the right ends.
- The first shard lists the waits for room that are a report's, or are at a held actor. It never has both kinds at once: a wait at a held actor stays listed until it ends or that actor is picked to start. An actor is only picked if it has such a wait while a report's is listed. It's only tested that the right waits are listed, that a report's stays so for as long as it lasts, and that a picked actor then starts.
- An added actor only gets a new index if none is free. An index is given up for good after 4 billion actors have had it.
- A finish takes effect exactly when the actor exists and isn't finished, and the system hasn't stopped. A finished actor stays so.
- Once its shard has been told, a finished actor takes no mail and gets no turn, and its waiting senders have been woken. It's offered for its end once, as soon as it has nothing in hand.
- A mailbox only passes to another actor once it has been emptied for an end, and only accepts a message that has its own actor's address. Senders that were in line for the last actor are never let in.

**Mail** (mailboxes.stet, lines.stet, slots.stet, shards.stet, workers.stet)
- Each of a tree's actors has a mailbox of its own, with the capacity that it was given.
- A shard accepts a message exactly when the actor exists, the shard hasn't closed, the actor isn't finished and the mailbox has room. The message then goes to the back of the mailbox. Otherwise it's handed back, with the first of those reasons that applies.
- A message whose sender will wait for room goes to the back of that mailbox's line instead, exactly when it would be refused as full. While the shard is open, nobody is in line for an unfinished actor's mailbox that has room.
- A line moves into its mailbox in order, and never past the capacity. Each sender that's served is woken, and closing wakes them all. One that leaves gets its own message back, exactly when that was still in the line.
- Beginning or ending a turn, pausing an actor, restarting it, finishing it and emptying its mailbox neither lose, repeat nor reorder any actor's mail.
- A turn hands over its messages once each, in order. If the actor fails or is told to stop, the rest stay in the batch, and nothing else ends a turn early. The two helpers that then call your `start` and `receive` are only tested.

**Delayed messages** (timers.stet, delays.stet, lines.stet). Each is kept in its actor's shard.
- A shard accepts one exactly when the actor exists, the shard hasn't closed and the actor isn't finished, whatever room there is. Otherwise it's handed back, with the first of those reasons that applies.
- It's due at the clock's reading plus its delay. Messages are kept in the order that they fall due, with ties in the order that they were accepted.
- None leaves its delay before the clock says that it's due, or at all if that's after the shard's cutoff, except to be reported at an end or a stop.
- A shard has no cutoff until it's told of a shutdown. That sets it to the moment that it's given, or to now if that's sooner, and never puts it back. That `shut_down` gives every shard the moment of its call is only tested.
- An open shard releases exactly those that are due by now and by its cutoff, in order. Each goes once to the back of its own actor's mailbox, or of the line for it. If none is pending, releasing changes nothing.
- A shard does that before it takes a plain or waiting send, says whether it's idle, gives a thread that has just come to it a turn, or tells a thread how long to sleep.
- A shard never tells a thread to sleep past its next delayed message, and raises its signal for work if a new one is due sooner. Once all are past the cutoff, none keeps a thread awake. That the threads act on this is only tested.
- Emptying a mailbox for an end or a stop takes all of that actor's delayed messages, in order, and no other actor's. That's proved for those that are still in their delay or have reached the mailbox. For those that fell due at a full mailbox and are in its line, it's only tested.
- No message is ever still in its delay for an actor that has ended.

**Turns** (slots.stet, shards.stet, workers.stet)
- A turn never begins during another of the same actor's, and it takes the actor's only state with it.
- An actor that has failed or been paused gets no turn until it's restarted.
- After a `start` or a message, a turn asks whether it may go on before it begins another, and begins none after a no. That the answer is no after a restart, a finish, a stop or a cancel is only tested.
- The first turn after a restart makes a new state, from the actor's role if it was built. That an added actor gets its own role is only tested. Every other turn but the actor's very first goes on with the state that the last one left.
- An actor that's ready is in its shard's queue exactly once. Whenever a thread asks an open shard for a turn, that actor gets it or moves up the queue. A turn has at most one batch, and no more messages than the mailbox's capacity.
- A shard counts as quiet, which is what `wait_until_idle` waits for, exactly when all of its actors are idle, and none of their ends is being reported. A finished actor isn't idle until its end begins.
- If a task has asked a shard to signal work, quiet or an end, the step that brings it raises that signal, and so does closing.
- A shard agrees to begin a run the first time that it's asked, and never again. That `run` asks is only tested.

## What's checked at run time

These panic if they're false.
- A turn is only handed back for an actor that's running.
- The clock hasn't gone back since a supervisor's last restart, which the proof of its allowance relies on.
- `run` is given a tree with as many actors as the mailboxes have.
- Mailboxes are only emptied once their shard has closed, or their actor is finished and has nothing in hand, and only under that actor's own address.
- A slot is only opened for an added actor if it's free, and only a finished actor gives up its place under its supervisor.
- An actor that fails is under one of the supervisors of the tree that `run` was given.
- The process has a counter to spare, of the 4,096 that Stet allows. All systems share one, to hear of restarts and stops without a lock.

## What's only tested

- **How the steps fit together across threads,** in simulation. That covers taking each send, pause, restart and finished turn to the right shard, each sender's order, getting a failure to the supervisors, skipping one that a restart has already dealt with or that a stop caused, what `report` is told, and that it can wait during a stop. It also covers going round the shards fairly, that tasks wake, finding the whole system idle, stopping all of it, and reporting leftover mail.
- **That an add or a finish is wholly before or after a restart or a stop,** in simulation, and with one that's stalled halfway. So is the order of a finished actor's reports, that a temporary one is finished before its failure is reported, and that a place is free in time.
- **That a thread serves other actors while one waits** (shifts.stet). Actors that wait in drawn ways have to keep the times that a thread each would give them, and a cancel or the root giving up has to end every wait. The waits are sleeps, and waits for room, for a wake and for other tasks. No test uses a socket.
- **That a delayed message is handled on time,** from the call to `receive`. Drawn sends, with and without delays, have to keep the exact times and order of a plain model in simulation, which also says what a shutdown at a drawn moment waits for and reports. On real threads, test/punctuality.stet sends a million to 100,000 actors and a million to one, and none may be early or lost. It also measures pending ones, and that an ended actor's take no memory.
- **That jobs keep to the pace of their reports.** In simulation, jobs that end in drawn ways have to fit in a fixed number of actors, and not hold up a restart. On real threads, test/jobs.stet checks memory, a restart and a stop beside six streams of jobs, for 2 s each. slow/jobs.sh runs them for up to 20 s.
- **That a hold never blocks a report's wait for room.** In simulation, reports have to get through drawn chains of actors, any of which may be held back. With drawn waits by a report and at jobs, each job has to start exactly when the rule says. On real threads, test/dispatch.stet runs dispatchers that are told of each end, and checks that jobs still keep to the pace of reports that only sleep.
- **That giving up a wait is quick.** test/backlog.stet times it from drawn places in a long line, and behind a million delayed messages.
- **The most mail that an actor can hold,** which is a full mailbox and one batch, however often it fails. The proofs only limit what's accepted, and the size of a batch.
- **The order of the actors in a `Restart`** is compared with a plain model, on random trees whose added actors come and go, along with the rest of each decision.
- **On real threads,** test/stress.stet checks exclusion, order, restarts, each actor's state and waiting for room. test/stopping.stet stops a busy system 600 times, by spent allowances or a deadline, while senders are still sending. Every message that was accepted has to be heard or reported, once and in order, and none may be accepted after its sender has found the system stopped. test/interrupting.stet restarts, stops and cancels an actor that never waits, and test/crowds.stet has 10,000 actors wait at once. test/churn.stet has actors add, write to and finish one another while some fail, stops them 180 times, and accounts for every message, delayed or not, and every end.
- **Memory.** test/memory.stet measures a million idle actors, built and added, and test/crowds.stet measures waiting ones. test/turnover.stet has two million come and go, and times adds and finishes among a thousand siblings and a million.
