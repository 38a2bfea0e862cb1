# actors

An actor runtime for Stet programs. It shares a few threads among many bounded mailboxes, and restarts failed actors according to a tree of supervisors.

## Start here

Add the package with `stet add DIR local/actors`. Then write `trusted` at the end of its line in your package.stet, since only a trusted package may start threads.

```stet
import local/actors { Address, Event, Policy, Tree }
import tasks

data Overdrawn {}

// Each actor's state is a balance, and each message is an amount to add to it.
locked port Mail = actors.Mailboxes<Int, i32>

fn receive(_me: Address, edit balance: Int, take amount: i32) {
  balance += amount
  if balance < 0 { fail Overdrawn {} }
  Console.print("{balance}")
}

fn report(take event: Event<i32, Overdrawn>) { Log.line("{event}") }

fn main() {
  var tree = Tree<Int>.new(Policy { strategy: :one_for_one, max_restarts: 3, period: 5s })
  account = tree.add_actor(tree.root(), role: 100, capacity: 16)

  with Mail = actors.Mailboxes<Int, i32>.of(tree) {
    _ = tasks.all(
      () => actors.run(Mail, tree, (_, opening_balance) => opening_balance, receive, report),
      () => {
        for amount in [i32(5), -500, 1] { actors.send(Mail, account, amount) }
        actors.shut_down(Mail)
      },
    )
  }
}
```

It prints 105 and then 101, since the failure in between gave the actor a fresh state. For several kinds of actor, make the state and the message variants, as demo/main.stet does.

| Call | What it does |
|-|-|
| `Tree.new(policy)` | Makes a tree with a root supervisor. |
| `tree.add_supervisor(parent, policy)` | Adds a supervisor below another. |
| `tree.add_actor(parent, role, capacity)` | Adds an actor, and returns its address. The role is any value that you can start it from. |
| `Mailboxes<State, Message>.of(tree)` | Makes the mailboxes, to provide your locked port with. |
| `run(Mail, tree, start, receive, report, options)` | Runs the actors until `shut_down`, by default on 4 threads in batches of 32 messages. The supervisors share one more thread. |
| `send(Mail, to, message)` | Sends without waiting, from an actor or any other task. |
| `send_when_room(Mail, to, message, timeout)` | Waits if the mailbox is full. |
| `wait_until_idle(Mail)` | Waits until no actor has anything to do. |
| `shut_down(Mail)` | Does that, and then ends `run`. For a deadline, call it inside `tasks.limit_waits`. |

`run` has to be in main's own task, which includes the first function of a `tasks.all`. The last two calls are for other tasks: in `start`, `receive` or `report` they'd wait for themselves. States and messages are moved, so they may be large or `unique`, but the compiler refuses a type with a `cleanup`.

## Failures

When `start` or `receive` fails, the actor's supervisor restarts that child (`:one_for_one`), that child and its later siblings (`:rest_for_one`), or the whole group (`:one_for_all`). A restarted actor gets a new state, and keeps its address and its mail.

A supervisor that has made `max_restarts` restarts within `period` passes the failure to its parent instead. If the root does, the system stops and `run` fails with `GaveUp`.

A panic ends the program. To have one count as a failure, put the risky part of a behavior in `tasks.isolated`.

An undeliverable message is handed back in an `Undelivered`, with the reason. If it's refused, that's the failure of `send`, so an actor that doesn't catch it is restarted. If it's still in a mailbox when the system stops, it goes to `report`.

## Speed and memory

An idle actor whose role and state are Ints takes 74 bytes, including its place in the tree, whatever its capacity. These are nanoseconds a message on four cores, from `stet build bench/main.stet -o tmp/bench && tmp/bench`.

| Load | 1 thread | 4 threads |
|-|-:|-:|
| A thousand actors, with full batches | 95 | 35 |
| A thousand tokens on a ring | 116 | 42 |
| Random sends among 100,000 actors | 440 | 239 |
| Two actors passing one token | 242 | 368 |
| Messages that take real work | 18,750 | 4,580 |

## What's proved

Each proof is about one step, for the message and state types that this repository's programs use.

- A message is accepted exactly when the actor exists, the system hasn't stopped and the mailbox has room. The message then goes to the back of the mailbox, and otherwise it's handed back.
- Taking a batch, reading it, and putting the rest of it back neither lose, repeat nor reorder messages.
- A turn takes the actor's only state with it, and the actor is marked as running until that turn ends.
- Each strategy picks exactly the children that it names, among one supervisor's children.
- A restart is allowed exactly when the supervisor has fewer than `max_restarts` on record in the last `period`, given that its record is in order of time.

That a turn never begins while the actor is marked as running is checked on every turn.

## What's only tested

- Passing a failure upward, finding the actors below a restarted supervisor, and keeping each supervisor's record are compared with a plain model, on random trees.
- How the steps fit together across threads is tested in simulated orders: taking a send to the right mailbox, one thread at a time, each sender's order, carrying out restarts, fair turns, waking, shutting down and reporting leftover mail. test/stress.stet checks exclusion, order and restarts on real threads too.
- test/memory.stet measures a million idle actors.
