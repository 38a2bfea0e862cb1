// Stops a busy system on real threads, in each way that it can stop, while actors and other tasks
// are still sending. Every note that was accepted has to be heard or reported, once and in order.

import actors { Address, Event, GaveUp, Policy, Restart, Tree }
import tasks

const runs_per_ending = 200

// Most of the 32 shards are in use, so that closing them all takes a while.
const receivers_per_group = 150

// Senders only write to one receiver in this many, which keeps those mailboxes full.
const target_spacing = 50

type Ending = root_gives_up | shutdown_deadline | run_deadline
type Role = sender | receiver

// A note has its sender's number, and how many notes the receiver had accepted from that sender.
type Message = go_on | poison | note(Int, Int)
data Poisoned {}

// The notes to one actor, counted by sender. A note is settled once it's heard or reported.
data Account { accepted: Map<Int, Int> = Map(), settled: Map<Int, Int> = Map(), returned: Int = 0 }

fn Account.next_number(self, _actor: Int, sender: Int) -> Int { @accepted.get(sender) else 0 }
fn Account.accept(edit self, _actor: Int, sender: Int) { @accepted.increment(sender) }

fn Account.settle(edit self, _actor: Int, sender: Int, number: Int, was_heard: Bool) {
  if was_heard and @returned > 0 { panic("an actor ran after its mail was reported") }
  if not was_heard { @returned += 1 }
  edit expected = @settled.get_or_insert(sender, 0)
  if number != expected { panic("a message was lost, repeated or out of order") }
  expected += 1
}

fn Account.so_far(self, _actor: Int) -> Account { self }

// What the supervisors reported.
data Journal { events: List<Event<Message, Poisoned>> = [] }

fn Journal.add(edit self, take event: Event<Message, Poisoned>) { @events.push(event) }
fn Journal.so_far(self) -> Journal { self }

locked port Accounts = Account { next_number, accept, settle, so_far }
locked port Reports = Journal { add, so_far }
locked port Mail = actors.Mailboxes<Role, Role, Message>

// Sends each target more notes than its mailbox holds, unless it has to wait too long for room.
// Returns false once the system has stopped.
fn send_round(sender: Int, targets: [Address], timeout: Duration) -> Bool {
  for to in targets {
    for _ in 0..3 {
      note = Message.note(sender, Accounts.next_number(to.index, sender))
      actors.send_when_room(Mail, to, note, timeout) catch refused {
        if refused.to != to or refused.message != note { panic("another message was handed back") }
        if refused.reason is :full and timeout == forever { panic("a sender was never woken") }
        if refused.reason is :full { break }
        check_stopped(targets)
        return false
      }

      Accounts.accept(to.index, sender)
    }
  }

  true
}

// It begins with the last shard, which is the last to close.
fn check_stopped(targets: [Address]) {
  for to in reverse targets {
    actors.send(Mail, to, :go_on) catch refused {
      if refused.reason is :stopped { continue }
    }

    panic("a mailbox was open after the system had stopped")
  }
}

fn go_on(me: Address) {
  actors.send(Mail, me, :go_on) catch refused {
    if refused.reason is not :stopped { panic("a sender's own mailbox is empty") }
  }
}

fn receive(me: Address, message: Message, targets: [Address]) {
  match message {
    :go_on => if send_round(me.index, targets, 50us) { go_on(me) }
    :poison => fail Poisoned {}
    :note(sender, number) => Accounts.settle(me.index, sender, number, was_heard: true)
  }
}

fn report(take event: Event<Message, Poisoned>) {
  :undelivered(letter) = event else {
    Reports.add(event)
    return
  }

  if letter.message is :note(sender, number) {
    Accounts.settle(letter.to.index, sender, number, was_heard: false)
  }
}

// `escalation` is what has to be reported if `flaky` fails until the root gives up.
data System {
  tree: Tree<Role>,
  flaky: Address,
  senders: List<Address>,
  targets: List<Address>,
  escalation: List<Event<Message, Poisoned>>,
}

fn System.new() -> System {
  var tree = Tree<Role>.new(Policy { strategy: :one_for_all, max_restarts: 1, period: forever })
  root = tree.root()
  policy = Policy { strategy: :rest_for_one, max_restarts: 2, period: forever }
  group = tree.add_supervisor(root, policy)
  earlier = List.filled_by(receivers_per_group, _ => tree.add_actor(group, :receiver, 2))
  flaky = tree.add_actor(group, :receiver)
  later = List.filled_by(receivers_per_group, _ => tree.add_actor(group, :receiver, 2))
  senders = List.filled_by(2, _ => tree.add_actor(root, :sender, 1))
  outside = List.filled_by(receivers_per_group, _ => tree.add_actor(root, :receiver, 2))

  failed: Event<Message, Poisoned> = :failed(flaky, Poisoned {})
  by_group = Restart { supervisor: group, actors: [flaky] + later }
  by_root = Restart { supervisor: root, actors: earlier + by_group.actors + senders + outside }
  round: List<Event<Message, Poisoned>> = [
    failed,
    :restarted(by_group),
    failed,
    :restarted(by_group),
    failed,
    :gave_up(group),
  ]
  System {
    tree,
    flaky,
    senders,
    targets: (earlier + later + outside).filter(actor => actor.index % target_spacing == 1),
    escalation: round + [:restarted(by_root)] + round + [:gave_up(root)],
  }
}

fn System.bring_about(self, ending: Ending, delay: Duration) {
  match ending {
    :root_gives_up => for _ in 0..@escalation.count(event => event is :failed(_, _)) {
      _ = tasks.sleep(delay / 6)
      actors.send(Mail, @flaky, :poison) catch _ { panic("the root gave up too soon") }
    }
    :shutdown_deadline => tasks.limit_waits(delay, () => actors.shut_down(Mail))
    :run_deadline => {}
  }

  if actors.wait_until_idle(Mail) { panic("the system was idle while its senders had mail") }
  check_stopped(@targets)
}

// Runs the actors, and returns how that ended.
fn System.run(self, options: actors.Options) -> Ending {
  actors.run(
    Mail,
    @tree,
    (_, role) => role,
    (me, edit _role, take message) => receive(me, message, @targets),
    report,
    options,
  ) catch failure {
    return if failure is GaveUp(_) { :root_gives_up } else { :run_deadline }
  }

  :shutdown_deadline
}

// Stops the system after about `delay`, and returns how many notes were left in its mailboxes.
fn System.stop_once(self, ending: Ending, delay: Duration, options: actors.Options) -> Int {
  accounts = List.filled(@targets[@targets.size - 1].index + 1, Account {})
  with Accounts = accounts,
      Reports = Journal {},
      Mail = actors.Mailboxes<Role, Role, Message>.of(@tree) {
    for sender in @senders { go_on(sender) }
    (ended, _, _) = tasks.limit_waits(
      1m,
      () => tasks.all(
        () => tasks.limit_waits(
          if ending is :run_deadline { delay } else { 1m },
          () => @run(options),
        ),
        () => @bring_about(ending, delay),

        // Receivers send nothing, so these tasks can have their numbers.
        () => tasks.each_index(2, sender => {
          while send_round(sender, @targets, forever) {}
        }),
      ),
    )

    if ended != ending { panic("`run` ended in another way") }
    if Reports.so_far().events != if ending is :root_gives_up { @escalation } else { [] } {
      panic("the supervisors didn't follow their policies")
    }

    @targets.sum(target => {
      account = Accounts.so_far(target.index)
      if account.settled != account.accepted { panic("a message vanished, or was never accepted") }
      account.returned
    })
  }
}

fn main() {
  system = System.new()
  for ending in Ending.all {
    var returned = 0
    for number in 0..runs_per_ending {
      options = actors.Options { threads: [1, 2, 4, 8][number % 4], batch_size: 1 + number % 3 }
      returned += system.stop_once(ending, 1ms * (number % 11), options)
    }

    Console.print("{ending.name}: {returned} notes were reported")
    if returned == 0 {
      panic("no run stopped with mail left, so that wasn't tested")
    }
  }
}
