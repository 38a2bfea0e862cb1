// Has actors add, write to and finish one another on four threads while some fail, and stops the
// system in the middle of that. Every note, delayed or not, and every end has to be accounted for,
// once.

import actors { Address, Event, Policy, Strategy, Supervisor, Tree }
import tasks

const runs_per_ending = 60

// How many of the latest addresses are in circulation. Many of them are finished by then.
const directory_size = 48

type Ending = root_gives_up | shutdown_deadline | run_deadline

// The actor is none for main. A sender's delayed notes all have this delay, so they keep their
// order.
data Sender { actor: Address?, is_delayed: Bool = false }

const note_delay = 300us

// `number` is how many notes the receiver had accepted from the sender.
data Note { to: Address, sender: Sender, number: Int }
data Poisoned {}

// The notes to one actor are counted by sender. A note is settled once it's heard or reported.
data Account {
  accepted: Map<Sender, Int> = Map(),
  settled: Map<Sender, Int> = Map(),
  is_temporary: Bool? = none,  // This is known once its add has returned.
  was_finished: Bool = false,
  has_failed: Bool = false,
  was_restarted: Bool = false,
  returned_as: actors.Reason? = none,
  has_ended: Bool = false,
}

data Books { accounts: Map<Address, Account> = Map(), directory: Deque<Address> = Deque() }

fn Books.account(edit self, actor: Address) -> edit Account {
  @accounts.get_or_insert(actor, Account {})
}

fn Books.open(edit self, actor: Address, is_temporary: Bool) {
  if @account(actor).is_temporary is not none { panic("two actors had equal addresses") }
  @account(actor).is_temporary = is_temporary
  @directory.push_back(actor)
  if @directory.size > directory_size { @directory.pop_front() }
}

fn Books.pick(self, draw: Size) -> Address { @directory[draw % @directory.size] }

fn Books.next_note(edit self, to: Address, sender: Sender) -> Note {
  Note { to, sender, number: @account(to).accepted.get(sender) else 0 }
}

fn Books.accept(edit self, note: Note) { @account(note.to).accepted.increment(note.sender) }

fn Books.begin(edit self, actor: Address) {
  edit account = @account(actor)
  if account.has_ended or account.returned_as is not none { panic("an actor ran after its end") }
}

fn Books.settle(edit self, actor: Address, note: Note) {
  if note.to != actor { panic("a note reached another actor") }
  edit expected = @account(actor).settled.get_or_insert(note.sender, 0)
  if note.number != expected { panic("a note was lost, repeated or out of order") }
  expected += 1
}

fn Books.note_finish(edit self, actor: Address) {
  if replace(edit @account(actor).was_finished, true) { panic("two finishes took effect") }
}

fn Books.record(edit self, take event: Event<Note, Poisoned>) {
  match event {
    :failed(actor, _) => @unended(actor).has_failed = true
    :restarted(restart) => for actor in restart.actors { @unended(actor).was_restarted = true }
    :undelivered(letter) => {
      @unended(letter.to).returned_as = letter.reason
      @settle(letter.to, letter.message)
    }
    :ended(actor) => @unended(actor).has_ended = true
    :gave_up(_) => {}
  }
}

fn Books.unended(edit self, actor: Address) -> edit Account {
  if @account(actor).has_ended { panic("an actor was in a report after its end") }
  @account(actor)
}

fn Books.all_accounts(self) -> List<Account> { @accounts.values() }

locked port Ledger = Books {
  open,
  pick,
  next_note,
  accept,
  begin,
  settle,
  note_finish,
  record,
  all_accounts,
}

locked port Mail = actors.Mailboxes<Int, Int, Note>

fn anyone() -> Address { Ledger.pick(Random.below(directory_size)) }

fn write(to: Address, sender: Address?) {
  note = Ledger.next_note(to, Sender { actor: sender, is_delayed: Random.below(4) == 0 })
  {
    if note.sender.is_delayed {
      actors.send_after(Mail, to, note, note_delay)
    } else {
      actors.send_when_room(Mail, to, note, if Random.below(8) == 0 { 100us } else { 0s })
    }
  } catch refused {
    if refused.message != note or refused.reason is :no_such_actor { panic("{refused}") }
    return
  }

  Ledger.accept(note)
}

// Returns false once the system has stopped.
fn add_one(groups: [Supervisor], sender: Address?) -> Bool {
  is_temporary = Random.below(2) == 0
  parent = groups[Random.below(groups.size)]
  actor = actors.add(Mail, parent, 0, capacity: 2, is_temporary: is_temporary) catch refused {
    return refused.reason is :at_limit
  }

  Ledger.open(actor, is_temporary)
  write(actor, sender)
  true
}

fn finish_one(actor: Address) {
  if not actors.finish(Mail, actor) { return }
  Ledger.note_finish(actor)
  actors.send(Mail, actor, Ledger.next_note(actor, Sender { actor: none })) catch refused {
    if refused.reason is :finished | :stopped { return }
  }

  panic("a finished actor wasn't refused as such")
}

fn receive(me: Address, note: Note, groups: [Supervisor]) {
  Ledger.begin(me)
  Ledger.settle(me, note)
  for _ in 0..3 { write(anyone(), me) }
  match Random.below(20) {
    0..=5 => _ = add_one(groups, me)
    6..=8 => finish_one(anyone())
    9..=10 => finish_one(me)
    else => {}
  }

  if Random.below(20) == 0 { fail Poisoned {} }
}

fn run_actors(tree: Tree<Int>, groups: [Supervisor], batch_size: actors.BatchSize) -> Ending {
  actors.run(
    Mail,
    tree,
    (me, role) => {
      Ledger.begin(me)
      role
    },
    (me, edit _state, take note) => receive(me, note, groups),
    Ledger.record,
    actors.Options { threads: 4, batch_size },
  ) catch failure {
    return if failure is actors.GaveUp(_) { :root_gives_up } else { :run_deadline }
  }

  :shutdown_deadline
}

fn Account.check(self) {
  if @settled != @accepted { panic("a note vanished, or was never accepted") }
  is_temporary = @is_temporary else panic("there was an actor that nobody added")
  if is_temporary and @was_restarted { panic("a temporary actor was restarted") }

  must_end = @was_finished or (is_temporary and @has_failed)
  if must_end and not @has_ended { panic("an end was never reported") }
  if @has_ended and not must_end and not is_temporary { panic("an actor ended unasked") }
  if @returned_as is some(reason) and reason != if @has_ended { :finished } else { :stopped } {
    panic("mail was reported for the wrong reason")
  }
}

fn stop_once(ending: Ending, delay: Duration, batch_size: actors.BatchSize) -> List<Account> {
  max_restarts = if ending is :root_gives_up { 2 } else { 1_000_000 }
  var tree = Tree<Int>.new(Policy { strategy: :rest_for_one, max_restarts, period: forever })
  groups = Strategy.all.map(strategy => tree.add_supervisor(tree.root(), Policy {
    strategy,
    max_restarts: 3,
    period: forever,
    max_added: 500,
  }))

  built = groups.map(group => tree.add_actor(group, 0, capacity: 2))
  with Ledger = Books {}, Mail = actors.Mailboxes<Int, Int, Note>.of(tree) {
    for actor in built { Ledger.open(actor, false) }
    (ended, _, _) = tasks.limit_waits(
      1m,
      () => tasks.all(
        () => tasks.limit_waits(
          if ending is :run_deadline { delay } else { 1m },
          () => run_actors(tree, groups, batch_size),
        ),
        () => if ending is :shutdown_deadline {
          _ = tasks.sleep(delay)
          tasks.limit_waits(0s, () => actors.shut_down(Mail))
        },
        () => while add_one(groups, none) and tasks.sleep(20us) is :woke {
          finish_one(anyone())
          write(anyone(), none)
        },
      ),
    )

    if ended != ending { panic("`run` ended in another way") }
    Ledger.all_accounts()
  }
}

fn main() {
  for ending in Ending.all {
    var accounts = List<Account>()
    for number in 0..runs_per_ending {
      accounts.append(stop_once(ending, 2ms * (1 + number % 20), 1 + number % 3))
    }

    for account in accounts { account.check() }
    ends = accounts.count(account => account.has_ended)
    Console.print("{ending.name}: {ends} of {accounts.size} actors ended")
    for reason in [actors.Reason.finished, actors.Reason.stopped] {
      if not accounts.any(account => account.returned_as == reason) {
        panic("no mail was left for one of the reasons, so that wasn't tested")
      }
    }
  }
}
