// The actors and helpers that the tests of every part share. The tests are beside those parts.

import sim

data Note { sender: Int, number: Int }

type Letter =
  | note(Note)
  | slow_note(Note)  // The actor waits in the middle of this one.
  | poison(Duration)  // The actor fails after this long.
  | relay(Note, List<Address>)  // It goes on to each of these actors, from last to first.
  | deal(Int, List<Address>)  // The actor sends this many notes to each of these.
  | spin_until_heard(Int)  // The actor sends this to itself until that many notes have been heard.
  | chore  // The test says what the actor does on this one.

// A greeter sends a note as it starts, and a dud fails to start.
type Role = plain | greeter(Address) | dud
type Trouble = poisoned | cannot_start | cut_off

// A role, a state or a message that can't be copied.
unique type Voucher { number: Int }

type Memory { heard: Int = 0 }
data Hearing { actor: Address, note: Note, remembered: Int, at: MonotonicTime }

// What the actors did, as seen from outside the runtime.
type Record {
  running: Set<Address> = Set(),
  overlaps: Int = 0,
  starts: List<Address> = [],
  hearings: List<Hearing> = [],
  events: List<Event<Letter, Trouble>> = [],
}

fn Record.enter(edit self, actor: Address) {
  if @running.has(actor) { @overlaps += 1 }
  @running.add(actor)
}

fn Record.leave(edit self, actor: Address) { _ = @running.swap_remove(actor) }
fn Record.started(edit self, actor: Address) { @starts.push(actor) }
fn Record.heard(edit self, hearing: Hearing) { @hearings.push(hearing) }
fn Record.reported(edit self, take event: Event<Letter, Trouble>) { @events.push(event) }
fn Record.so_far(self) -> Record { self }

locked port Witness = Record { enter, leave, started, heard, reported, so_far }
locked port Mail = Mailboxes<Role, Memory, Letter>

// Lets a behavior or a report do something only the first time, or a set number of times.
type Counter { count: Int = 0 }

fn Counter.next(edit self) -> Int {
  @count += 1
  @count
}

locked port Attempts = Counter { next }

fn start(me: Address, role: Role) -> Memory {
  Witness.enter(me)
  Witness.started(me)
  Witness.leave(me)
  if role is :dud { fail Trouble.cannot_start }
  if role is :greeter(friend) { pass_on(friend, :note(numbered(0))) }
  Memory {}
}

fn receive(me: Address, edit memory: Memory, take letter: Letter) {
  Witness.enter(me)
  act_on(me, edit memory, letter)
  Witness.leave(me)
  if letter is :poison(_) { fail Trouble.poisoned }
}

// Like `receive`, but each note takes 100 ms.
fn plod(me: Address, edit memory: Memory, take letter: Letter) {
  if letter is :note(_) { _ = tasks.sleep(100ms) }
  receive(me, edit memory, letter)
}

fn report(take event: Event<Letter, Trouble>) { Witness.reported(event) }

// Each report takes a second, so that a test can act partway through one.
fn report_slowly(take event: Event<Letter, Trouble>) {
  if tasks.sleep(1s) is :woke { report(event) }
}

fn pass_on(to: Address, letter: Letter) {
  send(Mail, to, letter) catch _ { panic("these tests leave room for what actors send") }
}

fn act_on(me: Address, edit memory: Memory, letter: Letter) {
  match letter {
    :note(note) => hear(me, edit memory, note)
    :slow_note(note) => {
      _ = tasks.sleep(1s)
      hear(me, edit memory, note)
    }
    :poison(delay) => _ = tasks.sleep(delay)
    :relay(note, route) => if route.last() is some(next) {
      pass_on(next, :relay(note, route[..route.size - 1]))
    } else {
      hear(me, edit memory, note)
    }
    :deal(count, actors) => for actor in actors {
      for number in 0..count { pass_on(actor, :note(numbered(number))) }
    }
    :spin_until_heard(count) => if Witness.so_far().hearings.size < count { pass_on(me, letter) }
    :chore => panic("a test that sends this handles it")
  }
}

fn hear(me: Address, edit memory: Memory, note: Note) {
  Witness.heard(Hearing { actor: me, note, remembered: memory.heard, at: Clock.monotonic() })
  memory.heard += 1
}

fn numbered(number: Int) -> Note { Note { sender: 0, number } }

fn counting(from: Int, end: Int) -> List<Int> { List.filled_by(end - from, at => from + at) }

fn flat_tree(
  count: Size,
  policy: Policy = Policy {},
  capacity: Capacity = 99,
) -> (Tree<Role>, List<Address>) {
  var tree = Tree<Role>.new(policy)
  actors = List.filled_by(count, _ => tree.add_actor(tree.root(), :plain, capacity))
  (tree, actors)
}

fn add_plain(parent: Supervisor, capacity: Capacity = 1024, is_temporary: Bool = false) -> Address {
  add(Mail, parent, :plain, capacity, is_temporary) catch refused { panic("{refused}") }
}

type FewThreads = Int where 1 <= it <= 3
type SmallCapacity = u32 where 1 <= it <= 3

// How a test's system is run.
data Setup {
  threads: ThreadCount = 4,
  batch_size: BatchSize = 32,
  is_exact: Bool = true,  // Otherwise the simulator may resume a task a little late.
}

const exact = Setup {}
const inexact = Setup { is_exact: false }

// Turns this short give the threads the most chances to interleave.
const short_turns = Setup { threads: 3, batch_size: 2, is_exact: false }

// Runs a system beside `body`, and then shuts it down. Its threads interleave differently in each
// run of the test.
fn Setup.run_beside<AnyRole: Owned, State: Owned, Message: Owned, E>(
  self,
  mail: port Mailboxes<AnyRole, State, Message>,
  tree: Tree<AnyRole>,
  on_start: concurrent fn(Address, AnyRole) -> State fails Trouble,
  on_message: concurrent fn(Address, edit State, take Message) fails Trouble,
  on_event: concurrent fn(take Event<Message, Trouble>),
  body: concurrent fn() fails E,
) fails E | GaveUp | AlreadyRun | tasks.CancelReason {
  options = Options { threads: @threads, batch_size: @batch_size }
  if @is_exact { sim.set_max_delay(0ms) }
  _ = simulate(
    only: [],
    () => tasks.all(
      () => run(mail, tree, on_start, on_message, on_event, options),
      () => {
        body()
        shut_down(mail)
      },
    ),
  )
}

// The same for `Mail`, where a test only gives the functions that it does differently.
fn run_system<E>(
  tree: Tree<Role>,
  setup: Setup = short_turns,
  on_start: concurrent fn(Address, Role) -> Memory fails Trouble = start,
  on_message: concurrent fn(Address, edit Memory, take Letter) fails Trouble = receive,
  on_event: concurrent fn(take Event<Letter, Trouble>) = report,
  body: concurrent fn() fails E,
) fails E | GaveUp | AlreadyRun | tasks.CancelReason {
  setup.run_beside(Mail, tree, on_start, on_message, on_event, body)
}

// Which call sends a note: `send`, `send_when_room` with a timeout, or `send_after` with a delay.
type Way = at_once | when_room(Duration) | after(Duration)

// Sends a note, and returns why it was refused, if it was.
fn refusal_of(to: Address, number: Int = 0, way: Way = :at_once) -> Reason? {
  note = Letter.note(numbered(number))
  {
    match way {
      :at_once => send(Mail, to, note)
      :when_room(timeout) => send_when_room(Mail, to, note, timeout)
      :after(delay) => send_after(Mail, to, note, delay)
    }
  } catch refused {
    expect refused.to == to and refused.message == note
    return refused.reason
  }

  none
}

type Stop = cancel | deadline | shutdown_deadline

// Calls `system`, stops it in this way after `delay`, and expects it to end as that calls for.
fn Stop.bring_about(
  self,
  delay: Duration,
  system: fn() fails GaveUp | AlreadyRun | tasks.CancelReason,
) {
  match self {
    :cancel => {
      expect tasks.cancel_when(system, () => { _ = tasks.sleep(delay) }) fails :by_sibling
    }
    :deadline => { expect tasks.limit_waits(delay, system) fails :timed_out }
    :shutdown_deadline => _ = tasks.all(system, () => {
      _ = tasks.sleep(delay)
      tasks.limit_waits(0s, () => shut_down(Mail))
    })
  }
}

fn numbers_heard(actor: Address, sender: Int = 0) -> List<Int> {
  Witness.so_far().hearings
    .filter(it => it.actor == actor and it.note.sender == sender)
    .map(it => it.note.number)
}

// How often each of these actors has started.
fn start_counts(actors: [Address]) -> List<Int> {
  actors.map(actor => Witness.so_far().starts.count(started => started == actor))
}

fn restarts_reported() -> List<List<Address>> {
  Witness.so_far().events
    .filter_map(event => if event is :restarted(it) { some(it.actors) } else { none })
}

// When each note was heard, beside its number or another label.
fn timeline<Label: Owned>(
  began: MonotonicTime,
  label_of: fn(Hearing) -> Label = by_number,
) -> List<(Label, Duration)> {
  Witness.so_far().hearings.map(hearing => (label_of(hearing), hearing.at - began))
}

fn by_number(hearing: Hearing) -> Int { hearing.note.number }
fn by_actor(hearing: Hearing) -> Address { hearing.actor }

// The report of a note that its actor never got.
fn returned(to: Address, number: Int, reason: Reason = :finished) -> Event<Letter, Trouble> {
  :undelivered(Undelivered { to, message: :note(numbered(number)), reason })
}
