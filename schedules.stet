// Which of a shard's actors have work, and who's waiting to hear of that.
//
// A Shard's claims have to hold whenever one of its methods is called. So the steps that come
// partway through a change are a Schedule's methods.

part of actors

// A wake costs more than the rest of a send, so it's only made if a task has asked for one.
type Signal { notify: tasks.Notify, is_wanted: Bool = false }

fn Signal.raise(edit self) {
  if @is_wanted { @notify.wake_all() }
  @is_wanted = false
}

// Whether a request for a wake, if there was one, still stands or its signal was raised.
spec fn is_answered(before: Signal, after: Signal) -> Bool {
  after.notify == before.notify
    and (not before.is_wanted
      or after.is_wanted
      or any Signal.raise(raised) returned _ { raised.notify == before.notify })
}

type Schedule {
  ready: Deque<u32> = Deque(),  // Slots' positions. Some may have been paused or finished since.
  busy_count: Size = 0,         // How many actors aren't idle.
  activations: Size = 0,        // How often an actor has stopped being idle.
  ends: List<Address> = [],     // Those that are due to end, until the supervisors take them.
  reporting: Size = 0,          // How many are gone, but their ends are still being reported.
  work: Signal,
  quiet: Signal,
  end: Signal,
}

fn Schedule.is_quiet(self) -> Bool { @busy_count == 0 and @reporting == 0 }

// Brings the queue and the counts up to date, after a change to an actor's slot.
fn Schedule.update<State: Owned, Message: Owned>(
  edit self,
  edit slot: Slot<State, Message>,
  was_idle: Bool,
) {
  if slot.join_queue() { @ready.push_back(u32(position_of(slot.address))) }

  if was_idle and not slot.is_idle() {
    @busy_count += 1
    @activations += 1
  } else if not was_idle and slot.is_idle() {
    @busy_count -= 1
    if @is_quiet() { @quiet.raise() }
  }
}

fn Schedule.take_back<State: Owned, Message: Owned>(
  edit self,
  edit slots: [Slot<State, Message>],
  take turn: Turn<State, Message>,
) {
  claim @work == old @work
  claim every at, before in old slots {
    slots[at].address == before.address and (slots[at].life is :gone) == (before.life is :gone)
  }

  edit slot = slots[position_of(turn.actor)]
  slot.end_turn(turn)
  @update(edit slot, was_idle: false)
  if slot.is_due_to_end() { @offer_end(slot.address) }
}

fn Schedule.offer_end(edit self, actor: Address) {
  @ends.push(actor)
  @end.raise()
}

fn Schedule.offer_work(edit self) {
  if not @ready.is_empty() { @work.raise() }
}

// How often the actor at this position among the shard's slots is in the queue.
spec fn Schedule.times_queued(self, position: Int) -> Int {
  @ready.items().count(at => at == position)
}

// How often it's among those that are due to end.
spec fn Schedule.times_offered(self, position: Int) -> Int {
  @ends.count(actor => position_of(actor) == position)
}
