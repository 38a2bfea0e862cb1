import sim
import ./trees { Tree }

fn some_address() -> Address {
  var tree = Tree<Int>.new()
  tree.add_actor(tree.root(), 0)
}

test "what a failure leaves of a batch comes first after the restart" {
  var slot = Slot<Int, Text>.new(some_address(), 3)
  for word in ["bad", "second", "third"] { slot.accept(word) }
  expect not slot.has_room()

  var failing = slot.begin_turn(2)
  expect failing.batch.pop() == "bad"
  slot.accept("fourth")
  slot.end_turn(failing)
  expect not slot.is_ready() and not slot.is_idle()

  slot.restart(1)
  var next = slot.begin_turn(9)
  expect next.must_start and next.last_restart == 1
  for word in ["second", "third", "fourth"] { expect next.batch.pop() == word }
  expect next.batch.pop() is none
}

type Step = send | begin | handle | end | pause | restart

test "a slot agrees with a count of what was sent, lent and handled" (_seed: u32) {
  var slot = Slot<Int, Int>.new(some_address(), 4), turn: Turn<Int, Int>? = none
  var sent = 0, lent = 0, handled = 0, is_down = false, owes_start = true
  for _ in 0..300 {
    match Step.all.get(Sim.below(9)) else :send {
      :send => if slot.has_room() {
        slot.accept(sent)
        sent += 1
      }
      :begin => if slot.is_ready() {
        begun = slot.begin_turn(3)
        expect begun.must_start == owes_start and (owes_start or begun.state == handled)
        (lent, owes_start) = (min(3, sent - handled), false)
        turn = begun
      }
      :handle => if edit turn is some(current) and lent > 0 {
        expect current.batch.size() == lent and current.batch.pop() == handled
        (lent, handled) = (lent - 1, handled + 1)
      }
      :end => if turn.take() is some(current) {
        var ended = take current
        ended.state = if Sim.below(3) == 0 { none } else { handled }
        if ended.state is none and not owes_start { is_down = true }
        lent = 0
        slot.end_turn(ended)
      }
      :pause => {
        slot.pause()
        is_down = true
      }
      :restart => {
        slot.restart(1)
        (is_down, owes_start) = (false, true)
      }
    }

    has_work = owes_start or handled < sent
    expect slot.has_room() == (sent - handled - lent < 4)
    expect slot.is_ready() == (turn is none and not is_down and has_work)
    expect slot.is_idle() == (turn is none and not is_down and not has_work)
  }
}

test "however often an actor fails, it holds no more mail than a healthy one can" (_seed: u32) {
  (capacity, batch_size) = (1 + Sim.below(6), 1 + Sim.below(12))
  var slot = Slot<Int, Int>.new(some_address(), u32(capacity))
  for _ in 0..40 {
    while slot.has_room() { slot.accept(0) }
    var turn = slot.begin_turn(batch_size)
    while slot.has_room() { slot.accept(0) }

    // That's a full mailbox, and one batch that came out of it.
    expect slot.mailbox.size() + turn.batch.size() <= capacity + min(capacity, batch_size)

    for _ in 0..Sim.below(3) { _ = turn.batch.pop() }
    slot.end_turn(turn)
    slot.restart(1)
  }
}
