type Few = u32 where it <= 2
type Seconds = Int where 0 <= it <= 4

// The two numbers are an address's index and generation.
type Step = add(Few, Few, Seconds) | pop_due(Seconds) | pop_for(Few, Few)

data Expected { due: MonotonicTime, delayed: Delayed<Int> }

// Removes the first that's wanted.
fn pop_where(edit model: List<Expected>, is_wanted: fn(Expected) -> Bool) -> Delayed<Int>? {
  model.remove(try model.find_where(is_wanted)).delayed
}

test "timers come out as they would from a list that's sorted by when they're due" (
  steps: List<Step>,
) {
  began = Clock.monotonic()
  var timers = Timers<Int>.new(), model = List<Expected>()
  for message, step in steps {
    match step {
      :add(index, generation, seconds) => {
        (to, due) = (Address.new(index, generation), began + 1s * seconds)
        timers.add(to, message, due)
        model.push(Expected { due, delayed: Delayed { to, message } })
        model.sort_by(pending => pending.due)
      }
      :pop_due(seconds) => {
        now = began + 1s * seconds
        expect timers.pop_due(now) == pop_where(edit model, pending => pending.due <= now)
      }
      :pop_for(index, generation) => {
        to = Address.new(index, generation)
        expect timers.pop_for(to)
          == pop_where(edit model, pending => pending.delayed.to == to)?.message
      }
    }

    expect timers.next_due() == model.first()?.due and timers.is_empty() == model.is_empty()
    expect timers.by_actor.size == model.size
  }
}
