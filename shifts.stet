// Keeps a thread at work while its actors wait.
//
// One task at a time is on duty, and looks for turns to play. If one of those waits, a relief takes
// over the thread, and the task only finishes that turn. A turn that doesn't wait starts no task.
//
// Nothing tells us of a wait. But a thread only switches tasks at one, so the relief is woken as a
// turn begins, and if it finds that turn still in play when it runs, the turn must be waiting.

import tasks

// The tasks that work for one thread are numbered, in the order that they come on duty.
internal type Shift = Size where it >= 1

// What those tasks share.
internal type Roster {
  on_duty: Shift = 1,
  is_playing: Bool = false,          // Whether the task on duty is in the middle of a turn.
  reliefs: List<tasks.Notify> = [],  // One for each task that stands by. The last is next on duty.
  is_relief_awake: Bool = false,
  is_over: Bool = false,
  key: Int,  // The next shard, so that a relief goes on with the round.
}

internal shared port Duty = Roster { next_key, is_on, begin_turn, end_turn, stand_by, poll, end }

internal fn Roster.new(first_key: Int) -> Roster { Roster { key: first_key } }

fn Roster.next_key(edit self, shard_count: Size) -> Int {
  replace(edit @key, if @key + 1 < shard_count { @key + 1 } else { 0 })
}

fn Roster.is_on(self, shift: Shift) -> Bool { @on_duty == shift }

fn Roster.begin_turn(edit self) {
  @is_playing = true
  if @is_relief_awake { return }
  @is_relief_awake = true
  if @reliefs.last() is some(relief) { relief.wake_all() }
}

fn Roster.end_turn(edit self, shift: Shift) {
  if @on_duty == shift { @is_playing = false }
}

fn Roster.stand_by(edit self, relief: tasks.Notify) { @reliefs.push(relief) }

// Returns whether a relief's wait is over, because it's now on duty or because the work has ended.
fn Roster.poll(edit self, shift: Shift) -> Bool {
  if @is_over { return true }
  if shift != @on_duty + 1 { return false }
  @is_relief_awake = false
  if not @is_playing { return false }

  @on_duty = shift
  @is_playing = false
  _ = @reliefs.pop()
  true
}

fn Roster.end(edit self) {
  @is_over = true
  for relief in @reliefs { relief.wake_all() }
}

// Calls `work` for each shift as it comes on duty. Once one returns while it's still on duty, no
// more begin, and this returns when the others have too.
internal fn in_shifts(work: concurrent fn(Shift)) { cover(1, Size.largest(), work) }

// Sees to the shifts from `first` up to `end`.
//
// A task can't outlive the call that started it. So if each shift started the next, none could be
// freed before the last had ended. Splitting the range makes a tree instead, in which a shift
// that's still waiting keeps only the few tasks above it.
// allow(may-not-terminate): each call doubles `first` or halves the range.
fn cover(first: Shift, end: Shift, work: concurrent fn(Shift)) {
  if end - first == 1 {
    work(first)
    if Duty.is_on(first) { Duty.end() }
    return
  }

  split = first + min(first, (end - first) / 2)
  relief = tasks.Notify.new()
  Duty.stand_by(relief)
  _ = tasks.all(
    () => cover(first, split, work),
    () => if relief.wait_until(() => Duty.poll(split)) and Duty.is_on(split) {
      cover(split, end, work)
    },
  )
}
