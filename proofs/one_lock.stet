// What's true of a lock however its threads' calls are interleaved. A lock answers one call at a
// time, so each function here makes the real calls in any order, and claims what comes of that.

part of helperlock

// A value that remembers every change to it, so that one which is lost or repeated shows.
data History { changes: List<Int> = [] }

History is Guarded {
  rank = 0

  fn apply(edit self, change: Int) -> Int {
    @changes.push(change)
    @changes.size
  }
}

// One call, by any thread.
type LockCall =
  | apply(Asker, Int)
  | take_out(Asker, Hold)
  | put_back(Int)
  | join_line(Bell, Size, Bool)
  | role_of(Bell)
  | recruit(Bell)
  | note_long_hold(Hold)
  | note_pace(Hold, Int)
  | note_turn(Bool)
  | leave_line(u8)

// Only one thread has the value at a time, and each finds all the changes before its own.
fn no_change_is_lost(calls: [LockCall]) -> Bool {
  claim result

  var cell = guard([History {}]).remove(0), lent: History? = none, changes = List<Int>()
  for call in calls {
    invariant match cell.contents {
      :free(value) => lent is none and value.changes == changes
      :held_by(_) => lent is some(value) and value.changes == changes
    }

    match call {
      :apply(asker, change) => if cell.apply(0, asker, change) is :got(count) {
        changes.push(change)
        if lent is not none or count != changes.size { return false }
      }
      :take_out(asker, hold) => if take cell.take_out(0, asker, hold) is :got(value) {
        if lent is not none or value.changes != changes { return false }
        lent = value
      }
      :put_back(change) => if take lent.take() is some(value) {
        changes.push(change)
        _ = cell.put_back(0, History { changes: value.changes + [change] })
      }
      else => answer_about_line(edit cell, call)
    }
  }

  true
}

fn answer_about_line(edit cell: LockCell<History>, call: LockCall) {
  match call {
    :join_line(spare, helpers, has_core_each) =>
      _ = cell.join_line(0, spare, helpers, has_core_each)
    :role_of(waiter) => _ = cell.role_of(0, waiter)
    :recruit(finder) => _ = cell.recruit(0, finder)
    :note_long_hold(hold) => cell.note_long_hold(0, hold)
    :note_pace(hold, pace) => cell.note_pace(0, hold, pace)
    :note_turn(was_busy) => cell.note_turn(0, was_busy)
    :leave_line(worker) => _ = cell.leave_line(0, worker)
    :apply(_, _) | :take_out(_, _) | :put_back(_) => {}
  }
}
