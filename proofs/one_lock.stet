// What's true of a lock however its threads' calls are interleaved. A lock answers one call at a
// time, so each function here makes the real calls in any order, and claims what comes of that.

part of helperlock

// A value that remembers every change to it, so that one which is lost or repeated shows.
data History { changes: List<Int> = [] }

History is Guarded {
  rank = 0

  fn apply(edit self, change: Int) -> Int {
    @changes.push(change)
    @changes.size
  }
}

// One call, by any thread.
type LockCall =
  | apply(Asker, Int)
  | take_out(Asker, Hold)
  | put_back(Int)
  | share(Asker, Hold)
  | stop_sharing(Hold)
  | join_line(Bell, Access, Size, Bool, Bool)
  | role_of(Waiter)
  | recruit(Bell)
  | note_long_hold(Hold)
  | note_pace(Hold, Int)
  | note_turn(Bool)
  | leave_line(u8)
  | give_up(Waiter)

// A writer has the value alone, and each reader and writer finds all the changes before its own.
fn no_change_is_lost(calls: [LockCall]) -> Bool {
  claim result

  var cell = guard([History {}]).remove(0)
  var lent: History? = none
  var changes = List<Int>()
  var readers = 0
  for call in calls {
    invariant readers == cell.contents.readers().size
    invariant match cell.contents {
      :free(value) => lent is none and value.changes == changes
      :shared(shared) => lent is none
        and shared.value.changes == changes
        and identical(shared.unfreezer, Unfreezer<History>.new())
      :changing_form => false
      :held_by(_) => lent is some(value) and value.changes == changes
    }

    match call {
      :apply(asker, change) => if cell.apply(0, asker, change) is :got(count) {
        changes.push(change)
        if lent is not none or readers > 0 or count != changes.size { return false }
      }
      :take_out(asker, hold) => if take cell.take_out(0, asker, hold) is :got(taken) {
        value = taken.into_value()
        if lent is not none or readers > 0 or value.changes != changes { return false }
        lent = value
      }
      :put_back(change) => if take lent.take() is some(value) {
        changes.push(change)
        _ = cell.put_back(0, History { changes: value.changes + [change] })
      }
      :share(asker, hold) => {
        was_let_in = is_collecting(cell, asker, hold)
        :got(value) = cell.share(0, asker, hold, Unfreezer.new()) else continue
        if lent is not none or value.changes != changes { return false }
        if not was_let_in { readers += 1 }
      }
      // Any others that leave the line have been let in. If it wasn't there, it had been itself.
      :give_up(waiter) => {
        waiting = cell.line.waiters.size
        _ = cell.give_up(0, waiter)
        readers += waiting - 1 - cell.line.waiters.size
      }
      :stop_sharing(hold) => {
        _ = cell.stop_sharing(0, hold)
        readers -= 1
      }
      else => answer_about_line(edit cell, call)
    }
  }

  true
}

// What the first waiter has lost to. A hold counts if it refused the waiter, or the waiter saw it.
// Readers that are in together count as one hold, and `late_readers` are any that joined them while
// a writer was in line.
data Losses { holds: Int = 0, newcomers_holds: Int = 0, passes: Int = 0, late_readers: Int = 0 }

// Whatever the lock's state and its other threads do, the first waiter's losses are few. This stops
// when that's served or gives up. A newcomer's brief section isn't a loss, since it leaves the lock
// free.
fn first_waiter_is_not_kept_out(edit cell: LockCell<History>, calls: [LockCall]) -> Losses {
  require cell.line.waiters.size > 0, cell.index == 0

  claim result.passes <= 4 and result.newcomers_holds <= 4 and result.holds <= 8
  claim result.late_readers == 0

  waiter = cell.line.first() else panic("the line has a waiter")
  var losses = Losses {}, is_seen = false, is_pass = false
  for call in calls {
    spec is_held = cell.contents.is_in_use()
    spec newcomers_left = if cell.line.owed > 0 {
      Int(is_held and not is_pass)
    } else {
      4 - cell.line.holds_missed
    }

    invariant cell.line.first() == waiter
    invariant if is_seen { is_held and cell.line.awaits_hold() }
    invariant losses.passes <= cell.line.passes and losses.late_readers == 0
    invariant losses.newcomers_holds + newcomers_left <= 4
    invariant losses.holds + Int(is_pass) <= losses.newcomers_holds + losses.passes

    match call {
      :apply(asker, change) => match cell.apply(0, asker, change) {
        :got(_) if asker.standing is :first_in_line => break
        :got(_) => if asker.standing is :holder { losses.passes += 1 }
        :held => if asker.standing is :first_in_line { is_seen = true }
        :turned_away => {}
      }
      :take_out(asker, hold) => match cell.take_out(0, asker, hold) {
        :got(_) if asker.standing is :first_in_line => break
        :got(_) => if asker.standing is :holder {
          losses.passes += 1
          is_pass = true
        }
        :held => if asker.standing is :first_in_line { is_seen = true }
        :turned_away => {}
      }
      :share(asker, hold) => {
        was_free = cell.contents.holder() is none
        was_let_in = is_collecting(cell, asker, hold)
        match cell.share(0, asker, hold, Unfreezer.new()) {
          :got(_) if was_let_in => {}
          :got(_) if asker.standing is :first_in_line => break
          :got(_) if not was_free => if cell.line.has_writer() { losses.late_readers += 1 }
          :got(_) => if asker.standing is :holder {
            losses.passes += 1
            is_pass = true
          }
          :held => if asker.standing is :first_in_line { is_seen = true }
          :turned_away => {}
        }
      }
      :give_up(other) if other.bell == waiter => break
      :put_back(_) | :stop_sharing(_) | :give_up(_) => {
        match call {
          :stop_sharing(hold) => _ = cell.stop_sharing(0, hold)
          :give_up(other) => _ = cell.give_up(0, other)
          else => _ = cell.put_back(0, History {})
        }

        if cell.contents.holder() is not none { continue }
        if is_seen { losses.holds += 1 }
        if is_seen and not is_pass { losses.newcomers_holds += 1 }
        is_seen = false
        is_pass = false
      }
      :role_of(asking) => if cell.role_of(0, asking) is :help(_)
            | :time_tasks(_)
            | :wait_without_helping(_)
          and asking.bell == waiter {
        is_seen = true
      }
      :leave_line(_) => break
      else => answer_about_line(edit cell, call)
    }
  }

  losses
}

// Whether the call is from a reader that has been let in, and so is in already.
fn is_collecting(cell: LockCell<History>, asker: Asker, hold: Hold) -> Bool {
  asker.standing is :first_in_line and cell.contents is :shared(shared) and shared.readers.has(hold)
}

fn answer_about_line(edit cell: LockCell<History>, call: LockCall) {
  match call {
    :join_line(spare, access, helpers, has_core_each, has_limit) =>
      _ = cell.join_line(0, spare, access, helpers, has_core_each, has_limit)
    :role_of(waiter) => _ = cell.role_of(0, waiter)
    :recruit(finder) => _ = cell.recruit(0, finder)
    :note_long_hold(hold) => cell.note_long_hold(0, hold)
    :note_pace(hold, pace) => cell.note_pace(0, hold, pace)
    :note_turn(was_busy) => cell.note_turn(0, was_busy)
    :leave_line(worker) => _ = cell.leave_line(0, worker)
    :apply(_, _)
      | :take_out(_, _)
      | :put_back(_)
      | :share(_, _)
      | :stop_sharing(_)
      | :give_up(_) => {}
  }
}
