// Lets a call that's past its wait limit through to the underlying lock. A wait for that has no
// limit, and a thread that makes brief sections back to back can keep it for many of them. So a
// call with a limit posts a notice of when it will be late, and no new section goes ahead of a late
// one.
//
// Notices are kept in counters that need no lock, since the lock is what such a call can't get.

import net { ProcessCounters }
import serving
import tasks
import ./order { Position }
import ./scope { max_threads }

// Locks share this many counts of their notices. Two that have the same one only hold each other up
// while a call on one of them is late.
const stripes = 256
const rank_stride = 101

// One for each stripe, and then one for each worker, which has its packed notice or 0.
const counters = serving.Counters.new(stripes + max_threads)
const most_in_a_counter = 1 << 48

// A call is late from the first tick after its limit, so short calls with a limit of zero seldom
// are. Ticks wrap around after years, to fit in a counter, and a limit is kept well short of that.
const tick = 500us
const ticks_in_a_lap = 1 << 39
const longest_limit = 10_000h

fn ticks_at(time: MonotonicTime) -> Int { (time - MonotonicTime.distant_past()) / tick }

fn stripe_of(lock: Position) -> Int { (lock.rank *% rank_stride +% lock.index).floor_mod(stripes) }

fn slot_of(worker: Int) -> Int { counters.id(stripes + worker) }

// What other threads need to know of a call with a limit. `late_from` is a tick within the lap.
data Due { stripe: Int, late_from: Int }

// A counter holds one number, and 0 means that there's no notice.
fn Due.pack(self) -> Int { 1 + @late_from * stripes + @stripe }

fn Due.unpack(word: Int) -> Due? {
  if word <= 0 {
    none
  } else {
    Due { stripe: (word - 1) % stripes, late_from: (word - 1) / stripes }
  }
}

claim every stripe in 0..stripes {
  every late_from in 0..ticks_in_a_lap {
    due = Due { stripe, late_from }
    Due.unpack(due.pack()) == due and due.pack() <= most_in_a_counter
  }
}

// Ticks wrap around, so the half of a lap that follows `late_from` counts as after it.
fn Due.is_late_at(self, tick_now: Int) -> Bool {
  (tick_now - @late_from).floor_mod(ticks_in_a_lap) < ticks_in_a_lap / 2
}

pub type Notice { worker: Int, stripe: Int, word: Int }

pub fn Notice.new(worker: Int, lock: Position, start: MonotonicTime, limit: Duration) -> Notice {
  late_from = (ticks_at(start + limit.clamp(0s, longest_limit)) + 1) % ticks_in_a_lap
  stripe = stripe_of(lock)
  Notice { worker, stripe, word: Due { stripe, late_from }.pack() }
}

// Posts it, unless it's already up. Others may then wait for this call, so it mustn't sleep for
// anything but a call that was late before it began.
pub fn Notice.post(self) {
  if ProcessCounters.count(slot_of(@worker)) != 0 { return }
  _ = ProcessCounters.take(slot_of(@worker), @word, most_in_a_counter)
  _ = ProcessCounters.take(counters.id(@stripe), 1, most_in_a_counter)
}

pub fn Notice.withdraw(self) {
  ProcessCounters.give(counters.id(@stripe), 1)
  ProcessCounters.give(slot_of(@worker), @word)
}

fn count_for(lock: Position) -> Int { ProcessCounters.count(counters.id(stripe_of(lock))) }

// Reading the clock for each of a stream of tiny sections would triple their cost on a busy lock.
const most_skips = 15

// Which notices a thread looks at, and when. Calls only become late on a tick, so there's no need
// to make the same look twice.
data Look { stripe: Int, tick: Int }

fn Look.new(lock: Position, time: MonotonicTime) -> Look {
  Look { stripe: stripe_of(lock), tick: ticks_at(time) }
}

// How one thread watches the notices, before its brief sections.
pub type Lookout {
  last_look: Look? = none,
  // How many calls with no limit go without a look. That grows while looks fall in the same tick.
  skips: Size = 0,
  skips_left: Size = 0,
}

pub fn Lookout.new() -> Lookout { Lookout {} }

pub inline fn Lookout.before_call(
  edit self,
  lock: Position,
  threads: Size,
  clock: fn() -> MonotonicTime,
) {
  if @skips_left > 0 {
    @skips_left -= 1
  } else if count_for(lock) > 0 {
    @look_or_skip_more(Look.new(lock, clock()), threads, clock)
  }
}

fn Lookout.look_or_skip_more(edit self, look: Look, threads: Size, clock: fn() -> MonotonicTime) {
  if @last_look == look {
    @skips = min(2 * @skips + 1, most_skips)
  } else {
    @wait_for_late_calls(look, threads, clock)
    @skips = 0
  }

  @skips_left = @skips
}

pub fn Lookout.before_limited_call(edit self, lock: Position, threads: Size, start: MonotonicTime) {
  // One of the notices is the call's own.
  if count_for(lock) <= 1 { return }
  look = Look.new(lock, start)
  if @last_look != look { @wait_for_late_calls(look, threads, () => Clock.monotonic()) }
}

// Waits for the calls in that stripe that were late at that tick. Since those began earlier, no two
// calls wait for each other, and later ones can't keep this one out.
fn Lookout.wait_for_late_calls(edit self, look: Look, threads: Size, clock: fn() -> MonotonicTime) {
  for worker in 0..threads {
    word = ProcessCounters.count(slot_of(worker))
    due = Due.unpack(word) else continue
    if due.stripe == look.stripe and due.is_late_at(look.tick) {
      wait_for_withdrawal(slot_of(worker), word)
    }
  }

  // The wait doesn't count. Otherwise calls that it had made late would keep each other waiting.
  @last_look = Look { ..look, tick: ticks_at(clock()) }
}

fn wait_for_withdrawal(slot: Int, word: Int) {
  on_fall = tasks.Notify.from_int(ProcessCounters.watch(slot, for_fall: true))
  _ = tasks.uncanceled(forever, () => on_fall.wait_until(forever, () => {
    _ = ProcessCounters.watch(slot, for_fall: true)
    ProcessCounters.count(slot) != word
  }))
}
