// Lets a call that's past its wait limit through to the underlying lock. A wait for that has no
// limit, and a thread that makes brief sections back to back can keep it for many of them. So a
// call with a limit posts a notice of when it will be late, and no new section goes ahead of a late
// one.
//
// Notices are kept in counters that need no lock, since the lock is what such a call can't get.

import net { ProcessCounters }
import serving
import tasks
import ./order { Position }

// Locks share this many counts of their notices. Two that have the same one only hold each other up
// while a call on one of them is late.
const stripes = 256
const rank_stride = 101

// One for each stripe, and then one for each worker, which has its notice or 0.
const counters = serving.Counters.new(stripes + 256)
const most_in_a_counter = 1 << 48

// A call is late from the first tick after its limit, so short calls with a limit of zero seldom
// are. Ticks wrap around after years, to fit in a counter, and a limit is kept well short of that.
const tick = 500us
const ticks_in_a_lap = 1 << 39
const longest_limit = 10_000h

fn ticks_at(time: MonotonicTime) -> Int { (time - MonotonicTime.distant_past()) / tick }

fn stripe_of(lock: Position) -> Int { (lock.rank *% rank_stride +% lock.index).floor_mod(stripes) }

fn slot_of(worker: Int) -> Int { counters.id(stripes + worker) }

pub type Notice { worker: Int, stripe: Int, word: Int }

pub fn Notice.new(worker: Int, lock: Position, start: MonotonicTime, limit: Duration) -> Notice {
  late_from = (ticks_at(start + limit.clamp(0s, longest_limit)) + 1) % ticks_in_a_lap
  Notice { worker, stripe: stripe_of(lock), word: 1 + late_from * stripes + stripe_of(lock) }
}

// Posts it, unless it's already up. Others may then wait for this call, so it mustn't sleep for
// anything but a call that was late before it began.
pub fn Notice.post(self) {
  if ProcessCounters.count(slot_of(@worker)) != 0 { return }
  _ = ProcessCounters.take(slot_of(@worker), @word, most_in_a_counter)
  _ = ProcessCounters.take(counters.id(@stripe), 1, most_in_a_counter)
}

pub fn Notice.withdraw(self) {
  ProcessCounters.give(counters.id(@stripe), 1)
  ProcessCounters.give(slot_of(@worker), @word)
}

fn count_for(lock: Position) -> Int { ProcessCounters.count(counters.id(stripe_of(lock))) }

// Reading the clock for each of a stream of tiny sections would triple their cost on a busy lock.
const most_skips = 15

// How one thread watches the notices, before its brief sections.
pub type Lookout {
  // The stripe and the tick of its last look.
  last_look: (Int, Int)? = none,
  // How many calls with no limit go without a look. That grows while looks fall in the same tick.
  skips: Size = 0,
  skips_left: Size = 0,
}

pub fn Lookout.new() -> Lookout { Lookout {} }

pub inline fn Lookout.before_call(
  edit self,
  lock: Position,
  threads: Size,
  clock: fn() -> MonotonicTime,
) {
  if @skips_left > 0 {
    @skips_left -= 1
  } else if count_for(lock) > 0 {
    has_looked = @look(lock, threads, clock(), clock)
    @skips = if has_looked { 0 } else { min(2 * @skips + 1, most_skips) }
    @skips_left = @skips
  }
}

// One of the notices is the call's own.
pub fn Lookout.before_limited_call(edit self, lock: Position, threads: Size, start: MonotonicTime) {
  if count_for(lock) > 1 { _ = @look(lock, threads, start, () => Clock.monotonic()) }
}

// Waits for the calls on that lock that were late at `start`. Since those began earlier, no two
// calls wait for each other, and later ones can't keep this one out. Calls only become late on a
// tick, so this returns false if it has already looked in this one.
fn Lookout.look(
  edit self,
  lock: Position,
  threads: Size,
  start: MonotonicTime,
  clock: fn() -> MonotonicTime,
) -> Bool {
  (stripe, now) = (stripe_of(lock), ticks_at(start))
  if @last_look == (stripe, now) { return false }
  for worker in 0..threads {
    word = ProcessCounters.count(slot_of(worker))
    if is_late(word, stripe, now) { wait_for_withdrawal(slot_of(worker), word) }
  }

  // The wait doesn't count. Otherwise calls that it had made late would keep each other waiting.
  @last_look = (stripe, ticks_at(clock()))
  true
}

fn is_late(word: Int, stripe: Int, now: Int) -> Bool {
  word > 0
    and (word - 1) % stripes == stripe
    and (now - (word - 1) / stripes).floor_mod(ticks_in_a_lap) < ticks_in_a_lap / 2
}

fn wait_for_withdrawal(slot: Int, word: Int) {
  on_fall = tasks.Notify.from_int(ProcessCounters.watch(slot, for_fall: true))
  _ = tasks.uncanceled(forever, () => on_fall.wait_until(forever, () => {
    _ = ProcessCounters.watch(slot, for_fall: true)
    ProcessCounters.count(slot) != word
  }))
}
