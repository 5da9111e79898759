// One job's open regions, where blocked threads look for tasks.

import ./limits { Cancel, Limits }
import ./order { Position }
import ./region { Region, Slot, differ_only_at }
import ./scope { Bell, Blocker, Context, RegionId }

const spare_lanes = 8

// `opened_in` is the context of the code that opened the region. An older posting has a lower
// `serial`, so a region's is lower than those of the regions inside it. `depth` is how many are
// around it.
type Posting<J: Owned, O: Owned> {
  serial: Size,
  depth: Size,
  opened_in: Context,
  limits: Limits,
  region: Region<J, O>,
}

// Regions that one worker has opened, each inside the one before. A worker mostly changes its own
// lane, so the padding lets that stay in its core's cache.
type Lane<J: Owned, O: Owned> {
  owner: Int,
  postings: List<Posting<J, O>> = [],
  padding: [u8; 64] = [0; 64],
}

// Says where a task's output belongs.
pub data Ticket { region: RegionId, index: Size }

pub data Assignment<J: Owned> { ticket: Ticket, last_held: Position?, limits: Limits, task: J }

// A thread that's asleep until there's a task inside `blocker`, or that region has finished.
data Listener { blocker: Blocker, bell: Bell }

pub type Board<J: Owned, O: Owned> {
  lanes: List<Lane<J, O>> = [],
  listeners: List<Listener> = [],
  pub readonly regions_opened: Size = 0,
  tasks_closed: Int = 0,
  // The clock is slow to read, so `now` is only kept up while some region's limits depend on it.
  regions_needing_clock: Int = 0,
  now: MonotonicTime = MonotonicTime.distant_past(),
}
  claim every id: RegionId {
    if @has(id) { id.serial < @regions_opened }
  }
  claim every pub method { @follows(old self) }
  claim every pub method except [open, start, finish, close, cancel] {
    identical(@lanes, old @lanes)
  }
  claim every pub method except [cancel] { @keeps_limits_but(none, old self) }
  claim every pub method except [has_news_or_listen, stop_listening, call_listeners] {
    @listeners == old @listeners
  }

pub fn Board.new() -> Board<J, O> { Board {} }

pub fn Board.needs_clock(self) -> Bool { @regions_needing_clock > 0 }

pub fn Board.set_time(edit self, now: MonotonicTime) { @now = now }

// Whether the region is open.
pub fn Board.has(self, id: RegionId) -> Bool {
  id.lane < @lanes.size
    and id.level < @lanes[id.lane].postings.size
    and @lanes[id.lane].postings[id.level].serial == id.serial
    and @lanes[id.lane].postings[id.level].depth == id.depth
}

fn Board.posting(self, id: RegionId) -> edit Posting<J, O> {
  require @has(id)

  @lanes[id.lane].postings[id.level]
}

pub spec fn Board.opened_in(self, id: RegionId) -> Context {
  require @has(id)

  @posting(id).opened_in
}

pub fn Board.limits(self, id: RegionId) -> Limits {
  require @has(id)

  @posting(id).limits
}

pub spec fn Board.slots(self, id: RegionId) -> [Slot<J, O>] {
  if @has(id) { @posting(id).region.slots } else { [] }
}

// Whether every region but `changed` is just as it was, if it's open, and otherwise still closed.
pub spec fn Board.differs_only_at(self, changed: RegionId?, earlier: Board<J, O>) -> Bool {
  every id: RegionId {
    id == changed or (@has(id) == earlier.has(id) and identical(@slots(id), earlier.slots(id)))
  }
}

// Whether every region but `changed` that's still open has the limits that it had.
pub spec fn Board.keeps_limits_but(self, changed: RegionId?, earlier: Board<J, O>) -> Bool {
  every id: RegionId {
    if id != changed and @has(id) and earlier.has(id) { @limits(id) == earlier.limits(id) }
  }
}

// No region's record of where it was opened changes, and no id that has been closed comes back.
pub spec fn Board.follows(self, earlier: Board<J, O>) -> Bool {
  @regions_opened >= earlier.regions_opened and every id: RegionId {
    if @has(id) and id.serial < earlier.regions_opened {
      earlier.has(id) and identical(@posting(id).opened_in, earlier.posting(id).opened_in)
    }
  }
}

// Lists a region that the worker numbered `owner` has opened.
pub fn Board.open(
  edit self,
  owner: Int,
  take opened_in: Context,
  take region: Region<J, O>,
  limits: Limits,
) -> RegionId {
  require opened_in.region is not some(parent) or @has(parent)

  // It's recorded where it was opened, under an id that has never been used.
  claim result.serial == old @regions_opened and @has(result)
  claim identical(@posting(result).opened_in, old opened_in) and @limits(result) == limits
  claim identical(@slots(result), (old region).slots) and @differs_only_at(result, old self)

  lane = @lane_for(owner, opened_in.region)
  depth = if opened_in.region is some(parent) { parent.depth + 1 } else { 0 }
  edit postings = @lanes[lane].postings
  postings.push(Posting { serial: @regions_opened, depth, opened_in, limits, region })
  id = RegionId { serial: @regions_opened, lane, level: postings.size - 1, depth }
  @regions_opened += 1
  if limits.need_clock() { @regions_needing_clock += 1 }
  id
}

fn Board.lane_for(edit self, owner: Int, parent: RegionId?) -> Size {
  if parent is some(id) and @lanes[id.lane].owner == owner { return id.lane }
  if @lanes.find_where(lane => lane.postings.is_empty()) is some(free) {
    @lanes[free].owner = owner
    return free
  }

  @lanes.push(Lane { owner })
  @lanes.size - 1
}

// Whether the region is the blocker, was opened under it, or is inside an older one that is.
pub spec fn Board.belongs_to(self, id: RegionId, blocker: Blocker) -> Bool {
  decreases id.serial

  // A region's search can stop at any region that isn't younger.
  claim if result and blocker is :region(outer) { id == outer or outer.serial < id.serial }

  if not @has(id) { return false }
  opened_in = @posting(id).opened_in
  blocker == :region(id)
    or (blocker is :hold(hold) and opened_in.holds.has(hold))
    or (opened_in.region is some(parent)
      and parent.serial < id.serial
      and @belongs_to(parent, blocker))
}

// Whatever calls are made on a board, it follows what it was before them.
pub proof fn follows_is_transitive<J: Owned, O: Owned>(
  first: Board<J, O>,
  second: Board<J, O>,
  third: Board<J, O>,
) {
  claim if second.follows(first) and third.follows(second) { third.follows(first) }
}

// So however places are reused, a region never comes to be inside something that it wasn't.
pub proof fn never_moves_inside<J: Owned, O: Owned>(
  earlier: Board<J, O>,
  later: Board<J, O>,
  id: RegionId,
  blocker: Blocker,
) {
  require later.follows(earlier), id.serial < earlier.regions_opened
  decreases id.serial

  claim if later.belongs_to(id, blocker) { earlier.belongs_to(id, blocker) }

  if later.has(id)
      and later.posting(id).opened_in.region is some(parent)
      and parent.serial < id.serial {
    never_moves_inside(earlier, later, parent, blocker)
  }
}

// Whether `blocker` can't end until the region has. It looks no further out than `outsider`.
fn Board.is_inside(self, id: RegionId, blocker: Blocker, outsider: RegionId? = none) -> Bool {
  proved require outsider is not some(known) or not @belongs_to(known, blocker)

  claim result == @belongs_to(id, blocker)
  claim terminates
  decreases id.serial

  if id == outsider { return false }
  opened_in = @posting(id).opened_in
  match blocker {
    :hold(hold) => if opened_in.holds.has(hold) { return true }
    :region(outer) => if id.serial <= outer.serial { return id == outer }
  }

  parent = opened_in.region else return false
  if parent.serial >= id.serial { panic("a region is older than those inside it") }

  // allow(deep-input): it goes no deeper than the calls that opened the regions.
  @is_inside(parent, blocker, outsider)
}

// The region with the lowest is helped first. Outer regions go before those inside them, since
// their tasks tend to be larger, and so need fewer visits to the board. A reader's waiters go by
// depth even across branches, so that each gets a branch of its own, and no owner is left idle in a
// small one.
fn Posting.priority(self, blocker: Blocker) -> (Size, Size) {
  (if blocker.is_reader() { @depth } else { 0 }, @serial)
}

// A region that was opened directly in an outsider, with no new hold, is outside any hold too.
// That's most of a deep nest, and this is quicker than `is_inside`.
inline fn Posting.is_outside_like(self, outsider: RegionId?, blocker: Blocker) -> Bool {
  blocker is :hold(_) and @opened_in.holds.is_empty() and @opened_in.region == outsider
}

// Finds the first region to help among those inside `blocker` that have a task waiting. One whose
// deadline or cancel has come is left to its owner.
fn Board.find_work(self, blocker: Blocker) -> RegionId? {
  claim if result is some(id) { @is_work(id, blocker) } else { not @has_task_for(blocker) }

  if blocker is :region(own) and @posting(own).region.has_waiting_task() { return own }

  // Each region in a lane is inside the one before, so remembering the last that was ruled out
  // saves following the same parents again for each.
  var best: RegionId? = none, best_priority: (Size, Size) = (0, 0), outsider: RegionId? = none
  for at, lane in @lanes {
    for level, posting in lane.postings {
      invariant outsider is not some(known) or not @belongs_to(known, blocker)
      invariant if best is some(id) {
        @is_work(id, blocker)
      } else {
        every id: RegionId {
          (id.lane, id.level) >= (at, level) or not @is_work(id, blocker)
        }
      }

      if best is not none and best_priority < posting.priority(blocker) { break }
      if not posting.region.has_waiting_task() or posting.limits.have_ended_help(@now) { continue }
      id = RegionId { serial: posting.serial, lane: at, level, depth: posting.depth }

      // Without this step, every importer's proof takes a long search.
      prove if posting.is_outside_like(outsider, blocker) { not @belongs_to(id, blocker) }
      if not posting.is_outside_like(outsider, blocker) and @is_inside(id, blocker, outsider) {
        best = id
        best_priority = posting.priority(blocker)
      } else {
        outsider = id
      }
    }
  }

  best
}

spec fn Board.is_work(self, id: RegionId, blocker: Blocker) -> Bool {
  @belongs_to(id, blocker)
    and @slots(id).any(slot => slot is :waiting(_))
    and (blocker == :region(id) or not @limits(id).have_ended_help(@now))
}

pub spec fn Board.has_task_for(self, blocker: Blocker) -> Bool {
  any id: RegionId { @is_work(id, blocker) }
}

// Hands out a task that `blocker` is waiting for.
pub fn Board.start(edit self, blocker: Blocker) -> Assignment<J>? {
  claim (result is not none) == (old self).has_task_for(blocker)
  claim if result is some(Assignment { ticket, last_held, limits, task }) {
    (old self).belongs_to(ticket.region, blocker)
      and last_held == (old self).posting(ticket.region).opened_in.last_held
      and limits == (old self).limits(ticket.region)
      and identical((old self).slots(ticket.region)[ticket.index], :waiting(task))
  }

  // Only its owner gets a region's task once its deadline or its cancel has come.
  claim if result is some(Assignment { ticket, limits, .. }) and blocker != :region(ticket.region) {
    limits.cancel is none and (limits.help_ends is not some(end) or @now < end)
  }

  // That task is now running, so it can't be handed out again, and nothing else has changed.
  claim if result is some(Assignment { ticket, .. }) {
    @moved_only(ticket, old self) and @slots(ticket.region)[ticket.index] is :running
  } else {
    identical(@lanes, old @lanes)
  }

  id = try @find_work(blocker)
  edit posting = @posting(id)
  (index, task) = posting.region.start()
  Assignment {
    ticket: Ticket { region: id, index },
    last_held: posting.opened_in.last_held,
    limits: posting.limits,
    task,
  }
}

// Records a task's output, and returns the owner's bell if it's listening for that last one.
pub fn Board.finish(edit self, ticket: Ticket, take output: O) -> Bell? {
  // The output takes the place of a task that was running, and nothing else changes.
  claim @moved_only(ticket, old self)
  claim (old self).slots(ticket.region)[ticket.index] is :running
  claim identical(@slots(ticket.region)[ticket.index], :finished(old output))

  // An owner that's asleep is woken by the last output.
  claim (result is not none) == (old self).owner_sleeps_until(ticket)
  claim if result is some(bell) {
    @listeners.has(Listener { blocker: :region(ticket.region), bell })
  }

  edit region = @posting(ticket.region).region
  region.finish(ticket.index, output)
  if not region.is_finished() { return none }
  @listeners.first_where(listener => listener.blocker == :region(ticket.region))?.bell
}

// Whether that's the last output that its region needs, and the owner is listening for it.
pub spec fn Board.owner_sleeps_until(self, ticket: Ticket) -> Bool {
  @listeners.any(listener => listener.blocker == :region(ticket.region))
    and every i, slot in @slots(ticket.region) { i == ticket.index or slot is :finished(_) }
}

spec fn Board.moved_only(self, ticket: Ticket, earlier: Board<J, O>) -> Bool {
  ticket.index < @slots(ticket.region).size
    and differ_only_at(ticket.index, earlier.slots(ticket.region), @slots(ticket.region))
    and @differs_only_at(ticket.region, earlier)
}

// Takes a region off the board, if its owner has nothing more to gain from helpers.
pub fn Board.close(edit self, id: RegionId) -> Region<J, O>? {
  claim (result is not none) == (old self).posting(id).region.needs_no_help()
  claim if result is some(closed) {
    not @has(id)
      and @differs_only_at(id, old self)
      and closed.slots.all(slot => slot is not :running)
      and closed.needs_no_help()
      and identical((old self).posting(id).region, closed)
  } else {
    identical(@lanes, old @lanes)
  }

  if not @posting(id).region.needs_no_help() { return none }
  edit postings = @lanes[id.lane].postings
  if id.level != postings.size - 1 { panic("a region with no running task has none inside it") }
  Posting { region, limits, .. } = take postings.remove(id.level)
  if limits.need_clock() { @regions_needing_clock -= 1 }
  @tasks_closed += region.slots.size

  // Every search looks at every lane, so a burst of helpers mustn't leave hundreds behind.
  while @lanes.size > spare_lanes and @lanes[@lanes.size - 1].postings.is_empty() {
    _ = @lanes.pop()
  }

  region
}

// Records a cancel for a region's tasks, or returns false if it has closed.
pub fn Board.cancel(edit self, id: RegionId, cancel: Cancel) -> Bool {
  claim result == (old self).has(id)
  claim if result { @limits(id) == Limits { ..(old self).limits(id), cancel } }

  claim @differs_only_at(none, old self) and @keeps_limits_but(id, old self)

  if not @has(id) { return false }
  @posting(id).limits.cancel = cancel
  true
}

// This is added up on demand, since a count of its own would be one more cache line for each task.
pub fn Board.tasks_started(self) -> Int {
  @tasks_closed + @lanes.sum(
    lane => lane.postings.sum(posting => posting.region.slots.size - posting.region.waiting_count())
  )
}

// Returns whether there's a task for `blocker`, or it's a region that has finished. If not, it
// lists the bell, to be rung once there is.
pub fn Board.has_news_or_listen(edit self, blocker: Blocker, bell: Bell) -> Bool {
  claim result
    == (@has_task_for(blocker)
      or (blocker is :region(id) and @slots(id).all(slot => slot is :finished(_))))
  claim result or @listeners.has(Listener { blocker, bell })
  claim every listener in old @listeners { @listeners.has(listener) }

  if blocker is :region(id) and @posting(id).region.is_finished() { return true }
  if @find_work(blocker) is not none { return true }
  @listeners.push_unique(Listener { blocker, bell })
  false
}

pub fn Board.stop_listening(edit self, bell: Bell) {
  claim @listeners == (old @listeners).filter(listener => listener.bell != bell)

  @listeners.retain(listener => listener.bell != bell)
}

// Returns the bells to ring for a region that has just been opened, which are no longer listed.
// Listeners with one blocker can stand in for each other, so it takes only one of them for each
// task, and one more, since one may only time the tasks. A reader's listeners are all taken, since
// another reader may be calling the same ones.
pub fn Board.call_listeners(edit self, id: RegionId) -> List<Bell> {
  // Nobody is forgotten, and each blocker that the region is inside gets someone to help.
  claim every listener in old @listeners { @listeners.has(listener) or result.has(listener.bell) }
  claim every listener in old @listeners {
    if (old self).belongs_to(id, listener.blocker) {
      (old @listeners).any(other => other.blocker == listener.blocker and result.has(other.bell))
    }
  }

  var called = List<Listener>()
  waiting = @posting(id).region.waiting_count()
  for at, listener in @listeners {
    invariant every other in called { @listeners.has(other) }
    invariant every seen in @listeners[..at] {
      if @belongs_to(id, seen.blocker) { called.any(other => other.blocker == seen.blocker) }
    }

    is_needed = listener.blocker.is_reader()
      or called.count(other => other.blocker == listener.blocker) <= waiting
    if is_needed and @is_inside(id, listener.blocker) { called.push(listener) }
  }

  if called.is_empty() { return [] }
  @listeners.retain(listener => not called.has(listener))
  called.map(listener => listener.bell)
}
