import sim
import ./scope { Hold }

fn Board.post(
  edit self,
  owner: Int,
  parent: RegionId?,
  holds: [Hold],
  take tasks: List<J>,
) -> RegionId {
  @open(
    owner,
    Context { board: 0, region: parent, holds },
    Region.new(tasks),
    Limits.new(MonotonicTime.distant_future(), false),
  )
}

fn Board.start_all(edit self, blocker: Blocker) -> List<J> {
  var started = List<J>()
  while take @start(blocker) is some(assignment) { started.push(assignment.task) }
  started
}

test "a thread is given the tasks inside its blocker, outermost first, and no others" {
  (hold, inner_hold) = (Hold.new(0), Hold.new(0))
  var board = Board<Text, Int>.new()
  _ = board.post(9, none, [], ["stranger"])
  outer = board.post(0, none, [hold], ["outer 1", "outer 2"])
  _ = board.post(0, outer, [inner_hold], ["inner"])
  sibling = board.post(1, outer, [], ["sibling"])

  cases: List<(Blocker, List<Text>)> = [
    (:hold(hold), ["outer 1", "outer 2", "inner", "sibling"]),
    (:region(outer), ["outer 1", "outer 2", "inner", "sibling"]),
    (:hold(inner_hold), ["inner"]),
    (:region(sibling), ["sibling"]),
    (:hold(Hold.new(0)), []),
  ]

  (blocker, expected) = cases[each(0..5)]
  expect board.has_news_or_listen(blocker, Bell.new()) == not expected.is_empty()
  expect board.start_all(blocker) == expected
  expect not board.has_news_or_listen(blocker, Bell.new())
}

test "a region closes only after its last output, and leaves the others open" {
  var board = Board<Text, Int>.new()
  mine = board.post(0, none, [], ["a", "b"])
  other = board.post(1, none, [], ["c"])
  a = try board.start(:region(mine))
  b = try board.start(:region(mine))
  owner = Bell.new()

  expect not board.has_news_or_listen(:region(mine), owner)
  expect board.finish(b.ticket, 2) is none and board.close(mine) is none
  expect board.finish(a.ticket, 1) == owner and board.has_news_or_listen(:region(mine), owner)
  expect (try board.close(mine)).into_outputs() == [1, 2]
  expect board.start_all(:region(other)) == ["c"] and board.tasks_started() == 3
}

test "a closed region's id doesn't name the next one in its place" {
  var board = Board<Text, Int>.new()
  closed = board.post(0, none, [], ["a"])
  _ = try board.close(closed)
  next = board.post(0, none, [], ["b"])

  expect (next.lane, next.level) == (closed.lane, closed.level)
  expect board.has(next) and not board.has(closed)
}

test "a burst of helpers leaves only a few lanes to search" {
  is_newest_first = each(false, true)
  var board = Board<Text, Int>.new(), ids = List<RegionId>()
  for owner in 0..100 { ids.push(board.post(owner, none, [], ["a"])) }
  if is_newest_first { ids.reverse() }
  for id in ids { _ = try board.close(id) }
  expect board.lanes.size <= 8
}

test "a new region calls one of a blocker's listeners for each task, a spare, and nobody else's" {
  (hold, unrelated) = (Hold.new(0), Hold.new(0))
  bells = List.filled_by(5, _ => Bell.new())
  var board = Board<Text, Int>.new()
  outer = board.post(0, none, [hold], ["running"])
  _ = board.start(:region(outer))
  blockers: List<Blocker> = [
    :hold(unrelated),
    :hold(hold),
    :hold(hold),
    :hold(hold),
    :region(outer),
  ]
  for at, blocker in blockers { expect not board.has_news_or_listen(blocker, bells[at]) }

  first = board.post(1, outer, [], ["a"])
  expect board.call_listeners(first) == [bells[1], bells[2], bells[4]]
  second = board.post(1, first, [], ["c", "d"])
  expect board.call_listeners(second) == [bells[3]]
}

// The plain version of a board is a list of these, oldest first. `inside` names everything that
// can't end until the region has.
data PlainPosting {
  id: RegionId,
  owner: Int,
  inside: List<Blocker>,
  depth: Size,
  waiting: List<Int>,
}

test "it hands out the same tasks as a plain list of regions" (size: u8) {
  var board = Board<Int, Int>.new(), plain = List<PlainPosting>(), holds = [Hold.new(0)].list()
  for step in 0..Int(size) {
    if Sim.below(3) == 0 {
      holds.push(Hold.new(0, is_shared: Sim.below(2) == 0))
      open_in_both(edit board, edit plain, step, holds.last_items(Sim.below(2)))
      continue
    }

    blocker =
      sim.one_of(holds.map(hold => Blocker.hold(hold)) + plain.map(each => Blocker.region(each.id)))
    started = board.start(blocker)
    choices = plain.filter(each => each.inside.has(blocker) and not each.waiting.is_empty())
    choice = if blocker is :hold(hold) and hold.is_shared {
      choices.min_by(each => each.depth)?.id
    } else {
      choices.first()?.id
    }

    edit posting = plain.first_where(each => each.id == choice) else {
      expect started is none
      continue
    }

    assignment = try started
    expect assignment.ticket.region == posting.id and assignment.task == posting.waiting.remove(0)
    _ = board.finish(assignment.ticket, 0)

    // A region can close once none is inside it.
    (id, left) = (posting.id, posting.waiting.size)
    if plain.count(each => each.inside.has(:region(id))) == 1 {
      expect (board.close(id) is not none) == (left <= 1)
      if left <= 1 { plain.retain(each => each.id != id) }
    }
  }
}

// Opens a region at random, which a worker that's new or else its parent's owner does.
fn open_in_both(
  edit board: Board<Int, Int>,
  edit plain: List<PlainPosting>,
  step: Int,
  holds: [Hold],
) {
  var owner = step, inside = holds.map(hold => Blocker.hold(hold)), parent: RegionId? = none
  if plain.get(Sim.below(plain.size + 1)) is some(outer) {
    parent = outer.id
    inside.extend(outer.inside)
    is_owner_free =
      plain.count(each => each.owner == outer.owner and each.inside.has(:region(outer.id))) == 1
    if is_owner_free and Sim.below(2) == 0 { owner = outer.owner }
  }

  waiting = List.filled_by(1 + Sim.below(3), i => 10 * step + i)
  id = board.post(owner, parent, holds, waiting)
  depth = inside.count(outer => outer is :region(_))
  inside.push(:region(id))
  plain.push(PlainPosting { id, owner, inside, depth, waiting })
}

test "a cancel is recorded for just its own region, and not once that has closed" {
  var board = Board<Text, Int>.new()
  closed = board.post(0, none, [], ["a"])
  _ = try board.close(closed)
  outer = board.post(0, none, [], ["b", "c"])
  inner = board.post(0, outer, [], ["d"])

  expect not board.cancel(closed, :ordinary)
    and (try board.start(:region(outer))).limits.cancel is none
  expect board.cancel(outer, :ordinary)
    and (try board.start(:region(outer))).limits.cancel == :ordinary
  expect (try board.start(:region(inner))).limits.cancel is none
}

test "a region whose deadline or cancel has come is left to its owner, unlike one inside it" {
  (hold, end) = (Hold.new(0), MonotonicTime.distant_past() + 1s)
  var board = Board<Text, Int>.new()
  limits = Limits { ..Limits.new(end, false), help_ends: end }
  outer = board.open(0, Context { board: 0, holds: [hold] }, Region.new(["a", "b"]), limits)
  _ = board.post(0, outer, [], ["shielded"])
  board.set_time(end - 1us)
  expect (try board.start(:hold(hold))).task == "a"

  if each(true, false) { board.set_time(end) } else { _ = board.cancel(outer, :ordinary) }
  expect board.start_all(:hold(hold)) == ["shielded"]
  expect not board.has_news_or_listen(:hold(hold), Bell.new())
  expect board.start_all(:region(outer)) == ["b"]
}
