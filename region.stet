// The tasks of one parallel region, and how far each has got.

// A task only ever moves to the right.
pub type Slot<J: Owned, O: Owned> = waiting(J) | running | finished(O)

// Holds tasks of type J, whose outputs have type O. They start in order.
pub type Region<J: Owned, O: Owned> {
  pub readonly slots: List<Slot<J, O>>,
  next: Size,
  unfinished: Size,
}
  claim @next <= @slots.size
  claim every i in 0..@slots.size { (@slots[i] is :waiting(_)) == (i >= @next) }
  claim @unfinished == @slots.count(slot => slot is not :finished(_))

pub fn Region.new(take tasks: List<J>) -> Region<J, O> {
  claim result.slots.size == (old tasks).size
  claim every i in 0..result.slots.size { identical(result.slots[i], :waiting((old tasks)[i])) }

  var slots = List<Slot<J, O>>()
  slots.reserve_exact(tasks.size)
  for task in take tasks { slots.push(:waiting(task)) }
  Region { next: 0, unfinished: slots.size, slots }
}

pub fn Region.has_waiting_task(self) -> Bool {
  claim result == @slots.any(slot => slot is :waiting(_))

  @next < @slots.size
}

pub fn Region.waiting_count(self) -> Size { @slots.size - @next }

// Whether no task is running, and at most one is waiting, which the region's owner can run itself.
pub fn Region.needs_no_help(self) -> Bool {
  claim result
    == (@slots.all(slot => slot is not :running) and @slots.count(slot => slot is :waiting(_)) <= 1)

  @unfinished == @waiting_count() and @unfinished <= 1
}

pub fn Region.is_finished(self) -> Bool {
  claim result == @slots.all(slot => slot is :finished(_))

  @unfinished == 0
}

// Hands out the first task that's waiting, with its index.
pub fn Region.start(edit self) -> (Size, J) {
  require @has_waiting_task()

  spec index = result.0
  claim identical((old @slots)[index], :waiting(result.1)) and @slots[index] is :running
  claim differ_only_at(index, old @slots, @slots)

  at = @next
  @next += 1
  match take replace(edit @slots[at], :running) {
    :waiting(task) => (at, task)
    :running | :finished(_) => panic("the tasks from `next` on are waiting")
  }
}

pub fn Region.finish(edit self, index: Size, take output: O) {
  require index < @slots.size, @slots[index] is :running

  claim identical(@slots[index], :finished(old output))
  claim differ_only_at(index, old @slots, @slots)

  @slots[index] = :finished(output)
  @unfinished -= 1
}

// Returns the outputs, in the order of their tasks. Each caller has to prove that all have
// finished.
pub fn Region.into_outputs(take self) -> List<O> {
  proved require @is_finished()

  claim result.size == (old @slots).size
  claim every i in 0..result.size { identical((old @slots)[i], :finished(result[i])) }

  Region { slots, .. } = take self
  var outputs = List<O>()
  outputs.reserve_exact(slots.size)
  for slot in take slots {
    :finished(output) = take slot else panic("a finished region has only outputs")
    outputs.push(output)
  }

  outputs
}

pub spec fn differ_only_at<T: Exact>(index: Int, before: [T], after: [T]) -> Bool {
  before.size == after.size
    and every i in 0..before.size { i == index or identical(before[i], after[i]) }
}
