// What's true of a region however its board's calls are interleaved. A board answers one call at a
// time, so this makes the real calls in any order, and claims what comes of that.

part of helperlock

// One call, by any thread, about any region. A report on the region that's being followed has the
// output of the task that was handed out with its ticket, whatever is given here.
type BoardCall =
  | open(Int, Context, Region<Numbered, Int>, TimeLeft, Bool)
  | next_step(Blocker)
  | finish(Ticket, Int, Blocker?)
  | listen(Blocker, Bell)
  | stop_listening(Bell)
  | cancel(RegionId, Cancel)

// Whether each task has either put its own output in its own place, or is still waiting there.
spec fn is_outcome_of(pieces: [Numbered], slots: [Slot<Numbered, Int>]) -> Bool {
  slots.size == pieces.size and every i, slot in slots {
    match slot {
      :waiting(task) => task == pieces[i]
      :running => false
      :finished(output) => output == pieces[i].number
    }
  }
}

// How often the board has handed out one of the region's tasks, and what it last handed out.
data Handouts { count: Int = 0, task: Numbered? = none }

spec fn Handouts.agree_with(self, slot: Slot<Numbered, Int>, piece: Numbered) -> Bool {
  match slot {
    :waiting(task) => task == piece and @count == 0
    :running => @task == piece and @count == 1
    :finished(output) => output == piece.number and @count == 1
  }
}

// Opens a region as its owner does, and returns it with its handouts if the calls come to close it.
fn each_task_runs_once(
  edit cell: BoardCell<Numbered>,
  opened_in: Context,
  time_left: TimeLeft,
  is_canceled: Bool,
  pieces: [Numbered],
  calls: [BoardCall],
) -> (Region<Numbered, Int>, List<Handouts>)? {
  require not pieces.is_empty()

  claim if result is some((closed, handouts)) {
    is_outcome_of(pieces, closed.slots)
      and handouts.size == pieces.size
      and every i, slot in closed.slots { handouts[i].count == Int(slot is :finished(_)) }
  }

  var region = Region<Numbered, Int>.new(pieces), handouts = List.filled(pieces.size, Handouts {})
  (first, task) = region.start()
  handouts[first] = Handouts { count: 1, task }
  (id, _, _) = cell.open(0, 0, opened_in, region, time_left, is_canceled)
  for call in calls {
    invariant cell.board.slots(id).size == pieces.size and handouts.size == pieces.size
    invariant every i, slot in cell.board.slots(id) { handouts[i].agree_with(slot, pieces[i]) }

    (blocker, step) = match call {
      :open(owner, context, other, time, was_canceled) => {
        _ = cell.open(0, owner, context, other, time, was_canceled)
        continue
      }
      :next_step(blocker) => (some(blocker), cell.next_step(0, blocker))
      :finish(ticket, output, blocker) if ticket.region != id =>
        (blocker, cell.finish(0, ticket, output, blocker).1)
      :finish(ticket, _, blocker) => {
        handed_out = handouts.get(ticket.index)?.task else continue
        (blocker, cell.finish(0, ticket, handed_out.number, blocker).1)
      }
      :listen(blocker, bell) => {
        _ = cell.has_news_or_listen(0, blocker, bell)
        continue
      }
      :stop_listening(bell) => {
        cell.stop_listening(0, bell)
        continue
      }
      :cancel(canceled, cancel) => {
        _ = cell.cancel(0, canceled, cancel)
        continue
      }
    }

    match take step {
      :closed(closed) if blocker == :region(id) => return (closed, handouts)
      :run(given) if given.ticket.region == id => {
        edit handed_out = handouts[given.ticket.index]
        handed_out.count += 1
        handed_out.task = given.task
      }
      else => {}
    }
  }

  none
}
