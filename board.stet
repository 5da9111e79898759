// A list of open regions, where blocked threads look for tasks.

import ./region { Region }
import ./scope { Bell, Context, Scope }

// `context` is the one that the region's tasks run in.
pub data Posting<J: Owned, O: Owned> { scope: Scope, context: Context, region: Region<J, O> }

// Says where a task's output belongs.
pub data Ticket { region: Scope, index: Size }

pub data Assignment<J: Owned> { ticket: Ticket, context: Context, task: J }

// A thread that's asleep until there's a task inside `blocker`, or that region has finished.
data Listener { blocker: Scope, bell: Bell }

// The postings are oldest first, so a region comes before those that are nested in it.
pub type Board<J: Owned, O: Owned> {
  postings: List<Posting<J, O>> = [],
  listeners: List<Listener> = [],
  pub readonly tasks_started: Int = 0,
}

pub fn Board.new() -> Board<J, O> { Board {} }

// Returns the listeners that may help with the region, which are no longer listed.
pub fn Board.open(edit self, take posting: Posting<J, O>) -> List<Bell> {
  var helpers = List<Bell>()
  @listeners.retain(listener => {
    may_help = posting.has_task_for(listener.blocker)
    if may_help { helpers.push(listener.bell) }
    not may_help
  })

  @postings.push(posting)
  helpers
}

pub fn Board.listen(edit self, blocker: Scope, bell: Bell) {
  @listeners.push_unique(Listener { blocker, bell })
}

pub fn Board.stop_listening(edit self, bell: Bell) {
  @listeners.retain(listener => listener.bell != bell)
}

fn Posting.has_task_for(self, blocker: Scope) -> Bool {
  @region.has_waiting_task() and @context.scopes.has(blocker)
}

pub fn Board.has_task_for(self, blocker: Scope) -> Bool {
  @postings.any(posting => posting.has_task_for(blocker))
}

// Hands out a task that `blocker` is waiting for. Outer regions go first, since their tasks tend to
// be larger, and so need fewer visits to the board.
pub fn Board.start(edit self, blocker: Scope) -> Assignment<J>? {
  tested claim (result is not none) == (old @postings).any(posting => {
    posting.context.scopes.has(blocker) and posting.region.slots.any(slot => slot is :waiting(_))
  })

  tested claim if result is some(Assignment { ticket, context, task }) {
    context.scopes.has(blocker) and any posting in old @postings {
      posting.scope == ticket.region
        and posting.context == context
        and ticket.index < posting.region.slots.size
        and identical(posting.region.slots[ticket.index], :waiting(task))
    }
  }

  edit posting = @postings[try @postings.find_where(each => each.has_task_for(blocker))]
  (index, task) = posting.region.start()
  @tasks_started += 1
  Assignment { ticket: Ticket { region: posting.scope, index }, context: posting.context, task }
}

// Records a task's output, and returns the owner's bell if it's listening for that last one.
pub fn Board.finish(edit self, ticket: Ticket, take output: O) -> Bell? {
  edit region = @postings[@position_of(ticket.region)].region
  region.finish(ticket.index, output)
  if not region.is_finished() { return none }
  @listeners.first_where(listener => listener.blocker == ticket.region)?.bell
}

pub fn Board.is_finished(self, scope: Scope) -> Bool {
  @postings.any(posting => posting.scope == scope and posting.region.is_finished())
}

// Takes a region off the board, unless one of its tasks has yet to finish.
pub fn Board.close(edit self, scope: Scope) -> Region<J, O>? {
  tested claim if result is some(closed) {
    closed.slots.all(slot => slot is :finished(_)) and any posting in old @postings {
      posting.scope == scope and identical(posting.region, closed)
    }
  } else {
    identical(@postings, old @postings)
  }

  at = @position_of(scope)
  if @postings[at].region.is_finished() { @postings.remove(at).region } else { none }
}

fn Board.position_of(self, scope: Scope) -> Int {
  @postings.find_last_where(posting => posting.scope == scope)
    else panic("a region is on the board until its owner closes it")
}
