// What's true of a thread's record of its locks, however its calls are nested.

part of helperlock

// One thing that a thread, a job or a task can do with its Worker.
type Action = brief(Size) | hold(Size, List<Action>) | region(List<Script>) | give_up

data Script { actions: List<Action> }

Script is Task {
  Output = Bool

  fn run(take self, edit worker: Worker<Script>) -> Bool {
    // allow(may-not-terminate): only the prover runs this.
    record_is_restored(edit worker, @actions) catch _ { return false }
    true
  }
}

data GaveUp {}

// Any nesting of calls leaves the record as it was, whether they return, fail or are refused.
fn record_is_restored(edit worker: Worker<Script>, actions: [Action]) fails GaveUp | OutOfOrder {
  claim identical(worker.context, old worker.context)

  for action in actions {
    match action {
      :brief(index) => _ = worker.brief(Lock<History>.at(index), 0)
      :hold(index, inner) =>
        worker.hold(Lock<History>.at(index), (holder, _) => record_is_restored(edit holder, inner))
      :region(scripts) => _ = worker.region(scripts)
      :give_up => fail GaveUp {}
    }
  }
}

// A task that calls nothing, so that a claim can count a thread's own calls.
data Numbered { number: Int }

Numbered is Task {
  Output = Int

  fn run(take self, edit _worker: Worker<Numbered>) -> Int { @number }
}

// A job runs once, on the value that was taken and with its hold on record. Only then is the lock
// released, once, with the job's edits, whether that returns or fails.
fn job_runs_under_its_lock(edit worker: Worker<Numbered>, lock: Lock<History>, gives_up: Bool)
    fails GaveUp | OutOfOrder {
  spec outside = old worker.context
  spec is_in_order = (old worker).may_take(lock)
  claim fails == (gives_up or not is_in_order)
  claim if not is_in_order {
    Locks<History>.take_out never called and Worker.wait_for never called
  }

  claim note_job.calls.size == Int(is_in_order)
  claim Locks<History>.put_back.calls.size == Int(is_in_order)
  claim before note_job(inside, value) {
    last Locks<History>.take_out(index, _, hold) returned :got(taken)
      and index == lock.index
      and taken == value
      and hold.board == outside.board
      and identical(inside, Context {
        ..outside,
        holds: outside.holds + [hold],
        last_held: lock.position(),
      })
  }

  claim before Locks<History>.put_back(index, value) {
    index == lock.index
      and last note_job(_, lent) returned _
      and value.changes == lent.changes + [1]
  }

  worker.hold(lock, (holder, value) => {
    note_job(holder.context, value)
    value.changes.push(1)
    if gives_up { fail GaveUp {} }
  })
}

fn note_job(_inside: Context, _value: History) {}

// A brief section is refused before its lock is asked for, or else its request is answered once.
fn request_is_answered_once(edit worker: Worker<Numbered>, lock: Lock<History>, change: Int) -> Int
    fails OutOfOrder {
  claim if fails {
    Locks<History>.apply never called and Worker.wait_for never called
  }

  claim if succeeds {
    last Locks<History>.apply returned :got(reply) and result == reply
  }

  claim before Locks<History>.apply(index, _, request) {
    index == lock.index and request == change and Locks<History>.apply never returned :got(_)
  }

  worker.brief(lock, change)
}
