// Says what a worker holds, and what it may do when it's handed a message. Worker.receive is proved
// to do no more than this.

part of worker

// Whether a worker has a complete share of this point. The start needs none, but a spare can't tell
// that it's still the latest.
pub spec fn holds(worker: Worker, point: Point) -> Bool {
  (not worker.is_spare and is_of(worker.completed, point))
    or (worker.pending is some(share) and share.is_complete() and is_of(share, point))
}

pub spec fn is_lost(worker: Worker) -> Bool {
  worker.is_spare and not (worker.pending is some(share) and share.is_complete())
}

pub spec fn is_report_of(report: Report, worker: Worker) -> Bool {
  report.worker == worker.id
    and report.epoch == worker.round.epoch
    and report.held.is_empty() == is_lost(worker)
    and every point: Point { report.held.has(point) == holds(worker, point) }
}

pub spec fn is_of(share: Checkpoint?, point: Point) -> Bool {
  match point {
    :start => share is none
    :step(step) => share is some(kept) and kept.step == step
  }
}

// Whether a message belongs to the round that a worker is working on.
pub spec fn is_listening(worker: Worker, message: Message) -> Bool {
  message.to == worker.id
    and message.round == worker.round
    and worker.status is :saving | :recovering
}

// Whether a worker has a message that it's yet to send, or to handle.
pub spec fn has_queued(worker: Worker, message: Message) -> Bool {
  worker.outbox.items().has(message) or worker.early.has(message)
}

// Whether a worker is the same, apart from its queues.
pub spec fn is_unchanged(before: Worker, after: Worker) -> Bool {
  identical(after, Worker { ..before, outbox: after.outbox, early: after.early })
}

pub spec fn has_heard_from_all(worker: Worker) -> Bool {
  every id in 0..worker.tally.worker_count { worker.tally.finished.has(id) }
}

// Whether handling a message may change a worker in this way.
pub spec fn may_become(before: Worker, message: Message, after: Worker) -> Bool {
  is_unchanged(before, after)
    or (is_listening(before, message) and match message.body {
      :roll_call(_) | :parcel(_) => is_filled_further(before, after)
      :finished(id) => is_counted(before, id, after)
      :commit => is_committed(before, after)
    })
}

pub spec fn is_filled_further(before: Worker, after: Worker) -> Bool {
  is_unchanged(Worker { ..before, pending: after.pending }, after)
    and before.pending is some(share)
    and not share.is_complete()
    and after.pending is some(fuller)
    and fuller.step == share.step
    and fuller.place == share.place
    and fuller.is_on_spare == share.is_on_spare
}

pub spec fn is_counted(before: Worker, id: Int, after: Worker) -> Bool {
  is_unchanged(Worker { ..before, tally: after.tally }, after)
    and after.tally.worker_count == before.tally.worker_count
    and every counted in after.tally.finished {
      counted == id or before.tally.finished.has(counted)
    }
}

pub spec fn is_committed(before: Worker, after: Worker) -> Bool {
  is_unchanged(
    Worker {
      ..before,
      completed: newest_share(before),
      pending: none,
      is_spare: false,
      status: if before.status == :recovering { :resumable } else { :idle },
    },
    after,
  )
}

pub spec fn newest_share(worker: Worker) -> Checkpoint? {
  if worker.pending is none { worker.completed } else { worker.pending }
}

// Whether a worker's share of its newest checkpoint has nothing missing.
pub spec fn has_finished(worker: Worker) -> Bool {
  if worker.pending is some(share) { share.is_complete() }
}

// Whether a worker may send this reply to a message.
pub spec fn may_reply(before: Worker, message: Message, after: Worker, reply: Message) -> Bool {
  is_listening(before, message) and reply.round == before.round and match reply.body {
    :roll_call(_) | :parcel(_) => true
    :finished(id) =>
      id == before.id and has_finished(after) and message.body is :roll_call(_) | :parcel(_)
    :commit => before.id == leader and has_heard_from_all(after) and message.body is :finished(_)
  }
}
