// Says what a worker holds, and what each call may do to it. Worker's methods are proved to do no
// more than this, and the proof about a whole job builds on that.

part of worker

// Whether a worker has a complete share of this point. The start needs none, but a new spare can't
// tell that it's still the latest.
pub spec fn holds(worker: Worker, point: Point) -> Bool {
  (not worker.is_new_spare and is_of(worker.completed, point))
    or (worker.pending is some(share) and share.is_complete() and is_of(share, point))
}

pub spec fn is_lost(worker: Worker) -> Bool {
  worker.is_new_spare and not (worker.pending is some(share) and share.is_complete())
}

pub spec fn is_report_of(report: Report, worker: Worker) -> Bool {
  report.worker == worker.id
    and report.first_epoch == worker.first_epoch
    and report.job == worker.job
    and report.epoch == worker.round.epoch
    and report.role == worker.role
    and report.held.is_empty() == is_lost(worker)
    and every point: Point { report.held.has(point) == holds(worker, point) }
}

pub spec fn is_of(share: Checkpoint?, point: Point) -> Bool {
  match point {
    :start => share is none
    :step(step) => share is some(kept) and kept.step == step
  }
}

// Whether a message belongs to the round that a worker is working on.
pub spec fn is_listening(worker: Worker, message: Message) -> Bool {
  worker.is_well_formed(message)
    and message.round == worker.round
    and worker.status is :saving | :recovering
}

// Whether a worker has a message that it's yet to send, or to handle.
pub spec fn has_queued(worker: Worker, message: Message) -> Bool { worker.mailbox.has(message) }

// Whether a worker is the same, apart from its queues and its notes of what it has sent or
// answered.
pub spec fn is_unchanged(before: Worker, after: Worker) -> Bool {
  identical(after.as_leader.finished, before.as_leader.finished) and identical(after, Worker {
    ..before,
    mailbox: after.mailbox,
    relay: after.relay,
    last_try: after.last_try,
    as_leader: after.as_leader,
  })
}

pub spec fn has_heard_from_all(worker: Worker) -> Bool {
  every id in 0..worker.role.worker_count { worker.as_leader.finished.has(id) }
}

// Whether a worker has begun a checkpoint, and done nothing else.
pub spec fn has_saved(before: Worker, step: Step, state: [u8], after: Worker) -> Bool {
  is_unchanged(
    Worker {
      ..before,
      status: :saving,
      pending: after.pending,
      round: after.round,
      as_leader: after.as_leader,
    },
    after,
  )
    and has_joined(before, :step(step), after)
    and after.pending is some(share)
    and is_new_share(share, before, step)
    and not share.is_from_parity
    and share.state == state
    and every queued: Message {
      if has_queued(after, queued) {
        has_queued(before, queued) or is_own_roll_call(after, queued)
      }
    }
}

// Whether a worker has begun to recover a point, and done nothing else.
pub spec fn has_taken_plan(before: Worker, point: Point, after: Worker) -> Bool {
  is_unchanged(
    Worker {
      ..before,
      status: :recovering,
      is_new_spare: before.is_new_spare and point != :start,
      pending: after.pending,
      round: after.round,
      as_leader: after.as_leader,
    },
    after,
  )
    and has_joined(before, point, after)
    and (if is_lost(before) and point is :step(step) {
      after.pending is some(share) and is_new_share(share, before, step) and share.is_from_parity
    } else if is_of(before.pending, point) {
      identical(after.pending, before.pending)
    } else {
      after.pending is none
    })
    and every queued: Message {
      if has_queued(after, queued) and not has_queued(before, queued) {
        if is_lost(after) {
          is_own_roll_call(after, queued)
        } else {
          queued.round == after.round and queued.body == :finished(after.id)
        }
      }
    }
}

pub spec fn has_joined(before: Worker, point: Point, after: Worker) -> Bool {
  after.round.epoch == before.round.epoch
    and after.round.number == before.round.number + 1
    and after.round.point == point
    and after.as_leader.finished.is_empty()
}

pub spec fn is_new_share(share: Checkpoint, worker: Worker, step: Step) -> Bool {
  share.step == step and share.place == worker.role.place and share.state_sizes is none
}

pub spec fn is_own_roll_call(worker: Worker, message: Message) -> Bool {
  message.to == worker.role.next_in_group
    and message.round == worker.round
    and message.body is :roll_call(call)
    and call.asker == worker.role.place.position
}

// Whether a worker has asked again for what it awaits, and done nothing else.
pub spec fn has_tried(before: Worker, after: Worker) -> Bool {
  is_unchanged(before, after) and every queued: Message {
    if has_queued(after, queued) { has_queued(before, queued) or may_send_again(before, queued) }
  }
}

// Whether a message asks for something that a worker still lacks, or truly says it has finished.
pub spec fn may_send_again(worker: Worker, message: Message) -> Bool {
  worker.status is :saving | :recovering and message.round == worker.round and match message.body {
    :roll_call(_) => is_own_roll_call(worker, message)
      and worker.pending is some(share)
      and share.state_sizes is none
    :parcel(parcel) => message.to == worker.role.next_in_group
      and parcel.asker == worker.role.place.position
      and parcel.sum.is_empty()
      and worker.pending is some(share)
      and share.requested.has(parcel.slice)
    :finished(id) => id == worker.id and has_finished(worker)
    :commit => false
  }
}

// Whether a worker has handled a message, and done nothing else.
pub spec fn has_handled(before: Worker, message: Message, after: Worker) -> Bool {
  may_become(before, message, after) and every queued: Message {
    if has_queued(after, queued) {
      has_queued(before, queued)
        or queued == message
        or may_reply(before, message, after, queued)
        or may_commit_again(before, queued)
    }
  }
}

// Whether handling a message may change a worker in this way.
pub spec fn may_become(before: Worker, message: Message, after: Worker) -> Bool {
  is_unchanged(before, after)
    or (is_listening(before, message) and match message.body {
      :roll_call(_) =>
        is_filled_further(before, message.body, after) or has_noted_digests(before, after)
      :parcel(_) => is_filled_further(before, message.body, after)
      :finished(id) => is_counted(before, id, after)
      :commit => is_committed(before, after)
    })
}

pub spec fn has_noted_digests(before: Worker, after: Worker) -> Bool {
  is_unchanged(Worker { ..before, pending: after.pending }, after)
    and before.pending is some(share)
    and after.pending is some(noted)
    and noted.differs_only_in_digests(share)
}

pub spec fn is_filled_further(before: Worker, body: Body, after: Worker) -> Bool {
  is_unchanged(Worker { ..before, pending: after.pending }, after)
    and before.pending is some(share)
    and not share.is_complete()
    and after.pending is some(fuller)
    and fuller.step == share.step
    and fuller.place == share.place
    and fuller.is_from_parity == share.is_from_parity
    and asker_of(body) == before.role.place.position
    and every stripes: Stripes {
      if share.agrees_with(stripes) and has_right_answer(share, body, stripes) {
        fuller.agrees_with(stripes)
      }
    }
}

// Whether a roll call or a parcel has come back to this share's worker with what it ought to have.
pub spec fn has_right_answer(share: Checkpoint, body: Body, stripes: Stripes) -> Bool {
  match body {
    :roll_call(call) => share.is_told_right(call.sizes, stripes)
    :parcel(parcel) => every at in 0..parcel.slice.span.size() {
      (parcel.sum.get(at) else 0)
        == stripes.byte(share.place.position, parcel.slice.stripe, parcel.slice.span.start + at)
    }
    :finished(_) | :commit => false
  }
}

pub spec fn is_counted(before: Worker, id: Int, after: Worker) -> Bool {
  is_unchanged(Worker { ..before, as_leader: after.as_leader }, after)
    and every counted in after.as_leader.finished {
      counted == id or before.as_leader.finished.has(counted)
    }
}

pub spec fn is_committed(before: Worker, after: Worker) -> Bool {
  is_unchanged(
    Worker {
      ..before,
      completed: newest_share(before),
      pending: none,
      is_new_spare: false,
      status: if before.status == :recovering { :resumable } else { :idle },
    },
    after,
  )
}

pub spec fn newest_share(worker: Worker) -> Checkpoint? {
  if worker.pending is none { worker.completed } else { worker.pending }
}

// Whether a worker's share of its newest checkpoint has nothing missing.
pub spec fn has_finished(worker: Worker) -> Bool {
  if worker.pending is some(share) { share.is_complete() }
}

// Whether a worker may send this reply to a message.
pub spec fn may_reply(before: Worker, message: Message, after: Worker, reply: Message) -> Bool {
  is_listening(before, message) and reply.round == before.round and match reply.body {
    :roll_call(_) | :parcel(_) => reply.to == before.role.next_in_group
      and asker_of(reply.body) == asker_of(message.body)
      and is_passed_on(before, message.body, after, reply.body)
    :finished(id) => id == before.id and has_finished(after) and asker_of(message.body) is not none
    :commit => before.id == leader_id and has_heard_from_all(after) and message.body is :finished(_)
  }
}

// Whether a message is a commit of a round that this worker has left.
pub spec fn may_commit_again(worker: Worker, message: Message) -> Bool {
  worker.id == leader_id
    and message.body is :commit
    and message.round.epoch == worker.round.epoch
    and (message.round.number < worker.round.number
      or (message.round.number == worker.round.number
        and worker.status is not :saving | :recovering))
}

// Returns the position of the member that sent this around its group.
pub spec fn asker_of(body: Body) -> Int? {
  match body {
    :roll_call(call) => call.asker
    :parcel(parcel) => parcel.asker
    :finished(_) | :commit => none
  }
}

// Whether a reply is the same roll call or parcel one member further on, or else the asker's next
// parcel.
pub spec fn is_passed_on(before: Worker, body: Body, after: Worker, reply: Body) -> Bool {
  if asker_of(body) == before.role.place.position {
    return not has_finished(before)
      and after.pending is some(share)
      and share.state_sizes is not none
      and reply is :parcel(parcel)
      and parcel.sum.is_empty()
      and (share.is_from_parity or parcel.slice.stripe == share.place.position)
  }

  share = newest_share(before) else return false
  match body {
    :roll_call(call) => reply is :roll_call(next) and share.has_told(call.sizes, next.sizes)
    :parcel(parcel) => reply is :parcel(next)
      and next.slice == parcel.slice
      and share.has_contributed(parcel.slice, parcel.sum, next.sum)
    :finished(_) | :commit => false
  }
}
