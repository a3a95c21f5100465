// Why all the workers of a Job agree on which checkpoint to resume from.

part of proved

// How far a job has got, which no one worker knows.
spec data Progress {
  epoch: Int,
  // The last round of this epoch in which the leader has heard from everyone.
  decided: Int,
  // What the job would fall back to. Only a decided round or a plan moves it, and never backward.
  point: Point,
}

// Whether there has been a failure, and its recovery isn't yet decided.
spec fn Progress.is_rebuilding(self) -> Bool { @epoch > 0 and @decided == 0 }

spec fn after_leader(progress: Progress, leader: Worker) -> Progress {
  if leader.round.number > progress.decided and has_heard_from_all(leader) {
    Progress { ..progress, decided: leader.round.number, point: leader.round.point }
  } else {
    progress
  }
}

spec fn have_their_roles(layout: Layout, workers: [Worker]) -> Bool {
  workers.size == layout.worker_count()
    and workers.size > 0
    and every id, worker in workers { worker.id == id and layout.gives_role(id, worker.role) }
}

spec fn are_in_step(workers: [Worker], plan: Plan?, progress: Progress) -> Bool {
  progress.decided >= 0
    and (every worker in workers { is_in_step(worker, plan, progress) })
    and (if plan is some(made) {
      made.terms.epoch == progress.epoch
        and progress.epoch > 0
        and (progress.decided > 1 or made.terms.point == progress.point)
    })
    and workers.get(0) is some(leader)
    and if leader.round.number > progress.decided {
      every id in leader.as_leader.finished {
        workers.get(id) is some(worker) and worker.round == leader.round and has_finished(worker)
      }
    }
}

spec fn is_in_step(worker: Worker, plan: Plan?, progress: Progress) -> Bool {
  opaque

  round = worker.round
  round.epoch == progress.epoch and has_shares_in_order(worker) and match worker.status {
    :idle | :resumable => round.number == progress.decided
      and not progress.is_rebuilding()
      and not worker.is_new_spare
      and worker.pending is none
      and is_of(worker.completed, progress.point)
      and (worker.status == :idle or (round.number == 1 and plan is not none))
    :saving => not progress.is_rebuilding()
      and not worker.is_new_spare
      and worker.pending is some(share)
      and not share.is_from_parity
      and is_of(share, round.point)
      and if round.number == progress.decided {
        round.point == progress.point and share.is_complete()
      } else {
        round.number == progress.decided + 1 and is_of(worker.completed, progress.point)
      }
    :halted => round.number == 0
      and progress.is_rebuilding()
      and (is_lost(worker) or holds(worker, progress.point))
    :recovering => round.number == 1
      and progress.epoch > 0
      and progress.decided <= 1
      and plan is not none
      and round.point == progress.point
      and is_of(newest_share(worker), progress.point)
      and (not worker.is_new_spare or worker.pending is not none)
      and (has_finished(worker) or (worker.is_new_spare and progress.decided == 0))
  }
}

spec fn has_shares_in_order(worker: Worker) -> Bool {
  if worker.completed is some(last) {
    last.is_complete()
      and not worker.is_new_spare
      and if worker.pending is some(next) { last.step < next.step }
  }
}

// Whether this is a worker that has halted, or the spare that has taken its place if it died.
spec fn is_halted_from(before: Worker, has_died: Bool, epoch: Int, after: Worker) -> Bool {
  after.id == before.id
    and after.job == before.job
    and after.role == before.role
    and after.status == :halted
    and after.round.epoch == epoch
    and after.round.number == 0
    and after.mailbox.outbox.is_empty()
    and after.mailbox.early.is_empty()
    and if has_died {
      after.first_epoch == epoch
        and after.is_new_spare
        and after.completed is none
        and after.pending is none
    } else {
      after.first_epoch == before.first_epoch
        and after.is_new_spare == before.is_new_spare
        and identical(after.completed, before.completed)
        and identical(after.pending, before.pending)
    }
}

// A halted worker is in step with any point that it holds.
proof fn halting_keeps_them_in_step(
  before: [Worker],
  dead: [WorkerId],
  after: [Worker],
  plan: Plan?,
  progress: Progress,
) {
  require after.size == before.size and progress.is_rebuilding()
  require every id, worker in after {
    has_shares_in_order(before[id])
      and is_halted_from(before[id], dead.has(id), progress.epoch, worker)
      and (is_lost(worker) or holds(worker, progress.point))
  }

  claim every worker in after { is_in_step(worker, plan, progress) }
}

proof fn everyone_holds_the_point(workers: [Worker], plan: Plan?, progress: Progress) {
  require are_in_step(workers, plan, progress)
  claim every worker in workers {
    holds(worker, progress.point) or (is_lost(worker) and progress.is_rebuilding())
  }

  claim every worker in workers { has_shares_in_order(worker) }
}

spec fn is_in_flight(network: [Message], workers: [Worker], message: Message) -> Bool {
  network.has(message) or any worker in workers { has_queued(worker, message) }
}

// Whether a message belongs to the one round that isn't decided yet.
spec fn is_open(message: Message, progress: Progress) -> Bool {
  message.round.epoch == progress.epoch and message.round.number > progress.decided
}

// Whether what a message says about its round is true.
spec fn is_timely(message: Message, workers: [Worker], progress: Progress) -> Bool {
  message.round.epoch <= progress.epoch
    and if is_open(message, progress) {
      message.round.number == progress.decided + 1 and match message.body {
        :roll_call(_) | :parcel(_) => true
        :finished(id) =>
          workers.get(id) is some(worker) and worker.round == message.round and has_finished(worker)
        :commit => false
      }
    }
}

// A commit only ever arrives for a round that's decided, and the leader only counts those who have
// finished.
proof fn delivery_keeps_them_in_step(
  workers: [Worker],
  plan: Plan?,
  progress: Progress,
  message: Message,
  worker: Worker,
) {
  require message.to < workers.size and are_in_step(workers, plan, progress)
  require is_timely(message, workers, progress) and may_become(workers[message.to], message, worker)
  claim are_in_step(workers.with_item_at(message.to, worker), plan, progress)
}

// The leader only decides a round that every worker has finished.
proof fn deciding_keeps_them_in_step(workers: [Worker], plan: Plan?, progress: Progress) {
  require are_in_step(workers, plan, progress) and workers[0].role.worker_count == workers.size
  claim are_in_step(workers, plan, after_leader(progress, workers[0]))
  claim not is_newer(progress.point, after_leader(progress, workers[0]).point)
}
