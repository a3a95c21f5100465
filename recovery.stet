// Decides where to resume after a failure. It goes only by what the workers say they hold, so
// there's no coordinator whose memory could be lost with the machine.

import bytes { Bytes }
import format { Levels, Reader, Writer }
import ./checkpoint { Step }
import ./checksum { decode_checked, encode_checked }
import ./layout { Layout, Role, WorkerId }
import ./message { Epoch, JobId, Point }

// What a halted worker could resume from without help. For a new spare, that's nothing.
pub type Report {
  pub worker: WorkerId,
  // The epoch that a spare was started with, or 0 if the process began with the job. A machine may
  // only be thought dead, so this tells a worker's process from the ones that it replaced.
  pub first_epoch: Epoch,
  internal job: JobId?,
  internal epoch: Epoch,
  internal held: List<Point>,
  // Each process makes its own layout, so the worker's is compared with the planner's.
  internal role: Role,
}

// A Report as it travels, and checksum.stet says why that takes a twin.
data ReportFields is Bytes {
  worker: WorkerId,
  first_epoch: Epoch,
  job: JobId?,
  epoch: Epoch,
  held: List<Point>,
  role: Role,
}

pub Report is Bytes {
  fn put_to(self, edit out: bytes.Out, _: Levels) {
    fields = ReportFields {
      worker: @worker,
      first_epoch: @first_epoch,
      job: @job,
      epoch: @epoch,
      held: @held,
      role: @role,
    }

    out.put_bytes(encode_checked(fields))
  }

  fn get_from<I: Reader of bytes.In>(edit input: I, _: Levels) -> Report? {
    fields = try decode_checked<ReportFields>(try input.byte_view())
    Report {
      worker: fields.worker,
      first_epoch: fields.first_epoch,
      job: fields.job,
      epoch: fields.epoch,
      held: fields.held,
      role: fields.role,
    }
  }
}

pub type Plan { internal terms: Terms }

internal data Terms is Bytes {
  job: JobId?,
  epoch: Epoch,
  point: Point,
  // Which processes it's for. Every worker gets a copy, so those whose first epoch is 0 are left
  // out.
  first_epochs: Map<WorkerId, Epoch>,
}

pub Plan is Bytes {
  fn put_to(self, edit out: bytes.Out, _: Levels) { out.put_bytes(encode_checked(@terms)) }

  fn get_from<I: Reader of bytes.In>(edit input: I, _: Levels) -> Plan? {
    Plan { terms: try decode_checked<Terms>(try input.byte_view()) }
  }
}

pub type PlanError = bad_reports | wrong_job(WorkerId) | wrong_layout(WorkerId) | lost

PlanError is Shown {
  fn text(self) -> Text {
    match self {
      :bad_reports => "a plan needs one report from each worker, all from the same epoch"
      :wrong_job(worker) => "worker {worker} was started for another job"
      :wrong_layout(worker) => "worker {worker} was started with a different layout"
      :lost => "more was lost than the parity can rebuild"
    }
  }
}

// Plans a recovery from every worker's report, in any order.
//
// It picks the newest checkpoint that every survivor has finished, whether or not any of them has
// heard that it's committed, since a worker on the dead machine may have.
pub fn Plan.new(layout: Layout, reports: [Report], job: JobId? = none) -> Plan fails PlanError {
  claim if succeeds { survivors_hold(reports, result.terms.point) }
  claim if succeeds {
    every point: Point {
      if survivors_hold(reports, point) { not is_newer(point, result.terms.point) }
    }
  }

  claim if succeeds and result.terms.point != :start { can_rebuild(layout, reports) }
  claim if succeeds {
    have_layout(layout, reports) and reports.first()?.epoch == result.terms.epoch
  }

  // It's for just the processes that made the reports.
  claim if succeeds {
    every report in reports { result.first_epoch_of(report.worker) == report.first_epoch }
  }

  // A report from another job is named, whatever else is wrong with it.
  claim if succeeds { are_from_job(reports, job) and result.terms.job == job }
  claim (fails :wrong_job(_)) == not are_from_job(reports, job)
  claim every worker: WorkerId {
    if fails :wrong_job(worker) {
      any report in reports { report.worker == worker and report.job != job }
    }
  }

  claim if are_from_job(reports, job)
      and is_one_from_each(reports, layout.worker_count())
      and have_layout(layout, reports)
      and can_rebuild(layout, reports) {
    every survivor in reports {
      every point in survivor.held {
        if survivors_hold(reports, point) { succeeds }
      }
    }
  }

  if reports.first_where(report => report.job != job) is some(stray) {
    fail :wrong_job(stray.worker)
  }

  if not is_one_from_each(reports, layout.worker_count()) { fail :bad_reports }
  if first_misplaced(layout, reports) is some(worker) { fail :wrong_layout(worker) }
  point = newest_common_point(reports) else fail :lost
  if point != :start and not is_within_parity(layout, reports) { fail :lost }

  Plan {
    terms: Terms { job, epoch: reports[0].epoch, point, first_epochs: first_epochs_in(reports) },
  }
}

fn first_epochs_in(reports: [Report]) -> Map<WorkerId, Epoch> {
  proved require every j, report in reports {
    every i in 0..j { reports[i].worker != report.worker }
  }

  claim every report in reports { (result.get(report.worker) else 0) == report.first_epoch }

  var first_epochs = Map<WorkerId, Epoch>()
  for at, report in reports {
    invariant every i, other in reports {
      (first_epochs.get(other.worker) else 0) == if i < at { other.first_epoch } else { 0 }
    }

    if report.first_epoch > 0 { first_epochs[report.worker] = report.first_epoch }
  }

  first_epochs
}

internal fn Plan.first_epoch_of(self, worker: WorkerId) -> Epoch {
  @terms.first_epochs.get(worker) else 0
}

// Returns the step that the workers will resume from, or none if they have to start from the
// beginning because no checkpoint was ever completed.
pub fn Plan.step(self) -> Step? {
  claim every step: Step { (result == step) == (@terms.point == :step(step)) }

  match @terms.point {
    :start => none
    :step(step) => step
  }
}

internal fn is_one_from_each(reports: [Report], worker_count: Size) -> Bool {
  claim result
    == (reports.size == worker_count and every j, report in reports {
      report.worker < worker_count
        and report.epoch == reports[0].epoch
        and every i in 0..j { reports[i].worker != report.worker }
    })

  reports.size == worker_count
    and Set.of(reports.map(report => report.worker)).size == worker_count
    and reports.all(report => report.worker < worker_count and report.epoch == reports[0].epoch)
}

fn first_misplaced(layout: Layout, reports: [Report]) -> WorkerId? {
  proved require every report in reports { report.worker < layout.worker_count() }
  claim (result is none) == have_layout(layout, reports)

  reports.first_where(report => report.role != layout.role_of(report.worker))?.worker
}

fn is_within_parity(layout: Layout, reports: [Report]) -> Bool {
  claim result == can_rebuild(layout, reports)

  lost = lost_workers(reports)
  layout.groups.all(group => group.count(member => lost.has(member.worker)) <= 1)
}

fn lost_workers(reports: [Report]) -> Set<WorkerId> {
  claim every worker: WorkerId { result.has(worker) == has_nothing(reports, worker) }

  var lost = Set<WorkerId>()
  for report in reports {
    if report.held.is_empty() { _ = lost.add(report.worker) }
  }

  lost
}

fn newest_common_point(reports: [Report]) -> Point? {
  survivor = try reports.first_where(report => not report.held.is_empty())
  survivor.held
    .filter(point => reports.all(report => report.held.is_empty() or report.held.has(point)))
    .max_by(point => match point {
      :start => (0, 0)
      :step(step) => (1, step)
    })
}

pub spec fn survivors_hold(reports: [Report], point: Point) -> Bool {
  every report in reports { report.held.size == 0 or report.held.has(point) }
}

pub spec fn are_from_job(reports: [Report], job: JobId?) -> Bool {
  every report in reports { report.job == job }
}

pub spec fn have_layout(layout: Layout, reports: [Report]) -> Bool {
  every report in reports { layout.gives_role(report.worker, report.role) }
}

pub spec fn can_rebuild(layout: Layout, reports: [Report]) -> Bool {
  every group in layout.groups {
    group.count(member => has_nothing(reports, member.worker)) <= 1
  }
}

pub spec fn has_nothing(reports: [Report], worker: WorkerId) -> Bool {
  any report in reports { report.worker == worker and report.held.size == 0 }
}

pub spec fn is_newer(point: Point, other: Point) -> Bool {
  point is :step(step) and (other is :start or (other is :step(other_step) and step > other_step))
}
