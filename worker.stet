// One worker's side of the protocol. It does no input or output: it's handed the messages that
// arrive, and hands back the ones to send.
//
// To make a checkpoint, each worker sends a roll call around its group, and then a few parcels that
// keep going around until its parity is complete. It tells the leader when it has finished, and
// keeps its previous checkpoint until the leader says that everyone has.
//
// exchange.stet says what roll calls and parcels carry, and why a process that restarts can't spoil
// the parity. leader.stet has the leader's duty.
//
// A recovery is the same kind of round. There the survivors have finished from the start, and the
// spares collect their states as well as their parity.
//
// A worker that's told to try again sends another copy of whatever it still awaits an answer to.
// If that's its word that it has finished, and everyone has, the leader tells it so once more.

part transitions

import ./checkpoint { Checkpoint, Parcel, RollCall, Slice, SliceSize, Step }
import ./layout { Layout, Role, WorkerId }
import ./leader { Leader, leader_id }
import ./mailbox { Mailbox }
import ./message { Attempt, Body, Epoch, JobId, Message, Point, Round, Timing }
import ./recovery { Plan, Report }
import ./relay { Relay }
import ./stripes { Stripes }

pub type BufferCount = Size where it >= 1

// A worker has at most `count` buffers going around its group, of at most `size` bytes each.
pub data Buffers { size: SliceSize = 64 * 1024, count: BufferCount = 2 }

pub type Status =
  // No checkpoint is being made, so the worker may save one.
  | idle
  // The worker has saved, and hasn't yet heard that every group has finished.
  | saving
  // A machine has died, and the worker is waiting for a plan.
  | halted
  // The spares are being rebuilt.
  | recovering
  // Every share is complete again, and the worker has to go back to that checkpoint.
  | resumable

pub type Awaited =
  // The worker isn't saving or recovering.
  | nothing
  // Its own share lacks this many bytes. That's none until it has learned its group's sizes.
  | group(Int?)
  // Its share is complete, and it hasn't heard that all the others are.
  | everyone_else

// A state as it was saved.
pub data Saved { step: Step, state: List<u8> }

pub type WorkerError =
  | not_now(Status)
  | step_too_old(Step)
  | steps_differ
  | bad_message
  | wrong_epoch
  | bad_plan
  | wrong_job
  | layouts_differ
  | states_differ

WorkerError is Shown {
  fn text(self) -> Text {
    match self {
      :not_now(status) => "the worker can't do that while it's {status}"
      :step_too_old(step) => "step {step} doesn't come after the last checkpoint"
      :steps_differ => "the workers saved different steps for one checkpoint"
      :bad_message => "no worker of this layout could have sent that message"
      :wrong_epoch => "that isn't the epoch that the worker expects"
      :bad_plan => "the plan wasn't made from this worker's report"
      :wrong_job => "that message or plan is from another job"
      :layouts_differ => "the workers' layouts differ"
      :states_differ => "a worker has restarted, and saved another state for the same checkpoint"
    }
  }
}

pub type Worker {
  pub readonly id: WorkerId,
  pub readonly status: Status = :idle,
  internal readonly job: JobId?,
  // The epoch that a spare was started with, or 0 if the process began with the job.
  internal readonly first_epoch: Epoch = 0,
  internal readonly role: Role,
  internal readonly buffers: Buffers,
  internal readonly round: Round = Round { epoch: 0, number: 0, point: :start },
  // A spare is new until a recovery has ended on it, or a plan has sent it back to the beginning.
  // Until then, unlike a new worker, it can't tell that no checkpoint came before it.
  internal readonly is_new_spare: Bool = false,
  internal readonly completed: Checkpoint? = none,
  internal readonly pending: Checkpoint? = none,
  // Every worker has this, but only the leader's ever hears anything.
  internal readonly as_leader: Leader,
  internal readonly relay: Relay = Relay.new(),
  internal readonly last_try: Attempt = 0,
  internal readonly mailbox: Mailbox = Mailbox.new(),
}
  // However large the states are, a worker never awaits more slices than it has buffers, or one
  // that's larger than a buffer.
  claim if @pending is some(share) {
    share.requested.size <= @buffers.count
      and every slice in share.requested { slice.span.size() <= @buffers.size }
  }
  // Its parts agree with its role.
  claim @as_leader.worker_count == @role.worker_count
  claim if @pending is some(share) { share.place == @role.place }
  // It stays in one job, and never keeps or sends a message of another.
  claim every pub method { @job == old @job }
  claim every _, message in @mailbox.early { message.job == @job }
  claim every message in @mailbox.outbox.items() { message.job == @job }

pub fn Worker.new(
  layout: Layout,
  id: WorkerId,
  buffers: Buffers = Buffers {},
  job: JobId? = none,
) -> Worker {
  require id < layout.worker_count()
  claim layout.gives_role(id, result.role) and result.job == job

  role = layout.role_of(id)
  Worker { id, job, role, buffers, as_leader: Leader.new(role.worker_count) }
}

// Makes the replacement for a worker whose machine has died. It then halts, reports and recovers
// along with the survivors.
//
// `epoch` is that of the recovery that it's started for, and has to be higher than any so far. A
// new process has no other way to tell that an order is left over from an earlier recovery,
// and a plan has no other way to tell it from the process that it replaces.
pub fn Worker.spare(
  layout: Layout,
  id: WorkerId,
  epoch: Epoch,
  buffers: Buffers = Buffers {},
  job: JobId? = none,
) -> Worker {
  require id < layout.worker_count(), epoch > 0
  claim result.job == job and result.round.epoch == epoch and result.first_epoch == epoch

  round = Round { epoch, number: 0, point: :start }
  Worker {
    ..Worker.new(layout, id, buffers, job),
    status: :halted,
    first_epoch: epoch,
    round,
    is_new_spare: true,
  }
}

// Returns the step of the last checkpoint that this worker knows every group to have finished.
pub fn Worker.completed_step(self) -> Step? {
  claim if @completed is some(share) { result == share.step } else { result is none }

  @completed?.step
}

// Returns a copy of this worker's state in that checkpoint.
pub fn Worker.checkpoint(self) -> Saved? {
  some(share) = @completed else return none
  Saved { step: share.step, state: share.state }
}

// Returns how much state and parity this worker is keeping.
pub fn Worker.bytes_held(self) -> Int {
  (@completed?.bytes_held() else 0) + (@pending?.bytes_held() else 0)
}

fn Worker.is_waiting(self) -> Bool { @status is :saving | :recovering }

// Returns what this worker needs before its checkpoint or recovery can end.
pub fn Worker.awaited(self) -> Awaited {
  claim (result is :nothing) == (@status is not :saving | :recovering)
  claim if result is :everyone_else { has_finished(self) }
  claim if result is :group(lacking) {
    not has_finished(self) and (lacking is none) == (@pending?.state_sizes is none)
  }

  if not @is_waiting() { return :nothing }
  if @pending is some(share) and not share.is_complete() { return :group(share.bytes_lacking()) }
  :everyone_else
}

// Returns the workers that worker 0 hasn't heard to have finished, in rising order. It's empty on
// any other worker, and unless worker 0 is saving or recovering.
pub fn Worker.unheard_from(self) -> List<WorkerId> {
  spec is_counting = @id == 0 and @status is :saving | :recovering

  claim every id: WorkerId {
    result.has(id) == (is_counting and id < @role.worker_count and not @as_leader.finished.has(id))
  }

  claim every i in 1..result.size { result[i - 1] < result[i] }

  if @id == leader_id and @is_waiting() { @as_leader.unfinished() } else { [] }
}

// Begins a checkpoint. Every worker has to save the same step, though not at the same moment, and
// may go on computing while its messages travel.
pub fn Worker.save(edit self, step: Step, take state: List<u8>) fails WorkerError {
  claim identical(@completed, old @completed)
  claim succeeds == (old @status == :idle and if old @completed is some(last) { step > last.step })
  claim if fails { identical(self, old self) }
  claim if succeeds { has_saved(old self, step, old state, self) }

  if @status != :idle { fail :not_now(@status) }
  if @completed is some(last) and step <= last.step { fail :step_too_old(step) }

  @status = :saving
  @pending = Checkpoint.of_state(@role.place, step, state)
  @join_round(:step(step))
  @call_roll()
}

// Asks again for what this worker awaits, in case a message was lost. It does nothing unless the
// worker is saving or recovering. Trying too soon, or too often, only costs messages.
pub fn Worker.try_again(edit self) {
  claim has_tried(old self, self)
  claim if old @status is not :saving | :recovering { identical(self, old self) }
  claim @mailbox.outbox.size <= old @mailbox.outbox.size + @buffers.count

  if not @is_waiting() { return }

  @last_try += 1
  match @pending {
    some(share) if share.state_sizes is none => @call_roll(@last_try)
    some(share) if not share.is_complete() => {
      slices = share.requested.keys()
      for slice in slices { @send_parcel(slice, [], @last_try) }
    }
    else => @send(leader_id, :finished(@id), @last_try)
  }
}

// Stops work on any checkpoint or recovery, and reports what this worker could resume from. Every
// worker has to be given the same epoch. Halting twice with it gives the same report.
pub fn Worker.halt(edit self, epoch: Epoch) -> Report fails WorkerError {
  claim identical(@completed, old @completed) and identical(@pending, old @pending)
  claim succeeds
    == (epoch > old @round.epoch or (epoch == old @round.epoch and old @status == :halted))
  claim if fails { identical(self, old self) }
  claim if succeeds { @status == :halted and is_report_of(result, self) }

  if epoch < @round.epoch or (epoch == @round.epoch and @status != :halted) { fail :wrong_epoch }
  if epoch > @round.epoch {
    @status = :halted
    @round = Round { epoch, number: 0, point: :start }
    @as_leader = Leader.new(@role.worker_count)  // A spare counts its tries from 1 again.
    @mailbox = Mailbox.new()
  }

  Report {
    worker: @id,
    first_epoch: @first_epoch,
    job: @job,
    epoch,
    held: @points_held(),
    role: @role,
  }
}

fn Worker.points_held(self) -> List<Point> {
  claim result.is_empty() == is_lost(self)
  claim every point: Point { result.has(point) == holds(self, point) }

  var held = List<Point>()
  if not @is_new_spare { held.push(point_of(@completed)) }
  if @pending is some(share) and share.is_complete() { held.push(:step(share.step)) }
  held
}

fn point_of(share: Checkpoint?) -> Point {
  if share is some(kept) { :step(kept.step) } else { :start }
}

// Begins the recovery that a plan describes. The status becomes :resumable when it's over.
pub fn Worker.recover(edit self, plan: Plan) fails WorkerError {
  claim identical(@completed, old @completed)
  claim if fails { identical(self, old self) }
  claim if (old self).points_held().has(plan.terms.point) { @points_held().has(plan.terms.point) }
  claim if succeeds { has_taken_plan(old self, plan.terms.point, self) }
  claim (fails :wrong_job) == (plan.terms.job != @job)
  claim succeeds
    == (plan.terms.job == @job
      and old @status == :halted
      and plan.terms.epoch == old @round.epoch
      and plan.first_epoch_of(@id) == @first_epoch
      and (is_lost(old self) or holds(old self, plan.terms.point)))

  if plan.terms.job != @job { fail :wrong_job }
  if @status != :halted { fail :not_now(@status) }
  if plan.terms.epoch != @round.epoch { fail :wrong_epoch }
  if plan.first_epoch_of(@id) != @first_epoch { fail :bad_plan }
  held = @points_held()
  if not held.is_empty() and not held.has(plan.terms.point) { fail :bad_plan }

  @status = :recovering
  @join_round(plan.terms.point)
  if plan.terms.point == :start { @is_new_spare = false }
  if held.is_empty() and plan.terms.point is :step(step) {
    @pending = Checkpoint.to_rebuild(@role.place, step)
    @call_roll()
  } else {
    // An abandoned checkpoint has to go now. Once anyone resumes, its step may be saved again with
    // other bytes, and a later recovery mustn't mix the two.
    if point_of(@pending) != plan.terms.point { @pending = none }
    @send(leader_id, :finished(@id))
  }
}

// Ends a recovery, and returns the step and state to go on from. It returns none if no checkpoint
// was ever completed, and then every worker has to start from the beginning.
pub fn Worker.resume(edit self) -> Saved? fails WorkerError {
  claim identical(@completed, old @completed)
  claim if fails { identical(self, old self) }
  claim succeeds == (old @status == :resumable)
  claim if succeeds {
    match @completed {
      some(share) =>
        result is some(saved) and saved.step == share.step and saved.state == share.state
      none => result is none
    }
  }

  if @status != :resumable { fail :not_now(@status) }
  @status = :idle
  @checkpoint()
}

// Returns the next message to send. Some are addressed to this worker itself.
pub fn Worker.next_message(edit self) -> Message? {
  claim is_unchanged(old self, self)
  claim if result is some(message) { has_queued(old self, message) and message.job == @job }
  claim every queued: Message {
    if has_queued(self, queued) { has_queued(old self, queued) }
  }

  @mailbox.next_to_send()
}

// Handles a message. Messages may arrive in any order, and more than once. A repeat isn't passed
// on. The small helpers on this path are `inline`, since each call would move the message again.
pub fn Worker.receive(edit self, take message: Message) fails WorkerError {
  // Only the leader's commit discards a checkpoint, and only if its replacement is complete.
  claim identical(@completed, old @completed)
    or ((old message).body is :commit
      and identical(@completed, old @pending)
      and @completed is some(share)
      and share.is_complete())

  claim has_handled(old self, old message, self)
  claim (fails :wrong_job) == ((old message).job != @job)
  claim (fails :layouts_differ)
    == ((old message).job == @job and (old message).layout_digest != @role.layout_digest)
  claim if (old message).job != @job or (old message).layout_digest != @role.layout_digest {
    identical(self, old self)
  }

  @check(message)
  if message.round.epoch != @round.epoch { return }

  timing = @timing_of(message.round)
  if message.body is :finished(sender) { @lead(message.round, sender, message.attempt, timing) }
  match timing {
    :early => @mailbox.keep_early(message)
    :current => @handle(message)
    :other_step => fail :steps_differ
    :over => {}
  }
}

// Refuses a message that no worker of this job and layout could have sent to this one.
inline fn Worker.check(self, message: Message) fails WorkerError {
  if message.job != @job { fail :wrong_job }
  if message.layout_digest != @role.layout_digest { fail :layouts_differ }
  if not @is_well_formed(message) { fail :bad_message }
}

fn Worker.is_well_formed(self, message: Message) -> Bool {
  message.to == @id and match message.body {
    :roll_call(call) => call.fits(@role.place)
    :parcel(parcel) => parcel.fits(@role.place)
    :finished(worker) => @id == leader_id and worker < @role.worker_count
    :commit => true
  }
}

fn Worker.timing_of(self, round: Round) -> Timing {
  if round.number > @round.number { return :early }
  if round.number < @round.number or not @is_waiting() { return :over }
  if round.point == @round.point { :current } else { :other_step }
}

// Handles a message of the round that this worker is waiting for.
inline fn Worker.handle(edit self, take message: Message) fails WorkerError {
  claim if is_listening(old self, old message) { has_handled(old self, old message, self) }
  claim if (old message).body is :finished(_) { identical(self, old self) }

  match take message.body {
    :roll_call(call) => @on_roll_call(call, message.attempt)
    :parcel(parcel) => @on_parcel(parcel, message.attempt)
    :finished(_) => {}  // `lead` has heard it, as it does whatever the round.
    :commit => @on_commit()
  }
}

fn Worker.join_round(edit self, point: Point) {
  claim every queued: Message {
    if has_queued(self, queued) { has_queued(old self, queued) }
  }

  @round = Round { ..@round, number: @round.number + 1, point }
  @as_leader.begin_round()
  @relay = Relay.new()
  for _, message in @mailbox.early {
    if message.body is :roll_call(call) { @relay.expect_roll_call(call.asker, message.attempt) }
  }

  @mailbox.resend_early()
}

// Returns the share that this round is about. Only a recovery can be about the completed one.
fn Worker.newest_share(self) -> read Checkpoint fails WorkerError {
  if @pending is some(share) { return share }
  @completed else fail :bad_message
}

fn Worker.call_roll(edit self, attempt: Attempt = 0) {
  some(share) = @pending else panic("only a worker that's filling in a share calls the roll")
  @send(@role.next_in_group, :roll_call(share.roll_call()), attempt)
}

fn Worker.on_roll_call(edit self, take call: RollCall, attempt: Attempt) fails WorkerError {
  spec message = Message {
    to: old @id,
    job: old @job,
    layout_digest: old @role.layout_digest,
    round: old @round,
    body: :roll_call(old call),
    attempt,
  }

  claim if is_listening(old self, message) { has_handled(old self, message, self) }

  if @newest_share().clashes_with_call(call) { fail :states_differ }
  if call.asker != @role.place.position {
    if not @relay.add_roll_call(call.asker, attempt) { return }
    if edit @pending is some(share) { share.note_states(call) }
    @newest_share().answer(edit call)
    @send(@role.next_in_group, :roll_call(call), attempt)
    return
  }

  edit share = @pending else fail :bad_message
  if not share.learn_from(call) { return }
  if share.is_complete() { @send(leader_id, :finished(@id)) }
  for used in 0..@buffers.count {
    invariant if @pending is some(filling) { filling.requested.size <= used }

    if not @request_slice([]) { break }
  }
}

// Sends a buffer around the group for the next missing slice, or returns false if there's none.
fn Worker.request_slice(edit self, take buffer: List<u8>) -> Bool {
  proved require if @pending is some(share) { share.requested.size < @buffers.count }

  edit share = @pending else return false
  slice = share.request_slice(@buffers.size) else return false
  @send_parcel(slice, buffer)
  true
}

fn Worker.send_parcel(edit self, slice: Slice, take buffer: List<u8>, attempt: Attempt = 0) {
  @send(@role.next_in_group, :parcel(Parcel.new(@role.place.position, slice, buffer)), attempt)
}

fn Worker.on_parcel(edit self, take parcel: Parcel, attempt: Attempt) fails WorkerError {
  if parcel.asker != @role.place.position {
    if not @relay.add_parcel(parcel.asker, parcel.slice, attempt) { return }
    if not @newest_share().add_to(edit parcel) { fail :bad_message }
    @send(@role.next_in_group, :parcel(parcel), attempt)
    return
  }

  edit share = @pending else fail :bad_message
  if share.clashes_with_parcel(parcel) { fail :states_differ }
  if parcel.sum.size != parcel.slice.span.size() { fail :bad_message }
  if not share.store_slice(parcel.slice, parcel.sum) { return }
  if share.is_complete() {
    @send(leader_id, :finished(@id))
  } else {
    _ = @request_slice(take parcel.sum)
  }
}

// Does the leader's duty for a worker's word that it has finished a round.
fn Worker.lead(edit self, round: Round, sender: WorkerId, attempt: Attempt, timing: Timing) {
  // No commit goes out until every worker has finished, unless it's of a round that's over.
  claim every queued: Message {
    if has_queued(self, queued) and not has_queued(old self, queued) {
      queued.body is :commit
        and queued.round == round
        and (timing == :over or (timing == :current and has_heard_from_all(self)))
    }
  }

  claim @mailbox.outbox.size == old @mailbox.outbox.size
    or timing == :over
    or has_heard_from_all(self)
  claim if timing == :current {
    is_counted(old self, sender, self)
  } else {
    is_unchanged(old self, self)
  }

  match @as_leader.hear(sender, attempt, timing) {
    :nobody => {}
    :sender => @send_in(round, sender, :commit)
    :everyone => for id in 0..@role.worker_count { @send_in(round, id, :commit) }
  }
}

fn Worker.on_commit(edit self) fails WorkerError {
  if @pending is some(share) {
    if not share.is_complete() { fail :bad_message }
    @completed = @pending.take()
  }

  @is_new_spare = false
  @status = if @status == :recovering { :resumable } else { :idle }
}

fn Worker.send(edit self, to: WorkerId, take body: Body, attempt: Attempt = 0) {
  @send_in(@round, to, body, attempt)
}

inline fn Worker.send_in(
  edit self,
  round: Round,
  to: WorkerId,
  take body: Body,
  attempt: Attempt = 0,
) {
  layout_digest = @role.layout_digest
  @mailbox.send(Message { to, job: @job, layout_digest, round, body, attempt })
}
