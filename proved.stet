// Proves SPEC.md's promises about a whole job, whatever happens to it and in whatever order.
//
// A Job runs the real Workers, and each of its methods is one thing that can happen. It's only here
// to be proved and tested, and isn't part of what the package's users import.

part proofs/agreement, proofs/bytes, proofs/survival

import ./checkpoint { Checkpoint, Parcel, RollCall, Step, a_complete_share_has_the_saved_state }
import ./layout { Layout, Member, WorkerId, have_same_groups, neighbors_share_a_group }
import ./message { Epoch, JobId, Message, Point }
import ./recovery {
  Plan, Report, can_rebuild, has_nothing, is_newer, is_one_from_each, survivors_hold,
}
import ./stripes { Stripes, gathering_goes_around, next_position, the_rest_give_a_lost_part }
import ./worker {
  Buffers, Saved, Worker, asker_of, has_handled, has_saved, has_taken_plan, is_own_roll_call,
  has_right_answer, is_filled_further, is_listening, has_finished, has_heard_from_all, has_queued,
  has_tried, may_send_again, holds, is_lost, is_of, is_report_of, may_become, may_reply,
  newest_share,
}

// The state that each worker last saved for each step, unless that has been rolled back.
type History = Map<(WorkerId, Step), List<u8>>

pub type Job {
  id: JobId?,
  layout: Layout,
  workers: List<Worker>,
  // Every message that was ever sent. Any of them can arrive at any time, or again, or never.
  network: List<Message> = [],
  epoch: Epoch = 0,
  // The plan for the latest failure, unless it was refused.
  plan: Plan? = none,
  saved: History = Map(),
  // The newest checkpoint that any worker, even one that has since died, was told is complete.
  promised: Point = :start,
  progress: ProofOnly<Progress> = proof_only(Progress { epoch: 0, decided: 0, point: :start }),
}
  // These are why the claims on the methods hold. proofs/ defines them, and shows that they last.
  claim have_their_roles(@layout, @workers)
  claim every worker in @workers { worker.job == @id and worker.first_epoch <= @epoch }
  claim if @plan is some(plan) {
    plan.terms.job == @id
      and every id, worker in @workers { plan.first_epoch_of(id) == worker.first_epoch }
  }
  claim @progress.epoch == @epoch and not is_newer(@promised, @progress.point)
  claim are_in_step(@workers, @plan, @progress)
  claim every message: Message {
    if is_in_flight(@network, @workers, message) { is_timely(message, @workers, @progress) }
  }
  claim @scene().is_right(@network)
  claim if @plan is some(plan) and plan.terms.point != :start and @progress.is_rebuilding() {
    @scene().can_be_rebuilt()
  }

spec fn Job.scene(self) -> Scene {
  Scene { layout: @layout, workers: @workers, saved: @saved, progress: @progress }
}

// Each worker has its own entry in `buffers`, and so does each spare in `kill`.
pub fn Job.new(layout: Layout, buffers: [Buffers], job: JobId?) -> Job {
  require buffers.size == layout.worker_count()

  Job {
    id: job,
    layout,
    workers: List.filled_by(layout.worker_count(), id => Worker.new(layout, id, buffers[id], job)),
  }
}

// A worker tries to save, whether or not the others save the same step.
pub fn Job.save(edit self, id: WorkerId, step: Step, state: List<u8>) {
  require id < @workers.size

  spec before = @scene()
  @workers[id].save(step, state) catch _ { return }
  @saved[(id, step)] = state
  proof saving_keeps_it_right(before, @plan, @network, id, step, Scene {
    ..before,
    workers: @workers,
    saved: @saved,
  })
}

// A worker tries again, whatever it's doing and whether or not anything was lost.
pub fn Job.try_again(edit self, id: WorkerId) {
  require id < @workers.size

  // Nobody gives up a checkpoint, or any part of the next.
  claim every other, worker in @workers {
    identical(worker.completed, (old @workers)[other].completed)
      and identical(worker.pending, (old @workers)[other].pending)
  }

  spec before = @scene()
  @workers[id].try_again()
  proof trying_keeps_it_right(before, @plan, @network, id, @workers[id])
}

// A worker puts its next message on the network.
pub fn Job.send(edit self, id: WorkerId) {
  require id < @workers.size

  spec before = @scene()
  next = @workers[id].next_message()
  proof nothing_else_matters(before, @network, id, @workers[id])
  if next is some(message) { @network.push(message) }
}

// A message arrives. The job goes on even if the worker refuses it.
pub fn Job.deliver(edit self, index: Size) {
  require index < @network.size

  // A worker only gives up its checkpoint once every worker, in every group, holds the next one.
  claim every id, worker in @workers {
    identical(worker.completed, (old @workers)[id].completed)
      or (worker.completed is some(share)
        and every other in @workers { holds(other, :step(share.step)) })
  }

  message = @network[index]
  if message.to >= @workers.size { return }

  spec before = @scene()
  @workers[message.to].receive(message) catch _ {}

  // Neither the agreement nor the bytes go wrong.
  proof delivery_keeps_them_in_step(before.workers, @plan, @progress, message, @workers[message.to])
  proof delivery_keeps_it_right(before, @plan, @network, message, @workers[message.to])
  if @workers[message.to].completed_step() is some(step)
      and not (@promised is :step(newest) and newest >= step) {
    @promised = :step(step)
  }

  // The proof alone keeps track of whether that has decided the round.
  proof deciding_keeps_them_in_step(@workers, @plan, @progress)
  @progress = proof_only(after_leader(@progress, @workers[0]))
  proof everyone_holds_the_point(@workers, @plan, @progress)
  proof if @progress != before.progress {
    deciding_keeps_it_right(Scene { ..before, workers: @workers }, @plan, @network, @progress)
  }
}

// A worker is given any message of another job, or from another layout, at any time.
pub fn Job.deliver_stray(edit self, id: WorkerId, message: Message) {
  require id < @workers.size, message.job != @id or message.layout_digest != @layout.digest
  claim identical(self, old self)

  @workers[id].receive(message) catch _ {}
}

// The same for another job's plan.
pub fn Job.give_stray_plan(edit self, id: WorkerId, plan: Plan) {
  require id < @workers.size, plan.terms.job != @id
  claim identical(self, old self)

  @workers[id].recover(plan) catch _ {}
}

// The same for any halt and plan of an earlier recovery.
pub fn Job.give_late_orders(edit self, id: WorkerId, plan: Plan) {
  require id < @workers.size, plan.terms.epoch < @epoch
  claim identical(self, old self)

  give_late_orders(edit @workers[id], plan)
}

fn give_late_orders(edit worker: Worker, plan: Plan) {
  proved require plan.terms.epoch < worker.round.epoch
  claim identical(worker, old worker)

  _ = worker.halt(plan.terms.epoch) catch _ {}
  worker.recover(plan) catch _ {}
}

// The plan reaches a process that has been replaced, whatever that has done since.
pub fn Job.give_plan_to_replaced(self, edit replaced: Worker) {
  require replaced.id < @workers.size, replaced.first_epoch < @workers[replaced.id].first_epoch

  // It refuses the plan, and so has nothing new to send.
  claim identical(replaced, old replaced)

  if @plan is some(plan) {
    replaced.recover(plan) catch _ {}
  }
}

// Any set of workers dies, and spares take their places. Those may be given any `late` orders of
// earlier recoveries as they start. Then everyone halts, and a plan is made.
pub fn Job.kill(edit self, dead: [WorkerId], buffers: [Buffers], late: [Plan] = []) {
  require buffers.size == @workers.size, every plan in late { plan.terms.epoch <= @epoch }

  // Each of the dead counts as replaced from now on.
  claim every id, worker in @workers {
    was = (old @workers)[id].first_epoch
    if dead.has(id) { worker.first_epoch > was } else { worker.first_epoch == was }
  }

  // There's always a plan, unless a group has now lost two members.
  claim if loses_one_at_most(@layout, old @workers, dead) { @plan is not none }

  // In particular, there's one if just one machine died, and no rebuilding was under way.
  claim if are_on_one_machine(@layout, dead)
      and every worker in old @workers { worker.status is :idle | :saving | :resumable } {
    @plan is not none
  }

  proof everyone_holds_the_point(@workers, @plan, @progress)
  spec before = @scene()
  (workers, reports) = @halted(dead, buffers, late)
  @workers = workers
  @epoch += 1
  @plan = some(Plan.new(@layout, reports, @id)) catch _ { none }
  @progress = proof_only(
    Progress { epoch: @epoch, decided: 0, point: @plan?.terms.point else @progress.point }
  )
  spec after = Scene { ..before, workers: @workers, progress: @progress }
  proof halting_keeps_them_in_step(before.workers, dead, @workers, @plan, @progress)
  proof halting_keeps_it_right(before, @network, dead, after)
  proof if can_rebuild(@layout, reports) { a_plan_can_be_carried_out(after, reports) }
  proof if loses_one_at_most(@layout, before.workers, dead) {
    a_plan_is_possible(before, dead, after, reports)
  }

  proof if are_on_one_machine(@layout, dead) { a_machine_is_one_at_most(before, old @plan, dead) }
}

fn Job.halted(
  self,
  dead: [WorkerId],
  buffers: [Buffers],
  late: [Plan],
) -> (List<Worker>, List<Report>) {
  require buffers.size == @workers.size, every plan in late { plan.terms.epoch <= @epoch }
  claim result.0.size == @workers.size and result.1.size == @workers.size
  claim every id, worker in result.0 {
    is_halted_from(@workers[id], dead.has(id), @epoch + 1, worker)
      and is_report_of(result.1[id], worker)
  }

  var workers = List<Worker>(), reports = List<Report>()
  for id, before in @workers {
    invariant workers.size == id and reports.size == id
    invariant every done, worker in workers {
      is_halted_from(@workers[done], dead.has(done), @epoch + 1, worker)
        and is_report_of(reports[done], worker)
    }

    var worker = if dead.has(id) { @started_spare(id, buffers[id], late) } else { copy before }

    reports.push(worker.halt(@epoch + 1) catch _ { panic("the epoch is new") })
    workers.push(worker)
  }

  (workers, reports)
}

fn Job.started_spare(self, id: WorkerId, buffers: Buffers, late: [Plan]) -> Worker {
  proved require id < @workers.size, every plan in late { plan.terms.epoch <= @epoch }
  claim identical(result, Worker.spare(@layout, id, @epoch + 1, buffers, @id))

  var spare = Worker.spare(@layout, id, @epoch + 1, buffers, @id)
  for plan in late { give_late_orders(edit spare, plan) }
  spare
}

// A machine is shared out, unless that fails. It's `kill` that starts the spare workers.
pub fn Job.share_out(edit self, dead: Str, among: [Text]) {
  spec before = @scene()
  @layout.share_out(dead, among) catch _ {}
  proof moving_keeps_it_right(before, @network, @layout)
}

// A worker is given the plan.
pub fn Job.recover(edit self, id: WorkerId) {
  require id < @workers.size

  // No worker refuses it.
  claim if @plan is not none and (old @workers)[id].status == :halted {
    @workers[id].status == :recovering
  }

  plan = @plan else return
  spec before = @scene()
  @workers[id].recover(plan) catch _ { return }
  proof plan_keeps_it_right(before, @network, id, plan.terms.point, @workers[id])
}

// A worker goes back to the recovered checkpoint, if it's ready to.
pub fn Job.resume(edit self, id: WorkerId) -> Saved? {
  require id < @workers.size

  claim succeeds == ((old @workers)[id].status == :resumable)

  // Every worker resumes from the plan's step.
  claim if succeeds { @plan is some(plan) and result?.step == plan.step() }

  // That's never older than one that any worker was told is complete.
  claim if succeeds and @promised is :step(promised) {
    result is some(saved) and saved.step >= promised
  }

  // It gets back exactly the bytes that it saved for that step.
  claim if succeeds and result is some(saved) { @saved.get((id, saved.step)) == saved.state }

  spec before = @scene()
  is_first = not @workers.any(worker => worker.status is :idle | :saving)
  resumed = @workers[id].resume()
  proof nothing_else_matters(before, @network, id, @workers[id])
  proof if @workers[id].completed is some(share) {
    a_complete_share_has_the_saved_state(share, before.stripes(id, share.step))
  }

  // Later steps may now be saved again with other bytes. Forgetting the old ones makes the claims
  // rule out a checkpoint that mixes the two.
  if is_first {
    spec unforgotten = Scene { ..before, workers: @workers }
    @saved.retain((key, _) => resumed is some(kept) and key.1 <= kept.step)
    proof forgetting_keeps_it_right(unforgotten, @network, @saved)
  }

  resumed
}

spec fn are_on_one_machine(layout: Layout, ids: [WorkerId]) -> Bool {
  every id in ids { id < layout.worker_count() }
    and every id in ids { layout.machine_of(id) == layout.machine_of(ids[0]) }
}

// Whether no group has two members that have just died, or are still being rebuilt.
spec fn loses_one_at_most(layout: Layout, workers: [Worker], dead: [WorkerId]) -> Bool {
  every group in layout.groups {
    every j in 0..group.size {
      every i in 0..j {
        not (is_gone(workers, dead, group[i].worker) and is_gone(workers, dead, group[j].worker))
      }
    }
  }
}

spec fn is_gone(workers: [Worker], dead: [WorkerId], id: WorkerId) -> Bool {
  dead.has(id) or (workers.get(id) is some(worker) and is_lost(worker))
}
