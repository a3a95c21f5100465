// A launcher's halt and plan may arrive again, long after their recovery, and at another process.
// They may also reach a worker whose machine was only thought dead.
import neighbors { Epoch, Plan, PlanError, Status, Step, Worker }
import ./job { Job, first_states, send_from }

// Gives a process a recovery's halt and plan, and drops whichever it refuses.
fn give_orders(edit worker: Worker, epoch: Epoch, plan: Plan) {
  _ = worker.halt(epoch) catch _ {}
  worker.recover(plan) catch _ {}
}

fn Job.repeat_orders(edit self, id: Int, epoch: Epoch, plan: Plan) {
  give_orders(edit @workers[id], epoch, plan)
  send_from(edit @workers[id], edit @network)
}

test "late orders to a new spare don't hide that too much was lost" {
  var job = Job.new(id: 7)
  job.complete(100, first_states)
  job.replace_birch()
  plan = job.begin_recovery(1)

  job.replace("cedar", "elm")
  if each(false, true) { job.repeat_orders(2, 1, plan) }
  job.run_past_refusals()
  expect job.begin_recovery(2) fails PlanError.lost
}

test "late orders to start from the beginning don't make one death lose a checkpoint" {
  var job = Job.new(id: 7)
  job.replace_birch()
  plan = job.begin_recovery(1)
  job.expect_to_start_over()
  job.complete(100, first_states)

  (dead, id) = each(("cedar", 2), ("dogwood", 1))
  job.replace(dead, "elm")
  job.repeat_orders(id, 1, plan)
  job.run_past_refusals()
  job.begin_recovery(2)
  job.expect_to_resume(100, first_states)
}

// Runs a recovery whose halt and plan go first to a worker that has been replaced.
fn Job.expect_recovery_despite(edit self, edit replaced: Worker, epoch: Epoch) {
  _ = replaced.halt(epoch)
  reports = @halt(epoch)
  plan = @plan(reports)
  expect replaced.recover(plan) fails :bad_plan
  send_from(edit replaced, edit @network)
  @run()

  @recover(plan)
  @expect_to_resume(100, first_states)
}

test "a worker that was only thought dead refuses the plan, and the next one" {
  var job = Job.new(id: 7)
  job.complete(100, first_states)
  var replaced = copy job.workers[1]
  job.replace_birch()
  job.expect_recovery_despite(edit replaced, 1)

  job.replace("cedar", "elm")
  job.expect_recovery_despite(edit replaced, 2)
}

test "a report says which process made it, and a spare refuses a plan that's for the old one" {
  var job = Job.new(id: 7)
  job.complete(100, first_states)
  stale = job.workers[1].halt(1)
  job.replace_birch()
  var reports = job.halt(1)
  expect stale.first_epoch == 0 and reports[1].first_epoch == 1
  expect Plan.new(job.layout, reports + [stale], job: 7) fails :bad_reports

  reports[1] = stale
  expect job.workers[1].recover(Plan.new(job.layout, reports, job: 7)) fails :bad_plan
}

test "epochs may be skipped, and a spare's report keeps the one that it was started with" {
  var job = Job.new(id: 7)
  job.complete(100, first_states)
  job.layout.replace("birch", "dogwood")
  job.workers[1] = Worker.spare(job.layout, 1, epoch: 3, job: 7)
  expect job.workers[1].halt(2) fails :wrong_epoch

  expect job.halt(5).map(report => Int(report.first_epoch)) == [0, 3, 0]
  job.begin_recovery(5)
  job.expect_to_resume(100, first_states)
}

test "a machine that has rebooted is its own spare, with no move" {
  var job = Job.new(id: 7)
  job.complete(100, first_states)
  job.start_spares_on("birch")
  job.begin_recovery()
  job.expect_to_resume(100, first_states)
}

const machines: List<Text> = ["a", "b", "a", "c", "d"]

type Id = Int where 0 <= it < 5

// The victim's machine dies after `before` turns, and the others take `unnoticed` more until the
// halt. If it reboots, it's its own spare.
data Failure { before: u8, victim: Id, reboots: Bool, unnoticed: u8 }
type Failures = List<Failure> where it.size <= 5

// What a job's user sees of it.
type Outcome = planned(Step?) | refused(PlanError) | resumed(Id, Step?) | ended(Status, Step?)

type Nuisance = quiet | late_orders | replaced_workers

type Launcher {
  job: Job,
  nuisance: Nuisance,
  plans: List<(Epoch, Plan)> = [],
  replaced: List<Worker> = [],
  saved: Map<(Int, Step), Text> = Map(),
  outcomes: List<Outcome> = [],
}

// In each turn, every worker that can save or resume does, and then one message is delivered.
fn Launcher.take_turns(edit self, turns: Int) {
  for _ in 0..turns {
    for id in 0..machines.size { @save_or_resume(id) }
    if not @job.network.is_empty() {
      @job.deliver() catch _ {}
    }
  }
}

fn Launcher.save_or_resume(edit self, id: Id) {
  if @job.workers[id].status == :resumable {
    resumed = @job.workers[id].resume()
    if resumed is some(kept) { expect kept.state.utf8() == @saved.get((id, kept.step)) }
    @outcomes.push(:resumed(id, resumed?.step))
  } else if @job.workers[id].status == :idle {
    step = (@job.workers[id].completed_step() else 0) + 1
    state = "step {step} of worker {id}, after {@plans.size} plans"
    @saved[(id, step)] = state
    @job.save_one(id, step, state)
  }
}

fn Launcher.disturb(edit self) {
  if @nuisance != :late_orders { return }
  for (epoch, plan) in @plans {
    for id in 0..machines.size { @job.repeat_orders(id, epoch, plan) }
  }
}

fn Launcher.order_the_replaced(edit self, epoch: Epoch, plan: Plan) {
  if @nuisance != :replaced_workers { return }
  for edit worker in @replaced {
    give_orders(edit worker, epoch, plan)
    worker.try_again()
    send_from(edit worker, edit @job.network)
  }
}

fn Launcher.go_through(edit self, failure: Failure, epoch: Epoch) {
  @take_turns(failure.before)
  dead = copy @job.layout.machine_of(failure.victim)
  @replaced += @job.workers.filter(worker => @job.layout.machine_of(worker.id) == dead)
  if failure.reboots { @job.start_spares_on(dead) } else { @job.replace(dead, "spare {epoch}") }
  @disturb()
  @take_turns(failure.unnoticed)

  reports = @job.halt(epoch)
  @disturb()
  plan = @job.plan(reports) catch error {
    @outcomes.push(:refused(error))
    return
  }

  @plans.push((epoch, plan))
  @outcomes.push(:planned(plan.step()))
  @order_the_replaced(epoch, plan)
  @job.recover(plan)
  @disturb()
}

fn outcomes_of(failures: Failures, nuisance: Nuisance) -> List<Outcome> {
  var launcher = Launcher { job: Job.on(machines, id: 7, group_size: 2), nuisance }
  for at, failure in failures { launcher.go_through(failure, at + 1) }
  launcher.take_turns(100)
  launcher.outcomes
    + launcher.job.workers.map(worker => Outcome.ended(worker.status, worker.completed_step()))
}

test "a job goes the same way if all its orders so far keep reaching everyone" (
  failures: Failures,
) {
  expect outcomes_of(failures, :late_orders) == outcomes_of(failures, :quiet)
}

test "a job goes the same way if every worker that was ever replaced still runs" (
  failures: Failures,
) {
  expect outcomes_of(failures, :replaced_workers) == outcomes_of(failures, :quiet)
}
