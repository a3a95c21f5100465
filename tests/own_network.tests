// Runs drawn jobs in which each worker hears of a failure, gets its plan and resumes in its own
// time, as under a real launcher. Messages are reordered and repeated, but none is lost.
import neighbors { Buffers, JobId, Plan, PlanError, Report, Step }
import random
import ./history { History }
import ./job { Job, via_bytes }

const machines: List<Text> = ["a", "a", "b", "b", "c"]
const buffers = Buffers { size: 3, count: 2 }

type StaggeredRun {
  job: Job,
  rng: random.Rng,
  history: History = History.of_states_under(8),
  // The workers that haven't heard of the latest failure, and what the others have reported.
  unaware: Set<Int> = Set(),
  reports: List<Report> = [],
  plan: Plan? = none,
  // The newest step that any worker has heard was complete. 0 means none.
  promised: Step = 0,
}

fn StaggeredRun.new(seed: u64, id: JobId? = none) -> StaggeredRun {
  StaggeredRun { job: Job.on(machines, id, 2, [buffers]), rng: random.new(seed) }
}

// The slow worker seldom gets a turn or a message, so that the others get far ahead of it.
fn StaggeredRun.act(edit self, slow: Int) {
  if @job.network.is_empty() or @rng.below(3) == 0 {
    id = @rng.below(@job.workers.size)
    if id != slow or @rng.below(10) == 0 { @take_turn(id) }
    return
  }

  index = @rng.below(@job.network.size)
  to = @job.network[index].to
  if to == slow and @rng.below(10) != 0 { return }

  // Now and then, a copy stays in flight.
  if @rng.below(20) == 0 { @job.receive(copy @job.network[index]) } else { @job.deliver(index) }
  @check(to)
}

fn StaggeredRun.take_turn(edit self, id: Int) {
  if @unaware.swap_remove(id) {
    @reports.push(via_bytes(@job.workers[id].halt(@job.last_epoch)))
    if @unaware.is_empty() { @plan = @job.plan(@reports) }
    return
  }

  match @job.workers[id].status {
    :idle => {
      step = (@job.workers[id].completed_step() else 0) + 1
      @job.save_one(id, step, @history.draw(id, step, edit @rng))
    }
    :halted => if @plan is some(plan) { @job.recover_one(id, plan) }
    :resumable => {
      resumed = @job.workers[id].resume()
      expect @plan is some(plan) and resumed?.step == plan.step()
      expect (resumed?.step else 0) == @promised
    }
    :saving | :recovering => {}
  }

  @check(id)
}

fn StaggeredRun.check(edit self, id: Int) {
  @history.expect_right(id, @job.workers[id].checkpoint())
  @promised = max(@promised, @job.workers[id].completed_step() else 0)
}

fn StaggeredRun.kill(edit self, machine: Str) {
  epoch = @job.last_epoch + 1
  @job.replace(machine, "spare {epoch}", buffers)
  @job.last_epoch = epoch
  for id in 0..@job.workers.size { _ = @unaware.add(id) }
  @reports.clear()
  @plan = none
}

// Runs until every worker has completed a checkpoint that's newer than any so far.
fn StaggeredRun.expect_progress(edit self, slow: Int) {
  goal = @promised + 2
  for _ in 0..100_000 {
    if @job.workers.all(worker => (worker.completed_step() else 0) >= goal) { return }
    @act(slow)
  }

  panic("the job is stuck")
}

type Id = Int where 0 <= it < 5
type Actions = Int where 0 <= it <= 1500

test "one failure is always survived" (seed: u64, before: Actions, victim: Id, slow: Id) {
  var run = StaggeredRun.new(seed)
  for _ in 0..before { run.act(slow) }
  run.kill(machines[victim])
  run.expect_progress(slow)
}

test "a second failure at any time is survived or reported" (seed: u64, victim: Id, slow: Id) {
  var run = StaggeredRun.new(seed)
  for _ in 0..run.rng.below(600) { run.act(slow) }
  run.kill(machines[victim])
  for _ in 0..run.rng.below(600) { run.act(slow) }

  is_protected = run.job.workers.all(worker => worker.status is :idle | :saving | :resumable)
    and run.unaware.is_empty()

  second = run.rng.below(machines.size)
  run.kill(copy run.job.layout.machine_of(second))
  run.expect_progress(slow) catch PlanError(error) {
    expect error == :lost and not is_protected and machines[second] != machines[victim]
  }
}

// Offers every worker the other job's plan, and all that it has in flight.
fn StaggeredRun.expect_to_refuse_all_of(edit self, other: StaggeredRun) {
  before = copy @job.workers
  for edit worker in @job.workers {
    if other.plan is some(plan) { expect worker.recover(plan) fails :wrong_job }
    for message in other.job.network { expect worker.receive(message) fails :wrong_job }
  }

  expect @job.workers == before
}

// Both have the same seed, so that their epochs, rounds and steps are close enough to mix up.
test "two jobs refuse all that the other sends, whatever they're doing" (
  ids: (JobId?, JobId?),
  seed: u64,
  lead: u8,
  victim: Id,
  slow: Id,
) {
  if ids.0 == ids.1 { return }
  var earlier = StaggeredRun.new(seed, ids.0), later = StaggeredRun.new(seed, ids.1)
  for _ in 0..lead { earlier.act(slow) }
  for turn in 0..60 {
    if turn == 25 {
      earlier.kill(machines[victim])
      later.kill(machines[victim])
    }

    for _ in 0..15 {
      earlier.act(slow)
      later.act(slow)
    }

    later.expect_to_refuse_all_of(earlier)
    earlier.expect_to_refuse_all_of(later)
  }

  later.expect_progress(slow)
}
