// A worker's process may be started again by `Worker.new`, with no recovery, and save other bytes.
import neighbors { Buffers, Message, PlanError, Step, Worker, WorkerError }
import random
import ./job { Job, first_states }
import ./machines { one_each }

fn Job.restart(edit self, id: Int, step: Int, state: Str) {
  @workers[id] = Worker.new(@layout, id, job: @id)
  @save_one(id, step, state)
}

test "a process that restarts at any point of a checkpoint spoils nobody's bytes" {
  var job = Job.new(id: 7)
  job.save(100, first_states)
  for _ in 0..each(0..=24) { job.deliver() }
  job.restart(1, 100, "bbbb")
  job.run_past_refusals()
  job.try_again()
  job.run_past_refusals()

  job.replace(each("ash", "birch", "cedar"), "dogwood")
  job.begin_recovery() catch PlanError(error) {
    expect error == :lost
    return
  }

  job.run()
  states = List.filled_by(3, id => job.workers[id].resume()?.state.utf8_lossy() else "start")
  expect states == ["AAAA", "BBBB", "CCCC"]
    or states == ["AAAA", "bbbb", "CCCC"]
    or states == ["start", "start", "start"]
}

// One group, which saves steps 1 and 2 on a network that loses, repeats and reorders messages.
type RestartingRun {
  job: Job,
  rng: random.Rng,
  // Any of these may arrive again, even at a later process.
  delivered: List<Message> = [],
  // All that any of a worker's processes has saved.
  saved: Set<(Int, Step, Text)> = Set(),
}

// There are few of these, so that a restarted process often saves the same bytes, or as many.
const drawn_states: List<Text> = ["", "x", "AAAAAA", "aaaaaa", "AAAAAa", "a longer one"]

fn RestartingRun.save(edit self, id: Int) {
  step = (@job.workers[id].completed_step() else 0) + 1
  if @job.workers[id].status != :idle or step > 2 { return }
  state = drawn_states[@rng.below(drawn_states.size)]
  @saved.add((id, step, copy state))
  @job.save_one(id, step, state)
}

fn RestartingRun.act(edit self) {
  id = @rng.below(@job.workers.size)
  match @rng.below(20) {
    0 | 1 => @save(id)
    2 => @job.try_one(id)
    3 => if not @job.network.is_empty() { @job.lose() }
    4 | 5 => if @rng.choice(@delivered) is some(repeat) { @job.network.push_back(copy repeat) }
    else => if not @job.network.is_empty() {
      index = @rng.below(@job.network.size)
      @delivered.push(@job.network[index])
      @job.deliver(index) catch _ {}
    }
  }
}

// Kills a machine in a copy of the job, and returns the step that everyone resumes from, if any.
fn RestartingRun.step_after_death(self, victim: Int) -> Step? {
  var job = copy @job
  job.replace("m{victim}", "spare")
  job.begin_recovery() catch PlanError(_) { return none }
  job.run_past_refusals()

  var step: Step? = none
  for id, edit worker in job.workers {
    resumed = worker.resume() catch _ { none }
    if resumed is some(kept) { expect @saved.has((id, kept.step, kept.state.utf8_lossy())) }
    expect id == 0 or resumed?.step == step
    step = resumed?.step
  }

  step
}

type Members = Int where 2 <= it <= 4
type Restarts = Int where 1 <= it <= 4

test "whoever restarts, and whenever, nobody resumes with bytes that it didn't save" (
  members: Members,
  restarts: Restarts,
  seed: u64,
) {
  buffers = Buffers { size: 2 }
  job = Job.on(one_each(members), id: 7, buffers: [buffers])
  var run = RestartingRun { job, rng: random.new(seed) }
  for _ in 0..restarts {
    for _ in 0..run.rng.below(12 * members * members) { run.act() }
    id = run.rng.below(members)
    run.job.workers[id] = Worker.new(run.job.layout, id, buffers, job: 7)
  }

  for _ in 0..6 {
    for _ in 0..8 * members * members { run.act() }
    completed = run.job.workers[0].completed_step() else 0
    is_agreed = run.job.workers.all(worker => worker.completed_step() == completed)
    for victim in 0..members {
      step = run.step_after_death(victim)

      // What everyone takes to be complete really is.
      if is_agreed and restarts == 1 { expect (step else 0) >= completed }
    }
  }
}

test "a process that restarts with other bytes is refused, and everyone can start over" {
  var job = Job.new(id: 7)
  job.save(100, first_states)
  for _ in 0..15 { job.deliver() }
  job.restart(1, 100, each("bbbb", "BBBBB", ""))
  job.try_again()
  expect job.run_past_refusals() == Set.of([WorkerError.states_differ])
  expect job.workers.all(worker => worker.completed_step() is none)

  job.begin_recovery()
  job.expect_to_start_over()
  job.complete(100, first_states)
}

test "a process that restarts with the same bytes is refused nothing" {
  var job = Job.new(id: 7)
  job.save(100, first_states)
  for _ in 0..3 { job.deliver() }
  job.restart(1, 100, "BBBB")
  job.run()
  job.try_again()
  job.run()
  job.expect_completed(100)

  job.replace(each("ash", "birch", "cedar"), "dogwood")
  job.begin_recovery()
  job.expect_to_resume(100, first_states)
}

test "a process that restarts after a checkpoint leaves no plan, until it starts as a spare" {
  var job = Job.new(id: 7)
  job.complete(100, first_states)
  job.restart(1, 100, "bbbb")
  job.run_past_refusals()
  expect job.begin_recovery(1) fails PlanError.lost

  job.start_spares_on("birch")
  job.begin_recovery(2)
  job.expect_to_resume(100, first_states)
}

test "a worker that needs no parcel doesn't complete a checkpoint with what it heard before" {
  var job = Job.new(id: 7)
  job.save(100, ["AAAA", "", ""])

  // Only worker 0's roll call gets anywhere, and it's held up on the way back.
  while job.network.size > 1 { _ = job.network.pop_back() }
  for _ in 0..2 { job.deliver() }
  held_up = job.network.pop_front() else panic("the roll call is in flight")

  job.restart(1, 100, "bbbb")
  job.try_one(2)
  job.run_past_refusals()
  job.network.push_back(held_up)
  job.run_past_refusals()
  expect job.workers.all(worker => worker.completed_step() is none)
}
