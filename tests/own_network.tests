// Runs Workers as a real launcher would, with no Cluster. Everything crosses the network as bytes,
// some of it twice, and each worker hears of a failure, gets its plan and resumes in its own time.
import bytes
import neighbors { Buffers, JobId, Layout, Message, Plan, PlanError, Report, Step, Worker }
import random

const machines: List<Text> = ["a", "a", "b", "b", "c"]
const buffers = Buffers { size: 3, count: 2 }

type Job {
  id: JobId?,
  layout: Layout,
  workers: List<Worker>,
  rng: random.Rng,
  network: List<List<u8>> = [],
  epoch: Size = 0,
  // The workers that haven't heard of the latest failure, and what the others have reported.
  unaware: Set<Int> = Set(),
  reports: List<Report> = [],
  plan: Plan? = none,
  saved: Map<(Int, Step), List<u8>> = Map(),
  // The newest step that any worker has heard was complete. 0 means none.
  promised: Step = 0,
}

fn Job.new(seed: u64, job: JobId? = none) -> Job {
  layout = Layout.new(machines, 2)
  workers = List.filled_by(machines.size, id => Worker.new(layout, id, buffers, job))
  Job { id: job, layout, workers, rng: random.new(seed) }
}

// The slow worker seldom gets a turn or a message, so that the others get far ahead of it.
fn Job.act(edit self, slow: Int) {
  if @network.is_empty() or @rng.below(3) == 0 {
    id = @rng.below(@workers.size)
    if id != slow or @rng.below(10) == 0 { @take_turn(id) }
    return
  }

  index = @rng.below(@network.size)
  message = bytes.try_decode<Message>(@network[index]) else panic("a message can be decoded")
  if message.to == slow and @rng.below(10) != 0 { return }
  if @rng.below(20) != 0 { _ = @network.swap_remove(index) }
  @workers[message.to].receive(message)
  @collect_from(message.to)
}

fn Job.take_turn(edit self, id: Int) {
  edit worker = @workers[id]
  if @unaware.swap_remove(id) {
    sent = bytes.encode(worker.halt(@epoch))
    @reports.push(bytes.try_decode<Report>(sent) else panic("a report can be decoded"))
    if @unaware.is_empty() { @plan = Plan.new(@layout, @reports, @id) }
    return
  }

  match worker.status {
    :idle => {
      step = (worker.completed_step() else 0) + 1
      state = List.filled_by(@rng.below(8), _ => u8(@rng.below(256)))
      @saved[(id, step)] = state
      worker.save(step, state)
    }
    :halted => if @plan is some(plan) {
      worker.recover(bytes.try_decode<Plan>(bytes.encode(plan)) else panic("a plan can be decoded"))
    }
    :resumable => {
      resumed = worker.resume()
      expect @plan is some(plan) and resumed?.step == plan.step()
      expect (resumed?.step else 0) == @promised
    }
    :saving | :recovering => {}
  }

  @collect_from(id)
}

fn Job.collect_from(edit self, id: Int) {
  edit worker = @workers[id]
  while worker.next_message() is some(message) { @network.push(bytes.encode(message)) }
  if worker.checkpoint() is some(kept) {
    expect kept.state == @saved.get((id, kept.step))
    @promised = max(@promised, kept.step)
  }
}

fn Job.kill(edit self, machine: Str) {
  @epoch += 1
  @layout.replace(machine, "spare {@epoch}")
  for id, edit worker in @workers {
    if @layout.machine_of(id) == "spare {@epoch}" {
      worker = Worker.spare(@layout, id, @epoch, buffers, @id)
    }

    _ = @unaware.add(id)
  }

  @reports.clear()
  @plan = none
}

// Runs until every worker has completed a checkpoint that's newer than any so far.
fn Job.expect_progress(edit self, slow: Int) {
  goal = @promised + 2
  for _ in 0..100_000 {
    if @workers.all(worker => (worker.completed_step() else 0) >= goal) { return }
    @act(slow)
  }

  panic("the job is stuck")
}

type Id = Int where 0 <= it < 5
type Actions = Int where 0 <= it <= 1500

test "one failure is always survived" (seed: u64, before: Actions, victim: Id, slow: Id) {
  var job = Job.new(seed)
  for _ in 0..before { job.act(slow) }
  job.kill(machines[victim])
  job.expect_progress(slow)
}

test "a second failure at any time is survived or reported" (seed: u64, victim: Id, slow: Id) {
  var job = Job.new(seed)
  for _ in 0..job.rng.below(600) { job.act(slow) }
  job.kill(machines[victim])
  for _ in 0..job.rng.below(600) { job.act(slow) }

  is_protected = job.workers.all(worker => worker.status is :idle | :saving | :resumable)
    and job.unaware.is_empty()

  second = job.rng.below(machines.size)
  job.kill(copy job.layout.machine_of(second))
  job.expect_progress(slow) catch PlanError(error) {
    expect error == :lost and not is_protected and machines[second] != machines[victim]
  }
}

// Offers every worker the other job's plan, and all that it has in flight.
fn Job.expect_to_refuse_all_of(edit self, other: Job) {
  before = copy @workers
  for edit worker in @workers {
    if other.plan is some(plan) { expect worker.recover(plan) fails :wrong_job }
    for sent in other.network {
      message = bytes.try_decode<Message>(sent) else panic("a message can be decoded")
      expect worker.receive(message) fails :wrong_job
    }
  }

  expect @workers == before
}

// Both have the same seed, so that their epochs, rounds and steps are close enough to mix up.
test "two jobs refuse all that the other sends, whatever they're doing" (
  ids: (JobId?, JobId?),
  seed: u64,
  lead: u8,
  victim: Id,
  slow: Id,
) {
  if ids.0 == ids.1 { return }
  var earlier = Job.new(seed, ids.0), later = Job.new(seed, ids.1)
  for _ in 0..lead { earlier.act(slow) }
  for turn in 0..60 {
    if turn == 25 {
      earlier.kill(machines[victim])
      later.kill(machines[victim])
    }

    for _ in 0..15 {
      earlier.act(slow)
      later.act(slow)
    }

    later.expect_to_refuse_all_of(earlier)
    earlier.expect_to_refuse_all_of(later)
  }

  later.expect_progress(slow)
}
