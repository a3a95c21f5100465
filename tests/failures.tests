// Kills machines in the middle of a job, and checks SPEC.md's promises through the public calls.
import neighbors { Buffers, Cluster, ClusterError, Step }
import random

// A job that saves whenever it can, and remembers every byte that it saved.
type Job {
  cluster: Cluster,
  rng: random.Rng,
  saved: Map<(Int, Step), List<u8>> = Map(),
  // The newest step that any worker, even a dead one, has heard was complete. 0 means none.
  promised: Step = 0,
  failures: Int = 0,
}

fn Job.new(machines: [Text], group_size: Int, seed: u64) -> Job {
  var rng = random.new(seed)
  buffers = Buffers { size: 1 + rng.below(8), count: 1 + rng.below(3) }
  Job { cluster: Cluster.new(machines, group_size, buffers), rng }
}

// Takes one action at random, or returns false if every worker is done and the network is quiet.
fn Job.act(edit self, last_step: Step) -> Bool {
  var savers = List<(Int, Step)>()
  for id in 0..@cluster.layout.worker_count() {
    worker = @cluster.worker(id) catch _ { continue }
    step = worker.completed_step() else 0
    if worker.status == :idle and step < last_step { savers.push((id, step + 1)) }
  }

  choices = savers.size + @cluster.messages_in_flight()
  if choices == 0 { return false }

  choice = @rng.below(choices)
  if savers.get(choice) is some((id, step)) {
    // A step that's saved again after a failure gets other bytes, so that a mix-up would show.
    state = List.filled_by(@rng.below(24), _ => u8(@rng.below(256)))
    @saved[(id, step)] = state
    @cluster.save(id, step, state)
  } else {
    @cluster.deliver(choice - savers.size)
  }

  for id in 0..@cluster.layout.worker_count() {
    worker = @cluster.worker(id) catch _ { continue }
    @promised = max(@promised, worker.completed_step() else 0)
  }

  true
}

// Returns false if the job ran out of things to do first.
fn Job.act_times(edit self, times: Int, last_step: Step) -> Bool {
  for _ in 0..times {
    if not @act(last_step) { return false }
  }

  true
}

fn Job.kill(edit self, machine: Str) {
  @failures += 1
  @cluster.add_spare("spare {@failures}")
  @cluster.kill(machine)
}

fn Job.expect_recovery(edit self, share_out: Bool = false) {
  step = @cluster.recover(share_out)
  while @act(0) {}
  expect (step else 0) >= @promised

  for id in 0..@cluster.layout.worker_count() {
    resumed = @cluster.resume(id)
    expect resumed?.step == step
    if resumed is some(saved) { expect saved.state == @saved.get((id, saved.step)) }
  }

  for group in @cluster.layout.groups {
    expect Set.of(group.map(member => copy member.machine)).size == group.size
  }
}

fn Job.expect_to_reach(edit self, last_step: Step) {
  while @act(last_step) {}
  for id in 0..@cluster.layout.worker_count() {
    expect @cluster.worker(id).checkpoint()?.state == @saved.get((id, last_step))
  }
}

const uneven: List<Text> = ["a", "b", "a", "c", "b", "d", "c"]

test "any machine can die at any point of three checkpoints" {
  machine = each("a", "b", "c", "d")
  var running = Job.new(uneven, 3, each(1, 2))
  loop {
    var job = copy running
    job.kill(machine)
    job.expect_recovery()
    job.expect_to_reach(4)
    if not running.act(3) { break }
  }

  expect running.promised == 3
}

test "the spare can die at any point of its rebuilding" {
  var running = Job.new(uneven, 3, 1)
  running.expect_to_reach(1)
  _ = running.act_times(each(0, 20, 40, 60), 2)
  running.kill(each("a", "d"))
  _ = running.cluster.recover()
  loop {
    var job = copy running
    job.kill("spare 1")
    job.expect_recovery()
    job.expect_to_reach(3)
    if not running.act(0) { break }
  }
}

test "a second machine's death during a rebuild is survived or reported" {
  var running = Job.new(uneven, 3, 1), survived = 0, reported = 0
  running.expect_to_reach(1)
  running.kill("a")
  _ = running.cluster.recover()
  loop {
    var job = copy running
    job.kill("b")
    job.expect_recovery() catch neighbors.PlanError(error) {
      expect error == :lost
      reported += 1
    }

    survived += Int(job.cluster.worker(0).status == :idle)
    if not running.act(0) { break }
  }

  expect survived > 0 and reported > 0
}

type Load = Int where 1 <= it <= 3
type Loads = List<Load> where 4 <= it.size <= 6
type SmallGroupSize = Int where 2 <= it <= 5

// The victim picks a worker, whose machine dies after `before` actions. The others carry on for
// `unnoticed` more.
data Failure { before: u8, victim: u8, unnoticed: u8 }
type Failures = List<Failure> where it.size <= 4

test "a job outlives one failure after another" (
  loads: Loads,
  group_size: SmallGroupSize,
  failures: Failures,
  seed: u64,
) {
  var machines = List<Text>()
  for machine, load in loads { machines.grow_by(load, "m{machine}") }

  var job = Job.new(machines, group_size, seed)
  for failure in failures {
    _ = job.act_times(4 * Int(failure.before), job.promised + 3)
    job.kill(copy job.cluster.layout.machine_of(Int(failure.victim) % machines.size))
    _ = job.act_times(failure.unnoticed, job.promised + 3)
    job.expect_recovery()
  }

  job.expect_to_reach(job.promised + 1)
}

// In groups of 2 or 3, these workers still fit when two of the machines have gone.
const roomy: List<Text> = ["a", "b", "a", "c", "b", "d", "e"]

test "any machine can be shared out at any point of two checkpoints, and then another" {
  machine = each("a", "b", "c", "d", "e")
  var running = Job.new(roomy, 2, 1)
  loop {
    var job = copy running
    victim = roomy.find(machine) else panic("the machine has a worker")
    for last_step in [3, 4] {
      // The second to die is the one that the first's worker moved to.
      job.cluster.kill(copy job.cluster.layout.machine_of(victim))
      job.expect_recovery(share_out: true)
      job.expect_to_reach(last_step)
    }

    if not running.act(2) { break }
  }

  expect running.promised == 2
}

test "a job is squeezed onto ever fewer machines, and only needs a spare for a group on them all" (
  loads: Loads,
  group_size: SmallGroupSize,
  failures: Failures,
  seed: u64,
) {
  var machines = List<Text>()
  for machine, load in loads { machines.grow_by(load, "m{machine}") }

  var job = Job.new(machines, group_size, seed), machine_count = loads.size
  for number, failure in failures {
    _ = job.act_times(4 * Int(failure.before), job.promised + 3)
    dead = copy job.cluster.layout.machine_of(Int(failure.victim) % machines.size)
    job.cluster.kill(dead)
    _ = job.act_times(failure.unnoticed, job.promised + 3)

    if job.cluster.layout.groups.any(group => group.size == machine_count) {
      before = copy job.cluster
      expect job.cluster.recover(share_out: true) fails ClusterError.no_spare
      expect job.cluster == before
      job.cluster.add_spare("spare {number}")
    } else {
      machine_count -= 1
    }

    job.expect_recovery(share_out: true)
  }

  job.expect_to_reach(job.promised + 1)
}
