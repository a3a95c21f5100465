// Kills machines in the middle of a job, and checks SPEC.md's promises through the public calls.
import neighbors { Buffers, Cluster, ClusterError, Step }
import random
import ./history { History }
import ./machines { SmallGroupSize, machines_with }

// A Cluster whose workers save whenever they can. Messages are reordered, but none is repeated, and
// only those for a dead worker are lost.
type ClusterRun {
  cluster: Cluster,
  rng: random.Rng,
  history: History = History.of_states_under(24),
  // The newest step that any worker, even a dead one, has heard was complete. 0 means none.
  promised: Step = 0,
  failures: Int = 0,
}

fn ClusterRun.new(machines: [Text], group_size: Int, seed: u64) -> ClusterRun {
  var rng = random.new(seed)
  buffers = Buffers { size: 1 + rng.below(8), count: 1 + rng.below(3) }
  ClusterRun { cluster: Cluster.new(machines, group_size, buffers), rng }
}

// Takes one action at random, or returns false if every worker is done and the network is quiet.
fn ClusterRun.act(edit self, last_step: Step) -> Bool {
  var savers = List<(Int, Step)>()
  for id in 0..@cluster.layout.worker_count() {
    worker = @cluster.worker(id) catch _ { continue }
    step = worker.completed_step() else 0
    if worker.status == :idle and step < last_step { savers.push((id, step + 1)) }
  }

  choices = savers.size + @cluster.messages_in_flight()
  if choices == 0 { return false }

  choice = @rng.below(choices)
  if savers.get(choice) is some((id, step)) {
    @cluster.save(id, step, @history.draw(id, step, edit @rng))
  } else {
    @cluster.deliver(choice - savers.size)
  }

  for id in 0..@cluster.layout.worker_count() {
    worker = @cluster.worker(id) catch _ { continue }
    @promised = max(@promised, worker.completed_step() else 0)
  }

  true
}

// Returns false if the job ran out of things to do first.
fn ClusterRun.act_times(edit self, times: Int, last_step: Step) -> Bool {
  for _ in 0..times {
    if not @act(last_step) { return false }
  }

  true
}

fn ClusterRun.kill(edit self, machine: Str) {
  @failures += 1
  @cluster.add_spare("spare {@failures}")
  @cluster.kill(machine)
}

fn ClusterRun.expect_recovery(edit self, share_out: Bool = false) {
  step = @cluster.recover(share_out)
  while @act(0) {}
  expect (step else 0) >= @promised

  for id in 0..@cluster.layout.worker_count() {
    resumed = @cluster.resume(id)
    expect resumed?.step == step
    @history.expect_right(id, resumed)
  }

  for group in @cluster.layout.groups {
    expect Set.of(group.map(member => copy member.machine)).size == group.size
  }
}

fn ClusterRun.expect_to_reach(edit self, last_step: Step) {
  while @act(last_step) {}
  for id in 0..@cluster.layout.worker_count() {
    expect @cluster.worker(id).completed_step() == last_step
    @history.expect_right(id, @cluster.worker(id).checkpoint())
  }
}

const uneven: List<Text> = ["a", "b", "a", "c", "b", "d", "c"]

test "any machine can die at any point of three checkpoints" {
  machine = each("a", "b", "c", "d")
  var alive = ClusterRun.new(uneven, 3, each(1, 2))
  loop {
    var run = copy alive
    run.kill(machine)
    run.expect_recovery()
    run.expect_to_reach(4)
    if not alive.act(3) { break }
  }

  expect alive.promised == 3
}

test "the spare can die at any point of its rebuilding" {
  var alive = ClusterRun.new(uneven, 3, 1)
  alive.expect_to_reach(1)
  _ = alive.act_times(each(0, 20, 40, 60), 2)
  alive.kill(each("a", "d"))
  _ = alive.cluster.recover()
  loop {
    var run = copy alive
    run.kill("spare 1")
    run.expect_recovery()
    run.expect_to_reach(3)
    if not alive.act(0) { break }
  }
}

test "a second machine's death during a rebuild is survived or reported" {
  var alive = ClusterRun.new(uneven, 3, 1), survived = 0, reported = 0
  alive.expect_to_reach(1)
  alive.kill("a")
  _ = alive.cluster.recover()
  loop {
    var run = copy alive
    run.kill("b")
    run.expect_recovery() catch neighbors.PlanError(error) {
      expect error == :lost
      reported += 1
    }

    survived += Int(run.cluster.worker(0).status == :idle)
    if not alive.act(0) { break }
  }

  expect survived > 0 and reported > 0
}

type Load = Int where 1 <= it <= 3
type Loads = List<Load> where 4 <= it.size <= 6

// The victim picks a worker, whose machine dies after `before` actions. The others carry on for
// `unnoticed` more.
data Failure { before: u8, victim: u8, unnoticed: u8 }
type Failures = List<Failure> where it.size <= 4

test "a job outlives one failure after another" (
  loads: Loads,
  group_size: SmallGroupSize,
  failures: Failures,
  seed: u64,
) {
  machines = machines_with(loads)
  var run = ClusterRun.new(machines, group_size, seed)
  for failure in failures {
    _ = run.act_times(4 * Int(failure.before), run.promised + 3)
    run.kill(copy run.cluster.layout.machine_of(Int(failure.victim) % machines.size))
    _ = run.act_times(failure.unnoticed, run.promised + 3)
    run.expect_recovery()
  }

  run.expect_to_reach(run.promised + 1)
}

// In groups of 2 or 3, these workers still fit when two of the machines have gone.
const roomy: List<Text> = ["a", "b", "a", "c", "b", "d", "e"]

test "any machine can be shared out at any point of two checkpoints, and then another" {
  machine = each("a", "b", "c", "d", "e")
  var alive = ClusterRun.new(roomy, 2, 1)
  loop {
    var run = copy alive
    victim = roomy.find(machine) else panic("the machine has a worker")
    for last_step in [3, 4] {
      // The second to die is the one that the first's worker moved to.
      run.cluster.kill(copy run.cluster.layout.machine_of(victim))
      run.expect_recovery(share_out: true)
      run.expect_to_reach(last_step)
    }

    if not alive.act(2) { break }
  }

  expect alive.promised == 2
}

test "a job is squeezed onto ever fewer machines, and only needs a spare for a group on them all" (
  loads: Loads,
  group_size: SmallGroupSize,
  failures: Failures,
  seed: u64,
) {
  machines = machines_with(loads)
  var run = ClusterRun.new(machines, group_size, seed), machine_count = loads.size
  for number, failure in failures {
    _ = run.act_times(4 * Int(failure.before), run.promised + 3)
    dead = copy run.cluster.layout.machine_of(Int(failure.victim) % machines.size)
    run.cluster.kill(dead)
    _ = run.act_times(failure.unnoticed, run.promised + 3)

    if run.cluster.layout.groups.any(group => group.size == machine_count) {
      before = copy run.cluster
      expect run.cluster.recover(share_out: true) fails ClusterError.no_spare
      expect run.cluster == before
      run.cluster.add_spare("spare {number}")
    } else {
      machine_count -= 1
    }

    run.expect_recovery(share_out: true)
  }

  run.expect_to_reach(run.promised + 1)
}
