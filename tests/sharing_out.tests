// Shares out a dead machine's workers among other machines, through the public calls.
import neighbors { Cluster, ClusterError, Layout, LayoutError, PlanError, Saved, Step, Worker }
import ./job { Job }

// In groups of 2, ash's workers are paired with cedar's, and birch's with dogwood's.
const pairs: List<Text> = ["ash", "ash", "birch", "birch", "cedar", "cedar", "dogwood", "dogwood"]

// Returns each worker's machine.
fn placement(layout: Layout) -> List<Text> {
  List.filled_by(layout.worker_count(), id => "{layout.machine_of(id)}")
}

// Returns where birch's workers, 2 and 3, go when it's shared out.
fn birch_among(machines: [Text], among: [Text]) -> List<Text> {
  var layout = Layout.new(machines, 2)
  expect layout.share_out("birch", among) == [2, 3]
  expect not layout.has_machine("birch")

  after = placement(layout)
  expect after[..2] == machines[..2] and after[4..] == machines[4..]
  copy after[2..4]
}

test "a machine's workers are spread over the list, whatever its order and repeats" {
  expect birch_among(pairs, ["ash", "cedar"]) == ["ash", "cedar"]
  expect birch_among(pairs, ["cedar", "ash", "cedar"]) == ["ash", "cedar"]
  expect birch_among(pairs, ["ash"]) == ["ash", "ash"]
}

test "each worker prefers the machine with the fewest workers by then, which may have none" {
  machines: List<Text> = ["ash", "ash", "birch", "birch", "cedar", "dogwood", "elm", "elm"]
  expect birch_among(machines, ["ash", "cedar"]) == ["cedar", "ash"]
  expect birch_among(machines, ["ash", "fir"]) == ["fir", "fir"]
}

test "a worker passes over a machine that has a member of its group, even the emptiest" {
  // Worker 2 is paired with dogwood's only worker, and worker 3 with elm's.
  machines: List<Text> = ["ash", "ash", "birch", "birch", "cedar", "cedar", "dogwood", "elm"]
  expect birch_among(machines, ["ash", "dogwood"]) == ["ash", "dogwood"]
  expect birch_among(machines, ["dogwood", "elm"]) == ["elm", "dogwood"]
}

test "on a tie, names sort by their bytes" {
  (among, first) = each((["node2", "node10"], "node10"), (["a", "Z"], "Z"))
  var layout = Layout.new(["ash", "birch", "cedar"])
  expect layout.share_out("birch", among.map(name => "{name}")) == [1]
  expect layout.machine_of(1) == first
}

test "sharing out that fails says why, and moves nobody" {
  before = Layout.new(pairs, 2)
  var layout = copy before
  expect layout.share_out("birch", []) fails :no_place(2)
  expect layout == before
  expect layout.share_out("birch", ["ash", "birch"]) fails :dead_in_list("birch")
  expect layout == before
  expect layout.share_out("fir", each(["ash"], ["fir"], [])) fails :unknown_machine("fir")
  expect layout == before
  expect layout.share_out("birch", ["dogwood"]) fails :no_place(2)
  expect layout == before
}

test "if a later worker has no place, the earlier ones don't move either" {
  before = Layout.new(["ash", "ash", "birch", "birch", "cedar", "cedar", "dogwood", "elm"], 2)
  var layout = copy before
  expect layout.share_out("birch", ["elm"]) fails :no_place(3)
  expect layout == before
}

// README.md's rule, worked out slowly from each worker's machine and group.
fn shared_slowly(
  take machines: List<Text>,
  groups: [Int],
  dead: Text,
  among: [Text],
) -> List<Text> {
  if not machines.has(dead) { fail LayoutError.unknown_machine(dead) }
  if among.has(dead) { fail LayoutError.dead_in_list(dead) }
  for id in 0..machines.size {
    if machines[id] != dead { continue }

    var names = among.sorted()
    for other, machine in machines {
      if groups[other] == groups[id] { names.retain(name => name != machine) }
    }

    names.sort_by(name => machines.count(machine => machine == name))
    machines[id] = names.first() else fail LayoutError.no_place(id)
  }

  machines
}

type Host = a | b | c | d | e | f | g
type Hosts = List<Host> where it.size <= 30
type TinyGroupSize = Int where 2 <= it <= 4

test "one sharing out after another matches a slow model" (
  hosts: Hosts,
  size: TinyGroupSize,
  deaths: List<(Host, Hosts)>,
) {
  // The machines before the drawn ones see to it that most layouts can be made.
  var machines = (["d", "b", "a", "c"] + hosts.map(host => host.name)).map(name => "{name}")
  var layout = Layout.new(machines, size) catch :crowded(_) { return }
  seats = List.filled_by(machines.size, id => layout.seat(id))
  groups = seats.map(seat => Int(seat.group))

  for (host, listed) in deaths {
    dead = "{host.name}"
    among = listed.filter(other => other != host).map(other => "{other.name}")
    before = copy layout
    machines = shared_slowly(machines, groups, dead, among) catch error {
      expect layout.share_out(dead, among) fails error
      expect layout == before
      continue
    }

    movers = layout.share_out(dead, among)
    expect placement(layout) == machines
    expect movers.is_sorted() and movers.size == placement(before).count(was => was == dead)
    for id, seat in seats {
      expect layout.seat(id) == seat and movers.has(id) == (before.machine_of(id) == dead)
    }
  }
}

fn state_of(id: Int, step: Step) -> Text { "worker {id} at step {step}" + "!".repeat(id) }

fn complete(edit cluster: Cluster, step: Step) {
  workers = cluster.layout.worker_count()
  for id in 0..workers { cluster.save(id, step, state_of(id, step).into_bytes()) }
  cluster.run()
  for id in 0..workers { expect cluster.worker(id).completed_step() == step }
}

fn saved_cluster(machines: [Text] = pairs) -> Cluster {
  var cluster = Cluster.new(machines, 2)
  complete(edit cluster, 100)
  cluster
}

// Recovers with leave to share out, and checks what each worker resumes with.
fn expect_recovery(edit cluster: Cluster, step: Step) {
  expect cluster.recover(share_out: true) == step
  cluster.run()
  for id in 0..cluster.layout.worker_count() {
    expect cluster.resume(id) == Saved { step, state: state_of(id, step).into_bytes() }
  }
}

test "a cluster only shares out when it's told to, and has no spare" {
  var cluster = saved_cluster()
  cluster.kill("birch")
  expect cluster.recover() fails ClusterError.no_spare
  expect_recovery(edit cluster, 100)
  expect placement(cluster.layout).join(" ") == "ash ash ash cedar cedar cedar dogwood dogwood"

  complete(edit cluster, 200)
  cluster.add_spare("elm")
  cluster.kill("dogwood")
  expect_recovery(edit cluster, 200)
  expect placement(cluster.layout).join(" ") == "ash ash ash cedar cedar cedar elm elm"

  // It was only told to for those recoveries.
  cluster.kill("ash")
  expect cluster.recover() fails ClusterError.no_spare
}

test "a spare that has just taken over gets its share of the next dead machine" {
  var cluster = saved_cluster()
  cluster.add_spare("alder")
  cluster.kill("ash")
  cluster.kill("birch")
  expect_recovery(edit cluster, 100)
  expect placement(cluster.layout).join(" ")
    == "alder alder alder cedar cedar cedar dogwood dogwood"
  expect cluster.spares.is_empty()
}

test "dead machines are shared out in the order that they died, and never onto each other" {
  // Worker 0 is paired with worker 3, 1 with 4, and 2 with 5.
  var cluster = saved_cluster(["a", "b", "c", "d", "e", "f"])
  (first, second, expected) = each(("a", "b", "c d c d e f"), ("b", "a", "e c c d e f"))
  cluster.kill(first)
  cluster.kill(second)
  expect_recovery(edit cluster, 100)
  expect placement(cluster.layout).join(" ") == expected
}

test "a recovery that can't share out changes nothing, and works once there's another spare" {
  // Worker 0 is in a group with b's and d's, and worker 1 with c's and e's.
  var cluster = Cluster.new(["a", "a", "b", "c", "d", "e"], 3)
  for id in 0..6 { cluster.save(id, 100, state_of(id, 100).into_bytes()) }
  for machine in ["b", "c", "d", "e"] { cluster.kill(machine) }

  // The spare takes b's worker, and c's can join it, but then d's has nowhere to go.
  cluster.add_spare("s")
  before = copy cluster
  expect cluster.recover(share_out: true) fails ClusterError.no_spare
  expect cluster == before

  // No checkpoint was completed, so it doesn't matter how many died.
  cluster.add_spare("t")
  expect cluster.recover(share_out: true) is none
  expect placement(cluster.layout).join(" ") == "a a s t t s"
}

test "a group that's on every machine needs a spare, and its checkpoint waits for one" {
  var cluster = saved_cluster(["a", "b", "c"])
  cluster.kill("b")
  before = copy cluster
  expect cluster.recover(share_out: true) fails ClusterError.no_spare
  expect cluster == before

  cluster.add_spare("s")
  expect_recovery(edit cluster, 100)
}

test "a cluster whose machines have all died has nowhere to share out" {
  var cluster = saved_cluster(["a", "b"])
  for machine in ["a", "b"] { cluster.kill(machine) }
  expect cluster.recover(share_out: true) fails ClusterError.no_spare
}

test "sharing out two members of a group doesn't hide that they're lost" {
  var cluster = saved_cluster()
  for machine in ["ash", "cedar"] { cluster.kill(machine) }
  expect cluster.recover(share_out: true) fails PlanError.lost
}

test "a machine that was shared out is gone, and can come back as a spare" {
  var cluster = saved_cluster()
  cluster.kill("birch")
  expect_recovery(edit cluster, 100)
  expect cluster.kill("birch") fails ClusterError.not_running("birch")

  cluster.add_spare("birch")
  cluster.kill("ash")
  expect_recovery(edit cluster, 100)
  expect placement(cluster.layout).join(" ")
    == "birch birch birch cedar cedar cedar dogwood dogwood"
}

test "on a program's own network, moved workers are rebuilt though a message is lost" {
  var job = Job.on(pairs, id: 7, group_size: 2)
  states = List.filled_by(8, id => state_of(id, 100))
  job.complete(100, states)
  for id in 0..7 { job.save_one(id, 200, state_of(id, 200)) }
  job.run()

  for id in job.layout.share_out("birch", ["ash", "cedar"]) {
    // The spare's process starts now, so it makes the layout as README.md says to.
    var own_layout = Layout.new(pairs, 2)
    own_layout.share_out("birch", ["cedar", "ash"])
    expect own_layout == job.layout
    job.workers[id] = Worker.spare(own_layout, id, epoch: 1, job: job.id)
  }

  // Each worker sends one message on taking the plan, and any of them could be the first.
  job.begin_recovery()
  job.lose(each(0..8))
  job.run()
  expect job.workers.all(worker => worker.status == :recovering)

  job.try_again()
  job.expect_to_resume(100, states)
}
