import ./message { Message }
import ./recovery { PlanError }
import ./worker { Buffers, Saved, WorkerError }

const states: List<Text> = ["inlet", "", "the long middle of the channel", "x", "bend", "outlet"]

// Has a checkpoint of step 10 on machines a, b and c, with two workers each.
fn saved_cluster() -> Cluster {
  var cluster = Cluster.new(["a", "a", "b", "b", "c", "c"])
  for id, state in states { cluster.save(id, 10, copy state.bytes) }
  cluster.run()
  cluster
}

fn expect_recovery(edit cluster: Cluster) {
  expect cluster.recover() == 10
  cluster.run()
  for id, state in states {
    expect cluster.resume(id) == Saved { step: 10, state: copy state.bytes }
  }
}

test "a dead machine's workers are rebuilt on a spare" {
  var cluster = saved_cluster()
  cluster.add_spare("s")
  cluster.kill("b")
  expect cluster.save(2, 20, []) fails ClusterError.dead_worker(2)

  expect_recovery(edit cluster)
  expect cluster.layout.machine_of(2) == "s" and cluster.spares.is_empty()
}

test "a recovered checkpoint is protected again, until every first machine has been replaced" {
  var cluster = saved_cluster()
  for machine in ["a", "b", "c"] {
    cluster.add_spare("new {machine}")
    cluster.kill(machine)
    expect_recovery(edit cluster)
  }
}

test "a recovery waits for a spare" {
  var cluster = saved_cluster()
  cluster.add_spare("s")
  cluster.kill("s")
  cluster.kill("a")
  expect cluster.recover() fails ClusterError.no_spare

  cluster.add_spare("t")
  expect_recovery(edit cluster)
}

test "losing two members of a group is reported" {
  var cluster = saved_cluster()
  for machine in ["a", "c"] {
    cluster.add_spare("new {machine}")
    cluster.kill(machine)
  }

  expect cluster.recover() fails PlanError.lost
  cluster.run()
  expect cluster.resume(0) fails WorkerError.not_now(:halted)
}

test "a recovery that fails with :lost has already moved the workers, and halted them" {
  var cluster = Cluster.new(["ash", "birch", "cedar"])
  for id, state in ["AAAA", "BBBB", "CCCC"] { cluster.save(id, 100, copy state.bytes) }
  cluster.run()
  for spare in ["dogwood", "elm", "fir"] { cluster.add_spare(spare) }
  cluster.kill("cedar")
  cluster.kill("ash")

  expect cluster.recover() fails PlanError.lost
  for id, machine in ["elm", "birch", "dogwood"] {
    expect cluster.layout.machine_of(id) == machine and cluster.worker(id).status == :halted
  }

  expect cluster.spares == ["fir"]
}

test "a recovery with no dead machine abandons a checkpoint that's stuck" {
  var cluster = saved_cluster()
  for id in 0..states.size { cluster.save(id, 20 + id, []) }
  expect cluster.run() fails WorkerError.steps_differ
  expect_recovery(edit cluster)
}

test "a machine can't be added twice or killed twice" {
  var cluster = saved_cluster()
  cluster.add_spare("s")
  expect cluster.add_spare("s") fails ClusterError.already_added("s")
  expect cluster.add_spare("a") fails ClusterError.already_added("a")

  cluster.kill("a")
  expect cluster.kill("a") fails ClusterError.not_running("a")
  expect cluster.kill("z") fails ClusterError.not_running("z")
}

fn Cluster.in_flight(self) -> List<Message> {
  var network = copy @network
  List.filled_by(network.size, _ => network.remove(0))
}

// Each worker has sent a roll call, so message n is worker n's.
fn saving_cluster() -> Cluster {
  var cluster = saved_cluster()
  for id in 0..states.size { cluster.save(id, 20, []) }
  cluster
}

test "the message at an index is delivered, and the others keep their order" {
  var cluster = saving_cluster()
  var expected = cluster.in_flight()
  index = each(0..6)
  delivered = expected.remove(index)

  var receiver = copy cluster.worker(delivered.to)
  receiver.receive(delivered)
  expected.push(receiver.next_message() else panic("a roll call is passed on"))

  cluster.deliver(index)
  expect cluster.in_flight() == expected
}

test "the message at an index is lost, and the others keep their order" {
  var cluster = saving_cluster()
  var expected = cluster.in_flight()
  index = each(0..6)
  _ = expected.remove(index)

  cluster.lose(index)
  expect cluster.in_flight() == expected

  cluster.run()
  for id in 0..states.size { expect cluster.worker(id).status == :saving }
}

test "a checkpoint that lost a message waits until the workers are told to try again" {
  var cluster = Cluster.new(["ash", "birch", "cedar"])
  for id, state in ["AAAA", "BBBB", "CCCC"] { cluster.save(id, 100, copy state.bytes) }
  cluster.lose()
  cluster.run()
  for id in 0..3 { expect cluster.worker(id).status == :saving }

  for id in 0..3 { cluster.try_again(id) }
  cluster.run()
  for id in 0..3 { expect cluster.worker(id).completed_step() == 100 }

  cluster.kill("birch")
  expect cluster.try_again(1) fails ClusterError.dead_worker(1)
}

test "a death wipes every worker of that machine, the leader too, and no other" {
  var cluster = saving_cluster()
  before = copy cluster
  machine = each("a", "b", "c")
  cluster.kill(machine)
  for id in 0..states.size {
    if cluster.layout.machine_of(id) == machine {
      expect cluster.worker(id) fails ClusterError.dead_worker(_)
    } else {
      expect cluster.worker(id).bytes_held() == before.worker(id).bytes_held()
    }
  }
}

test "the messages in flight outlive a death and a recovery" {
  var cluster = saving_cluster()
  in_flight = cluster.in_flight()
  cluster.add_spare("s")
  cluster.kill(each("a", "b", "c"))
  expect cluster.in_flight() == in_flight

  _ = cluster.recover()
  expect cluster.in_flight().first_items(6) == in_flight
}

test "a dead worker's messages still arrive, and those that are sent to it are lost" {
  var cluster = saving_cluster()
  cluster.kill("a")
  expect cluster.in_flight()[0].to == 2 and cluster.in_flight()[4].to == 0

  cluster.deliver(4)
  expect cluster.messages_in_flight() == 5

  cluster.deliver(0)
  expect cluster.messages_in_flight() == 5 and cluster.in_flight()[4].to == 4
}

test "the groups are of the size that was asked for" {
  size = each(2, 3, 6, 12)
  cluster = Cluster.new(List.filled_by(24, n => "m{n}"), size)
  expect cluster.layout.groups.all(group => group.size == size)
}

// Has a checkpoint of step 10, in two groups of two. Machines a and b can both die.
fn two_pairs(buffers: Buffers = Buffers {}) -> Cluster {
  var cluster = Cluster.new(["a", "b", "c", "d"], 2, buffers)
  for id in 0..4 { cluster.save(id, 10, List.filled(100, u8(id))) }
  cluster.run()
  cluster
}

test "spares are used in the order that they were added" {
  var cluster = two_pairs()
  for spare in ["u", "s", "t"] { cluster.add_spare(spare) }
  cluster.kill("b")
  cluster.kill("a")
  expect cluster.recover() == 10
  expect cluster.layout.machine_of(1) == "u" and cluster.layout.machine_of(0) == "s"
  expect cluster.spares == ["t"]
}

test "one spare for two dead machines changes nothing, and a second one lets them recover" {
  var cluster = two_pairs()
  cluster.add_spare("s")
  cluster.kill("a")
  cluster.kill("b")
  before = copy cluster
  expect cluster.recover() fails ClusterError.no_spare
  expect cluster == before

  cluster.add_spare("t")
  expect cluster.recover() == 10
  cluster.run()
  for id in 0..4 { expect cluster.resume(id)?.state == List.filled(100, u8(id)) }
}

test "a spare is rebuilt through the buffers that the caller chose" {
  var cluster = two_pairs(Buffers { size: 3, count: 5 }), most_parcels = 0, largest = 0
  cluster.add_spare("s")
  cluster.kill("a")
  _ = cluster.recover()
  while cluster.messages_in_flight() > 0 {
    most_parcels =
      max(most_parcels, cluster.in_flight().count(message => message.body is :parcel(_)))
    if cluster.in_flight()[0].body is :parcel(parcel) { largest = max(largest, parcel.sum.size) }
    cluster.deliver()
  }

  expect most_parcels == 5 and largest == 3
}

test "a spare's death costs only that spare" {
  var cluster = saved_cluster()
  for spare in ["s", "t", "u"] { cluster.add_spare(spare) }
  cluster.kill("t")
  expect cluster.spares == ["s", "u"]
  expect_recovery(edit cluster)
}

test "names that differ only in case are different machines" {
  var cluster = Cluster.new(["node", "Node"])
  for spare in ["spare", "Spare", "NODE"] { cluster.add_spare(spare) }
  cluster.kill("Node")
  _ = cluster.recover()
  expect cluster.layout.machine_of(0) == "node" and cluster.layout.machine_of(1) == "spare"
}

test "nobody resumes or saves until the recovery is over, and nobody resumes twice" {
  var cluster = saved_cluster()
  cluster.add_spare("s")
  cluster.kill("b")
  expect cluster.resume(2) fails ClusterError.dead_worker(2)
  expect cluster.add_spare("b") fails ClusterError.already_added("b")

  _ = cluster.recover()
  id = each(0, 2)
  expect cluster.resume(id) fails WorkerError.not_now(:recovering)
  expect cluster.save(id, 20, []) fails WorkerError.not_now(:recovering)

  cluster.run()
  expect cluster.resume(id)?.step == 10
  expect cluster.resume(id) fails WorkerError.not_now(:idle)
}

test "a checkpoint completes even if hundreds of workers finish before the leader saves" {
  var cluster = Cluster.new(List.filled_by(600, n => "m{n}"), 2)
  for id in 1..600 { cluster.save(id, 10, [1]) }
  cluster.run()
  cluster.save(0, 10, [1])
  cluster.run()
  for id in 0..600 { expect cluster.worker(id).completed_step() == 10 }
}

test "the largest buffers cost no more than the states need" {
  var cluster = two_pairs(Buffers { size: Size.largest(), count: Size.largest() })
  cluster.add_spare("s")
  cluster.kill("a")
  expect cluster.recover() == 10
  cluster.run()
  expect cluster.resume(0)?.state == List.filled(100, u8(0))
}
