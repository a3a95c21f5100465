// Simulates a whole job in one process: its workers, the network between them, and the launcher
// that replaces dead machines. A machine can be killed between any two messages.

import ./checkpoint { Step }
import ./layout { GroupSize, Layout, LayoutError, WorkerId, is_among }
import ./message { Epoch, Point }
import ./network { Network }
import ./recovery { Plan, PlanError, Report }
import ./worker { Buffers, Saved, Worker, WorkerError, is_unchanged }

pub type Cluster {
  pub readonly layout: Layout,
  // The idle machines, in the order that they'll be used.
  pub readonly spares: List<Text> = [],
  buffers: Buffers,
  // A worker is none from when its machine dies until `recover` starts it again, either on a spare
  // or, if that machine is shared out, on a running one.
  workers: List<Worker?>,
  dead_machines: List<Text> = [],
  network: Network = Network.new(),
  epoch: Epoch = 0,
}
  claim @workers.size == @layout.worker_count()
  // Every worker uses the caller's buffers, even on a spare.
  claim every slot in @workers {
    if slot is some(worker) { worker.buffers == @buffers }
  }

pub type ClusterError = dead_worker(WorkerId) | not_running(Text) | already_added(Text) | no_spare

ClusterError is Shown {
  fn text(self) -> Text {
    match self {
      :dead_worker(id) => "worker {id} is on a dead machine"
      :not_running(machine) => "{machine} isn't a running machine of this cluster"
      :already_added(machine) => "{machine} is already part of this cluster"
      :no_spare => "there aren't enough spares for the machines that have died"
    }
  }
}

// Starts a worker for each entry of `machines`, which names the machine that it runs on.
pub fn Cluster.new(
  machines: [Text],
  group_size: GroupSize = 8,
  buffers: Buffers = Buffers {},
) -> Cluster fails LayoutError {
  claim if Layout.new(machines, group_size) returns asked_for {
    succeeds and result.layout == asked_for and result.buffers == buffers
  }

  layout = Layout.new(machines, group_size)
  workers = List.filled_by(machines.size, id => some(Worker.new(layout, id, buffers)))
  Cluster { layout, buffers, workers }
}

pub fn Cluster.add_spare(edit self, machine: Str) fails ClusterError {
  claim fails == ((old @layout).has_machine(machine) or (old @spares).has(machine))

  if @layout.has_machine(machine) or @spares.has(machine) {
    fail ClusterError.already_added(machine)
  }

  @spares.push(machine)
}

pub fn Cluster.worker(self, id: WorkerId) -> read Worker fails ClusterError {
  require id < @layout.worker_count()

  @workers[id] else fail ClusterError.dead_worker(id)
}

// Has a worker begin a checkpoint, as `Worker.save` does.
pub fn Cluster.save(edit self, id: WorkerId, step: Step, take state: List<u8>)
    fails ClusterError | WorkerError {
  require id < @layout.worker_count()
  claim succeeds
    == ((old @workers)[id] is some(worker)
      and worker.status == :idle
      and if worker.completed is some(last) { step > last.step })

  claim if succeeds {
    @workers[id]?.pending is some(share) and share.step == step and share.state == old state
  }

  edit worker = @workers[id] else fail ClusterError.dead_worker(id)
  worker.save(step, state)
  send_all(edit worker, edit @network)
}

// Has a worker ask again for what it awaits, as `Worker.try_again` does.
pub fn Cluster.try_again(edit self, id: WorkerId) fails ClusterError {
  require id < @layout.worker_count()
  claim fails == ((old @workers)[id] is none)
  claim (old @network).items().is_prefix_of(@network.items())

  edit worker = @workers[id] else fail ClusterError.dead_worker(id)
  worker.try_again()
  send_all(edit worker, edit @network)
}

// Has a worker go back to the recovered checkpoint, as `Worker.resume` does.
pub fn Cluster.resume(edit self, id: WorkerId) -> Saved? fails ClusterError | WorkerError {
  require id < @layout.worker_count()

  // Nobody is given a state, or told to start from the beginning, before the recovery is over.
  claim succeeds == ((old @workers)[id]?.status == :resumable)
  claim if succeeds {
    (old @workers)[id] is some(worker) and result == worker.checkpoint()
  }

  edit worker = @workers[id] else fail ClusterError.dead_worker(id)
  worker.resume()
}

pub fn Cluster.messages_in_flight(self) -> Size { @network.size }

// Delivers one message. They're numbered from the oldest, at 0, so any other overtakes some. A
// message for a dead worker is lost.
pub fn Cluster.deliver(edit self, index: Size = 0) fails WorkerError {
  require index < @messages_in_flight()

  // Just that message leaves the network, and the rest stay in order, ahead of any replies.
  claim (old @network).items().without(index).is_prefix_of(@network.items())

  message = @network.remove(index)
  edit worker = @workers[message.to] else return
  worker.receive(message)
  send_all(edit worker, edit @network)
}

// Loses one message, which is numbered as for `deliver`.
pub fn Cluster.lose(edit self, index: Size = 0) {
  require index < @messages_in_flight()
  claim @network.items() == (old @network).items().without(index)
  claim identical(self, Cluster { ..old self, network: @network })

  _ = @network.remove(index)
}

// Delivers messages until there are none left. If one was lost, that can leave workers waiting,
// since a cluster never tries again by itself.
pub fn Cluster.run(edit self) fails WorkerError {
  while @messages_in_flight() > 0 { @deliver() }
}

// Wipes a machine's memory. What it has already sent may still arrive, and the other workers carry
// on unaware until `recover` is called.
pub fn Cluster.kill(edit self, machine: Str) fails ClusterError {
  spec is_running = (old @layout).has_machine(machine) and not (old @dead_machines).has(machine)
  spec is_spare = (old @spares).has(machine)

  claim succeeds == (is_running or is_spare)
  claim identical(@network, old @network)
  claim @workers.size == old @workers.size
  claim every id, slot in @workers {
    if is_running and not is_spare and @layout.machine_of(id) == machine {
      slot is none
    } else {
      identical(slot, (old @workers)[id])
    }
  }

  if @spares.has(machine) {
    @spares.retain(spare => spare != machine)
    return
  }

  if not @layout.has_machine(machine) or @dead_machines.has(machine) {
    fail ClusterError.not_running(machine)
  }

  @dead_machines.push(machine)
  for id in 0..@workers.size {
    if @layout.machine_of(id) == machine { @workers[id] = none }
  }
}

// Moves the dead machines' workers to spares, and begins to rebuild them. Once the messages have
// been delivered, every worker has to `resume`, from the step that this returns.
//
// With `share_out`, the machines that are left over when the spares run out are shared out among
// the running ones. It then only fails with :no_spare if a worker can't be placed.
pub fn Cluster.recover(edit self, share_out: Bool = false) -> Step? fails ClusterError | PlanError {
  spec needed = old @dead_machines.size
  spec is_short = old @spares.size < needed

  claim if not (is_short and share_out) { (fails ClusterError.no_spare) == is_short }
  claim if fails ClusterError.no_spare {
    identical(self, old self)
  } else {
    @spares == if is_short { [] } else { (old @spares)[needed..] }
  }

  // Only the dead machines' workers move, and each ends up on a spare or a running machine.
  claim if not (fails ClusterError.no_spare) {
    have_moved_off(old @layout, old @dead_machines, old @spares, @layout)
  }

  claim (old @network).items().is_prefix_of(@network.items())

  // The caller is only given a step if every worker has begun to recover that one.
  claim if succeeds {
    every slot in @workers {
      is_recovering(slot, if result is some(step) { :step(step) } else { :start })
    }
  }

  if @spares.size < @dead_machines.size and not share_out { fail ClusterError.no_spare }

  // It works on a copy, so that a failure moves nobody.
  @layout = without_dead(copy @layout, @dead_machines, @spares)
  @spares.remove_range(0, min(@spares.size, @dead_machines.size))
  @dead_machines.clear()

  @epoch += 1
  var reports = List<Report>()
  for id, edit slot in @workers {
    var worker = slot.take() else Worker.spare(@layout, id, @epoch, @buffers)
    reports.push(worker.halt(@epoch) catch _ { panic("the epoch is new") })
    slot = worker
  }

  plan = Plan.new(@layout, reports)
  for id, edit slot in @workers {
    invariant every done in 0..id { is_recovering(@workers[done], plan.terms.point) }

    edit worker = slot else panic("every dead worker was replaced")
    worker.recover(plan) catch _ { panic("the plan was made from this worker's report") }
    send_all(edit worker, edit @network)
  }

  plan.step()
}

// Gives each dead machine a spare while they last, and shares out the rest.
fn without_dead(take layout: Layout, dead_machines: [Text], spares: [Text]) -> Layout
    fails ClusterError {
  claim if fails {
    fails ClusterError.no_spare and spares.size < dead_machines.size
  }

  claim if succeeds { have_moved_off(old layout, dead_machines, spares, result) }

  for at, dead in dead_machines {
    invariant layout.worker_count() == (old layout).worker_count()
    invariant every id in 0..layout.worker_count() {
      was_on = (old layout).machine_of(id)
      now_on = layout.machine_of(id)
      if is_among(was_on, dead_machines[..at]) {
        is_among(now_on, spares)
          or ((old layout).has_machine(now_on) and not is_among(now_on, dead_machines))
      } else {
        now_on == was_on
      }
    }

    if spares.get(at) is some(spare) {
      layout.replace(dead, spare) catch _ { panic("a spare has no workers") }
      continue
    }

    running = layout.machines().difference(Set.of(dead_machines)).keys()
    layout.share_out(dead, running) catch error {
      if error is :no_place(_) { fail ClusterError.no_spare }
      panic("a dead machine has workers, and isn't running")
    }
  }

  layout
}

spec fn have_moved_off(before: Layout, dead: [Text], spares: [Text], after: Layout) -> Bool {
  after.worker_count() == before.worker_count() and every id in 0..after.worker_count() {
    now_on = after.machine_of(id)
    if is_among(before.machine_of(id), dead) {
      is_among(now_on, spares) or (before.has_machine(now_on) and not is_among(now_on, dead))
    } else {
      now_on == before.machine_of(id)
    }
  }
}

spec fn is_recovering(slot: Worker?, point: Point) -> Bool {
  slot is some(worker) and worker.status == :recovering and worker.round.point == point
}

fn send_all(edit worker: Worker, edit network: Network) {
  claim is_unchanged(old worker, worker)
  claim (old network).items().is_prefix_of(network.items())

  while worker.next_message() is some(message) { network.push(message) }
}
