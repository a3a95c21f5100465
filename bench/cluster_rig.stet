// Runs a benchmark on a Cluster.
import neighbors { Cluster, Saved, Step, WorkerId }
import random
import ./measure { Rig }

pub data ClusterRig {
  cluster: Cluster,
  // Whether a dead machine is shared out, and not replaced by a spare.
  shares_out: Bool = false,
  // If there's one, it picks a message in a thousand to lose.
  losses: random.Rng? = none,
}

pub ClusterRig is Rig {
  fn save(edit self, id: WorkerId, step: Step, take state: List<u8>) {
    @cluster.save(id, step, state)
  }

  fn settle(edit self) {
    if edit @losses is some(rng) {
      run_with_losses(edit @cluster, edit rng)
    } else {
      @cluster.run()
    }
  }

  fn kill(edit self) -> Int {
    dead = copy @cluster.layout.machine_of(0)
    var lost = 0
    for id in 0..@cluster.layout.worker_count() {
      if @cluster.layout.machine_of(id) == dead { lost += @cluster.worker(id).bytes_held() }
    }

    if not @shares_out { @cluster.add_spare("spare for {dead}") }
    @cluster.kill(dead)
    lost
  }

  fn begin_recovery(edit self) { _ = @cluster.recover(@shares_out) }

  fn resume(edit self, id: WorkerId) -> Saved? { @cluster.resume(id) }
}

// Whenever the network goes quiet, every worker tries again.
fn run_with_losses(edit cluster: Cluster, edit rng: random.Rng) {
  var lost = 0, tries = 0
  loop {
    while cluster.messages_in_flight() > 0 {
      if rng.below(1000) == 0 {
        cluster.lose()
        lost += 1
      } else {
        cluster.deliver()
      }
    }

    for id in 0..cluster.layout.worker_count() { cluster.try_again(id) }
    if cluster.messages_in_flight() == 0 { break }
    tries += 1
  }

  Console.print("messages lost: {lost}, and times that the workers tried again: {tries}")
}
