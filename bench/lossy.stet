// Does what main.stet does, but loses one message in a thousand. Whenever the network goes quiet,
// every worker tries again.
//
//     lossy MACHINES WORKERS_PER_MACHINE MEAN_KIB_PER_WORKER
import neighbors { Cluster }
import random
import ./cluster_rig { ClusterRig }
import ./measure { measure }

fn main() -> u8 {
  measure("lossy", checkpoints: 3, deaths: 1, machines => {
    ClusterRig { cluster: Cluster.new(machines), losses: random.new(1) }
  })
}
