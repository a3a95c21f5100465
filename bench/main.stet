// Times three checkpoints and a recovery, and checks every byte that comes back.
//
//     bench MACHINES WORKERS_PER_MACHINE MEAN_KIB_PER_WORKER
import neighbors { Cluster }
import ./cluster_rig { ClusterRig }
import ./measure { measure }

fn main() -> u8 {
  measure("bench", checkpoints: 3, deaths: 1, machines => ClusterRig {
    cluster: Cluster.new(machines),
  })
}
