// Kills a machine and shares it out, again and again, and checks every byte that comes back.
//
//     share_out MACHINES WORKERS_PER_MACHINE MEAN_KIB_PER_WORKER
import neighbors { Cluster }
import ./cluster_rig { ClusterRig }
import ./measure { measure }

fn main() -> u8 {
  measure("share_out", checkpoints: 1, deaths: 3, machines => {
    // The groups are small enough to leave room on a job of 8 machines.
    ClusterRig { cluster: Cluster.new(machines, group_size: 4), shares_out: true }
  })
}
