// The one program behind main.stet, as_bytes.stet, lossy.stet and share_out.stet. It times some
// checkpoints and then some recoveries, and checks every byte that comes back.
import neighbors { ClusterError, LayoutError, PlanError, Saved, Step, WorkerError, WorkerId }
import ./states { print_time, state_of }

// A job's workers, and whatever carries their messages.
pub trait Rig {
  save(edit self, id: WorkerId, step: Step, take state: List<u8>) fails ClusterError | WorkerError

  // Delivers messages until no worker is waiting.
  settle(edit self) fails ClusterError | WorkerError

  // Kills the machine that worker 0 is on, and returns how many bytes that held.
  kill(edit self) -> Int fails ClusterError
  begin_recovery(edit self) fails ClusterError | PlanError | WorkerError
  resume(edit self, id: WorkerId) -> Saved? fails ClusterError | WorkerError
}

// Reads the command's arguments, has `start` make a rig for each worker's machine, and returns the
// exit code.
pub fn measure<R: Rig>(
  command: Str,
  checkpoints: Int,
  deaths: Int,
  start: fn([Text]) -> R fails LayoutError,
) -> u8 {
  numbers = Env.args().map(arg => arg.to_int())
  [some(machine_count), some(per_machine), some(mean_kib)] = numbers else {
    Log.line("usage: {command} MACHINES WORKERS_PER_MACHINE MEAN_KIB_PER_WORKER")
    return 2
  }

  workers = machine_count * per_machine
  mean_size = mean_kib * 1024
  var rig = start(List.filled_by(workers, id => "node{id / per_machine}"))
  for step in 1..=checkpoints { time_checkpoint(edit rig, workers, step, mean_size) }

  for death in 1..=deaths {
    time_recovery(edit rig, if deaths == 1 { "rebuild" } else { "rebuild {death}" })
    for id in 0..workers {
      if rig.resume(id)?.state != state_of(id, checkpoints, mean_size) {
        Log.line("worker {id} got the wrong state back")
        return 1
      }
    }
  }

  Console.print("all {workers} workers got their bytes back")
  0
}

fn time_checkpoint(edit rig: any Rig, workers: Int, step: Step, mean_size: Size) {
  var total = 0, saving = 0s
  for id in 0..workers {
    state = state_of(id, step, mean_size)
    total += state.size
    start = Clock.monotonic()
    rig.save(id, step, state)
    saving += Clock.monotonic() - start
  }

  print_time("saving {step}", total, saving)
  start = Clock.monotonic()
  rig.settle()
  print_time("checkpoint {step}", total, Clock.monotonic() - start)
}

fn time_recovery(edit rig: any Rig, label: Str) {
  lost = rig.kill()
  start = Clock.monotonic()
  rig.begin_recovery()
  rig.settle()
  print_time(label, lost, Clock.monotonic() - start)
}
