// A worker's process may be started again by `Worker.new`, with no recovery, and save other bytes.
import neighbors { PlanError, Worker }
import ./job { Job, first_states }

fn Job.restart(edit self, id: Int, step: Int, state: Str) {
  @workers[id] = Worker.new(@layout, id, job: @id)
  @save_one(id, step, state)
}

test "a process that restarts at any point of a checkpoint spoils nobody's bytes" {
  var job = Job.new(id: 7)
  job.save(100, first_states)
  for _ in 0..each(0..=24) { job.deliver() }
  job.restart(1, 100, "bbbb")
  job.run_past_refusals()
  job.try_again()
  job.run_past_refusals()

  job.replace(each("ash", "birch", "cedar"), "dogwood")
  job.begin_recovery() catch PlanError(error) {
    expect error == :lost
    return
  }

  job.run()
  states = List.filled_by(3, id => job.workers[id].resume()?.state.utf8_lossy() else "start")
  expect states == ["AAAA", "BBBB", "CCCC"]
    or states == ["AAAA", "bbbb", "CCCC"]
    or states == ["start", "start", "start"]
}
