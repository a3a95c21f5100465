// A launcher's halt and plan may arrive again, long after their recovery, and at another process.
import neighbors { PlanError }
import ./job { Job, first_states }

test "late orders to a new spare don't hide that too much was lost" {
  var job = Job.new(id: 7)
  job.complete(100, first_states)
  job.lose_birch()
  plan = job.begin_recovery(1)

  job.replace("cedar", "elm")
  if each(false, true) { job.repeat_orders(2, 1, plan) }
  job.run_past_refusals()
  expect job.begin_recovery(2) fails PlanError.lost
}

test "late orders to start from the beginning don't make one death lose a checkpoint" {
  var job = Job.new(id: 7)
  job.lose_birch()
  plan = job.begin_recovery(1)
  job.expect_to_start_over()
  job.complete(100, first_states)

  (dead, id) = each(("cedar", 2), ("dogwood", 1))
  job.replace(dead, "elm")
  job.repeat_orders(id, 1, plan)
  job.run_past_refusals()
  job.begin_recovery(2)
  job.expect_to_resume(100, first_states)
}

test "a machine that has rebooted is its own spare, with no move" {
  var job = Job.new(id: 7)
  job.complete(100, first_states)
  job.start_spares_on("birch")
  job.begin_recovery()
  job.expect_to_resume(100, first_states)
}
