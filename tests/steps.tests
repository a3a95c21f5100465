// A step is the simulation's own count, so no value of it is special.
import ./job { Job, first_states }

test "a negative step is saved and recovered like any other, and step 0 comes after it" {
  var job = Job.new(id: 7)
  job.complete(-5, first_states)
  for id, state in first_states { expect job.save_one(id, -5, state) fails :step_too_old(-5) }

  job.replace("ash", "dogwood")
  job.begin_recovery()
  job.expect_to_resume(-5, first_states)
  job.complete(0, first_states)
}
