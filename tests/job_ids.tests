// A job is started again on the same machines and ports, so an earlier job's messages can reach it.
import neighbors { JobId }
import ./job { Job, first_states }

test "a job runs with any id, or with none" (id: JobId?) {
  var job = Job.new(id: id)
  job.complete(100, first_states)
  job.lose_birch()
  job.begin_recovery()
  job.expect_to_resume(100, first_states)
}
