// A job is started again on the same machines and ports, so an earlier job's messages can reach it.
import bytes
import neighbors { JobId, Message }
import ./job { Job, first_states }

test "a job runs with any id, or with none" (id: JobId?) {
  var job = Job.new(id: id)
  job.complete(100, first_states)
  job.lose_birch()
  job.begin_recovery()
  job.expect_to_resume(100, first_states)
}

const second_states: List<Text> = ["xxxx", "yyyy", "zzzz"]

// Returns every message of job 1's checkpoint.
fn first_jobs_messages() -> List<Message> {
  var job = Job.new(id: 1), kept = List<Message>()
  job.save(100, first_states)
  while job.network.first() is some(packet) {
    kept.push(bytes.try_decode<Message>(packet.bytes) else panic("a message can be decoded"))
    job.deliver()
  }

  kept
}

test "an earlier job's messages don't spoil what a spare resumes with" {
  var job = Job.new(id: 2)
  job.save(100, second_states)
  for message in first_jobs_messages() {
    job.workers[message.to].receive(message) catch _ {}
  }

  job.run()

  job.lose_birch()
  job.begin_recovery()
  job.expect_to_resume(100, second_states)
}
