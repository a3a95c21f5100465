// A job is started again on the same machines and ports, so an earlier job's messages can reach it.
import neighbors { JobId, Message, PlanError, Worker, WorkerError }
import ./job { Job, first_states, second_states, via_bytes }

test "a job runs with any id, or with none" (id: JobId?) {
  var job = Job.new(id: id)
  job.complete(100, first_states)
  job.expect_to_outlive_birch(100, first_states)
}

// Returns every message of job 1's checkpoint.
fn first_jobs_messages() -> List<Message> {
  var job = Job.new(id: 1), kept = List<Message>()
  job.save(100, first_states)
  while job.network.first() is some(message) {
    kept.push(message)
    job.deliver()
  }

  kept
}

test "an earlier job's messages don't spoil what a spare resumes with" {
  var job = Job.new(id: 2)
  job.save(100, second_states)
  for message in first_jobs_messages() {
    job.workers[message.to].receive(message) catch _ {}
  }

  job.run()

  job.expect_to_outlive_birch(100, second_states)
}

fn Job.expect_to_refuse(edit self, messages: [Message]) {
  before = copy self
  for message in messages {
    expect @workers[message.to].receive(message) fails :wrong_job
  }

  expect self == before
}

type Arrival = before_saving | while_saving | while_halted

test "an earlier job's messages are refused before a save, during one and while halted" {
  strays = first_jobs_messages()
  arrival = each(Arrival.all)
  var job = Job.new(id: 2)
  if arrival == :before_saving { job.expect_to_refuse(strays) }
  job.save(100, second_states)
  if arrival == :while_saving { job.expect_to_refuse(strays) }
  job.run()
  expect job.workers.all(worker => worker.completed_step() == 100)

  job.replace_birch()
  reports = job.halt(1)
  if arrival == :while_halted { job.expect_to_refuse(strays) }
  job.recover(job.plan(reports))
  job.expect_to_resume(100, second_states)
}

test "an earlier job's tries are refused, whatever they ask for" {
  var earlier = Job.new(id: 1), job = Job.new(id: 2)
  earlier.save(100, first_states)
  for _ in 0..each(0..24) { earlier.deliver() }
  earlier.network.clear()
  earlier.try_again()
  strays = earlier.network.into_list()

  job.save(100, second_states)
  job.expect_to_refuse(strays)
  job.run()
  job.expect_to_refuse(strays)
}

// Has completed step 100, and lost birch.
fn job_without_birch(id: JobId, states: [Text]) -> Job {
  var job = Job.new(id: id)
  job.complete(100, states)
  job.replace_birch()
  job
}

test "a spare that was started for another job, or for none, is named and can be started again" {
  var job = job_without_birch(2, second_states)
  job.workers[1] = Worker.spare(job.layout, 1, epoch: 1, job: each(some(1), none))
  expect job.begin_recovery(1) fails PlanError.wrong_job(1)

  job.workers[1] = Worker.spare(job.layout, 1, epoch: 2, job: 2)
  job.begin_recovery(2)
  job.expect_to_resume(100, second_states)
}

test "another job's report is named even if it's one too many, and from another epoch" {
  var first = job_without_birch(1, first_states), second = job_without_birch(2, second_states)
  reports = second.halt(1) + [first.halt(7)[2]]
  expect second.plan(reports) fails PlanError.wrong_job(2)
}

test "of several reports from another job, the first is named" {
  var job = Job.new(id: 7), other = Job.new(id: 6)
  job.complete(100, first_states)
  other.complete(100, first_states)
  own = job.halt(1)
  strays = other.halt(1)
  expect job.plan([own[0], strays[2], strays[1]]) fails PlanError.wrong_job(2)
  expect job.plan([own[0], strays[1], strays[2]]) fails PlanError.wrong_job(1)
}

test "a halted worker refuses another job's plan, and then takes its own" {
  var first = job_without_birch(1, first_states), second = job_without_birch(2, second_states)
  first_reports = first.halt(1)
  reports = second.halt(1)
  stray = first.plan(first_reports)
  expect second.workers[0].recover(stray) fails :wrong_job
  expect second.workers[0].status == :halted

  second.recover(second.plan(reports))
  second.expect_to_resume(100, second_states)
}

test "the errors say that it's another job" {
  expect "{WorkerError.wrong_job}" == "that message or plan is from another job"
  expect "{PlanError.wrong_job(1)}" == "worker 1 was started for another job"
}

test "a stray report is dropped along with its worker's own, which is asked for again" {
  var first = job_without_birch(1, first_states), second = job_without_birch(2, second_states)
  reports = second.halt(1)
  expect second.plan([first.halt(1)[2]] + reports) fails PlanError.wrong_job(2)

  second.recover(second.plan(reports[..2] + [via_bytes(second.workers[2].halt(1))]))
  second.expect_to_resume(100, second_states)
}
