// The proofs would hold of a Job in which nothing ever got done, so these show that things do.
import ./layout { Layout }
import ./message { Message }
import ./worker { Buffers, Saved }

const tiny = [Buffers { size: 2, count: 2 }; 6]

fn state_of(id: Int, step: Int) -> List<u8> { concat(["{step}:", "{id}".repeat(3 * id)]) }

// Sends and delivers each new message once, until there are no more.
fn Job.settle(edit self) {
  var next = @network.size
  loop {
    for id in 0..@workers.size {
      while not @workers[id].mailbox.outbox.is_empty() { @send(id) }
    }

    if next == @network.size { return }
    @deliver(next)
    next += 1
  }
}

// Has a checkpoint of step 10. The even workers are one group, and the odd ones are the other.
fn saved_job() -> Job {
  var job = Job.new(Layout.new(["a", "a", "b", "b", "c", "c"]), tiny, job: 2)
  for id in 0..6 { job.save(id, 10, state_of(id, 10)) }
  job.settle()
  job
}

test "a job resumes after a failure, even if every message so far then arrives again" {
  var job = saved_job()
  savers = each(0, 5, 6)
  for id in 0..savers { job.save(id, 20, state_of(id, 20)) }
  job.settle()

  job.kill(each([0, 1], [4, 5]), tiny)
  for id in 0..6 { job.recover(id) }
  job.settle()
  for index in reverse 0..job.network.size { job.deliver(index) }

  step = if savers == 6 { 20 } else { 10 }
  expect job.promised == :step(step)
  for id in 0..6 {
    expect job.resume(id) == Saved { step, state: state_of(id, step) }
  }
}

test "a job resumes after a machine is shared out" {
  var job = saved_job()
  job.share_out("a", ["b", "d", "e"])
  expect job.layout.machine_of(0) == "d" and job.layout.machine_of(1) == "e"

  job.kill([0, 1], tiny)
  for id in 0..6 { job.recover(id) }
  job.settle()
  for id in 0..6 {
    expect job.resume(id) == Saved { step: 10, state: state_of(id, 10) }
  }
}

test "a job whose roll calls were all lost completes its checkpoint once the workers try again" {
  var job = saved_job()
  for id in 0..6 {
    job.save(id, 20, state_of(id, 20))
    job.send(id)
  }

  job.settle()
  expect job.promised == :step(10)

  for id in 0..6 { job.try_again(id) }
  job.settle()
  expect job.promised == :step(20)
}

test "a job's own messages and plan change nothing once they have another id" {
  var job = saved_job()
  job.kill([0, 1], tiny)
  before = copy job
  for message in before.network { job.deliver_stray(message.to, Message { ..message, job: 1 }) }
  var plan = copy job.plan else panic("there's a plan")
  plan.terms.job = 1
  job.give_stray_plan(0, plan)
  expect job.workers == before.workers
}

test "a job that has lost two members of a group has no plan, and can't resume" {
  var job = saved_job()
  job.kill([0, 2], tiny)
  for id in 0..6 { job.recover(id) }
  job.settle()
  expect job.plan is none
  expect job.resume(1) fails :not_now(:halted)
}

test "what was rolled back is forgotten, and what's saved since is kept" {
  var job = saved_job()
  for id in 0..5 { job.save(id, 20, [1]) }
  job.settle()
  job.kill([], tiny)
  for id in 0..6 { job.recover(id) }
  job.settle()

  _ = job.resume(0)
  job.save(0, 20, [2])
  _ = job.resume(1)
  expect job.saved.get((0, 20)) == [2] and not job.saved.has((1, 20)) and job.saved.has((1, 10))
}

test "a job resumes despite late orders, another layout's messages and a worker that was replaced" {
  var job = saved_job()
  var replaced = copy job.workers[2]
  job.kill([0, 1], tiny)
  late = job.plan else panic("there's a plan")
  for id in 0..6 { job.recover(id) }
  job.settle()

  job.kill([2, 3], tiny, [late])
  _ = replaced.halt(job.epoch)
  job.give_plan_to_replaced(edit replaced)
  expect replaced.status == :halted

  for id in 0..6 {
    job.give_late_orders(id, late)
    job.deliver_stray(id, Message { ..job.network[0], to: id, layout_digest: 0 })
    job.recover(id)
  }

  job.settle()
  for id in 0..6 {
    expect job.resume(id) == Saved { step: 10, state: state_of(id, 10) }
  }
}
