import ./checkpoint { Parcel, RollCall, Slice }
import ./message { Body, Message }
import ./parity { Span }
import ./recovery { Plan, Terms }
import ./tests/job { Job }

const tiny = Buffers { size: 2, count: 2 }

// Workers 0 and 2 are one group, and 1 and 3 are the other.
fn two_pairs() -> Job { Job.on(["a", "a", "b", "b"], buffers: [tiny]) }

fn state_of(id: Int, step: Int) -> List<u8> { concat(["{step}:", "{id}".repeat(3 * id)]) }

fn Job.save_some(edit self, ids: [Int], step: Int) {
  for id in ids { @save_one(id, step, state_of(id, step)) }
}

fn Job.are_all_at(self, step: Int) -> Bool {
  @workers.all(worker => worker.checkpoint() == Saved { step, state: state_of(worker.id, step) })
}

test "a checkpoint completes, even if every message arrives twice" {
  var job = two_pairs()
  job.save_some([0, 1, 2, 3], 10)
  expect job.workers.all(worker => worker.status == :saving and worker.checkpoint() is none)

  job.run(copies: each(1, 2))
  expect job.are_all_at(10) and job.workers.all(worker => worker.status == :idle)
}

test "the previous checkpoint is kept until every group has finished" {
  var job = two_pairs()
  job.save_some([0, 1, 2, 3], 10)
  job.run()
  held = job.workers[0].bytes_held()

  job.save_some([0, 1, 2], 20)
  job.run(copies: each(1, 2))
  expect job.are_all_at(10) and job.workers[0].bytes_held() == 2 * held

  job.save_some([3], 20)
  job.run()
  expect job.are_all_at(20) and job.workers[0].bytes_held() == held
}

test "a worker saves one checkpoint at a time, and only of a later step" {
  var job = two_pairs()
  job.save_some([0, 1, 2, 3], 10)
  expect job.workers[0].save(20, []) fails :not_now(:saving)

  job.run()
  expect job.workers[0].save(10, []) fails :step_too_old(10)
}

test "different steps never make one checkpoint, within a group or between groups" {
  var job = two_pairs()
  (some_ids, other_ids) = each(([0, 1], [2, 3]), ([0, 2], [1, 3]))
  job.save_some(some_ids, 10)
  job.save_some(other_ids, 11)
  expect job.run() fails :steps_differ
  expect job.workers.all(worker => worker.checkpoint() is none)
}

test "a message that makes no sense is refused" {
  var job = two_pairs()
  job.save_some([0], 10)
  span = Span { start: 0, end: 2 }
  bodies: List<Body> = [
    :commit,
    :finished(4),
    :roll_call(RollCall { asker: 2, sizes: [0, 0], digests: [none, none] }),
    :roll_call(RollCall { asker: 1, sizes: [0], digests: [none, none] }),
    :roll_call(RollCall { asker: 1, sizes: [0, 0], digests: [none] }),
    :parcel(Parcel { asker: 2, slice: Slice { stripe: 0, span }, sum: [], digest_sum: 0 }),
    :parcel(Parcel { asker: 1, slice: Slice { stripe: 2, span }, sum: [], digest_sum: 0 }),
    :parcel(Parcel {
      asker: 1,
      slice: Slice { stripe: 1, span: Span { start: 2, end: 2 } },
      sum: [],
      digest_sum: 0,
    }),
    :parcel(Parcel { asker: 0, slice: Slice { stripe: 0, span }, sum: [1], digest_sum: 0 }),
  ]

  // The worker's own roll call has the right job, layout and round.
  own = job.network[0]
  for body in bodies {
    expect job.workers[0].receive(Message { ..own, to: 0, body }) fails :bad_message
  }

  expect job.workers[0].receive(Message { ..own, to: 1, body: :finished(1) }) fails :bad_message
}

// Replaces some workers with spares, halts everyone, and returns the plan.
fn Job.kill_and_plan(edit self, dead: [Int]) -> Plan {
  for id in dead { @start_spare(id, tiny) }
  reports = @halt(@last_epoch + 1)
  @plan(reports)
}

fn Job.kill_and_resume(edit self, dead: [Int]) {
  plan = @kill_and_plan(dead)
  @recover(plan)
  @run()
  for edit worker in @workers { expect worker.resume()?.step == plan.step() }
}

test "a machine's workers are rebuilt while the next checkpoint is half made" {
  var job = two_pairs()
  job.save_some([0, 1, 2, 3], 10)
  job.run()
  job.save_some([0, 1, 2], 20)
  job.run()

  job.kill_and_resume(each([0, 1], [2, 3]))
  expect job.are_all_at(10)

  job.save_some([0, 1, 2, 3], 20)
  job.run()
  expect job.are_all_at(20)
}

test "a failure during the first checkpoint sends everyone back to the beginning" {
  var job = two_pairs()
  job.save_some([0, 2], 10)
  job.run()

  job.kill_and_resume([0, 1])
  expect job.workers.all(worker => worker.checkpoint() is none and worker.bytes_held() == 0)
}

test "a worker can't save again until it has gone back to the checkpoint" {
  var job = two_pairs()
  plan = job.kill_and_plan([2, 3])
  expect job.workers[0].save(10, []) fails :not_now(:halted)

  job.recover(plan)
  expect job.workers[0].resume() fails :not_now(:recovering)

  job.run()
  expect job.workers[0].save(10, []) fails :not_now(:resumable)
}

test "an old epoch, an old plan and a plan for a step that isn't held are refused" {
  var job = two_pairs()
  expect job.workers[0].halt(0) fails :wrong_epoch

  old_plan = job.kill_and_plan([])
  expect job.workers[0].halt(2) == job.workers[0].halt(2)
  expect job.workers[0].halt(1) fails :wrong_epoch
  expect job.workers[0].recover(old_plan) fails :wrong_epoch
  terms = Terms { ..old_plan.terms, epoch: 2, point: :step(99) }
  expect job.workers[0].recover(Plan { terms }) fails :bad_plan
}

test "a spare that was told to start from the beginning counts as a survivor" {
  var job = two_pairs()
  plan = job.kill_and_plan([0])
  job.workers[0].recover(plan)
  expect job.workers[0].recover(plan) fails :not_now(:recovering)
  expect job.workers[0].halt(2).held == [:start]
}

test "parity travels in a few small buffers, however large the states are" {
  var job = two_pairs(), most_parcels = 0
  job.save(10, List.filled(4, "7".repeat(1000)))
  while not job.network.is_empty() {
    most_parcels = max(most_parcels, job.network.count(message => message.body is :parcel(_)))
    if job.network[0].body is :parcel(parcel) { expect parcel.sum.size <= 2 }
    job.deliver()
  }

  expect most_parcels == 4 * 2 and job.workers.all(worker => worker.completed_step() == 10)
}

fn entries_kept(worker: Worker) -> Int {
  worker.mailbox.early.size + worker.as_leader.tries_heard.size
}

fn Job.try_times(edit self, times: Int) {
  for _ in 0..times {
    @try_again()
    @run(copies: 2)
  }
}

fn Job.expect_tries_not_to_pile_up(edit self) {
  @run()
  @try_times(1)
  kept = @workers.map(entries_kept)
  @try_times(1000)
  expect @workers.map(entries_kept) == kept
}

test "tries don't pile up at a worker that's slow to save, or to take the plan" {
  slow = each(0..4)
  others = [0, 1, 2, 3].filter(id => id != slow)
  var job = two_pairs()
  job.save_some(others, 10)
  job.expect_tries_not_to_pile_up()

  job.save_some([slow], 10)
  job.run()
  plan = job.kill_and_plan(each([0, 1], [2, 3]))
  for id in others { job.recover_one(id, plan) }
  job.expect_tries_not_to_pile_up()

  job.recover_one(slow, plan)
  job.run()
  expect job.are_all_at(10) and job.workers.all(worker => worker.status == :resumable)
}

test "no try completes a checkpoint that was saved with different steps" {
  var job = two_pairs()
  (some_ids, other_ids) = each(([0, 1], [2, 3]), ([0, 2], [1, 3]))
  job.save_some(some_ids, 10)
  job.save_some(other_ids, 11)
  for _ in 0..20 {
    job.try_times(1) catch :steps_differ { job.network.clear() }
  }

  expect job.workers.all(worker => worker.status == :saving and worker.checkpoint() is none)
}

test "a spare refuses the orders of any recovery before its own" {
  var job = two_pairs()
  old_plan = job.kill_and_plan([1])
  var spare = Worker.spare(job.layout, 1, epoch: 2)
  expect spare.halt(each(0, 1)) fails :wrong_epoch
  expect spare.recover(old_plan) fails :wrong_epoch
  expect spare == Worker.spare(job.layout, 1, epoch: 2)
}
