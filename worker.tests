import ./checkpoint { Slice }
import ./layout { Layout }
import ./message { Body, Message, Parcel, RollCall, Round }
import ./parity { Span }
import ./recovery { Plan }

// Workers 0 and 2 are one group, and 1 and 3 are the other.
fn layout() -> Layout { Layout.new(["a", "a", "b", "b"]) }

const tiny = Buffers { size: 2, count: 2 }

fn two_pairs() -> List<Worker> { List.filled_by(4, id => Worker.new(layout(), id, tiny)) }

// Delivers messages until there are none left, and each of them `copies` times.
fn settle(edit workers: List<Worker>, copies: Int = 1) {
  var network = Deque<Message>()
  loop {
    for edit worker in workers {
      while worker.next_message() is some(message) { network.push_back(message) }
    }

    message = network.pop_front() else return
    for _ in 0..copies { workers[message.to].receive(message) }
  }
}

fn state_of(id: Int, step: Int) -> List<u8> { concat(["{step}:", "{id}".repeat(3 * id)]) }

fn save(edit workers: List<Worker>, ids: [Int], step: Int) {
  for id in ids { workers[id].save(step, state_of(id, step)) }
}

fn are_all_at(workers: [Worker], step: Int) -> Bool {
  workers.all(worker => {
    worker.checkpoint() is some(saved)
      and saved.step == step
      and saved.state == state_of(worker.id, step)
  })
}

test "a checkpoint completes, even if every message arrives twice" {
  var workers = two_pairs()
  save(edit workers, [0, 1, 2, 3], 10)
  expect workers.all(worker => worker.status == :saving and worker.checkpoint() is none)

  settle(edit workers, copies: each(1, 2))
  expect are_all_at(workers, 10) and workers.all(worker => worker.status == :idle)
}

test "the previous checkpoint is kept until every group has finished" {
  var workers = two_pairs()
  save(edit workers, [0, 1, 2, 3], 10)
  settle(edit workers)
  held = workers[0].bytes_held()

  save(edit workers, [0, 1, 2], 20)
  settle(edit workers, copies: each(1, 2))
  expect are_all_at(workers, 10) and workers[0].bytes_held() == 2 * held

  save(edit workers, [3], 20)
  settle(edit workers)
  expect are_all_at(workers, 20) and workers[0].bytes_held() == held
}

test "a worker saves one checkpoint at a time, and only of a later step" {
  var workers = two_pairs()
  save(edit workers, [0, 1, 2, 3], 10)
  expect workers[0].save(20, []) fails :not_now(:saving)

  settle(edit workers)
  expect workers[0].save(10, []) fails :step_too_old(10)
}

test "different steps never make one checkpoint, within a group or between groups" {
  var workers = two_pairs()
  (some_ids, other_ids) = each(([0, 1], [2, 3]), ([0, 2], [1, 3]))
  save(edit workers, some_ids, 10)
  save(edit workers, other_ids, 11)
  expect settle(edit workers) fails :steps_differ
  expect workers.all(worker => worker.checkpoint() is none)
}

test "a message that makes no sense is refused" {
  var workers = two_pairs()
  save(edit workers, [0], 10)
  span = Span { start: 0, end: 2 }
  bodies: List<Body> = [
    :commit,
    :finished(4),
    :roll_call(RollCall { asker: 2, sizes: [0, 0], digests: [none, none] }),
    :roll_call(RollCall { asker: 1, sizes: [0], digests: [none, none] }),
    :roll_call(RollCall { asker: 1, sizes: [0, 0], digests: [none] }),
    :parcel(Parcel { asker: 2, slice: Slice { stripe: 0, span }, sum: [], digest_sum: 0 }),
    :parcel(Parcel { asker: 1, slice: Slice { stripe: 2, span }, sum: [], digest_sum: 0 }),
    :parcel(Parcel {
      asker: 1,
      slice: Slice { stripe: 1, span: Span { start: 2, end: 2 } },
      sum: [],
      digest_sum: 0,
    }),
    :parcel(Parcel { asker: 0, slice: Slice { stripe: 0, span }, sum: [1], digest_sum: 0 }),
  ]

  round = workers[0].round
  layout_digest = layout().digest
  for body in bodies {
    expect workers[0].receive(Message {
      to: 0,
      job: none,
      layout_digest,
      round,
      body,
    }) fails :bad_message
  }

  expect workers[0].receive(Message {
    to: 1,
    job: none,
    layout_digest,
    round,
    body: :finished(1),
  }) fails :bad_message
}

// Replaces some workers with spares, halts everyone, and returns the plan.
fn lose(edit workers: List<Worker>, dead: [Int], epoch: Size) -> Plan {
  for id in dead { workers[id] = Worker.spare(layout(), id, epoch, tiny) }
  Plan.new(layout(), List.filled_by(workers.size, id => workers[id].halt(epoch)))
}

fn recover_all(edit workers: List<Worker>, plan: Plan) {
  for edit worker in workers { worker.recover(plan) }
  settle(edit workers)
  for edit worker in workers { expect worker.resume()?.step == plan.step() }
}

test "a machine's workers are rebuilt while the next checkpoint is half made" {
  var workers = two_pairs()
  save(edit workers, [0, 1, 2, 3], 10)
  settle(edit workers)
  save(edit workers, [0, 1, 2], 20)
  settle(edit workers)

  recover_all(edit workers, lose(edit workers, each([0, 1], [2, 3]), 1))
  expect are_all_at(workers, 10)

  save(edit workers, [0, 1, 2, 3], 20)
  settle(edit workers)
  expect are_all_at(workers, 20)
}

test "a failure during the first checkpoint sends everyone back to the beginning" {
  var workers = two_pairs()
  save(edit workers, [0, 2], 10)
  settle(edit workers)

  recover_all(edit workers, lose(edit workers, [0, 1], 1))
  expect workers.all(worker => worker.checkpoint() is none and worker.bytes_held() == 0)
}

test "a worker can't save again until it has gone back to the checkpoint" {
  var workers = two_pairs()
  plan = lose(edit workers, [2, 3], 1)
  expect workers[0].save(10, []) fails :not_now(:halted)

  for edit worker in workers { worker.recover(plan) }
  expect workers[0].resume() fails :not_now(:recovering)

  settle(edit workers)
  expect workers[0].save(10, []) fails :not_now(:resumable)
}

test "an old epoch, an old plan and a plan for a step that isn't held are refused" {
  var workers = two_pairs()
  expect workers[0].halt(0) fails :wrong_epoch

  old_plan = lose(edit workers, [], 1)
  expect workers[0].halt(2) == workers[0].halt(2)
  expect workers[0].halt(1) fails :wrong_epoch
  expect workers[0].recover(old_plan) fails :wrong_epoch
  expect workers[0].recover(Plan { ..old_plan, epoch: 2, point: :step(99) }) fails :bad_plan
}

test "a spare that was told to start from the beginning counts as a survivor" {
  var workers = two_pairs()
  plan = lose(edit workers, [0], 1)
  workers[0].recover(plan)
  expect workers[0].recover(plan) fails :not_now(:recovering)
  expect workers[0].halt(2).held == [:start]
}

test "parity travels in a few small buffers, however large the states are" {
  var workers = two_pairs(), network = Deque<Message>(), most_parcels = 0
  for edit worker in workers { worker.save(10, List.filled(1000, u8(7))) }
  loop {
    for edit worker in workers {
      while worker.next_message() is some(message) { network.push_back(message) }
    }

    most_parcels = max(most_parcels, network.count(message => message.body is :parcel(_)))
    message = network.pop_front() else break
    if message.body is :parcel(parcel) { expect parcel.sum.size <= 2 }
    workers[message.to].receive(message)
  }

  expect most_parcels == 4 * 2 and workers.all(worker => worker.completed_step() == 10)
}

fn entries_kept(worker: Worker) -> Int { worker.early.size + worker.tries_heard.size }

fn try_all(edit workers: List<Worker>, times: Int) {
  for _ in 0..times {
    for edit worker in workers { worker.try_again() }
    settle(edit workers, copies: 2)
  }
}

fn expect_tries_not_to_pile_up(edit workers: List<Worker>) {
  settle(edit workers)
  try_all(edit workers, 1)
  kept = workers.map(entries_kept)
  try_all(edit workers, 1000)
  expect workers.map(entries_kept) == kept
}

test "tries don't pile up at a worker that's slow to save, or to take the plan" {
  slow = each(0..4)
  others = [0, 1, 2, 3].filter(id => id != slow)
  var workers = two_pairs()
  save(edit workers, others, 10)
  expect_tries_not_to_pile_up(edit workers)

  save(edit workers, [slow], 10)
  settle(edit workers)
  plan = lose(edit workers, each([0, 1], [2, 3]), 1)
  for id in others { workers[id].recover(plan) }
  expect_tries_not_to_pile_up(edit workers)

  workers[slow].recover(plan)
  settle(edit workers)
  expect are_all_at(workers, 10) and workers.all(worker => worker.status == :resumable)
}

test "no try completes a checkpoint that was saved with different steps" {
  var workers = two_pairs()
  (some_ids, other_ids) = each(([0, 1], [2, 3]), ([0, 2], [1, 3]))
  save(edit workers, some_ids, 10)
  save(edit workers, other_ids, 11)
  for _ in 0..20 {
    try_all(edit workers, 1) catch :steps_differ {}
  }

  expect workers.all(worker => worker.status == :saving and worker.checkpoint() is none)
}

test "a spare refuses the orders of any recovery before its own" {
  var workers = two_pairs()
  old_plan = lose(edit workers, [1], 1)
  var spare = Worker.spare(layout(), 1, epoch: 2)
  expect spare.halt(each(0, 1)) fails :wrong_epoch
  expect spare.recover(old_plan) fails :wrong_epoch
  expect spare == Worker.spare(layout(), 1, epoch: 2)
}
