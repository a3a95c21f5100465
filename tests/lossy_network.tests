// Runs drawn jobs on a network that loses, repeats and reorders messages, while the workers try
// again at any moment. Their layouts and buffers are drawn too, but they all halt at once.
import neighbors { Buffers, Message, Plan }
import random
import ./history { History }
import ./job { Job }
import ./machines { SmallGroupSize, machines_with }

type LossyRun {
  job: Job,
  rng: random.Rng,
  history: History = History.of_states_under(24),
  // Each worker's own, which its spare has too.
  buffers: List<Buffers>,
  // Any of these may arrive again.
  delivered: List<Message> = [],
  // Each worker saves steps 1, 2 and so on, up to this one.
  last_step: Int = 0,
  plan: Plan? = none,
}

type MachineCount = Int where 2 <= it <= 6

data Setup { machines: MachineCount, has_pairs: Bool, group_size: SmallGroupSize, seed: u64 }

fn LossyRun.new(setup: Setup) -> LossyRun {
  var rng = random.new(setup.seed)
  machines = machines_with(List.filled(setup.machines, 1 + Int(setup.has_pairs)))
  buffers = machines.map(_ => Buffers { size: 1 + rng.below(6), count: 1 + rng.below(3) })
  LossyRun { job: Job.on(machines, none, setup.group_size, buffers), rng, buffers }
}

// Has a worker save, take the plan or resume, if it can.
fn LossyRun.take_turn(edit self, id: Int) {
  step = (@job.workers[id].completed_step() else 0) + 1
  match @job.workers[id].status {
    :idle => if step <= @last_step { @job.save_one(id, step, @history.draw(id, step, edit @rng)) }
    :halted => @job.recover_one(id, @plan else panic("there's a plan"))
    :resumable => expect @job.workers[id].resume()?.step == @plan?.step()
    :saving | :recovering => {}
  }
}

fn LossyRun.try_one(edit self, id: Int) {
  in_flight = @job.network.size
  @job.try_one(id)
  expect @job.network.size - in_flight <= @buffers[id].count
}

fn LossyRun.receive(edit self, message: Message) {
  awaited = @job.workers[message.to].awaited()
  @job.receive(message)
  worker = @job.workers[message.to]
  if awaited is :group(some(lacking)) {
    expect worker.awaited() is :everyone_else
      or (worker.awaited() is :group(some(left)) and 0 < left <= lacking)
  }

  @history.expect_right(message.to, worker.checkpoint())
  @delivered.push(message)
}

// Delivers any message in flight. Now and then, an earlier one arrives again.
fn LossyRun.deliver_any(edit self) {
  if @rng.below(4) == 0 and @rng.choice(@delivered) is some(repeat) { @receive(copy repeat) }
  if not @job.network.is_empty() { @receive(@job.network.remove(@rng.below(@job.network.size))) }
}

fn LossyRun.settle(edit self) {
  while not @job.network.is_empty() { @deliver_any() }
}

fn LossyRun.misbehave(edit self, times: Int) {
  for _ in 0..times {
    match @rng.below(12) {
      0 => @take_turn(@rng.below(@job.workers.size))
      1 => @try_one(@rng.below(@job.workers.size))
      2 => if not @job.network.is_empty() { @job.lose(@rng.below(@job.network.size)) }
      else => @deliver_any()
    }
  }
}

// Each worker tries once, in its own time, and nothing more is lost.
fn LossyRun.try_once_each(edit self) {
  var ids = List.filled_by(@job.workers.size, id => Int(id))
  @rng.shuffle(edit ids)
  for id in ids {
    for _ in 0..@rng.below(8) { @deliver_any() }
    @try_one(id)
  }

  @settle()
}

fn LossyRun.kill_any(edit self) {
  dead = copy @job.layout.machine_of(@rng.below(@job.workers.size))
  for id in 0..@job.workers.size {
    if @job.layout.machine_of(id) == dead { @job.start_spare(id, @buffers[id]) }
  }

  reports = @job.halt(@job.last_epoch + 1)
  @plan = @job.plan(reports)
}

fn LossyRun.expect_checkpoint(edit self, mishaps: Int) {
  @last_step = (@job.workers[0].completed_step() else 0) + 1
  @misbehave(mishaps)
  for id in 0..@job.workers.size { @take_turn(id) }
  @try_once_each()
  @job.expect_completed(@last_step)
}

fn LossyRun.expect_recovery(edit self, mishaps: Int) {
  promised = @job.workers.map(worker => worker.completed_step() else 0).max() else 0
  @kill_any()
  step = @plan?.step()
  expect (step else 0) >= promised

  @last_step = 0
  @misbehave(mishaps)
  for id in 0..@job.workers.size { @take_turn(id) }
  @try_once_each()
  for id in 0..@job.workers.size {
    @take_turn(id)
    expect @job.workers[id].status == :idle and @job.workers[id].completed_step() == step
    @history.expect_right(id, @job.workers[id].checkpoint())
  }
}

type Mishaps = Int where 0 <= it <= 1200

test "whatever was lost, one try each finishes a checkpoint or a recovery" (
  setup: Setup,
  mishaps: [Mishaps; 4],
) {
  var run = LossyRun.new(setup)
  run.expect_checkpoint(mishaps[0])
  run.expect_checkpoint(mishaps[1])
  run.expect_recovery(mishaps[2])
  run.expect_checkpoint(mishaps[3])
}

test "a death among losses and tries is survived" (setup: Setup, mishaps: [Mishaps; 4]) {
  var run = LossyRun.new(setup)
  for failure in 0..2 {
    run.last_step = 1000
    run.misbehave(2 * mishaps[2 * failure])
    run.expect_recovery(mishaps[2 * failure + 1])
  }
}

// Delivers the messages, oldest first, and returns how many that took.
fn LossyRun.deliver_in_order(edit self) -> Int {
  var count = 0
  while not @job.network.is_empty() {
    @receive(@job.network.remove(0))
    count += 1
  }

  count
}

// Some workers may not have saved or taken the plan, and some may be a checkpoint ahead.
fn LossyRun.in_any_state(setup: Setup, mishaps: Int, has_failed: Bool) -> LossyRun {
  var run = LossyRun.new(setup)
  if has_failed {
    run.expect_checkpoint(0)
    run.kill_any()
  }

  run.last_step = 1000
  run.misbehave(mishaps)
  run
}

test "a try with nothing lost costs a trip for each buffer at most, or two messages" (
  setup: Setup,
  mishaps: Mishaps,
  has_failed: Bool,
) {
  var run = LossyRun.in_any_state(setup, mishaps, has_failed)
  for id in 0..run.job.workers.size { run.try_one(id) }
  var undisturbed = copy run
  work_left = undisturbed.deliver_in_order()

  id = run.rng.below(run.job.workers.size)
  members = run.job.layout.groups[run.job.layout.seat(id).group].size
  allowed = if run.job.workers[id].awaited() is :group(_) {
    members * run.buffers[id].count
  } else {
    2
  }

  run.try_one(id)
  expect run.deliver_in_order() <= work_left + allowed
}

test "no repeat of anything that has arrived, a try included, makes a worker send or keep more" (
  setup: Setup,
  mishaps: Mishaps,
  has_failed: Bool,
) {
  var run = LossyRun.in_any_state(setup, mishaps, has_failed)
  run.try_once_each()
  before = copy run.job.workers
  for message in copy run.delivered { run.receive(message) }
  expect run.job.network.is_empty() and run.job.workers == before
}
