// Runs drawn jobs on a network that loses, repeats and reorders messages, while the workers try
// again at any moment.
import neighbors { Buffers, Layout, Message, Plan, Saved, Worker }
import random

type Job {
  layout: Layout,
  buffers: List<Buffers>,
  workers: List<Worker>,
  rng: random.Rng,
  network: List<Message> = [],
  // Any of these may arrive again.
  delivered: List<Message> = [],
  // Each worker saves steps 1, 2 and so on, up to this one.
  last_step: Int = 0,
  epoch: Size = 0,
  plan: Plan? = none,
  saved: Map<(Int, Int), List<u8>> = Map(),
}

type MachineCount = Int where 2 <= it <= 6
type SmallGroupSize = Int where 2 <= it <= 5

data Setup { machines: MachineCount, has_pairs: Bool, group_size: SmallGroupSize, seed: u64 }

fn Job.new(setup: Setup) -> Job {
  var rng = random.new(setup.seed)
  load = 1 + Int(setup.has_pairs)
  machines = List.filled_by(setup.machines * load, id => "m{id / load}")
  layout = Layout.new(machines, setup.group_size)
  buffers = machines.map(_ => Buffers { size: 1 + rng.below(6), count: 1 + rng.below(3) })
  workers = List.filled_by(machines.size, id => Worker.new(layout, id, buffers[id]))
  Job { layout, buffers, workers, rng }
}

// Puts a worker's messages on the network, and returns how many there were.
fn Job.collect_from(edit self, id: Int) -> ignorable Int {
  before = @network.size
  while @workers[id].next_message() is some(message) { @network.push(message) }
  @network.size - before
}

// Has a worker save, take the plan or resume, if it can.
fn Job.take_turn(edit self, id: Int) {
  edit worker = @workers[id]
  step = (worker.completed_step() else 0) + 1
  match worker.status {
    :idle => if step <= @last_step {
      state = List.filled_by(@rng.below(24), _ => u8(@rng.below(256)))
      @saved[(id, step)] = state
      worker.save(step, state)
    }
    :halted => worker.recover(@plan else panic("there's a plan"))
    :resumable => expect worker.resume()?.step == @plan?.step()
    :saving | :recovering => {}
  }

  @collect_from(id)
}

fn Job.try_again(edit self, id: Int) {
  @workers[id].try_again()
  expect @collect_from(id) <= @buffers[id].count
}

fn Job.deliver(edit self, message: Message) {
  edit worker = @workers[message.to]
  awaited = worker.awaited()
  worker.receive(message)
  if awaited is :group(some(lacking)) {
    expect worker.awaited() is :everyone_else
      or (worker.awaited() is :group(some(left)) and 0 < left <= lacking)
  }

  if worker.checkpoint() is some(kept) { expect kept.state == @saved.get((message.to, kept.step)) }
  @collect_from(message.to)
  @delivered.push(message)
}

// Delivers any message in flight. Now and then, an earlier one arrives again.
fn Job.deliver_any(edit self) {
  if @rng.below(4) == 0 and @rng.choice(@delivered) is some(repeat) { @deliver(copy repeat) }
  if not @network.is_empty() { @deliver(@network.swap_remove(@rng.below(@network.size))) }
}

fn Job.settle(edit self) {
  while not @network.is_empty() { @deliver_any() }
}

fn Job.misbehave(edit self, times: Int) {
  for _ in 0..times {
    match @rng.below(12) {
      0 => @take_turn(@rng.below(@workers.size))
      1 => @try_again(@rng.below(@workers.size))
      2 => if not @network.is_empty() { _ = @network.swap_remove(@rng.below(@network.size)) }
      else => @deliver_any()
    }
  }
}

// Each worker tries once, in its own time, and nothing more is lost.
fn Job.try_once_each(edit self) {
  var ids = List.filled_by(@workers.size, id => Int(id))
  @rng.shuffle(edit ids)
  for id in ids {
    for _ in 0..@rng.below(8) { @deliver_any() }
    @try_again(id)
  }

  @settle()
}

fn Job.kill_any(edit self) {
  dead = copy @layout.machine_of(@rng.below(@workers.size))
  @epoch += 1
  for id, edit worker in @workers {
    if @layout.machine_of(id) == dead { worker = Worker.spare(@layout, id, @epoch, @buffers[id]) }
  }

  @plan = Plan.new(@layout, List.filled_by(@workers.size, id => @workers[id].halt(@epoch)))
}

fn Job.expect_checkpoint(edit self, mishaps: Int) {
  @last_step = (@workers[0].completed_step() else 0) + 1
  @misbehave(mishaps)
  for id in 0..@workers.size { @take_turn(id) }
  @try_once_each()
  expect @workers.all(worker => worker.status == :idle and worker.completed_step() == @last_step)
}

fn Job.expect_recovery(edit self, mishaps: Int) {
  promised = @workers.map(worker => worker.completed_step() else 0).max() else 0
  @kill_any()
  step = @plan?.step()
  expect (step else 0) >= promised

  @last_step = 0
  @misbehave(mishaps)
  for id in 0..@workers.size { @take_turn(id) }
  @try_once_each()
  for id in 0..@workers.size {
    @take_turn(id)
    expect @workers[id].status == :idle and @workers[id].completed_step() == step
    if @workers[id].checkpoint() is some(kept) { expect kept.state == @saved.get((id, kept.step)) }
  }
}

type Mishaps = Int where 0 <= it <= 1200

test "whatever was lost, one try each finishes a checkpoint or a recovery" (
  setup: Setup,
  mishaps: [Mishaps; 4],
) {
  var job = Job.new(setup)
  job.expect_checkpoint(mishaps[0])
  job.expect_checkpoint(mishaps[1])
  job.expect_recovery(mishaps[2])
  job.expect_checkpoint(mishaps[3])
}

test "a death among losses and tries is survived" (setup: Setup, mishaps: [Mishaps; 4]) {
  var job = Job.new(setup)
  for failure in 0..2 {
    job.last_step = 1000
    job.misbehave(2 * mishaps[2 * failure])
    job.expect_recovery(mishaps[2 * failure + 1])
  }
}

// Delivers the messages, oldest first, and returns how many that took.
fn Job.run(edit self) -> Int {
  var count = 0
  while not @network.is_empty() {
    @deliver(@network.remove(0))
    count += 1
  }

  count
}

// Some workers may not have saved or taken the plan, and some may be a checkpoint ahead.
fn Job.in_any_state(setup: Setup, mishaps: Int, has_failed: Bool) -> Job {
  var job = Job.new(setup)
  if has_failed {
    job.expect_checkpoint(0)
    job.kill_any()
  }

  job.last_step = 1000
  job.misbehave(mishaps)
  job
}

test "a try with nothing lost costs a trip for each buffer at most, or two messages" (
  setup: Setup,
  mishaps: Mishaps,
  has_failed: Bool,
) {
  var job = Job.in_any_state(setup, mishaps, has_failed)
  for id in 0..job.workers.size { job.try_again(id) }
  var undisturbed = copy job
  work_left = undisturbed.run()

  id = job.rng.below(job.workers.size)
  members = job.layout.groups[job.layout.seat(id).group].size
  allowed = if job.workers[id].awaited() is :group(_) { members * job.buffers[id].count } else { 2 }
  job.try_again(id)
  expect job.run() <= work_left + allowed
}

test "no repeat of anything that has arrived, a try included, makes a worker send or keep more" (
  setup: Setup,
  mishaps: Mishaps,
  has_failed: Bool,
) {
  var job = Job.in_any_state(setup, mishaps, has_failed)
  job.try_once_each()
  before = copy job.workers
  for message in copy job.delivered { job.deliver(message) }
  expect job.network.is_empty() and job.workers == before
}
