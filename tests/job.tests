// A helper for tests. It runs workers 0, 1 and 2 on ash, birch and cedar, unless it's given other
// machines, and everything travels between them as bytes.
import bytes
import neighbors {
  Awaited, Buffers, Epoch, GroupSize, JobId, Layout, Message, Plan, Report, Saved, Step, Worker,
  WorkerError, WorkerId,
}

pub const first_states: List<Text> = ["AAAA", "BBBB", "CCCC"]

pub data Packet { to: WorkerId, bytes: List<u8> }

pub data Job {
  id: JobId?,
  layout: Layout,
  workers: List<Worker>,
  network: Deque<Packet> = Deque(),
  last_epoch: Epoch = 0,
}

pub fn Job.new(buffers: [Buffers] = [Buffers {}; 3], id: JobId? = none) -> Job {
  Job.on(["ash", "birch", "cedar"], buffers, id)
}

pub fn Job.on(
  machines: [Text],
  buffers: [Buffers],
  id: JobId? = none,
  group_size: GroupSize = 8,
) -> Job {
  layout = Layout.new(machines, group_size)
  workers = List.filled_by(machines.size, n => Worker.new(layout, n, buffers[n], job: id))
  Job { id, layout, workers }
}

pub fn Job.save(edit self, step: Step, states: [Text]) {
  for id, state in states { @workers[id].save(step, copy state.bytes) }
  @send_all()
}

pub fn Job.save_one(edit self, id: WorkerId, step: Step, state: Str) {
  @workers[id].save(step, copy state.bytes)
  @send_all()
}

fn Job.send_all(edit self) {
  for edit worker in @workers { send_from(edit worker, edit @network) }
}

pub fn send_from(edit worker: Worker, edit network: Deque<Packet>) {
  while worker.next_message() is some(message) {
    network.push_back(Packet { to: message.to, bytes: bytes.encode(message) })
  }
}

// Delivers the oldest message.
pub fn Job.deliver(edit self) {
  packet = @network.pop_front() else panic("a message is in flight")
  message = bytes.try_decode<Message>(packet.bytes) else panic("a message can be decoded")
  @workers[packet.to].receive(message)
  @send_all()
}

pub fn Job.lose(edit self) {
  _ = @network.pop_front() else panic("a message is in flight")
}

// Delivers messages until there are none left, and returns how many that took.
pub fn Job.run(edit self) -> ignorable Int {
  var count = 0
  while not @network.is_empty() {
    @deliver()
    count += 1
  }

  count
}

// Does the same, but drops each message that's for nobody or is refused, and returns the errors.
pub fn Job.run_past_refusals(edit self) -> ignorable Set<WorkerError> {
  var errors = Set<WorkerError>()
  while not @network.is_empty() {
    if @network[0].to >= @workers.size {
      @lose()
    } else {
      @deliver() catch error { errors.add(error) }
    }
  }

  errors
}

// Has each of these workers try again.
pub fn Job.try_again(edit self, ids: [WorkerId] = [0, 1, 2]) {
  for id in ids { @workers[id].try_again() }
  @send_all()
}

pub fn Job.awaited(self) -> List<Awaited> { @workers.map(worker => worker.awaited()) }

pub fn Job.complete(edit self, step: Step, states: [Text]) {
  @save(step, states)
  @run()
  expect @workers.all(worker => worker.completed_step() == step)
}

pub fn Job.expect_completed(self, step: Step) {
  expect @workers.all(worker => worker.status == :idle and worker.completed_step() == step)
}

pub fn Job.lose_birch(edit self, buffers: Buffers = Buffers {}) {
  @replace("birch", "dogwood", buffers)
}

pub fn Job.replace(edit self, dead: Str, spare: Str, buffers: Buffers = Buffers {}) {
  @layout.replace(dead, spare)
  @start_spares_on(spare, buffers)
}

// Starts each of a machine's workers as a spare.
pub fn Job.start_spares_on(edit self, machine: Str, buffers: Buffers = Buffers {}) {
  for id, edit worker in @workers {
    if @layout.machine_of(id) == machine {
      worker = Worker.spare(@layout, id, @last_epoch + 1, buffers, job: @id)
    }
  }
}

// Halts everyone, and returns their reports.
pub fn Job.halt(edit self, epoch: Epoch) -> List<List<u8>> {
  @last_epoch = epoch
  List.filled_by(@workers.size, id => bytes.encode(@workers[id].halt(epoch)))
}

pub fn Job.plan(self, reports: [List<u8>]) -> List<u8> {
  decoded =
    reports.map(sent => bytes.try_decode<Report>(sent) else panic("a report can be decoded"))
  bytes.encode(Plan.new(@layout, decoded, job: @id))
}

pub fn Job.recover(edit self, plan: [u8]) {
  decoded = bytes.try_decode<Plan>(plan) else panic("a plan can be decoded")
  for edit worker in @workers { worker.recover(decoded) }
  @send_all()
}

// Halts everyone, gives them the plan, and returns it.
pub fn Job.begin_recovery(edit self, epoch: Epoch = 1) -> ignorable List<u8> {
  reports = @halt(epoch)
  plan = @plan(reports)
  @recover(plan)
  plan
}

// Gives one worker a recovery's halt and plan, and drops whichever it refuses.
pub fn Job.repeat_orders(edit self, id: WorkerId, epoch: Epoch, plan: [u8]) {
  give_orders(edit @workers[id], epoch, plan)
  @send_all()
}

pub fn give_orders(edit worker: Worker, epoch: Epoch, plan: [u8]) {
  decoded = bytes.try_decode<Plan>(plan) else panic("a plan can be decoded")
  _ = worker.halt(epoch) catch _ {}
  worker.recover(decoded) catch _ {}
}

// Finishes the recovery, and checks what each worker resumes with.
pub fn Job.expect_to_resume(edit self, step: Step, states: [Text]) {
  @run()
  for id, state in states {
    expect @workers[id].resume() == Saved { step, state: copy state.bytes }
  }
}

pub fn Job.expect_to_start_over(edit self) {
  @run_past_refusals()
  for edit worker in @workers { expect worker.resume() is none }
}
