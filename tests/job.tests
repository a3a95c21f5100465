// The helper that all tests of Workers share. It stands in for a program's launcher and network.
//
// Unless a test says otherwise, workers 0, 1 and 2 are on ash, birch and cedar, and the oldest
// message arrives next. Every message, report and plan is encoded and decoded on its way.
import bytes { Anywhere, Bytes }
import neighbors {
  Awaited, Buffers, Epoch, GroupSize, JobId, Layout, Message, Plan, Report, Saved, Step, Worker,
  WorkerError, WorkerId,
}

pub const first_states: List<Text> = ["AAAA", "BBBB", "CCCC"]
pub const second_states: List<Text> = ["DDDD", "EEEE", "FFFF"]

// Returns what arrives when a value is sent as bytes.
pub fn via_bytes<T: Bytes<Anywhere> + Owned>(value: T) -> T {
  bytes.try_decode<T>(bytes.encode(value)) else panic("what was encoded can be decoded")
}

pub data Job {
  id: JobId?,
  layout: Layout,
  workers: List<Worker>,
  network: Deque<Message> = Deque(),
  last_epoch: Epoch = 0,
}

pub fn Job.new(id: JobId? = none, buffers: [Buffers] = [Buffers {}]) -> Job {
  Job.on(["ash", "birch", "cedar"], id, buffers: buffers)
}

// `buffers` has an entry for each worker, or just one for them all.
pub fn Job.on(
  machines: [Text],
  id: JobId? = none,
  group_size: GroupSize = 8,
  buffers: [Buffers] = [Buffers {}],
) -> Job {
  require buffers.size == 1 or buffers.size == machines.size

  layout = Layout.new(machines, group_size)
  workers = List.filled_by(machines.size, n => Worker.new(layout, n, buffers[n % buffers.size], id))
  Job { id, layout, workers }
}

pub fn Job.save(edit self, step: Step, states: [Text]) {
  for id, state in states { @save_one(id, step, state) }
}

pub fn Job.save_one(edit self, id: WorkerId, step: Step, state: [u8]) {
  @workers[id].save(step, copy state)
  @send(id)
}

// Puts all of a worker's messages on the network.
fn Job.send(edit self, id: WorkerId) { send_from(edit @workers[id], edit @network) }

// The same, for a process that needn't be one of the job's.
pub fn send_from(edit worker: Worker, edit network: Deque<Message>) {
  while worker.next_message() is some(message) { network.push_back(via_bytes(message)) }
}

// Gives a message to its worker, whether or not it's in flight, and sends the replies.
pub fn Job.receive(edit self, take message: Message) {
  to = message.to
  @workers[to].receive(message)
  @send(to)
}

// Delivers one of the messages in flight, which are numbered from the oldest, `copies` times.
pub fn Job.deliver(edit self, index: Size = 0, copies: Size = 1) {
  message = @network.remove(index)
  for _ in 0..copies { @receive(message) }
}

// Loses one, which is numbered in the same way.
pub fn Job.lose(edit self, index: Size = 0) { _ = @network.remove(index) }

// Delivers messages until there are none left, and returns how many that took.
pub fn Job.run(edit self, copies: Size = 1) -> ignorable Int {
  var count = 0
  while not @network.is_empty() {
    @deliver(copies: copies)
    count += 1
  }

  count
}

// Does the same, but drops each message that's for nobody or is refused, and returns the errors.
pub fn Job.run_past_refusals(edit self) -> ignorable Set<WorkerError> {
  var errors = Set<WorkerError>()
  while not @network.is_empty() {
    if @network[0].to >= @workers.size {
      @lose()
    } else {
      @deliver() catch error { errors.add(error) }
    }
  }

  errors
}

pub fn Job.try_again(edit self) {
  for id in 0..@workers.size { @try_one(id) }
}

pub fn Job.try_one(edit self, id: WorkerId) {
  @workers[id].try_again()
  @send(id)
}

pub fn Job.awaited(self) -> List<Awaited> { @workers.map(worker => worker.awaited()) }

pub fn Job.complete(edit self, step: Step, states: [Text]) {
  @save(step, states)
  @run()
  @expect_completed(step)
}

pub fn Job.expect_completed(self, step: Step) {
  expect @workers.all(worker => worker.status == :idle and worker.completed_step() == step)
}

pub fn Job.replace_birch(edit self, buffers: Buffers = Buffers {}) {
  @replace("birch", "dogwood", buffers)
}

pub fn Job.replace(edit self, dead: Str, spare: Str, buffers: Buffers = Buffers {}) {
  @layout.replace(dead, spare)
  @start_spares_on(spare, buffers)
}

pub fn Job.start_spares_on(edit self, machine: Str, buffers: Buffers = Buffers {}) {
  for id in 0..@workers.size {
    if @layout.machine_of(id) == machine { @start_spare(id, buffers) }
  }
}

// Kills a worker, and starts a spare in its place for the next recovery.
pub fn Job.start_spare(edit self, id: WorkerId, buffers: Buffers = Buffers {}) {
  @workers[id] = Worker.spare(@layout, id, @last_epoch + 1, buffers, @id)
}

// Halts everyone, and returns their reports.
pub fn Job.halt(edit self, epoch: Epoch) -> List<Report> {
  @last_epoch = epoch
  List.filled_by(@workers.size, id => via_bytes(@workers[id].halt(epoch)))
}

pub fn Job.plan(self, reports: [Report]) -> Plan { via_bytes(Plan.new(@layout, reports, @id)) }

pub fn Job.recover(edit self, plan: Plan) {
  for id in 0..@workers.size { @recover_one(id, plan) }
}

pub fn Job.recover_one(edit self, id: WorkerId, plan: Plan) {
  @workers[id].recover(plan)
  @send(id)
}

// Halts everyone, gives them the plan, and returns it.
pub fn Job.begin_recovery(edit self, epoch: Epoch = 1) -> ignorable Plan {
  reports = @halt(epoch)
  plan = @plan(reports)
  @recover(plan)
  plan
}

// Finishes the recovery, and checks what each worker resumes with.
pub fn Job.expect_to_resume(edit self, step: Step, states: [Text]) {
  @run()
  for id, state in states {
    expect @workers[id].resume() == Saved { step, state: copy state.bytes }
  }
}

pub fn Job.expect_to_start_over(edit self) {
  @run_past_refusals()
  for edit worker in @workers { expect worker.resume() is none }
}

// Goes through a job's first recovery, with dogwood in place of birch.
pub fn Job.expect_to_outlive_birch(edit self, step: Step, states: [Text]) {
  @replace_birch()
  @begin_recovery()
  @expect_to_resume(step, states)
}
