// The network may damage a message, a report or a plan.
import bytes { Bytes }
import neighbors { Buffers, Message }
import ./job { Job, first_states, second_states }

fn with_bit_flipped(sent: [u8], bit: Int) -> List<u8> {
  var damaged = copy sent
  damaged[bit / 8] ^= u8(1) << (bit % 8)
  damaged
}

// Returns the oldest message as it travels.
fn Job.oldest_bytes(self) -> List<u8> { bytes.encode(@network[0]) }

// Gives other bytes to the worker that the oldest message is for, and returns whether it took them.
fn Job.is_taken(edit self, damaged: [u8]) -> Bool {
  message = bytes.try_decode<Message>(damaged) else return false
  @workers[@network[0].to].receive(message) catch _ { return false }
  true
}

// A piece of a four-byte state is two bytes, which the format writes after this one.
const piece_header: u8 = 0x42

// Delivers messages until the oldest is a parcel with a piece of these states in it, and returns
// where that piece begins.
fn Job.deliver_up_to_parcel(edit self, states: [Text]) -> Size {
  loop {
    for state in states {
      piece = concat([[piece_header], state.first_bytes(2)])
      if @oldest_bytes().find_bytes(piece) is some(at) { return at + 1 }
    }

    @deliver()
  }
}

test "a parcel with a flipped bit doesn't spoil what a spare resumes with" {
  var job = Job.new()
  job.save(100, first_states)
  at = job.deliver_up_to_parcel(["BBBB"])
  _ = job.is_taken(with_bit_flipped(job.oldest_bytes(), 8 * at))
  job.run()

  job.expect_to_outlive_birch(100, first_states)
}

// Returns the bytes with each bit flipped in turn, and cut short at each length.
fn flips_and_cuts(sent: [u8]) -> List<List<u8>> {
  List.filled_by(8 * sent.size, bit => with_bit_flipped(sent, bit))
    + List.filled_by(sent.size, size => copy sent[..size])
}

// A damaged copy of the oldest message has to be refused and change nothing, unless it means the
// same.
fn Job.expect_no_harm(edit self, damaged: [u8]) {
  before = copy @workers
  if @is_taken(damaged) {
    expect bytes.try_decode<Message>(damaged) == @network[0]
  } else {
    expect @workers == before
  }
}

// Tries each flip and cut of each message, ahead of the intact one, and has `finish` go on from it.
fn Job.try_each_damage(edit self, finish: fn(edit Job)) {
  while not @network.is_empty() {
    for damaged in flips_and_cuts(@oldest_bytes()) {
      var job = copy self
      job.expect_no_harm(damaged)
      finish(edit job)
    }

    @deliver()
  }
}

test "any message of a checkpoint may arrive flipped or cut, and then intact" {
  set_time_limit(120s)
  var running = Job.new()
  running.save(100, first_states)
  running.try_each_damage((edit job) => {
    job.run()
    expect job.workers.all(worker => worker.completed_step() == 100)

    job.expect_to_outlive_birch(100, first_states)
  })
}

test "any message of a rebuild may arrive flipped or cut, and then intact" {
  set_time_limit(120s)
  var running = Job.new()
  running.complete(100, first_states)
  running.replace_birch()
  running.begin_recovery()
  running.try_each_damage((edit job) => job.expect_to_resume(100, first_states))
}

test "a try makes up for a message that only arrives damaged, and may be damaged itself" {
  set_time_limit(120s)
  var running = Job.new()
  running.save(100, first_states)
  at = running.deliver_up_to_parcel(["BBBB"])
  expect not running.is_taken(with_bit_flipped(running.oldest_bytes(), 8 * at))
  running.lose()
  running.run()

  running.try_again()
  running.try_each_damage((edit job) => {
    job.run()
    job.expect_to_outlive_birch(100, first_states)
  })
}

test "a checkpoint whose parcel only arrives damaged never replaces the last one" {
  var job = Job.new()
  job.complete(100, first_states)
  job.save(200, second_states)
  at = job.deliver_up_to_parcel(second_states)
  expect not job.is_taken(with_bit_flipped(job.oldest_bytes(), 8 * at + each(0..16)))

  job.lose()
  job.run()
  expect job.workers.all(worker => worker.completed_step() == 100)

  job.begin_recovery()
  job.expect_to_resume(100, first_states)
}

test "a report or a plan that's flipped or cut is refused, unless it means the same" {
  var job = Job.new()
  job.complete(100, first_states)
  job.replace_birch()

  reports = job.halt(1)
  for intact in reports {
    for damaged in flips_and_cuts(bytes.encode(intact)) {
      expect is_refused_or_same(damaged, intact)
    }
  }

  plan = job.plan(reports)
  for damaged in flips_and_cuts(bytes.encode(plan)) { expect is_refused_or_same(damaged, plan) }

  job.recover(plan)
  job.expect_to_resume(100, first_states)
}

fn is_refused_or_same<T: Bytes<bytes.Anywhere> + Equal + Owned>(damaged: [u8], intact: T) -> Bool {
  decoded = bytes.try_decode<T>(damaged)
  decoded is none or decoded == intact
}

test "a flip is caught all along a parcel that fills the default buffer" {
  var job = Job.new()
  job.save(100, List.filled(3, "A".repeat(2 * Buffers {}.size)))
  while job.oldest_bytes().size < Buffers {}.size { job.deliver() }

  intact = job.oldest_bytes()
  bits = 8 * intact.size
  for bit in 0..bits {
    if bit < 800 or bit >= bits - 800 or bit % 997 == 0 {
      expect not job.is_taken(with_bit_flipped(intact, bit))
    }
  }
}

// Each position is taken modulo the size of what's damaged.
type Damage =
  | overwritten(u16, List<u8>)
  | inserted(u16, List<u8>)
  | dropped(u16, u8)
  | swapped(u16, u16)

fn with_damage(sent: [u8], damage: Damage) -> List<u8> {
  size = sent.size
  match damage {
    :overwritten(at, run) => {
      start = Int(at) % size
      concat([sent[..start], run, sent[min(start + run.size, size)..]])
    }
    :inserted(at, run) => concat([sent[..Int(at) % size], run, sent[Int(at) % size..]])
    :dropped(at, count) => {
      start = Int(at) % size
      concat([sent[..start], sent[min(start + count, size)..]])
    }
    :swapped(a, b) => {
      var damaged = copy sent
      damaged.swap(Int(a) % size, Int(b) % size)
      damaged
    }
  }
}

fn Job.run_with(edit self, damage: Damage) {
  while not @network.is_empty() {
    @expect_no_harm(with_damage(@oldest_bytes(), damage))
    @deliver()
  }
}

test "whatever the damage, a job that also gets everything intact ends as an undisturbed one does" (
  states: [Text; 3],
  buffers: [Buffers; 3],
  damage: Damage,
) {
  var job = Job.new(buffers: buffers), undisturbed = Job.new(buffers: buffers)
  job.save(100, states)
  job.run_with(damage)

  job.replace_birch()
  reports = job.halt(1)
  plan = job.plan(reports)
  expect reports.all(
    intact => is_refused_or_same(with_damage(bytes.encode(intact), damage), intact)
  )
  expect is_refused_or_same(with_damage(bytes.encode(plan), damage), plan)

  job.recover(plan)
  job.run_with(damage)
  job.expect_to_resume(100, states)

  undisturbed.complete(100, states)
  undisturbed.expect_to_outlive_birch(100, states)
  expect job == undisturbed
}
