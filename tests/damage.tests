// The network may damage a message, a report or a plan.
import bytes
import neighbors { Message }
import ./job { Job, first_states }

fn with_bit_flipped(sent: [u8], bit: Int) -> List<u8> {
  var damaged = copy sent
  damaged[bit / 8] ^= u8(1) << (bit % 8)
  damaged
}

// Gives other bytes to the worker that the oldest message is for, and returns whether it took them.
fn Job.is_taken(edit self, damaged: [u8]) -> Bool {
  message = bytes.try_decode<Message>(damaged) else return false
  @workers[@network[0].to].receive(message) catch _ { return false }
  true
}

// A piece of a four-byte state is two bytes, which the format writes after this one.
const piece_header: u8 = 0x42

// Delivers messages until the oldest is a parcel with a piece of these states in it, and returns
// where that piece begins.
fn Job.deliver_up_to_parcel(edit self, states: [Text]) -> Size {
  loop {
    for state in states {
      piece = concat([[piece_header], state.first_bytes(2)])
      if @network[0].bytes.find_bytes(piece) is some(at) { return at + 1 }
    }

    @deliver()
  }
}

test "a parcel with a flipped bit doesn't spoil what a spare resumes with" {
  var job = Job.new()
  job.save(100, first_states)
  at = job.deliver_up_to_parcel(["BBBB"])
  _ = job.is_taken(with_bit_flipped(job.network[0].bytes, 8 * at))
  job.run()

  job.lose_birch()
  job.begin_recovery()
  job.expect_to_resume(100, first_states)
}
