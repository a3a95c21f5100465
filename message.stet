// What workers send to each other.

import bytes { Bytes }
import format { Levels, Reader, Writer }
import ./checkpoint { Parcel, RollCall, Slice, Step }
import ./checksum { decode_checked, encode_checked }
import ./layout { LayoutDigest, WorkerId }

// A point that the simulation can be resumed from.
pub type Point = start | step(Step)

// The launcher gives each start of a job a new id. Programs that give none all count as one job.
pub type JobId = Int

// Numbers the attempts to recover. Each has to have a higher number than the one before.
pub type Epoch = Size

// All the workers make a checkpoint together, or recover one, in a round. Each epoch's rounds count
// up from 1, so a message that's still in flight from before a failure can't pass for a new one.
pub data Round { epoch: Epoch, number: Size, point: Point }

// Where a message's round is for the worker that it reaches, within one epoch.
pub type Timing =
  // The worker hasn't joined that round yet.
  | early
  // The worker is waiting for that round to end.
  | current
  // It would be current, but the sender has saved another step for it.
  | other_step
  // The worker has had that round's commit.
  | over

// Numbers a worker's tries, counting up from 1 through all its rounds, so that what it sends again
// can be told from the network's repeats. Whatever is sent for the first time has 0.
pub type Attempt = Size

// A program only needs to know which worker a message is for.
pub type Message {
  pub to: WorkerId,
  internal job: JobId?,
  // Each process makes its own layout, so the sender's is compared with the receiver's.
  internal layout_digest: LayoutDigest,
  internal round: Round,
  internal body: Body,
  internal attempt: Attempt,
}

// A Message as it travels, and checksum.stet says why that takes a twin. No field has a default, so
// that a message from an older build is refused.
data MessageFields is Bytes {
  to: WorkerId,
  job: JobId?,
  layout_digest: LayoutDigest,
  round: Round,
  body: Body,
  attempt: Attempt,
}

// It's checked as it's decoded, so that a program never routes a message by a damaged `to`. A
// StandIn would be shorter, but would copy each parcel once more.
pub Message is Bytes {
  fn put_to(self, edit out: bytes.Out, _: Levels) {
    bulk = if @body is :parcel(parcel) { parcel.sum.size } else { 0 }
    fields = MessageFields {
      to: @to,
      job: @job,
      layout_digest: @layout_digest,
      round: @round,
      body: @body,
      attempt: @attempt,
    }

    out.put_bytes(encode_checked(fields, bulk))
  }

  fn get_from<I: Reader of bytes.In>(edit input: I, _: Levels) -> Message? {
    fields = try decode_checked<MessageFields>(try input.byte_view())
    Message {
      to: fields.to,
      job: fields.job,
      layout_digest: fields.layout_digest,
      round: fields.round,
      body: take fields.body,
      attempt: fields.attempt,
    }
  }
}

pub type Body =
  // These two go around a group, from the member at position `asker` and back to it.
  | roll_call(RollCall)
  | parcel(Parcel)
  // A worker tells the leader that its share is complete.
  | finished(WorkerId)
  // The leader tells everyone that every share is.
  | commit

// What a message asks for or says, which is the same in each try's copy of it.
pub type Subject = roll_call(Size) | parcel(Size, Slice) | finished(WorkerId) | commit

pub fn Body.subject(self) -> Subject {
  match self {
    :roll_call(call) => :roll_call(call.asker)
    :parcel(parcel) => :parcel(parcel.asker, parcel.slice)
    :finished(worker) => :finished(worker)
    :commit => :commit
  }
}
