// What workers send to each other.

import bytes { Bytes }
import ./checkpoint { Slice, Step }
import ./checksum { intact_contents, with_checksum }
import ./layout { WorkerId }

// A point that the simulation can be resumed from.
pub type Point = start | step(Step)

// The launcher gives each start of a job a new id. Programs that give none all count as one job.
pub type JobId = Int

// Numbers the attempts to recover. Each has to have a higher number than the one before.
pub type Epoch = Size

// All the workers make a checkpoint together, or recover one, in a round. Each epoch's rounds count
// up from 1, so a message that's still in flight from before a failure can't pass for a new one.
pub data Round { epoch: Epoch, number: Size, point: Point }

// A program only needs to know which worker a message is for.
pub type Message {
  pub to: WorkerId,
  internal job: JobId?,
  internal round: Round,
  internal body: Body,
}

data MessageFields is Bytes { to: WorkerId, job: JobId?, round: Round, body: Body }

// It's checked as it's decoded, so that a program never routes a message by a damaged `to`.
pub Message is StandIn {
  fn stand_in(self) -> List<u8> {
    with_checksum(bytes.encode(MessageFields { to: @to, job: @job, round: @round, body: @body }))
  }

  fn from_stand_in(take received: List<u8>) -> Message? {
    fields = try bytes.try_decode<MessageFields>(try intact_contents(received))
    MessageFields { to, job, round, body } = take fields
    Message { to, job, round, body }
  }
}

pub type Body =
  // These two go around a group, from the member at position `asker` and back to it.
  | roll_call(RollCall)
  | parcel(Parcel)
  // A worker tells the leader that its share is complete.
  | finished(WorkerId)
  // The leader tells everyone that every share is.
  | commit

// Collects the size of each member's state.
pub data RollCall { asker: Size, sizes: List<Size> }

// Collects the XOR of what the members have in one slice.
pub data Parcel { asker: Size, slice: Slice, sum: List<u8> }
