// Guards the bytes of a message, a report or a plan against damage on the way, by following them
// with their CRC-32C.
//
// A type has just one line for Bytes, so one whose line adds the checksum can't also have its
// fields written for it. That takes a second record. A Plan simply holds that record. A Message and
// a Report can't, since `to`, `worker` and `first_epoch` are public fields of theirs, which travel
// in the one record with the rest. So those two repeat their fields in a twin. No field of either
// has a default, so the compiler refuses a conversion that leaves one out.

import bytes { Anywhere, Bytes }
import crc

const checksum_size = 4

// Enough for the checksum and a parcel's other fields, so that its sum isn't moved to make room.
const usual_room = 160

// Returns the fields' bytes and then their checksum. `bulk` is the size of any large field.
pub fn encode_checked<T: Bytes<Anywhere>>(fields: T, bulk: Size = 0) -> List<u8> {
  var contents = List<u8>()
  contents.reserve(usual_room + bulk)
  bytes.encode_to(fields, edit contents)
  with_checksum(contents)
}

// Reads what `encode_checked` returned, or returns none if it has been damaged since.
pub fn decode_checked<T: Bytes<Anywhere> + Owned>(received: [u8]) -> T? {
  bytes.try_decode<T>(try intact_contents(received))
}

fn with_checksum(take contents: List<u8>) -> List<u8> {
  claim is_intact(result) and result[..result.size - checksum_size] == old contents

  contents.put_le32(crc.crc32c(0, contents))
  contents
}

fn intact_contents(received: [u8]) -> [u8]? {
  claim (result is not none) == is_intact(received)
  claim if result is some(contents) { contents == received[..received.size - checksum_size] }

  end = received.size - checksum_size
  checksum = try received.le32(end)
  if crc.crc32c(0, received[..end]) != checksum { return none }
  received[..end]
}

spec fn is_intact(received: [u8]) -> Bool {
  end = received.size - checksum_size
  end >= 0 and received.le32(end) == crc.crc32c_of(0, received[..end])
}

// Any change to one byte is caught, whether it's in the contents or in the checksum.
pub proof fn a_changed_byte_is_caught(sent: [u8], at: Int, byte: u8) {
  require is_intact(sent) and 0 <= at < sent.size and byte != sent[at]
  claim not is_intact(sent.with_item_at(at, byte))

  end = sent.size - checksum_size
  if at < end { crc.crc32c_shows_change(0, sent[..end], at, byte) }
}
