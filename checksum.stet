// Guards the bytes of a message, a report or a plan against damage on the way, by following them
// with their CRC-32C.

import crc

const checksum_size = 4

pub fn with_checksum(take contents: List<u8>) -> List<u8> {
  claim is_intact(result) and result[..result.size - checksum_size] == old contents

  contents.put_le32(crc.crc32c(0, contents))
  contents
}

// Returns what was given to `with_checksum`, or none if it has been damaged since.
pub fn intact_contents(received: [u8]) -> [u8]? {
  claim (result is not none) == is_intact(received)
  claim if result is some(contents) { contents == received[..received.size - checksum_size] }

  end = received.size - checksum_size
  checksum = try received.le32(end)
  if crc.crc32c(0, received[..end]) != checksum { return none }
  received[..end]
}

pub spec fn is_intact(received: [u8]) -> Bool {
  end = received.size - checksum_size
  end >= 0 and received.le32(end) == crc.crc32c_of(0, received[..end])
}

// Any change to one byte is caught, whether it's in the contents or in the checksum.
pub proof fn a_changed_byte_is_caught(sent: [u8], at: Int, byte: u8) {
  require is_intact(sent) and 0 <= at < sent.size and byte != sent[at]
  claim not is_intact(sent.with_item_at(at, byte))

  end = sent.size - checksum_size
  if at < end {
    crc.crc32c_shows_change(0, sent[..end], at, byte)
    prove sent.with_item_at(at, byte)[..end] == sent[..end].with_item_at(at, byte)
  } else {
    prove sent.with_item_at(at, byte)[..end] == sent[..end]
  }
}
