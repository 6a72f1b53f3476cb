// The bytes of the history file: a mark, a checksum of the rest, and then the history.
import bytes
import crc
import ./history { History }

const mark = "diskwear"

pub fn encode(history: History) -> List<u8> {
  body = bytes.encode(history)
  concat([mark, crc.crc32(0, body).be_bytes(), body])
}

// Returns none if this isn't a history, or it's damaged.
pub fn decode(saved: [u8]) -> History? {
  // Earlier releases saved just the history, whose bytes never begin with the mark.
  checked = saved.strip_prefix(mark) else return bytes.try_decode<History>(saved)

  checksum = try checked.be32(0)
  body = checked[4..]
  if crc.crc32(0, body) == checksum { bytes.try_decode<History>(body) } else { none }
}

pub proof fn reads_back_as_saved(history: History) {
  claim bytes.is_copy(decode(encode(history)), history)
}
