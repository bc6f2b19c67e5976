// Files of records that are too many to hold at once. Each is its size, its checksum and its bytes.
import bytes { Anywhere, Bytes }
import crc
import io

const header_bytes = 8

// A record holds at most two lines of a feed. So a larger size is damage, which mustn't make us
// read the rest of a large file into memory.
const max_body_bytes = 1 << 24

pub data Damaged { path: Text }

Damaged is Shown {
  fn text(self) -> LogLine { "{@path} is damaged" }
}

pub fn append<T: Bytes<Anywhere>>(value: T, edit out: List<u8>) {
  start = out.size
  out.grow_by(header_bytes, 0)
  bytes.encode_to(value, edit out)
  body = start + header_bytes
  out.store_le32(start, u32(out.size - body))
  out.store_le32(start + 4, crc.crc32c(0, out[body..]))
}

// Returns none at the end of the input.
pub fn next<T: Bytes<Anywhere> + Owned>(edit input: io.Reader) -> T? {
  if input.fill(header_bytes) == 0 { return none }
  size = input.buffered().le32(0) else fail Damaged { path: input.name }
  checksum = input.buffered().le32(4) else fail Damaged { path: input.name }
  if size > max_body_bytes { fail Damaged { path: input.name } }

  end = header_bytes + Int(size)
  if input.fill(end) < end { fail Damaged { path: input.name } }
  body = input.buffered()[header_bytes..end]
  if crc.crc32c(0, body) != checksum { fail Damaged { path: input.name } }
  value = bytes.try_decode<T>(body) else fail Damaged { path: input.name }
  input.skip(end)
  value
}
