// Marks where each strip starts and where the sweep ends, so that they can be found among damage.
//
// A mark is a frame that can be checked with no other. Its payload is the sweep's tag, its kind, a
// row number, and a link. The link is the checksum of the frame before, which its own goes on from.

import crc
import ./header { header_bytes, header_of }
import ./settings { Settings }

// Where each field is in the payload.
const tag_at = 0
const kind_at = 8
const row_at = 9
const link_at = 17
const payload_size = 21

// The frame has a byte for its size before the payload, and four for its checksum after it.
const payload_at = 1
const checksum_at = payload_at + payload_size
pub const mark_size = checksum_at + 4

// The end's row number is how many rows there are.
pub type MarkKind = strip | end

// ## What's written

pub spec fn tag_for(settings: Settings) -> u64? {
  if settings.strips is none { none } else { crc.crc64_of(0, header_bytes(settings)) }
}

pub spec fn mark_bytes(tag: u64, kind: MarkKind, row: Int, link: u32) -> List<u8> {
  opaque

  claim result.size == payload_size and result[8] == Int(kind)

  // A proof may pass any Int as the row, so it's wrapped. No real row number is changed by that.
  tag.le_bytes()[..] + [u8(Int(kind))] + u64.wrap(row).le_bytes()[..] + link.le_bytes()[..]
}

pub spec fn last_payload_bytes(tag: u64?, rows: Int, link: u32) -> List<u8> {
  if tag is some(known) { mark_bytes(known, :end, rows, link) } else { [] }
}

// ## Writing

// A tag stands for all the settings, including the sweep's number. Only strips have one.
pub fn tag_of(settings: Settings) -> u64? {
  claim result == tag_for(settings)

  if settings.strips is none { none } else { crc.crc64(0, header_of(settings)) }
}

pub fn mark_of(tag: u64, kind: MarkKind, row: Size, link: u32) -> List<u8> {
  claim result == mark_bytes(tag, kind, row, link)

  concat([tag.le_bytes(), [u8(Int(kind))], u64(row).le_bytes(), link.le_bytes()])
}

// The payload of a file's last frame. No row is like it, since a row's size is even and not 0.
pub fn last_payload_of(tag: u64?, rows: Size, link: u32) -> List<u8> {
  claim result == last_payload_bytes(tag, rows, link)

  if tag is some(known) { mark_of(known, :end, rows, link) } else { [] }
}

// ## Finding

// The next frame's checksum goes on from `checksum`.
pub data Mark { kind: MarkKind, row: Size, checksum: u32 }

// Returns the first whole mark that has this tag, and where it begins.
pub fn find_mark(bytes: [u8], tag: u64) -> (Size, Mark)? {
  claim if result is some((at, _)) { at + mark_size <= bytes.size }
  claim terminates

  // Each of this sweep's marks starts with the same size and tag.
  var start = [u8(payload_size); payload_at + kind_at], at: Size = 0
  start.store_le64(payload_at + tag_at, tag)
  while at + mark_size <= bytes.size {
    decreases bytes.size - at

    at += try bytes[at..].find_bytes(start)
    if read_mark(try bytes.slice(at, at + mark_size)) is some(mark) { return (at, mark) }
    at += 1
  }

  none
}

fn read_mark(frame: [u8]) -> Mark? {
  require frame.size == mark_size

  payload = frame[payload_at..checksum_at]
  checksum = crc.crc32c(payload.load_le32(link_at), frame[..checksum_at])
  if checksum != frame.load_le32(checksum_at) { return none }
  kind = try MarkKind.all.get(payload[kind_at])
  Mark { kind, row: try Size.of(payload.load_le64(row_at)), checksum }
}
