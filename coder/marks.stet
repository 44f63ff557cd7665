// Marks where each strip starts and where the sweep ends, so that they can be found among damage.
//
// A mark is a frame that can be checked with no other. Its payload is the sweep's tag, its kind, a
// row number, and a link. The link is the checksum of the frame before, which its own goes on from.

import crc
import ./header { header_bytes, header_of }
import ./settings { Settings }

const payload_size = 21

// The end's row number is how many rows there are.
pub type MarkKind = strip | end

// ## What's written

pub spec fn tag_for(settings: Settings) -> u64? {
  if settings.strips is none { none } else { crc.crc64_of(0, header_bytes(settings)) }
}

pub spec fn mark_bytes(tag: u64, kind: MarkKind, row: Size, link: u32) -> List<u8> {
  opaque

  claim result.size == payload_size and result[8] == Int(kind)

  tag.le_bytes()[..] + [u8(Int(kind))] + u64(row).le_bytes()[..] + link.le_bytes()[..]
}

// ## Writing

// A tag stands for all the settings, including the sweep's number. Only strips have one.
pub fn tag_of(settings: Settings) -> u64? {
  claim result == tag_for(settings)

  if settings.strips is none { none } else { crc.crc64(0, header_of(settings)) }
}

pub fn mark_of(tag: u64, kind: MarkKind, row: Size, link: u32) -> List<u8> {
  claim result == mark_bytes(tag, kind, row, link)

  concat([tag.le_bytes(), [u8(Int(kind))], u64(row).le_bytes(), link.le_bytes()])
}

// The payload of a file's last frame. No row is like it, since a row's size is even and not 0.
pub fn end_of(tag: u64?, rows: Size, link: u32) -> List<u8> {
  if tag is some(known) { mark_of(known, :end, rows, link) } else { [] }
}
