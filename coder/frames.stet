// Wraps a file's header, rows and end in frames, so that damage is found before anything is used.
//
// A file is the signature and then its frames. A frame is its payload's size as a varint, the
// payload, and a checksum. That covers the earlier frames too, so it also shows if one was lost,
// repeated or moved.

import crc
import leb128

const magic: [u8] = "CAVE"
const version: u8 = 1
const signature_size = 5
const checksum_size = 4

// An offset counts bytes from the start of the file. `too_large` holds the limit that was passed.
pub type DecodeError =
  | not_a_sweep
  | unknown_version(u8)
  | damaged(Int)
  | truncated
  | trailing_bytes(Int)
  | too_large(Size)

pub DecodeError is Shown {
  fn text(self) -> Text {
    match self {
      :not_a_sweep => "this isn't a coded sweep"
      :unknown_version(found) => "the sweep is in version {found} of the format, and not {version}"
      :damaged(offset) => "the sweep is damaged, in the frame that starts at byte {offset}"
      :truncated => "the sweep is cut short"
      :trailing_bytes(offset) => "there's more data after the sweep, at byte {offset}"
      :too_large(max_cells) => "the sweep has more cells than max_cells, which is {max_cells}"
    }
  }
}

// The running checksum leaves out the earlier checksums. A CRC that's fed its own value always
// comes to the same number, and would forget all that came before.
pub type FrameWriter { checksum: u32, ready: List<u8> }

pub fn FrameWriter.new() -> FrameWriter { FrameWriter { checksum: 0, ready: magic + [version] } }

pub fn FrameWriter.put(edit self, payload: [u8]) {
  start = @ready.size
  leb128.put(edit @ready, u64(payload.size))
  @ready.extend(payload)
  @checksum = crc.crc32c(@checksum, @ready[start..])
  @ready.put_le32(@checksum)
}

// Returns the file's next bytes.
pub fn FrameWriter.take_ready(edit self) -> List<u8> { replace(edit @ready, []) }

// `buffer[used..]` hasn't been read, and starts `offset` bytes into the file.
pub type FrameReader { buffer: List<u8>, used: Size, pub readonly offset: Int, checksum: u32 }
  where used <= buffer.size

pub fn FrameReader.new() -> FrameReader {
  FrameReader { buffer: [], used: 0, offset: 0, checksum: 0 }
}

pub fn FrameReader.push(edit self, bytes: [u8]) {
  // Waiting until half is used keeps the moving linear, however far the caller pushes ahead.
  if 2 * @used >= @buffer.size { @buffer.remove_range(0, replace(edit @used, 0)) }
  @buffer.extend(bytes)
}

pub fn FrameReader.has_unread_bytes(self) -> Bool { @used < @buffer.size }

pub data Frame { offset: Int, payload: List<u8> }

// Returns none until the whole frame has been pushed. `max_size` keeps a damaged size from making
// it wait for, and hold, the rest of the file.
pub fn FrameReader.next(edit self, max_size: Int) -> Frame? fails DecodeError {
  if @offset == 0 {
    if not has_signature(@buffer[@used..]) { return none }
    @skip(signature_size)
  }

  unread = @buffer[@used..]
  var start = 0
  size = leb128.read(unread, edit start) else {
    if unread.size >= leb128.max_size { fail :damaged(@offset) }
    return none
  }

  if size > max_size { fail :damaged(@offset) }
  if size > unread.size - start - checksum_size { return none }
  end = start + Int(size)
  checksum = crc.crc32c(@checksum, unread[..end])
  if checksum != unread.load_le32(end) { fail :damaged(@offset) }

  frame = Frame { offset: @offset, payload: unread[start..end] }
  @checksum = checksum
  @skip(end + checksum_size)
  frame
}

// Returns what has come of the payload that `next` is waiting for. No checksum has covered it yet.
pub fn FrameReader.partial_payload(self) -> [u8] {
  unread = @buffer[@used..]
  var start = 0
  size = leb128.read(unread, edit start) else return unread[..0]
  unread[start..start + Int(min(size, u64(unread.size - start)))]
}

// A size that has grown makes a whole frame look cut short. So for when no more bytes will come,
// this asks whether flipping one bit of the size would give a frame with the right checksum.
pub fn FrameReader.has_flipped_size(self) -> Bool {
  unread = @buffer[@used..]
  var trial = FrameReader { buffer: unread, used: 0, offset: @offset, checksum: @checksum }
  for at, byte in unread.first_items(leb128.max_size) {
    for bit in 0..8 {
      trial.buffer[at] = byte ^ (u8(1) << bit)
      if (trial.next(unread.size) catch _ { none }) is not none { return true }
    }

    trial.buffer[at] = byte
  }

  false
}

fn FrameReader.skip(edit self, size: Size) {
  require size <= @buffer.size - @used

  @used += size
  @offset = @offset.checked_add(size) else panic("no file has 2^63 bytes")
}

// Returns false if it's too soon to tell.
fn has_signature(bytes: [u8]) -> Bool fails DecodeError {
  if not magic.starts_with(bytes.first_items(magic.size)) { fail :not_a_sweep }
  if bytes.size < signature_size { return false }
  if bytes[magic.size] != version { fail :unknown_version(bytes[magic.size]) }
  true
}
