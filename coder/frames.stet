// Wraps a file's header, rows and end in frames, so that damage is found before anything is used.
//
// A file is the signature and then its frames. A frame is its payload's size as a varint, the
// payload, and a checksum. That covers the earlier frames too, so it also shows if one was lost,
// repeated or moved.

import crc
import leb128
import ./arrival { agrees }

pub const magic: [u8] = "CAVE"
const signature_size = 5
const checksum_size = 4

// Version 2 is for a sweep with strips.
pub type Version = u8 where 1 <= it <= 2

// An offset counts bytes from the start of the file. `too_large` holds the limit that was passed.
pub type DecodeError =
  | not_a_sweep
  | unknown_version(u8)
  | damaged(Int)
  | truncated
  | trailing_bytes(Int)
  | too_large(Size)
  | rows_discarded

pub DecodeError is Shown {
  fn text(self) -> Text {
    match self {
      :not_a_sweep => "this isn't a coded sweep"
      :unknown_version(found) => "the sweep is in version {found} of the format, and not 1 or 2"
      :damaged(offset) => "the sweep is damaged, in the frame that starts at byte {offset}"
      :truncated => "the sweep is cut short"
      :trailing_bytes(offset) => "there's more data after the sweep, at byte {offset}"
      :too_large(max_cells) => "the sweep has more cells than max_cells, which is {max_cells}"
      :rows_discarded => "finish has discarded rows that next_row hadn't taken"
    }
  }
}

// ## What's written

spec fn signature(version: Version) -> List<u8> { magic + [version] }

// The running checksum leaves out the earlier checksums. A CRC that's fed its own value always
// comes to the same number, and would forget all that came before.
pub spec fn checksum_after(checksum: u32, payload: [u8]) -> u32 {
  crc.crc32c_of(checksum, leb128.encoding(payload.size) + payload)
}

spec fn frame_bytes(checksum: u32, payload: [u8]) -> List<u8> {
  sum = checksum_after(checksum, payload)
  leb128.encoding(payload.size)
    + (payload + [u8.wrap(sum), u8.wrap(sum >> 8), u8.wrap(sum >> 16), u8.wrap(sum >> 24)])
}

spec fn frames_bytes(checksum: u32, payloads: [List<u8>]) -> List<u8> {
  first = payloads.first() else return []
  frame_bytes(checksum, first) + frames_bytes(checksum_after(checksum, first), payloads[1..])
}

spec fn checksum_after_all(checksum: u32, payloads: [List<u8>]) -> u32 {
  first = payloads.first() else return checksum
  checksum_after_all(checksum_after(checksum, first), payloads[1..])
}

pub spec fn file_bytes(version: Version, payloads: [List<u8>]) -> List<u8> {
  signature(version) + frames_bytes(0, payloads)
}

proof fn one_more_frame(checksum: u32, payloads: [List<u8>], last: [u8]) {
  spec before = checksum_after_all(checksum, payloads)
  claim frames_bytes(checksum, payloads + [last])
    == frames_bytes(checksum, payloads) + frame_bytes(before, last)
  claim checksum_after_all(checksum, payloads + [last]) == checksum_after(before, last)

  if payloads.first() is some(first) {
    one_more_frame(checksum_after(checksum, first), payloads[1..], last)
  }
}

// ## Writing

// `payloads` are all that have been put, and `taken` is all that `take_ready` has returned.
pub type FrameWriter {
  pub readonly checksum: u32,
  ready: List<u8>,
  pub readonly version: ProofOnly<Version>,
  pub readonly payloads: ProofOnly<List<List<u8>>> = proof_only([]),
  pub readonly taken: ProofOnly<List<u8>> = proof_only([]),
}
  claim @taken + @ready == file_bytes(@version, @payloads)
    and @checksum == checksum_after_all(0, @payloads)

pub fn FrameWriter.new(version: Version) -> FrameWriter {
  claim result.version == version and result.payloads.is_empty() and result.taken.is_empty()

  FrameWriter { checksum: 0, ready: magic + [version], version: proof_only(version) }
}

pub fn FrameWriter.put(edit self, payload: [u8]) {
  claim @payloads == old @payloads + [payload] and @taken == old @taken
  claim @checksum == checksum_after(old @checksum, payload) and @version == old @version

  start = @ready.size
  leb128.put(edit @ready, u64(payload.size))
  @ready.extend(payload)
  @checksum = crc.crc32c(@checksum, @ready[start..])
  @ready.put_le32(@checksum)
  proof one_more_frame(0, @payloads, payload)
  @payloads = proof_only(@payloads + [payload])
}

// Returns the file's next bytes.
pub fn FrameWriter.take_ready(edit self) -> List<u8> {
  claim @payloads == old @payloads and @taken == old @taken + result
  claim @taken == file_bytes(@version, @payloads)

  @taken = proof_only(@taken + @ready)
  replace(edit @ready, [])
}

// ## Reading

// `buffer[used..]` hasn't been read, and `offset` counts the bytes that have. `version` is the
// file's once the signature has been read.
pub type FrameReader {
  buffer: List<u8>,
  used: Size,
  needs_signature: Bool,
  pub readonly offset: Int,
  pub readonly checksum: u32,
  pub readonly version: Version = 1,
} where used <= buffer.size
  claim @offset >= 0

pub spec fn FrameReader.unread(self) -> List<u8> { @buffer[@used..] }

// The payloads that a file has left, and those of its bytes that have yet to be pushed.
pub spec data Remainder { version: Version, payloads: List<List<u8>>, to_come: List<u8> }

pub spec fn FrameReader.awaits(self, rest: Remainder) -> Bool {
  start: List<u8> = if @needs_signature { signature(rest.version) } else { [] }
  (@needs_signature or @version == rest.version)
    and @unread() + rest.to_come == start + frames_bytes(@checksum, rest.payloads)
}

// Reads a file from its start.
pub fn FrameReader.new() -> FrameReader {
  claim result.unread().is_empty() and result.offset == 0 and result.checksum == 0
  claim result.needs_signature

  FrameReader { buffer: [], used: 0, needs_signature: true, offset: 0, checksum: 0 }
}

// Reads the frames that follow one with this checksum. Its offsets count from there.
pub fn FrameReader.after(checksum: u32) -> FrameReader {
  FrameReader { buffer: [], used: 0, needs_signature: false, offset: 0, checksum }
}

pub fn FrameReader.push(edit self, bytes: [u8]) {
  claim @unread() == (old self).unread() + bytes
  claim @offset == old @offset and @checksum == old @checksum

  // Bytes that have been read are never most of what's held.
  claim @buffer.size <= 2 * @unread().size

  // Waiting until half is used keeps the moving linear, however far the caller pushes ahead.
  if 2 * @used >= @buffer.size { @buffer.remove_range(0, replace(edit @used, 0)) }
  @buffer.extend(bytes)
}

pub fn FrameReader.has_unread_bytes(self) -> Bool { @used < @buffer.size }

pub fn FrameReader.unread_bytes(self) -> [u8] { @buffer[@used..] }

pub data Frame { offset: Int, payload: List<u8> }

// Returns none until the whole frame has been pushed. `max_size` keeps a damaged size from making
// it wait for, and hold, the rest of the file.
pub fn FrameReader.next(edit self, max_size: Int) -> Frame? fails DecodeError {
  claim every rest: Remainder {
    if (old self).awaits(rest)
        and rest.payloads.first() is some(payload)
        and payload.size <= max_size {
      succeeds
        and if result is some(frame) {
          frame.payload == payload
            and not @needs_signature
            and @checksum == checksum_after(old @checksum, payload)
            and @awaits(Remainder { ..rest, payloads: rest.payloads[1..] })
        } else {
          @awaits(rest) and @checksum == old @checksum and not rest.to_come.is_empty()
        }
    }
  }

  if @needs_signature {
    @version = try read_signature(@buffer[@used..])
    @needs_signature = false
    @skip(signature_size)
  }

  prove every rest: Remainder {
    if (old self).awaits(rest) { not @needs_signature and @awaits(rest) }
  }

  @read_frame(max_size)
}

proof fn first_frame_agrees(reader: FrameReader, rest: Remainder) {
  about reader.awaits(rest)

  require not reader.needs_signature, reader.awaits(rest), not rest.payloads.is_empty()

  claim agrees(reader.unread(), 0, frame_bytes(reader.checksum, rest.payloads[0]))
}

fn FrameReader.read_frame(edit self, max_size: Int) -> Frame? fails DecodeError {
  spec before = (old self).unread()
  claim every payload: List<u8> {
    bytes = frame_bytes(old @checksum, payload)
    if payload.size <= max_size and agrees(before, 0, bytes) {
      succeeds
        and if result is some(frame) {
          frame.payload == payload
            and before == bytes + @unread()
            and @checksum == checksum_after(old @checksum, payload)
            and @offset > old @offset
        } else {
          before.size < bytes.size and self == old self
        }
    }
  }

  // Whatever the bytes are, a payload is only returned if it's under a checksum that matches.
  claim if succeeds and result is some(frame) {
    end = @used - old @used - checksum_size
    0 <= end - frame.payload.size
      and end + checksum_size <= before.size
      and before[end - frame.payload.size..end] == frame.payload
      and @checksum == crc.crc32c_of(old @checksum, before[..end])
      and before.le32(end) == @checksum
  }

  unread = @buffer[@used..]
  var start = 0
  size = leb128.read(unread, edit start) else {
    if unread.size >= leb128.max_size { fail :damaged(@offset) }
    return none
  }

  if size > max_size { fail :damaged(@offset) }
  if size > unread.size - start - checksum_size { return none }
  end = start + Int(size)
  checksum = crc.crc32c(@checksum, unread[..end])
  if checksum != unread.load_le32(end) { fail :damaged(@offset) }

  frame = Frame { offset: @offset, payload: unread[start..end] }
  @checksum = checksum
  @skip(end + checksum_size)
  frame
}

// Returns what has come of the payload that `next` is waiting for. No checksum has covered it yet.
pub fn FrameReader.partial_payload(self) -> [u8] {
  claim every rest: Remainder {
    if @awaits(rest) and rest.payloads.first() is some(payload) and payload.size <= Size.largest() {
      result.is_prefix_of(payload)
    }
  }

  unread = @buffer[@used..]
  if @needs_signature { return unread[..0] }
  var start = 0
  size = leb128.read(unread, edit start) else return unread[..0]
  unread[start..start + Int(min(size, u64(unread.size - start)))]
}

// A size that has grown makes a whole frame look cut short. So for when no more bytes will come,
// this asks whether flipping one bit of the size would give a frame with the right checksum.
pub fn FrameReader.has_flipped_size(self) -> Bool {
  unread = @buffer[@used..]
  var trial = FrameReader { ..self, buffer: unread, used: 0 }
  for at, byte in unread.first_items(leb128.max_size) {
    for bit in 0..8 {
      trial.buffer[at] = byte ^ (u8(1) << bit)
      if (trial.next(unread.size) catch _ { none }) is not none { return true }
    }

    trial.buffer[at] = byte
  }

  false
}

fn FrameReader.skip(edit self, size: Size) {
  require size <= @buffer.size - @used

  @used += size
  @offset = @offset.checked_add(size) else panic("no file has 2^63 bytes")
}

// Returns none if it's too soon to tell.
fn read_signature(bytes: [u8]) -> Version? fails DecodeError {
  if not magic.starts_with(bytes.first_items(magic.size)) { fail :not_a_sweep }
  if bytes.size < signature_size { return none }
  Version.of(bytes[magic.size]) else fail :unknown_version(bytes[magic.size])
}
