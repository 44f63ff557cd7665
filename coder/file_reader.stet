// Reads a file strictly from its start: first the settings, and then a frame at a time.
//
// This is the one place where a failure is made final. A `Decoder` reads a whole file with it, and
// a `Salvager` reads just the settings.

import system
import ./frames { DecodeError, Frame, FrameReader }
import ./header { can_start_header, read_header }
import ./settings { Settings }

pub type FileReader {
  pub readonly frames: FrameReader,
  pub readonly failure: DecodeError? = none,
  // How much of an unfinished header has been found to make sense.
  header_checked: Size = 0,
}
  // A failure is final, and no byte that comes after it is kept.
  claim every pub method {
    if old @failure is not none { identical(self, old self) }
  }

pub fn FileReader.new() -> FileReader { FileReader { frames: FrameReader() } }

pub fn FileReader.push(edit self, bytes: [u8]) {
  if @failure is none { @frames.push(bytes) }
}

// Reads the first frame. Returns none until the whole of it has been pushed.
pub fn FileReader.read_settings(edit self) -> Settings? fails DecodeError {
  frame = @next_frame(system.no_limit) else {
    @check_partial_header()
    return none
  }

  read_header(frame.payload, @frames.version) catch _ { fail @refuse(:damaged(frame.offset)) }
}

// A header can have any size, so a damaged size could make the reader hold the whole file while it
// waits. But rows soon stop looking like areas. Looking only after each doubling keeps this linear.
fn FileReader.check_partial_header(edit self) fails DecodeError {
  partial = @frames.partial_payload()
  if partial.is_empty() or partial.size < 2 * @header_checked { return }
  if not can_start_header(partial, @frames.version) { fail @refuse(:damaged(@frames.offset)) }
  @header_checked = partial.size
}

// Returns none until the whole frame has been pushed.
pub fn FileReader.next_frame(edit self, max_size: Int) -> Frame? fails DecodeError {
  if @failure is some(error) { fail error }
  @frames.next(max_size) catch error { fail @refuse(error) }
}

// For when the file's last frame has been read.
pub fn FileReader.check_nothing_follows(edit self) fails DecodeError {
  if @failure is some(error) { fail error }
  if @frames.has_unread_bytes() { fail @refuse(:trailing_bytes(@frames.offset)) }
}

// For when no more bytes have come, and a frame is still needed. Returns the error to fail with.
// Being cut short is the one failure that isn't final, since the rest may yet be pushed.
pub fn FileReader.refuse_unfinished(edit self) -> DecodeError {
  if @failure is none and not @frames.has_flipped_size() { return :truncated }
  @refuse(:damaged(@frames.offset))
}

// Gives up on the file. Returns the error to fail with, which is the first that it was refused for.
pub fn FileReader.refuse(edit self, error: DecodeError) -> DecodeError {
  if @failure is some(earlier) { return earlier }
  @failure = error
  error
}
