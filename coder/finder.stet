// Finds the frames of a sweep's rows among damaged bytes, and says which row each one is.
//
// The bytes are cut at the sweep's marks. From each mark, frames are followed until one is bad or
// the next mark comes. So a spoiled size can't hide a later strip, and no byte is read twice over.

import ./frames { Frame, FrameReader }
import ./marks { Mark, find_mark, mark_size, tag_of }
import ./rows { max_row_size }
import ./settings { Settings }

pub data FoundRow { number: Size, payload: List<u8> }

// A run of frames whose checksums follow one another, and the row that the next one is.
type Trail { frames: FrameReader, number: Size }

// `buffer[used..]` hasn't been looked at.
pub type RowFinder {
  tag: u64?,
  buffer: List<u8> = [],
  used: Size = 0,
  trail: Trail? = none,
  // The checksum of the last row found, which may have been on an earlier trail.
  last_row_checksum: u32 = 0,
  // The number after that row's. No row before it is returned from now on.
  pub readonly next_number: Size = 0,
  // This is known once the sweep's end has been found.
  pub readonly row_count: Size? = none,
  // All that `next` has returned. It's never stored.
  pub readonly returned_for_proofs: ProofOnly<List<FoundRow>> = proof_only([]),
} where used <= buffer.size
  claim if @row_count is some(count) { count >= @next_number }

// For bytes that may begin anywhere.
pub fn RowFinder.new(settings: Settings) -> RowFinder { RowFinder { tag: tag_of(settings) } }

// Goes on from a reader that has just returned the header.
pub fn RowFinder.after_header(settings: Settings, frames: FrameReader) -> RowFinder {
  // If the header has lost its last byte, a mark's first may have stood in for it.
  ending = frames.checksum.le_bytes()
  RowFinder {
    tag: tag_of(settings),
    buffer: concat([ending, frames.unread_bytes()]),
    used: ending.size,
    trail: Trail { frames: FrameReader.after(frames.checksum), number: 0 },
  }
}

pub fn RowFinder.push(edit self, bytes: [u8]) {
  if @row_count is not none { return }

  // Waiting until half can go keeps the moving linear, however far the caller pushes ahead.
  done = @search_start()
  if 2 * done >= @buffer.size {
    @used -= done
    @buffer.remove_range(0, done)
  }

  @buffer.extend(bytes)
}

// A mark that ends among the new bytes may have begun among the old ones.
fn RowFinder.search_start(self) -> Size { max(@used - (mark_size - 1), 0) }

// Returns none if it needs more bytes, or the sweep has ended. The numbers rise, and each row
// either starts a strip or was written just after the one that was returned before it.
pub fn RowFinder.next(edit self, settings: Settings) -> FoundRow? {
  claim @has_moved_on(old self, settings, result)
  claim if old @row_count is not none { result is none and @row_count == old @row_count }

  // Rule 7. Whatever size a frame claims, it waits with no more than a row can take, which is 28
  // bytes for each cell, 8 for the states and 14 for the frame.
  claim if result is none and @row_count is none {
    @used == @buffer.size
      and if @trail is some(trail) { trail.frames.unread().size < 28 * settings.columns + 22 }
  }

  claim terminates

  while @row_count is none {
    decreases @buffer.size - @used

    if @follow_trail(settings) is some(row) { return row }
    if @row_count is not none or @used == @buffer.size { break }
    @look_further()
  }

  none
}

spec fn RowFinder.has_moved_on(
  self,
  before: RowFinder,
  settings: Settings,
  answer: FoundRow?,
) -> Bool {
  row = answer
    else return @next_number == before.next_number
      and @returned_for_proofs == before.returned_for_proofs

  @next_number == row.number + 1
    and @returned_for_proofs == before.returned_for_proofs + [row]
    and (row.number == before.next_number
      or row.number > before.next_number and settings.starts_strip(row.number))
}

// Gives the trail all the bytes before the next mark's last, or else moves on to that mark. So the
// trail never gets a whole mark to take for a row, but does get a frame that overlaps one.
fn RowFinder.look_further(edit self) {
  require @used < @buffer.size

  start = @search_start()
  var end = @buffer.size
  if @tag is some(tag) and find_mark(@buffer[start..], tag) is some((at, mark)) {
    end = start + at + mark_size - 1
    if end == @used {
      @used += 1
      return @move_to(mark)
    }
  }

  if edit @trail is some(trail) { trail.frames.push(@buffer[@used..end]) }
  @used = end
}

fn RowFinder.move_to(edit self, mark: Mark) {
  @trail = none
  match mark.kind {
    :strip => @trail = Trail { frames: FrameReader.after(mark.checksum), number: mark.row }

    // An end that comes before rows which were found can't be this sweep's.
    :end => if mark.row >= @next_number { @row_count = mark.row }
  }
}

// Returns the trail's next new row. If it only needs more bytes, the trail is kept. Each `break`
// drops it, and then nothing more is found until the next mark.
fn RowFinder.follow_trail(edit self, settings: Settings) -> FoundRow? {
  proved require @row_count is none
  claim @has_moved_on(old self, settings, result)

  edit trail = @trail else return none
  loop {
    decreases trail.frames.unread().size

    number = trail.number
    link = trail.frames.checksum

    // After a bad frame, nothing says where the next one starts.
    frame = try (trail.frames.next(max_row_size(settings.columns)) catch _ { break })

    // Only a forged mark leads to the last number that there is.
    trail.number = Size.of(number + 1) else break

    // Salvage never goes back. But a second copy of a strip may get further than the first did.
    if number < @next_number { continue }

    // Inside a strip, a row is predicted from the one above it. So it's of no use unless it was
    // written just after the last row found, and not after another sweep's row of that number.
    follows_last_row = number == @next_number and link == @last_row_checksum
    if not settings.starts_strip(number) and not follows_last_row { break }

    // No row is empty, so an empty payload is the end of a file without strips, which has no tag.
    // A file with strips ends in a mark, and there this can only be damage.
    if frame.payload.is_empty() {
      if @tag is none { @row_count = number }
      break
    }

    @next_number = trail.number
    @last_row_checksum = trail.frames.checksum
    row = FoundRow { number, payload: frame.payload }
    @returned_for_proofs = proof_only(@returned_for_proofs + [row])
    return row
  }

  @trail = none
  none
}
