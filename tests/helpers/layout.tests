// Looks inside the format, for tests that damage or forge a particular frame.

import cavescan { Settings }
import ../../coder/frames { FrameReader }
import ../../coder/marks { tag_of }

// Returns where each frame starts.
pub fn frame_offsets(file: [u8]) -> List<Int> {
  var reader = FrameReader(), offsets = List<Int>()
  reader.push(file)
  while reader.next(file.size) is some(frame) { offsets.push(frame.offset) }
  offsets
}

pub fn strip_tag(settings: Settings) -> u64 { tag_of(settings) else panic("strips have a tag") }
