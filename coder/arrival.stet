// What the proofs need to know about bytes that may have come only in part.

import leb128

// Whether the bytes from `at` on match `part`, as far as both go.
pub spec fn agrees(bytes: [u8], at: Int, part: [u8]) -> Bool {
  opaque

  claim if result { 0 <= at <= bytes.size }

  0 <= at <= bytes.size
    and every i in 0..min(part.size, bytes.size - at) { bytes[at + i] == part[i] }
}

pub spec fn is_start_of(bytes: [u8], whole: [u8]) -> Bool {
  claim result == bytes.is_prefix_of(whole)

  bytes.size <= whole.size and agrees(bytes, 0, whole)
}

pub proof fn agrees_with_both(bytes: [u8], at: Int, a: [u8], b: [u8]) {
  about agrees(bytes, at, a + b)
  claim agrees(bytes, at, a + b)
    == (agrees(bytes, at, a) and (at + a.size > bytes.size or agrees(bytes, at + a.size, b)))
}

// A number is read once it's all there, and not before.
pub proof fn varint_arrives(bytes: [u8], at: Int, number: u64) {
  about agrees(bytes, at, leb128.encoding(number))

  require agrees(bytes, at, leb128.encoding(number))

  spec size = leb128.encoding(number).size
  claim size <= leb128.max_size
  claim if at + size > bytes.size {
    leb128.end(bytes[at..], 0) == 0
  } else {
    leb128.end(bytes[at..], 0) == size and leb128.first(bytes[at..]) == number
  }

  // std proves that a whole number reads back, so only one that's cut short is left.
  if at + size > bytes.size { no_early_end(bytes[at..], leb128.encoding(number), 0) }
}

proof fn no_early_end(start: [u8], whole: [u8], at: Int) {
  require 0 <= at, start.is_prefix_of(whole), start.size < leb128.end(whole, at)
  decreases start.size - at
  claim leb128.end(start, at) == 0

  if at < start.size { no_early_end(start, whole, at + 1) }
}
