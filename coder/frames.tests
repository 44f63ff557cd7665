fn file_of(payloads: [List<u8>]) -> List<u8> {
  var writer = FrameWriter(1)
  for payload in payloads { writer.put(payload) }
  writer.take_ready()
}

fn payloads_in(file: [u8], chunk_size: Int = 100, max_size: Int = 1000) -> List<List<u8>> {
  var reader = FrameReader(), payloads = List<List<u8>>()
  for chunk in file.chunks(chunk_size) {
    reader.push(chunk)
    while reader.next(max_size) is some(frame) { payloads.push(frame.payload) }
  }

  payloads
}

test "frames come back, in chunks of any size" (payloads: List<List<u8>>, chunk_size: u8) {
  largest = payloads.map(payload => payload.size).max() else 0
  expect payloads_in(file_of(payloads), Int(chunk_size) + 1, largest) == payloads
}

test "a frame that's lost, repeated or moved is noticed" {
  file = file_of([[1], [2], [3]])
  (start, second, third) = (file[..11], file[11..17], file[17..])
  expect payloads_in(concat([start, third])) fails :damaged(11)
  expect payloads_in(concat([start, third, second])) fails :damaged(11)
  expect payloads_in(concat([start, second, second])) fails :damaged(17)
}

test "a reader can start after any frame, with no signature" {
  file = file_of([[1], [2]])
  var reader = FrameReader.after(file.load_le32(7))
  reader.push(file[11..])
  expect reader.next(1) == Frame { offset: 0, payload: [2] }
}

test "another kind of file is refused at once" {
  expect payloads_in("P") fails :not_a_sweep
  expect payloads_in(concat(["CAVE", [3]])) fails :unknown_version(3)
}

test "an impossible size is refused without waiting for it" {
  expect payloads_in(file_of([]) + [0xe9, 7]) fails :damaged(5)
  expect payloads_in(file_of([]) + List.filled(10, u8(0xff))) fails :damaged(5)
}

test "the reader lets go of what it has read" {
  var writer = FrameWriter(1), reader = FrameReader()
  for _ in 0..1000 {
    writer.put([1, 2, 3])
    reader.push(writer.take_ready())
    expect reader.next(3) is not none and reader.buffer.size < 20
  }
}
