// Packs symbols into close to the fewest bits that their odds allow, by rANS (range asymmetric
// numeral systems). Two 32-bit states take turns, so that the processor can work on both at once.
//
// The writer goes through the symbols from last to first. It writes 16-bit words and then the two
// states, and the reader takes them from the end.

const slot_bits = 15
const slots = 1 << slot_bits
const lowest_state: u32 = 1 << 16
const states_size = 8

// Each symbol moves the odds 1/64 of the way toward itself.
const learning_shift = 6

pub type Symbol = Int where 0 <= it < 16

// How many plain bits can be written at once.
pub type BitCount = Int where 0 <= it <= slot_bits

// The slots that belong to a symbol. The more it has, the fewer bits it takes.
pub type Span { start: u16, size: u16 }
  claim 0 < @size and @start + @size <= slots

// The odds of 16 symbols, as the first slot of each. They fill one vector, and each symbol always
// keeps at least one slot.
pub type Model { starts: [i16; 16] }
  claim @starts[0] == 0 and every k in 1..16 { @starts[k - 1] < @starts[k] }

// Each symbol begins about three quarters as likely as the one before.
pub fn Model.new() -> Model {
  var starts = [i16(0); 16]
  for k in 1..16 {
    starts[k] = starts[k - 1] + i16((slots - Int(starts[k - 1])) / 4)
  }

  Model { starts }
}

// For each symbol, the starts that give it all the slots that the others can spare.
const certain: [[i16; 16]; 16] = certain_starts()

fn certain_starts() -> [[i16; 16]; 16] {
  var starts = [[i16(0); 16]; 16]
  for symbol in 0..16 {
    for k in 0..16 {
      starts[symbol][k] = i16(if k <= symbol { k } else { slots - 16 + k })
    }
  }

  starts
}

inline fn Model.span_of(self, symbol: Symbol) -> Span {
  // The last span ends where the first begins, if slots are counted around a circle.
  start = u16.wrap(@starts[symbol])
  end = u16.wrap(@starts[(symbol + 1) % 16])
  Span { start, size: (end -% start) % slots }
}

inline fn Model.symbol_at(self, slot: i16) -> Symbol {
  require slot >= 0
  claim @span_of(result).start <= slot < @span_of(result).start + @span_of(result).size

  // The first start is 0, so it's never later than the slot.
  var later = u32(1) << 16
  for k in 0..16 {
    later |= if @starts[k] > slot { u32(1) << k } else { 0 }
  }

  later.trailing_zeros() - 1
}

inline fn Model.learn(edit self, symbol: Symbol) { self = @after(symbol) }

inline fn Model.after(self, symbol: Symbol) -> Model {
  target = certain[symbol]
  var starts = @starts
  for k in 0..16 {
    invariant every done in 0..k { starts[done] == moved(@starts[done], target[done]) }

    starts[k] = moved(starts[k], target[k])
  }

  prove every k in 0..16 {
    target[k] == if k <= symbol { k } else { slots - 16 + k }
  }

  prove every k in 0..16 { @starts[k] >= 0 }
  Model { starts }
}

inline fn moved(start: i16, target: i16) -> i16 {
  claim if start >= 0 and target >= 0 { 64 * result <= 63 * start + target < 64 * result + 64 }

  start +% ((target -% start) >> learning_shift)
}

// ## What the claims are stated in

// The slots that a symbol takes, and the odds after it.
pub spec fn Model.span(self, symbol: Symbol) -> Span {
  opaque
  @span_of(symbol)
}

pub spec fn Model.taught(self, symbol: Symbol) -> Model {
  opaque
  @after(symbol)
}

// The slots that a number's low bits take.
pub spec fn bits_span(number: Size, count: BitCount) -> Span {
  opaque
  size = slots >> count
  Span { start: u16((number & ((1 << count) - 1)) * size), size: u16(size) }
}

// All that a reader has yet to use.
pub spec data Stream { words: List<u8>, first: Int, second: Int }

// Where a writer begins, and so where a reader ends.
pub spec fn empty_stream() -> Stream {
  Stream { words: [], first: lowest_state, second: lowest_state }
}

pub spec fn stream_of(bytes: [u8]) -> Stream? {
  if bytes.size < states_size { return none }
  end = bytes.size - states_size
  Stream { words: bytes[..end], first: bytes.load_le32(end), second: bytes.load_le32(end + 4) }
}

// What's left once this span is taken, or none if it isn't the one that comes next.
pub spec fn past_one(stream: Stream?, span: Span) -> Stream? {
  opaque
  Stream { words, first, second } = try stream
  if not (span.start <= first % slots < span.start + span.size) { return none }
  state = first / slots * span.size + first % slots - span.start
  if state >= lowest_state { return Stream { words, first: second, second: state } }
  end = words.size - 2
  if end < 0 { return none }
  Stream {
    words: words[..end],
    first: second,
    second: state * 65536 + words[end] + 256 * words[end + 1],
  }
}

// The same, for several spans in order.
pub spec fn past(stream: Stream?, spans: [Span]) -> Stream? {
  claim if stream is none { result is none }

  if spans.is_empty() { stream } else { past(past_one(stream, spans[0]), spans[1..]) }
}

pub proof fn past_both(stream: Stream?, a: [Span], b: [Span]) {
  about past(stream, a + b)
  claim past(stream, a + b) == past(past(stream, a), b)

  if not a.is_empty() { past_both(past_one(stream, a[0]), a[1..], b) }
}

// ## Writing

pub type Writer { pub readonly spans: List<Span> = [] }

pub fn Writer.new() -> Writer { Writer {} }

pub inline fn Writer.put(edit self, edit model: Model, symbol: Symbol) {
  claim @spans == old @spans + [(old model).span(symbol)] and model == (old model).taught(symbol)

  @spans.push(model.span_of(symbol))
  model.learn(symbol)
}

// Writes the low bits of a number, for when their odds are even.
pub inline fn Writer.put_bits(edit self, number: Size, count: BitCount) {
  claim @spans == old @spans + [bits_span(number, count)]

  size = slots >> count
  @spans.push(Span { start: u16((number & ((1 << count) - 1)) * size), size: u16(size) })
}

// Returns the bytes of all that was put since the last call.
pub fn Writer.flush(edit self) -> List<u8> {
  claim past(stream_of(result), old @spans) == empty_stream()
  claim @spans.is_empty() and result.size <= max_size(old @spans.size) and result.size % 2 == 0

  var bytes = List.filled(max_size(@spans.size), u8(0)), size = 0
  var first = lowest_state, second = lowest_state
  for at, span in reverse @spans {
    invariant first >= lowest_state and second >= lowest_state

    // A reader that began here would get the later spans, and then be at its end.
    invariant past(Stream { words: bytes[..size], first, second }, @spans[at..]) == empty_stream()

    spec before = Stream { words: bytes[..size], first, second }

    // The word is always stored, and only kept if the state would overflow. That saves a branch
    // which can't be predicted.
    spills = Int((second >> (32 - slot_bits)) >= span.size)
    bytes.store_le16(size, u16.wrap(second))
    size += 2 * spills
    state = second >> (16 * spills)
    second = first
    first = (state / span.size) * slots + state % span.size + span.start
    prove first / slots == state / span.size and first % slots == state % span.size + span.start
    prove past_one(Stream { words: bytes[..size], first, second }, span) == before
  }

  bytes.store_le32(size, first)
  bytes.store_le32(size + 4, second)
  bytes.truncate(size + states_size)
  @spans.clear()
  bytes
}

// The most bytes that this many calls of `put` and `put_bits` can take.
pub fn max_size(symbols: Size) -> Int { 2 * symbols + states_size }

// ## Reading

// For the reader's callers, when they get symbols that no writer would have put.
pub data Malformed {}

// Reading never fails. Bad bytes give arbitrary symbols, so ask `is_at_end` before trusting them.
// `unread` is -1 once the reader has run out of words.
pub type Reader { bytes: [u8], unread: Int, first: u32, second: u32 }
  where bytes.size >= states_size and -1 <= unread <= bytes.size

pub spec fn Reader.stream(self) -> Stream? {
  if @unread < 0 {
    none
  } else {
    Stream { words: @bytes[..@unread], first: @first, second: @second }
  }
}

pub fn Reader.of(bytes: [u8]) -> Reader? {
  claim if result is some(reader) {
    reader.stream() == stream_of(bytes)
  } else {
    stream_of(bytes) is none
  }

  if bytes.size < states_size { return none }
  unread = bytes.size - states_size
  Reader { bytes, unread, first: bytes.load_le32(unread), second: bytes.load_le32(unread + 4) }
}

pub inline fn Reader.get(edit self, edit model: Model) -> Symbol {
  claim @stream() == past_one((old self).stream(), (old model).span(result))
  claim model == (old model).taught(result)
  claim every written: Symbol {
    if past_one((old self).stream(), (old model).span(written)) is not none { result == written }
  }

  symbol = model.symbol_at(i16(@first % slots))
  @advance(model.span_of(symbol))
  model.learn(symbol)
  symbol
}

pub inline fn Reader.get_bits(edit self, count: BitCount) -> Size {
  claim every written: Size {
    rest = past_one((old self).stream(), bits_span(written, count))
    if rest is not none { result == written % (1 << count) and @stream() == rest }
  }

  size = slots >> count
  number = Int(@first % slots) >> (slot_bits - count)
  @advance(Span { start: u16(number * size), size: u16(size) })
  number
}

inline fn Reader.advance(edit self, span: Span) {
  proved require span.start <= @first % slots < span.start + span.size
  claim @stream() == past_one((old self).stream(), span)

  state = (@first / slots) * span.size + (@first % slots - span.start)

  // As in the writer, the word is always loaded, and only used if it's needed.
  refills = Int(state < lowest_state)
  word = u32(@bytes.load_le16(max(@unread - 2, 0)))
  @unread = max(@unread - 2 * refills, -1)
  @first = @second
  @second = (state << (16 * refills)) | (word * u32(refills))
}

// Whether the reader has used exactly the bytes that it was given, and is where a writer begins.
pub fn Reader.is_at_end(self) -> Bool {
  claim result == (@stream() == empty_stream())

  @unread == 0 and @first == lowest_state and @second == lowest_state
}
