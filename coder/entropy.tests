import random

type Step = symbol(Symbol) | run(Symbol, u8) | bits(u16, BitCount)

test "what's put can be got" (steps: List<Step>) {
  var writer = Writer(), model = Model()
  for step in steps {
    match step {
      :symbol(symbol) => writer.put(edit model, symbol)
      :run(symbol, count) => for _ in 0..count { writer.put(edit model, symbol) }
      :bits(number, count) => writer.put_bits(number, count)
    }
  }

  bytes = writer.flush()
  var reader = Reader.of(bytes) else panic("too short")
  model = Model()
  for step in steps {
    match step {
      :symbol(symbol) => expect reader.get(edit model) == symbol
      :run(symbol, count) => for _ in 0..count { expect reader.get(edit model) == symbol }
      :bits(number, count) => expect reader.get_bits(count) == Int(number) % (1 << count)
    }
  }

  expect reader.is_at_end()
}

test "any symbol can follow a very long run of another" {
  common = each(0..16)
  var trained = Model()
  for _ in 0..2000 { trained.learn(common) }
  for rare in 0..16 {
    var writer = Writer(), writing = copy trained, reading = copy trained
    writer.put(edit writing, rare)
    bytes = writer.flush()
    var reader = Reader.of(bytes) else panic("too short")
    expect reader.get(edit reading) == rare and reader.is_at_end()
  }
}

test "four equally likely symbols take little more than two bits each" {
  var rng = random.new(1), writer = Writer(), model = Model()
  for _ in 0..20_000 { writer.put(edit model, rng.below(4)) }
  expect 5000 <= writer.flush().size <= 5150
}

test "a reader that runs out isn't at its end" {
  var writer = Writer()
  bytes = writer.flush()
  var reader = Reader.of(bytes) else panic("too short")
  expect reader.is_at_end()
  _ = reader.get_bits(1)
  expect not reader.is_at_end()
  expect Reader.of(bytes[1..]) is none
}

test "arbitrary bytes can be read" (bytes: List<u8>, count: BitCount) {
  padded = bytes + List.filled(states_size, u8(0xff))
  var reader = Reader.of(each(padded, padded.reversed())) else panic("too short")
  var model = Model()
  for _ in 0..50 {
    _ = reader.get(edit model)
    expect reader.get_bits(count) < 1 << count
  }
}
