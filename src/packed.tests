// These tests call the real C code, in its sandbox.
import codec
import time
import ./records { KnownHeight, Marker, Sighting }

const sample: List<Record> = [
  :day(time.Date { year: 2026, month: 10, day: 12 }),
  :known(KnownHeight { name: "A", height: 286_000_000 }),
  :setup,
  :sighting(Sighting {
    number: 7,
    side: :back,
    marker: Marker { name: "T1", is_temporary: true },
    reading: -150_000,
    distance: 1820,
  }),
  :cancel(7),
]

// The sample's header, records and end, as Python's struct and zlib pack them.
const sample_hex: List<Text> = [
  "4c564231",
  "44ea070a0cec1a8524",
  "4b80030c110141584c99fd",
  "557c0a4eac",
  "53070000000210b6fdff1c07025431ba59786b",
  "5807000000b7900f63",
  "452d73d281",
]

fn from_hex(pieces: [Text]) -> List<u8> { codec.from_hex(pieces.join("")) else panic("it's hex") }

test "the bytes are as the C header describes" {
  expect Packed.encode(sample) == from_hex(sample_hex)
  expect Packed.decode(from_hex(sample_hex)) == sample
}

test "any records read back as they were written" (written: List<Record>) {
  expect Packed.decode(Packed.encode(written)) == written
}

test "the longest name, with every kind of character, reads back" {
  written: List<Record> = [:known(KnownHeight { name: "AZaz09-_./".pad_end(255, 'x'), height: -1 })]
  expect Packed.decode(Packed.encode(written)) == written
}

test "a book that has lost a whole record is refused" {
  var pieces = copy sample_hex
  _ = pieces.remove(each(0..7))
  expect Packed.decode(from_hex(pieces)) fails Damage { .. }
}

test "damage is reported with its kind, its place and the records before it" {
  var book = from_hex(sample_hex)
  expect Packed.decode([]) fails Damage { fault: :not_a_book, offset: 0, intact: [] }
  expect Packed.decode(book[..15]) fails Damage { fault: :truncated, offset: 13, intact: [:day(_)] }
  expect Packed.decode(book + [0]) fails Damage { fault: :trailing_bytes, .. }
  book[14] = 0xff
  expect Packed.decode(book) fails Damage { fault: :bad_checksum, offset: 13, .. }
  book[13] = '?'
  expect Packed.decode(book) fails Damage { fault: :unknown_kind, offset: 13, .. }
}

test "the 30th of February is refused, though its checksum is right" {
  expect Packed.decode(from_hex(["4c564231", "44ea07021eace1e51f"])) fails Damage {
    fault: :bad_field,
    ..,
  }
}

test "the C module takes a file for a book just if it begins with the header" (rest: List<u8>) {
  file = concat([each("LVB1", "LVB", "LVB2", "lvb1", ""), rest])
  var is_book = true
  _ = Packed.decode(file) catch Damage(damage) { is_book = damage.fault is not :not_a_book }
  expect is_book == file.starts_with(header)
}
