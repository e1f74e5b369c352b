// A book as text, with one record on each line.
import time
import ./records { Centimeters, KnownHeight, Marker, Name, Record, Side, Sighting, Units }
import ./units { DistanceMeters, HeightMeters }

pub table Mistake | message: Str {
  bad_record      | "expected day DATE, known NAME HEIGHT, setup, back|fore NUMBER MARKER READING DISTANCE or cancel NUMBER"
  bad_ending      | "lines have to end with LF or CR LF"
  bad_date        | "expected a date such as 2026-10-12"
  bad_name        | "a name has 1 to 255 ASCII letters, digits or characters of -_./"
  bad_number      | "a sighting's number is from 0 to 4294967295"
  bad_height      | "a height or reading is from -21474.83648 to 21474.83647 m, with at most 5 decimals"
  bad_distance    | "a distance is from 0 to 655.35 m, with at most 2 decimals"
  damaged         | "this text is from a damaged book, so check for lost cancellations, then delete this line"
}

pub data BadLine { line_number: Int, mistake: Mistake }

// Blank lines are skipped, and # begins a comment.
pub fn parse(text: Str) -> List<Record> {
  lines = text.trim_prefix("\u{feff}").lines()
  if lines.find_where(marks_damage) is some(index) {
    fail BadLine { line_number: index + 1, mistake: :damaged }
  }

  var parsed = List<Record>()
  for index, line in lines {
    // An editor may show two lines here, and a comment in the first would hide the second.
    if line.trim().chars.any(is_line_break) {
      fail BadLine { line_number: index + 1, mistake: :bad_ending }
    }

    (content, _) = line.cut('#')
    if content.is_blank() { continue }
    record = parse_record(content) catch mistake {
      fail BadLine { line_number: index + 1, mistake }
    }

    parsed.push(record)
  }

  parsed
}

fn marks_damage(line: Str) -> Bool {
  word = line.words().first() else return false
  word.cut('#').0 == "damaged"
}

fn is_line_break(c: Char) -> Bool {
  c is '\r' | '\u{b}' | '\u{c}' | '\u{85}' | '\u{2028}' | '\u{2029}'
}

fn parse_record(line: Str) -> Record {
  match line.words().list() {
    ["day", date] => :day(time.Date.parse(date) else fail Mistake.bad_date)
    ["known", name, height] =>
      :known(KnownHeight { name: parse_name(name), height: parse_height(height) })
    ["setup"] => :setup
    ["cancel", number] => :cancel(parse_number(number))
    [side, number, marker, reading, distance] => :sighting(Sighting {
      side: Side.from_name(side) else fail Mistake.bad_record,
      number: parse_number(number),
      marker: parse_marker(marker),
      reading: parse_height(reading),
      distance: parse_distance(distance),
    })
    else => fail Mistake.bad_record
  }
}

fn parse_name(word: Str) -> Name { Name.of(word) else fail Mistake.bad_name }

fn parse_marker(word: Str) -> Marker {
  Marker { name: parse_name(word.trim_prefix("~")), is_temporary: word.starts_with("~") }
}

fn parse_number(word: Str) -> u32 {
  number = word.to_u64() else fail Mistake.bad_number
  u32.of(number) else fail Mistake.bad_number
}

fn parse_height(word: Str) -> Units {
  meters = HeightMeters.read(word) else fail Mistake.bad_height
  i32.of(meters.units) else fail Mistake.bad_height
}

fn parse_distance(word: Str) -> Centimeters {
  meters = DistanceMeters.read(word) else fail Mistake.bad_distance
  u16.of(meters.units) else fail Mistake.bad_distance
}

// A record's number in the book is its line's number here.
pub fn format(book: [Record]) -> Text { book.map(record => "{format_record(record)}\n").join("") }

// What was lost may have canceled one of these records, so the last line keeps them from packing.
pub fn format_damaged(intact: [Record]) -> Text {
  format(intact) + "damaged here: check for lost cancellations, then delete this line\n"
}

fn format_record(record: Record) -> Text {
  match record {
    :day(date) => "day {date}"
    :known(known) => "known {known.name} {HeightMeters.units(known.height)}"
    :setup => "setup"
    :sighting(Sighting { side, number, marker, reading, distance }) =>
      "{side.name} {number} {marker} {HeightMeters.units(reading)} {DistanceMeters.units(distance)}"
    :cancel(number) => "cancel {number}"
  }
}
