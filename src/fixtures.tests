// Helpers that several modules' tests share.
import ./book { Book }
import ./network { Network }
import ./stretches
import ./survey { Tolerances }
import ./transcript
import ./units { HeightMeters }

// The command's defaults.
pub const usual = Tolerances { loop_miss: 400, repeat_spread: 50 }

// Reads a transcript whose lines may be separated by semicolons.
pub fn read_book(text: Str) -> Book { Book.of(transcript.parse(text.replace(";", "\n"))) }

// There are few, so that generated stretches often make loops.
pub type Place = a | b | c | d | e

// The places that have a route to one of `starts`, over stretches with these ends.
pub fn places_reached(starts: [Place], ends: [(Place, Place)]) -> Set<Place> {
  var reached = Set.of(starts)
  for _ in Place.all {
    for (from, to) in ends {
      if reached.has(from) or reached.has(to) { reached.extend([from, to]) }
    }
  }

  reached
}

// The records of a stretch that's one setup, and is 500 m long. Each needs its own index.
fn stretch_text(index: Int, from: Str, to: Str, rise: Int) -> Text {
  "setup; back {2 * index} {from} {HeightMeters.units(rise)} 250; fore {2 * index + 1} {to} 0 250;"
}

// The records of such stretches. Each word has one's ends' letters and its rise in mm, as in AB-3.
pub fn setups(words: Str) -> Text {
  var text = ""
  for index, word in words.words().list() {
    millimeters = word[2..].to_int() else panic("it's a number")
    text += stretch_text(index, word[..1], word[1..2], 100 * millimeters)
  }

  text
}

// A stretch's start, end and rise.
pub type Measured = (Place, Place, Int)

// Each stretch is one setup, and is 500 m long.
pub fn network_of(measured: [Measured], known: Str = "") -> Network {
  var text = "day 2026-10-12; {known};"
  for index, (from, to, rise) in measured { text += stretch_text(index, from.name, to.name, rise) }
  book = read_book(text)
  Network.of(stretches.link(book.setups).stretches, book.known)
}

// What a perfect survey would measure, given each place's true height.
pub fn measure_exactly(ground: [i16; 5], walks: [(Place, Place)]) -> List<Measured> {
  walks.map(((from, to)) => (from, to, Int(ground[Int(to)]) - ground[Int(from)]))
}
