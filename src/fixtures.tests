// Helpers that several modules' tests share.
import ./book { Book }
import ./network { Network }
import ./stretches
import ./transcript { HeightMeters }

// Reads a transcript whose lines may be separated by semicolons.
pub fn read_book(lines: Str) -> Book { Book.of(transcript.parse(lines.replace(";", "\n"))) }

// There are few, so that generated stretches often make loops.
pub type Place = a | b | c | d | e

// A stretch's start, end and rise.
pub type Measured = (Place, Place, Int)

// Each stretch is one setup, and is 500 m long.
pub fn network_of(measured: [Measured], known: Str = "") -> Network {
  var text = "day 2026-10-12; {known};"
  for index, (from, to, rise) in measured {
    text += "setup; back {2 * index} {from.name} {HeightMeters.units(rise)} 250;"
    text += "fore {2 * index + 1} {to.name} 0 250;"
  }

  book = read_book(text)
  Network.of(stretches.link(book.setups).stretches, book.known)
}

// What a perfect survey would measure, given each place's true height.
pub fn measure_exactly(ground: [i16; 5], walks: [(Place, Place)]) -> List<Measured> {
  walks.map(((from, to)) => (from, to, Int(ground[Int(to)]) - ground[Int(from)]))
}
