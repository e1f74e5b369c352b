// Drawn books of lines that drift, with junctions, spurs and blunders.
import ./fixtures { Place, setups }

// Two runs between markers, whose rises differ by `drift` mm. Over 4 mm, both are in doubt.
pub data Doubled { drift: Drift, turns: [u8; 2], is_reversed: [Bool; 2] }
pub type Drift = Int where -5 <= it <= 5

// Such pairs of runs lead from one place to another, through new markers.
pub data Chain { from: Place, to: Place, pairs: ChainPairs }
pub type ChainPairs = List<Doubled> where 1 <= it.size <= 3

// A single run that's `error` mm wrong. Markers are counted modulo how many there are.
pub data Stray { from: u8, to: u8, error: i8, turn: u8 }

pub data Valley { chains: Chains, strays: Strays, known: [u8?; 2] }
pub type Chains = List<Chain> where it.size <= 4
pub type Strays = List<Stray> where it.size <= 3

// Marker n is the nth letter, and is n meters high. The places are the first five.
fn letter(marker: Int) -> Char { Char(u8('A' + marker)) }

// The book's records. If `is_turned` is set for a stretch, it's walked the other way.
pub fn Valley.text(self, is_turned: [Bool; 8] = [false; 8]) -> Text {
  var runs = List<(u8, Int, Int, Int)>(), marker_count = 5
  for chain in @chains {
    var at = Int(chain.from)
    for i, pair in chain.pairs {
      is_last = i == chain.pairs.size - 1
      next = if is_last { Int(chain.to) } else { marker_count }
      if not is_last { marker_count += 1 }
      for run, error in [0, pair.drift] {
        turn = pair.turns[run]
        runs.push(
          if pair.is_reversed[run] { (turn, next, at, -error) } else { (turn, at, next, error) }
        )
      }

      at = next
    }
  }

  for stray in @strays {
    runs.push((stray.turn, stray.from % marker_count, stray.to % marker_count, stray.error))
  }

  var text = "", words = ""
  for marker in @known.filter_map(drawn => drawn.map(n => n % marker_count)) {
    text += "known {letter(marker)} {marker};"
  }

  for i, (_, from, to, error) in runs.sorted_by(run => run.0) {
    (start, end, sign) = if is_turned[i % 8] { (to, from, -1) } else { (from, to, 1) }
    words += "{letter(start)}{letter(end)}{sign * (1000 * (to - from) + error)} "
  }

  text + setups(words)
}
