import ./fixtures { read_book, usual }
import ./records { Side }
import ./units { DistanceMeters, HeightMeters }

fn survey_of(text: Str) -> Survey {
  Survey.of(read_book("day 2026-10-12; known A 10; {text}"), usual)
}

fn Survey.height_of(self, name: Str) -> (Int, Trust)? {
  height = try @heights.get(try @network.names.find_where(each => each == name))
  (height.units, height.trust)
}

// The way out has sightings 1 and 2, and then `repeats`.
pub fn out_and_back(repeats: Str) -> Survey {
  survey_of("setup; back 1 A 2 30; fore 2 B 1 30; {repeats}; setup; back 8 B 1 30; fore 9 A 2 30")
}

test "a stretch needs remeasuring until it's on a loop" {
  one_way = survey_of("setup; back 1 A 2 30; fore 2 B 1 30")
  expect one_way.needs_remeasuring() and one_way.height_of("B") == (1_100_000, :unchecked)
  expect not out_and_back("").needs_remeasuring()
  expect out_and_back("").height_of("B") == (1_100_000, :checked)
}

test "a loose run or half a setup needs remeasuring" {
  expect survey_of("setup; back 1 A 2 30; fore 2 ~T 1 30").needs_remeasuring()
  expect survey_of("setup; back 1 A 2 30").needs_remeasuring()
}

table Point | text: Str {
  a         | "A"
  b         | "B"
  c         | "C"
  turn      | "~T"
}

// When a sighting is canceled.
type Timing = at_once | after_the_setup | next_day

data Slip { side: Side, point: Point, reading: i32, distance: u16, canceled: Timing }

// A good setup, with slips before, between and after its two sightings. It may follow a false
// start, which is a setup that has only slips.
data Move { false_start: List<Slip>?, to: Point, rise: i16, slips: [List<Slip>; 3] }

// A transcript that's being written.
data Notebook { text: Text = "", after_the_setup: Text = "", next_day: Text = "", number: Int }

fn Notebook.add_slips(edit self, slips: [Slip]) {
  for slip in slips {
    @number += 1
    @text += "{slip.side.name} {@number} {slip.point.text} {HeightMeters.units(slip.reading)} {DistanceMeters.units(slip.distance)};"
    match slip.canceled {
      :at_once => @text += "cancel {@number};"
      :after_the_setup => @after_the_setup += "cancel {@number};"
      :next_day => @next_day += "cancel {@number};"
    }
  }
}

fn Notebook.set_up(edit self) { @text += "setup;" + replace(edit @after_the_setup, "") }

test "canceled sightings change nothing, whatever they say and whenever they're canceled" (
  moves: List<Move>,
) {
  // `clean` has an empty setup for each false start, so that its setups' numbers are the same.
  var messy = Notebook { number: 2 * moves.size }, clean = "", shortest = "", at = Point.a
  for index, move in moves {
    if move.false_start is some(slips) {
      clean += "setup;"
      messy.set_up()
      messy.add_slips(slips)
    }

    back = "back {2 * index} {at.text} {HeightMeters.units(move.rise)} 9;"
    fore = "fore {2 * index + 1} {move.to.text} 0 9;"
    clean += "setup; {back} {fore}"
    shortest += "setup; {back} {fore}"
    messy.set_up()
    for i, good in [back, fore, ""] {
      messy.add_slips(move.slips[i])
      messy.text += good
    }

    at = move.to
  }

  survey = survey_of("{messy.text} {messy.after_the_setup} day 2026-10-13; {messy.next_day}")
  expect survey == survey_of(clean)

  plain = survey_of(shortest)
  expect survey.network.names == plain.network.names and survey.heights == plain.heights
  expect survey.whole_book_loops == plain.whole_book_loops
  expect survey.needs_remeasuring() == plain.needs_remeasuring()
}
