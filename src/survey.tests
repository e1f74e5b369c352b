import ./fixtures { read_book }
import ./records { Side }
import ./transcript { DistanceMeters, HeightMeters }

fn survey_of(lines: Str) -> Survey {
  Survey.of(read_book("day 2026-10-12; known A 10; {lines}"), Tolerances {
    loop_miss: 400,
    repeat_spread: 50,
  })
}

fn Survey.height_of(self, name: Str) -> (Int, Trust)? {
  height = try @heights.get(try @network.names.find_where(each => each == name))
  (height.units, height.trust)
}

// The way out has sightings 1 and 2, and then `repeats`.
fn out_and_back(repeats: Str) -> Survey {
  survey_of("setup; back 1 A 2 30; fore 2 B 1 30; {repeats}; setup; back 8 B 1 30; fore 9 A 2 30")
}

test "a stretch needs remeasuring until it's on a loop" {
  one_way = survey_of("setup; back 1 A 2 30; fore 2 B 1 30")
  expect one_way.needs_remeasuring() and one_way.height_of("B") == (1_100_000, :unchecked)
  expect not out_and_back("").needs_remeasuring()
  expect out_and_back("").height_of("B") == (1_100_000, :checked)
}

test "a loose run or half a setup needs remeasuring" {
  expect survey_of("setup; back 1 A 2 30; fore 2 ~T 1 30").needs_remeasuring()
  expect survey_of("setup; back 1 A 2 30").needs_remeasuring()
}

test "repeats may differ by the tolerance, and no more" {
  expect not out_and_back("back 3 A 2.0005 30").needs_remeasuring()
  disputed = out_and_back("back 3 A 2.00051 30")
  expect disputed.needs_remeasuring()
  expect disputed.findings[0]
    is Finding { verdict: :cleared, disputes: [Dispute { culprit: none, .. }] }
}

test "a loop picks out the bad one of two repeats" {
  survey =
    out_and_back(each("back 3 A 2.1 30", "back 3 A 1.9 30", "fore 3 B 1.1 30", "fore 3 B 0.9 30"))
  expect survey.findings[0].disputes is [Dispute { setup_number: 1, culprit: some(3), .. }]
}

table Point | text: Str {
  a         | "A"
  b         | "B"
  c         | "C"
  turn      | "~T"
}

data Slip { side: Side, point: Point, reading: i32, distance: u16, is_canceled_next_day: Bool }
data Move { to: Point, rise: i16, slips: List<Slip> }

test "canceled sightings change nothing, whatever they say and whenever they're canceled" (
  moves: List<Move>,
) {
  var clean = "", messy = "", next_day = "day 2026-10-13;", at = Point.a, number = 0
  for move in moves {
    setup = "setup; back {number} {at.text} {HeightMeters.units(move.rise)} 9; fore {number + 1} {move.to.text} 0 9;"
    clean += setup
    messy += setup
    at = move.to
    number += 2
    for slip in move.slips {
      messy += "{slip.side.name} {number} {slip.point.text} {HeightMeters.units(slip.reading)} {DistanceMeters.units(slip.distance)};"
      if slip.is_canceled_next_day {
        next_day += "cancel {number};"
      } else {
        messy += "cancel {number};"
      }

      number += 1
    }
  }

  expect survey_of(messy + next_day) == survey_of(clean)
}
