// Compares a setup's repeated sightings, and reduces them to one height difference.
part proofs/legs

import time
import ./book { Setup }
import ./records { Centimeters, Marker, Side, Sighting, Units }

// A setup's sightings on one side, which are all of one marker, and their medians.
pub data Sight { marker: Marker, reading: Units, distance: Centimeters, sightings: Sightings }
pub type Sightings = List<Sighting> where it.size > 0

// What one setup measured.
pub data Leg { setup_number: Int, day: time.Date, back: Sight, fore: Sight }

// Why a setup gives no leg.
pub type Flaw = missing(Side) | mixed_markers(Side)

pub fn Leg.of(setup: Setup) -> Leg {
  claim if succeeds { result.is_from(setup) }
  claim succeeds == is_usable(setup)

  Leg {
    setup_number: setup.number,
    day: setup.day,
    back: sight(setup, :back),
    fore: sight(setup, :fore),
  }
}

// How much higher the marker ahead is than the one behind.
pub fn Leg.rise(self) -> Int { Int(@back.reading) - @fore.reading }

fn sight(setup: Setup, side: Side) -> Sight {
  claim if succeeds { result.is_from(setup, side) }
  claim succeeds == has_one_marker(setup, side)

  sightings = setup.sightings.filter(sighting => sighting.side == side)
  first = sightings.first() else fail Flaw.missing(side)
  if sightings.any(sighting => sighting.marker != first.marker) { fail Flaw.mixed_markers(side) }

  Sight {
    marker: first.marker,
    reading: median(sightings.map(sighting => sighting.reading)),
    distance: u16(median(sightings.map(sighting => i32(sighting.distance)))),
    sightings,
  }
}

// Unlike a mean, it lets two good readings outvote a bad one. Half a unit is rounded toward zero.
fn median(values: [i32]) -> i32 {
  require values.size > 0
  claim values.any(value => value <= result) and values.any(value => value >= result)
  claim is_median(result, values)

  // A minority of the values, however wild, can't drag it past the others.
  claim 2 * values.count(value => value <= result) >= values.size
  claim 2 * values.count(value => value >= result) >= values.size

  sorted = values.sorted()
  proof sorting_ranks(sorted, values, (values.size - 1) / 2)
  proof sorting_ranks(sorted, values, values.size / 2)
  i32((Int(sorted[(sorted.size - 1) / 2]) + sorted[sorted.size / 2]) / 2)
}

// A setup that's done the other way gives the same two readings, exchanged.
pub proof fn turning_exchanges_the_readings(out: Leg, there: Setup, home: Leg, again: Setup) {
  require out.is_from(there), home.is_from(again), are_opposite(there, again)

  claim home.back.reading == out.fore.reading and home.fore.reading == out.back.reading

  a_median_ignores_order(
    home.back.reading,
    readings(again, :back),
    out.fore.reading,
    readings(there, :fore),
  )
  a_median_ignores_order(
    home.fore.reading,
    readings(again, :fore),
    out.back.reading,
    readings(there, :back),
  )
}

pub fn Sight.lowest(self) -> Sighting {
  @sightings.min_by(sighting => sighting.reading) else panic("a sight has a sighting")
}

pub fn Sight.highest(self) -> Sighting {
  @sightings.max_by(sighting => sighting.reading) else panic("a sight has a sighting")
}

pub fn Sight.spread(self) -> Int {
  claim every a in @sightings {
    every b in @sightings { a.reading - b.reading <= result }
  }

  claim any a in @sightings {
    any b in @sightings { a.reading - b.reading == result }
  }

  Int(@highest().reading) - @lowest().reading
}

// How much one of its repeated sightings adds to the leg's rise, compared with canceling it.
pub fn Sight.effect_of(self, repeat: Sighting) -> Int {
  others = @sightings.filter(sighting => sighting.number != repeat.number)
  shift = Int(@reading) - median(others.map(sighting => sighting.reading))
  if repeat.side is :back { shift } else { -shift }
}

// The rest of this file defines the claims' terms.

pub spec fn is_usable(setup: Setup) -> Bool {
  has_one_marker(setup, :back) and has_one_marker(setup, :fore)
}

spec fn has_one_marker(setup: Setup, side: Side) -> Bool {
  any one in setup.sightings {
    one.side == side
      and every other in setup.sightings { other.side != side or other.marker == one.marker }
  }
}

pub spec fn Leg.is_from(self, setup: Setup) -> Bool {
  @setup_number == setup.number
    and @day == setup.day
    and @back.is_from(setup, :back)
    and @fore.is_from(setup, :fore)
}

spec fn Sight.is_from(self, setup: Setup, side: Side) -> Bool {
  @sightings == setup.sightings.filter(sighting => sighting.side == side)
    and (every sighting in @sightings { sighting.marker == @marker })
    and is_median(@reading, @sightings.map(sighting => sighting.reading))
    and is_median(@distance, @sightings.map(sighting => i32(sighting.distance)))
}

// One's backsights read as the other's foresights do, though the repeats may be in any order.
pub spec fn are_opposite(one: Setup, other: Setup) -> Bool {
  is_permutation(readings(other, :back), readings(one, :fore))
    and is_permutation(readings(other, :fore), readings(one, :back))
}

spec fn readings(setup: Setup, side: Side) -> [i32] {
  setup.sightings.filter(sighting => sighting.side == side).map(sighting => sighting.reading)
}

// It's midway between the two middle values, which are the same one if their number is odd.
spec fn is_median(middle: Int, values: [i32]) -> Bool {
  any low in values {
    any high in values {
      has_rank(low, values, (values.size - 1) / 2)
        and has_rank(high, values, values.size / 2)
        and middle == (Int(low) + high) / 2
    }
  }
}

// Counting from 0 at the lowest. A value that's repeated has several ranks.
spec fn has_rank(value: i32, values: [i32], rank: Int) -> Bool {
  values.count(other => other < value) <= rank and rank < values.count(other => other <= value)
}
