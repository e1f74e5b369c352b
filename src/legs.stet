// Compares a setup's repeated sightings, and reduces them to one height difference.
import time
import ./book { Setup }
import ./records { Centimeters, Marker, Side, Sighting, Units }

// A setup's sightings on one side, which are all of one marker, and their medians.
pub data Sight { marker: Marker, reading: Units, distance: Centimeters, sightings: Sightings }
pub type Sightings = List<Sighting> where it.size > 0

// What one setup measured.
pub data Leg { setup_number: Int, day: time.Date, back: Sight, fore: Sight }

// Why a setup gives no leg.
pub type Flaw = missing(Side) | mixed_markers(Side)

pub fn Leg.of(setup: Setup) -> Leg {
  Leg {
    setup_number: setup.number,
    day: setup.day,
    back: sight(setup, :back),
    fore: sight(setup, :fore),
  }
}

// How much higher the marker ahead is than the one behind.
pub fn Leg.rise(self) -> Int { Int(@back.reading) - @fore.reading }

fn sight(setup: Setup, side: Side) -> Sight {
  sightings = setup.sightings.filter(sighting => sighting.side == side)
  first = sightings.first() else fail Flaw.missing(side)
  if sightings.any(sighting => sighting.marker != first.marker) { fail Flaw.mixed_markers(side) }

  Sight {
    marker: first.marker,
    reading: median(sightings.map(sighting => sighting.reading)),
    distance: u16(median(sightings.map(sighting => i32(sighting.distance)))),
    sightings,
  }
}

// Unlike a mean, it lets two good readings outvote a bad one. Half a unit is rounded toward zero.
fn median(values: [i32]) -> i32 {
  require values.size > 0
  claim values.any(value => value <= result) and values.any(value => value >= result)

  sorted = values.sorted()
  i32((Int(sorted[(sorted.size - 1) / 2]) + sorted[sorted.size / 2]) / 2)
}

pub fn Sight.lowest(self) -> Sighting {
  @sightings.min_by(sighting => sighting.reading) else panic("a sight has a sighting")
}

pub fn Sight.highest(self) -> Sighting {
  @sightings.max_by(sighting => sighting.reading) else panic("a sight has a sighting")
}

pub fn Sight.spread(self) -> Int { Int(@highest().reading) - @lowest().reading }

// How much one of its repeated sightings adds to the leg's rise, compared with canceling it.
pub fn Sight.effect_of(self, repeat: Sighting) -> Int {
  others = @sightings.filter(sighting => sighting.number != repeat.number)
  shift = Int(@reading) - median(others.map(sighting => sighting.reading))
  if repeat.side is :back { shift } else { -shift }
}
