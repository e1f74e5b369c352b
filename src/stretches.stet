// Links legs through their temporary markers, into stretches between permanent ones.
import time
import ./book { Setup }
import ./legs { Flaw, Leg }
import ./records { Marker }

// Legs that follow on from each other.
pub type Run { pub readonly legs: List<Leg> } where legs.size > 0
  // Legs are joined only at a temporary marker that both sighted,
  claim every i in 1..@legs.size {
    @legs[i].back.marker.is_temporary and @legs[i].back.marker == @legs[i - 1].fore.marker
  }
  // and never across days.
  claim every leg in @legs { leg.day == @legs[0].day }

pub type Stretch = Run where it.has_permanent_ends()

pub fn Run.start(self) -> Marker { @legs[0].back.marker }
pub fn Run.end(self) -> Marker { @legs[@legs.size - 1].fore.marker }
pub fn Run.day(self) -> time.Date { @legs[0].day }

pub fn Run.has_permanent_ends(self) -> Bool {
  not @start().is_temporary and not @end().is_temporary
}

// How much higher the end is than the start, in instrument units.
pub fn Run.rise(self) -> Int {
  claim result == @legs.sum(leg => leg.back.reading) - @legs.sum(leg => leg.fore.reading)

  @legs.sum(leg => leg.rise())
}

// In centimeters.
pub fn Run.length(self) -> Int { @legs.sum(leg => Int(leg.back.distance) + leg.fore.distance) }

// Walking a stretch the other way, so that its foresights become backsights, negates its rise.
pub proof fn reversing_changes_the_sign(out: Run, home: Run) {
  require home.legs.map(leg => leg.back.reading) == out.legs.map(leg => leg.fore.reading).reversed()
  require home.legs.map(leg => leg.fore.reading) == out.legs.map(leg => leg.back.reading).reversed()

  claim home.rise() == -out.rise()

  prove home.legs.map(leg => leg.back.reading).sum() == out.legs.map(leg => leg.fore.reading).sum()
  prove home.legs.map(leg => leg.fore.reading).sum() == out.legs.map(leg => leg.back.reading).sum()
}

fn Run.is_continued_by(self, leg: Leg) -> Bool {
  @end().is_temporary and leg.back.marker == @end() and leg.day == @day()
}

pub data FlawedSetup { number: Int, day: time.Date, flaw: Flaw }

// Every setup that still has a sighting is in exactly one of these lists.
pub data Linked {
  stretches: List<Stretch> = [],
  loose: List<Run> = [],
  flawed: List<FlawedSetup> = [],
}

pub fn link(setups: [Setup]) -> Linked {
  var linked = Linked {}, current: Run? = none
  for index, setup in setups {
    if setup.sightings.is_empty() {
      // One setup that's canceled whole is taken to have been done again. But over two, the staff
      // may have moved on to a new point with the same name.
      if index > 0 and setups[index - 1].sightings.is_empty() { linked.file(current.take()) }
      continue
    }

    leg = Leg.of(setup) catch flaw {
      // The staff may have moved to a new point with the same name, so the run can't go on.
      linked.file(current.take())
      linked.flawed.push(FlawedSetup { number: setup.number, day: setup.day, flaw })
      continue
    }

    if edit current is some(run) and run.is_continued_by(leg) {
      run.legs.push(leg)
    } else {
      linked.file(replace(edit current, Run { legs: [leg] }))
    }
  }

  linked.file(current)
  linked
}

fn Linked.file(edit self, take finished: Run?) {
  run = finished else return
  if run.has_permanent_ends() { @stretches.push(run) } else { @loose.push(run) }
}
