// Links legs through their temporary markers, into stretches between permanent ones.
import time
import ./book { Book, Setup, are_numbered, setup_days }
import ./legs { Flaw, Leg, are_opposite, is_usable }
import ./records { Marker, Record }

// Legs that follow on from each other.
pub type Run { pub readonly legs: List<Leg> } where legs.size > 0
  // Legs are joined only at a temporary marker that both sighted,
  claim every i in 1..@legs.size {
    @legs[i].back.marker.is_temporary and @legs[i].back.marker == @legs[i - 1].fore.marker
  }
  // and never across days.
  claim every leg in @legs { leg.day == @legs[0].day }

pub type Stretch = Run where it.has_permanent_ends()

pub fn Run.start(self) -> Marker { @legs[0].back.marker }
pub fn Run.end(self) -> Marker { @legs[@legs.size - 1].fore.marker }
pub fn Run.day(self) -> time.Date { @legs[0].day }

pub fn Run.has_permanent_ends(self) -> Bool {
  not @start().is_temporary and not @end().is_temporary
}

// How much higher the end is than the start, in instrument units.
pub fn Run.rise(self) -> Int {
  claim result == @legs.sum(leg => leg.back.reading) - @legs.sum(leg => leg.fore.reading)

  @legs.sum(leg => leg.rise())
}

// In centimeters.
pub fn Run.length(self) -> Int { @legs.sum(leg => Int(leg.back.distance) + leg.fore.distance) }

// Walking a stretch the other way, so that its foresights become backsights, negates its rise.
pub proof fn reversing_changes_the_sign(out: Run, home: Run) {
  require home.legs.map(leg => leg.back.reading) == out.legs.map(leg => leg.fore.reading).reversed()
  require home.legs.map(leg => leg.fore.reading) == out.legs.map(leg => leg.back.reading).reversed()

  claim home.rise() == -out.rise()

  prove home.legs.map(leg => leg.back.reading).sum() == out.legs.map(leg => leg.fore.reading).sum()
  prove home.legs.map(leg => leg.fore.reading).sum() == out.legs.map(leg => leg.back.reading).sum()
}

// The same, starting from the sightings, with any repeats.
pub proof fn reversing_the_setups_changes_the_sign(
  out: Run,
  there: [Setup],
  home: Run,
  again: [Setup],
) {
  require out.is_from(there), home.is_from(again), home.legs.size == out.legs.size
  require every i, leg in home.legs {
    are_opposite(
      there[out.legs[out.legs.size - 1 - i].setup_number - 1],
      again[leg.setup_number - 1],
    )
  }

  claim home.rise() == -out.rise()

  spec last = out.legs.size - 1
  prove every i, leg in home.legs {
    leg.back.reading == out.legs[last - i].fore.reading
      and leg.fore.reading == out.legs[last - i].back.reading
  } by {
    legs.turning_exchanges_the_readings(
      out.legs[last - i],
      there[out.legs[last - i].setup_number - 1],
      leg,
      again[leg.setup_number - 1],
    )
  }

  reversing_changes_the_sign(out, home)
}

fn Run.is_continued_by(self, leg: Leg) -> Bool {
  @end().is_temporary and leg.back.marker == @end() and leg.day == @day()
}

pub data FlawedSetup { number: Int, day: time.Date, flaw: Flaw }

// Every setup that still has a sighting is in exactly one of these lists.
pub data Linked {
  stretches: List<Stretch> = [],
  loose: List<Run> = [],
  flawed: List<FlawedSetup> = [],
}

pub fn link(setups: [Setup]) -> Linked {
  proved require are_numbered(setups)
  claim result.is_from(setups)

  // Every usable setup is in exactly one run, and the others that have a sighting are listed.
  claim every setup in setups { result.times_used(setup.number) == Int(is_usable(setup)) }
  claim result.flawed.map(flawed => flawed.number) == flawed_numbers(setups)

  var linked = Linked {}, current: Run? = none
  for index, setup in setups {
    invariant if current is some(run) {
      run.is_from(setups) and is_next(run.legs[run.legs.size - 1].setup_number, index + 1, setups)
    }

    invariant every n in 1..=setups.size {
      linked.times_used(n) + (if current is some(run) { run.times_used(n) } else { 0 })
        == Int(n <= index and is_usable(setups[n - 1]))
    }

    invariant linked.flawed.map(flawed => flawed.number) == flawed_numbers(setups[..index])

    if setup.sightings.is_empty() {
      // One setup that's canceled whole is taken to have been done again. But over two, the staff
      // may have moved on to a new point with the same name.
      if index > 0 and setups[index - 1].sightings.is_empty() { linked.file(current.take()) }
      continue
    }

    leg = Leg.of(setup) catch flaw {
      // The staff may have moved to a new point with the same name, so the run can't go on.
      linked.file(current.take())
      linked.flawed.push(FlawedSetup { number: setup.number, day: setup.day, flaw })
      continue
    }

    if edit current is some(run) and run.is_continued_by(leg) {
      run.legs.push(leg)
    } else {
      linked.file(replace(edit current, Run { legs: [leg] }))
    }
  }

  linked.file(current)
  linked
}

// By the book's own day records, all of a run's setups were made on its day.
pub proof fn a_run_is_one_days_work(records: [Record], run: Run) {
  claim if Book.of(records) returns book and link(book.setups) returns linked {
    if linked.loose.has(run) or linked.stretches.any(stretch => stretch == run) {
      every leg in run.legs { setup_days(records)[leg.setup_number - 1] == run.day() }
    }
  }
}

fn Linked.file(edit self, take finished: Run?) {
  run = finished else return
  if run.has_permanent_ends() { @stretches.push(run) } else { @loose.push(run) }
}

// The rest of this file defines the claims' terms.

spec fn Linked.is_from(self, setups: [Setup]) -> Bool {
  (every run in @stretches { run.is_from(setups) }) and every run in @loose { run.is_from(setups) }
}

// Each leg is what one of the setups measured, and they were made one after another.
pub spec fn Run.is_from(self, setups: [Setup]) -> Bool {
  (every leg in @legs {
    1 <= leg.setup_number <= setups.size and leg.is_from(setups[leg.setup_number - 1])
  })
    and every i in 1..@legs.size {
      is_next(@legs[i - 1].setup_number, @legs[i].setup_number, setups)
    }
}

// Nothing comes between the setups with these numbers, except perhaps one that's canceled whole.
spec fn is_next(earlier: Int, later: Int, setups: [Setup]) -> Bool {
  later == earlier + 1
    or (later == earlier + 2
      and setups.get(earlier) is some(between)
      and between.sightings.is_empty())
}

spec fn Linked.times_used(self, setup_number: Int) -> Int {
  @stretches.sum(run => run.times_used(setup_number))
    + @loose.sum(run => run.times_used(setup_number))
}

spec fn Run.times_used(self, setup_number: Int) -> Int {
  @legs.count(leg => leg.setup_number == setup_number)
}

spec fn flawed_numbers(setups: [Setup]) -> [Int] {
  setups
    .filter(setup => not setup.sightings.is_empty() and not is_usable(setup))
    .map(setup => setup.number)
}
