// Drawn books, for tests of the whole path from records to report.
import ./book { Book }
import ./fixtures { Place, read_book }
import ./records { Side }
import ./units { DistanceMeters, HeightMeters }

// What one setup read. Each side has from one to four repeats.
pub data Station { back: Readings, fore: Readings, distance: u16 }
pub type Readings = List<i32> where 1 <= it.size <= 4

// A stretch, whose temporary markers all have one name.
pub data Walk { from: Place, to: Place, stations: Stations }
pub type Stations = List<Station> where 1 <= it.size <= 4

// Its first setup has all of its rise, and each sight is `distance` centimeters long.
pub fn simple_walk(
  from: Place,
  to: Place,
  rise: i32,
  setup_count: Size = 1,
  distance: u16 = 2000,
) -> Walk {
  level = Station { back: [0], fore: [0], distance }
  stations = [Station { ..level, back: [rise] }] + List.filled(setup_count - 1, level)
  Walk { from, to, stations }
}

// The same sightings, as they'd have been made from the other end.
pub fn Walk.reversed(self) -> Walk {
  stations = @stations.reversed().map(station => Station {
    back: station.fore.reversed(),
    fore: station.back.reversed(),
    distance: station.distance,
  })

  Walk { from: @to, to: @from, stations }
}

fn plain_median(readings: [i32]) -> Int {
  var left = readings.sorted()
  while left.size > 2 { left = copy left[1..left.size - 1] }
  left.sum(reading => Int(reading)) / left.size
}

// Its rise, worked out without the code that's tested.
pub fn plain_rise(walk: Walk) -> Int {
  walk.stations.sum(station => plain_median(station.back) - plain_median(station.fore))
}

// Each place's known height, if it has one.
pub type Known = [i32?; 5]

pub fn height_given(known: Known, name: Str) -> Int {
  known[Int(Place.from_name(name) else panic("it's a place"))] else panic("its height is known")
}

// Sightings are numbered from 1.
pub fn book_of(walks: [Walk], known: Known) -> Book {
  var text = "day 2026-10-12;", number = 0
  for place in Place.all {
    if known[Int(place)] is some(height) {
      text += "known {place.name} {HeightMeters.units(height)};"
    }
  }

  for walk in walks {
    for i, station in walk.stations {
      behind = if i == 0 { walk.from.name } else { "~T" }
      ahead = if i == walk.stations.size - 1 { walk.to.name } else { "~T" }
      distance = DistanceMeters.units(station.distance)
      text += "setup;"
      for (side, marker, readings) in [
        (Side.back, behind, station.back),
        (Side.fore, ahead, station.fore),
      ] {
        for reading in readings {
          number += 1
          text += "{side.name} {number} {marker} {HeightMeters.units(reading)} {distance};"
        }
      }
    }
  }

  read_book(text)
}

// A setup that's done with care. Its rise is wrong by only `noise`, and its repeats agree.
pub data CarefulStation { fore: i16, climb: i16, noise: i8, repeats: Repeats, meters: Meters }
pub type Repeats = Int where 1 <= it <= 3
pub type Meters = Int where 1 <= it <= 655

pub data CarefulWalk { from: Place, to: Place, stations: CarefulStations }
pub type CarefulStations = List<CarefulStation> where 1 <= it.size <= 4

// Each place's true height, the small error in each height that's known, and the work done there.
pub data CarefulSurvey { ground: [i16; 5], known_noise: [i8?; 5], plan: List<CarefulWalk> }

pub fn CarefulSurvey.known(self) -> Known {
  var known: Known = [none; 5]
  for i, noise in @known_noise { known[i] = noise.map(units => i32(@ground[i]) + units) }
  known
}

pub fn CarefulSurvey.walks(self) -> List<Walk> {
  @plan.map(walk => {
    var left = Int(@ground[Int(walk.to)]) - @ground[Int(walk.from)], stations = List<Station>()
    for i, station in walk.stations {
      climb = if i == walk.stations.size - 1 { left } else { Int(station.climb) }
      left -= climb
      stations.push(Station {
        back: List.filled(station.repeats, i32(climb + station.fore + station.noise)),
        fore: List.filled(station.repeats, i32(station.fore)),
        distance: u16(100 * station.meters),
      })
    }

    Walk { from: walk.from, to: walk.to, stations }
  })
}

// Careful work, with at most one bad backsight.
pub fn walks_with(work: CarefulSurvey, blunder: (u8, i16)?) -> List<Walk> {
  var walks = work.walks()
  if blunder is some((index, error)) and not walks.is_empty() {
    walks[index % walks.size].stations[0].back[0] += error
  }

  walks
}

// Two markers on level ground. All the runs between them share `error`, as if from a wrong bolt.
pub data Pair { from: Place, to: Place, error: i16, passes: Passes }
pub type Passes = List<Pass> where 1 <= it.size <= 3

// One of those runs. The book has them in the order of their turns.
pub data Pass { turn: u8, noise: i8, is_reversed: Bool, care: Care }
pub type Care = one_setup | two_setups | three_setups | repeats_differ

// Every setup is as long as any other, so many routes tie.
pub fn walks_between(pairs: [Pair]) -> List<Walk> {
  level = Station { back: [0], fore: [0], distance: 5000 }
  var turns = List<(u8, Walk)>()
  for pair in pairs {
    for pass in pair.passes {
      first = Station { ..level, back: [i32(pair.error) + pass.noise] }
      stations: List<Station> = match pass.care {
        :one_setup => [first]
        :two_setups => [first, level]
        :three_setups => [first, level, level]
        :repeats_differ => [Station { ..first, fore: [-100, 100] }]
      }

      walk = Walk { from: pair.from, to: pair.to, stations }
      turns.push((pass.turn, if pass.is_reversed { walk.reversed() } else { walk }))
    }
  }

  turns.sorted_by(((turn, _)) => turn).map(((_, walk)) => walk)
}
