// Drawn books, for tests of the whole path from records to report.
import ./book { Book }
import ./fixtures { Place, read_book }
import ./records { Side }
import ./transcript { DistanceMeters, HeightMeters }

// What one setup read. Each side has from one to four repeats.
pub data Station { back: Readings, fore: Readings, distance: u16 }
pub type Readings = List<i32> where 1 <= it.size <= 4

// A stretch, whose temporary markers all have one name.
pub data Walk { from: Place, to: Place, stations: Stations }
pub type Stations = List<Station> where 1 <= it.size <= 4

// The same sightings, as they'd have been made from the other end.
pub fn Walk.reversed(self) -> Walk {
  stations = @stations.reversed().map(station => Station {
    back: station.fore.reversed(),
    fore: station.back.reversed(),
    distance: station.distance,
  })

  Walk { from: @to, to: @from, stations }
}

// Each place's known height, if it has one.
pub type Known = [i32?; 5]

// Sightings are numbered from 1.
pub fn book_of(walks: [Walk], known: Known) -> Book {
  var text = "day 2026-10-12;", number = 0
  for place in Place.all {
    if known[Int(place)] is some(height) {
      text += "known {place.name} {HeightMeters.units(height)};"
    }
  }

  for walk in walks {
    for i, station in walk.stations {
      behind = if i == 0 { walk.from.name } else { "~T" }
      ahead = if i == walk.stations.size - 1 { walk.to.name } else { "~T" }
      distance = DistanceMeters.units(station.distance)
      text += "setup;"
      for (side, marker, readings) in [
        (Side.back, behind, station.back),
        (Side.fore, ahead, station.fore),
      ] {
        for reading in readings {
          number += 1
          text += "{side.name} {number} {marker} {HeightMeters.units(reading)} {distance};"
        }
      }
    }
  }

  read_book(text)
}

// A setup that's done with care. Its rise is wrong by only `noise`, and its repeats agree.
pub data CarefulStation { fore: i16, climb: i16, noise: i8, repeats: Repeats, meters: Meters }
pub type Repeats = Int where 1 <= it <= 3
pub type Meters = Int where 1 <= it <= 655

pub data CarefulWalk { from: Place, to: Place, stations: CarefulStations }
pub type CarefulStations = List<CarefulStation> where 1 <= it.size <= 4

// Each place's true height, the small error in each height that's known, and the work done there.
pub data CarefulSurvey { ground: [i16; 5], known_noise: [i8?; 5], plan: List<CarefulWalk> }

pub fn CarefulSurvey.known(self) -> Known {
  var known: Known = [none; 5]
  for i, noise in @known_noise { known[i] = noise.map(units => i32(@ground[i]) + units) }
  known
}

pub fn CarefulSurvey.walks(self) -> List<Walk> {
  @plan.map(walk => {
    var left = Int(@ground[Int(walk.to)]) - @ground[Int(walk.from)], stations = List<Station>()
    for i, station in walk.stations {
      climb = if i == walk.stations.size - 1 { left } else { Int(station.climb) }
      left -= climb
      stations.push(Station {
        back: List.filled(station.repeats, i32(climb + station.fore + station.noise)),
        fore: List.filled(station.repeats, i32(station.fore)),
        distance: u16(100 * station.meters),
      })
    }

    Walk { from: walk.from, to: walk.to, stations }
  })
}
