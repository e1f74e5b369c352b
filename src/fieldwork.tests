// Drawn books, for tests of the whole path from records to report.
import ./book { Book }
import ./fixtures { Place, read_book }
import ./records { Side }
import ./transcript { DistanceMeters, HeightMeters }

// What one setup read. Each side has from one to four repeats.
pub data Station { back: Readings, fore: Readings, distance: u16 }
pub type Readings = List<i32> where 1 <= it.size <= 4

// A stretch, whose temporary markers all have one name.
pub data Walk { from: Place, to: Place, stations: Stations }
pub type Stations = List<Station> where 1 <= it.size <= 4

// The same sightings, as they'd have been made from the other end.
pub fn Walk.reversed(self) -> Walk {
  stations = @stations.reversed().map(station => Station {
    back: station.fore.reversed(),
    fore: station.back.reversed(),
    distance: station.distance,
  })

  Walk { from: @to, to: @from, stations }
}

// Each place's known height, if it has one.
pub type Known = [i32?; 5]

// Sightings are numbered from 1.
pub fn book_of(walks: [Walk], known: Known) -> Book {
  var text = "day 2026-10-12;", number = 0
  for place in Place.all {
    if known[Int(place)] is some(height) {
      text += "known {place.name} {HeightMeters.units(height)};"
    }
  }

  for walk in walks {
    for i, station in walk.stations {
      behind = if i == 0 { walk.from.name } else { "~T" }
      ahead = if i == walk.stations.size - 1 { walk.to.name } else { "~T" }
      distance = DistanceMeters.units(station.distance)
      text += "setup;"
      for (side, marker, readings) in [
        (Side.back, behind, station.back),
        (Side.fore, ahead, station.fore),
      ] {
        for reading in readings {
          number += 1
          text += "{side.name} {number} {marker} {HeightMeters.units(reading)} {distance};"
        }
      }
    }
  }

  read_book(text)
}
