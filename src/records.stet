// What a level book holds. c/level_records.h describes how it's packed.
import time

// A staff reading or a known height, in instrument units of 0.01 mm. A reading is negative if the
// staff hangs upside down.
pub type Units = i32
pub type Centimeters = u16

pub type Name = Text where is_name(it)

fn is_name(text: Str) -> Bool {
  1 <= text.size <= 255
    and text.bytes.all(c => c is 'A'..='Z' | 'a'..='z' | '0'..='9' | '-' | '_' | '.' | '/')
}

// A permanent marker is the same point wherever its name appears. A temporary one's name is reused,
// so equal Markers needn't be the same point.
pub data Marker { name: Name, is_temporary: Bool }

Marker is Shown {
  fn text(self) -> Text {
    if @is_temporary { "~{@name}" } else { @name }
  }
}

pub type Side = back | fore

pub data Sighting { number: u32, side: Side, marker: Marker, reading: Units, distance: Centimeters }
pub data KnownHeight { name: Name, height: Units }

pub type Record = day(time.Date) | known(KnownHeight) | setup | sighting(Sighting) | cancel(u32)
