// Groups sightings into setups, and drops the canceled ones. Everything that works out heights
// starts from a Book, so it never sees a canceled sighting.
import time
import ./records { KnownHeight, Record, Sighting, Units }

// One position of the instrument. Setups are numbered from 1, through the whole book.
pub data Setup { number: Int, day: time.Date, sightings: List<Sighting> }

// No marker is in `known` twice.
pub data Book { known: List<KnownHeight>, setups: List<Setup> }

pub table Contradiction  | message: Str {
  setup_without_day      | "a setup comes before any day"
  sighting_without_setup | "a sighting has no setup since the last day record"
  number_reused          | "an earlier sighting has the same number"
  nothing_to_cancel      | "no earlier sighting has the number that's canceled"
  second_height          | "the marker already has a different known height"
}

pub data BadRecord { record_number: Int, contradiction: Contradiction }

fn bad_record(index: Size, contradiction: Contradiction) -> BadRecord {
  BadRecord { record_number: index + 1, contradiction }
}

pub fn Book.of(records: [Record]) -> Book {
  // Every sighting that's kept was recorded just so, and is canceled nowhere in the book.
  claim if succeeds {
    every setup in result.setups {
      every kept in setup.sightings {
        records.has(:sighting(kept)) and not records.has(:cancel(kept.number))
      }
    }
  }

  check_numbers(records)
  Book { known: known_heights(records), setups: group_setups(records, canceled_numbers(records)) }
}

// A cancellation has to name exactly one sighting, or the one that was meant might still be used.
fn check_numbers(records: [Record]) {
  var taken = Set<u32>()
  for index, record in records {
    if record is :sighting(sighting) {
      if taken.has(sighting.number) { fail bad_record(index, :number_reused) }
      taken.add(sighting.number)
    } else if record is :cancel(number) and not taken.has(number) {
      fail bad_record(index, :nothing_to_cancel)
    }
  }
}

fn canceled_numbers(records: [Record]) -> Set<u32> {
  claim every number: u32 { result.has(number) == records.has(:cancel(number)) }

  var canceled = Set<u32>()
  for record in records {
    if record is :cancel(number) { canceled.add(number) }
  }

  canceled
}

fn group_setups(records: [Record], canceled: Set<u32>) -> List<Setup> {
  claim if succeeds { holds_only_standing(result, records, canceled) }

  var setups = List<Setup>(), today: time.Date? = none, is_set_up = false
  for index, record in records {
    match record {
      :day(date) => {
        today = date
        is_set_up = false
      }
      :setup => {
        day = today else fail bad_record(index, :setup_without_day)
        setups.push(Setup { number: setups.size + 1, day, sightings: [] })
        is_set_up = true
      }
      :sighting(sighting) => {
        if not is_set_up { fail bad_record(index, :sighting_without_setup) }
        if not canceled.has(sighting.number) { setups[setups.size - 1].sightings.push(sighting) }
      }
      :known(_) | :cancel(_) => {}
    }
  }

  setups
}

spec fn holds_only_standing(setups: [Setup], records: [Record], canceled: Set<u32>) -> Bool {
  every setup in setups {
    every kept in setup.sightings {
      records.has(:sighting(kept)) and not canceled.has(kept.number)
    }
  }
}

fn known_heights(records: [Record]) -> List<KnownHeight> {
  var by_name = Map<Text, KnownHeight>()
  for index, record in records {
    :known(known) = record else continue
    if by_name.get_or_insert(known.name, known) != known { fail bad_record(index, :second_height) }
  }

  by_name.values()
}
