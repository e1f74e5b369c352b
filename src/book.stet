// Groups sightings into setups, and drops the canceled ones. Everything that works out heights
// starts from a Book, so it never sees a canceled sighting.
part proofs/book

import time
import ./records { KnownHeight, Record, Sighting }

// One position of the instrument. Setups are numbered from 1, through the whole book.
pub data Setup { number: Int, day: time.Date, sightings: List<Sighting> }

// No marker is in `known` twice.
pub type Book { pub readonly known: List<KnownHeight>, pub readonly setups: List<Setup> }
  claim are_numbered(@setups)

pub table Contradiction  | message: Str {
  setup_without_day      | "a setup comes before any day"
  sighting_without_setup | "a sighting has no setup since the last day record"
  number_reused          | "an earlier sighting has the same number"
  nothing_to_cancel      | "no earlier sighting has the number that's canceled"
  second_height          | "the marker already has a different known height"
}

pub data BadRecord { record_number: Int, contradiction: Contradiction }

fn bad_record(index: Size, contradiction: Contradiction) -> BadRecord {
  BadRecord { record_number: index + 1, contradiction }
}

pub fn Book.of(records: [Record]) -> Book {
  // Every sighting that's kept was recorded just so, and is canceled nowhere in the book.
  claim if succeeds {
    every setup in result.setups {
      every kept in setup.sightings {
        records.has(:sighting(kept)) and not records.has(:cancel(kept.number))
      }
    }
  }

  // Each setup has all of its own sightings that aren't canceled, and the day that it was made.
  claim if succeeds { are_setups_of(result.setups, records) }

  claim if succeeds { result.known == known_in(records) }

  // Only a book that contradicts itself is refused.
  claim fails == (misuses_a_number(records) or lacks_a_heading(records) or has_two_heights(records))

  check_numbers(records)
  Book { known: known_heights(records), setups: group_setups(records, canceled_numbers(records)) }
}

// Striking the canceled sightings and their cancellations out of a book changes nothing.
pub proof fn canceled_sightings_change_nothing(records: [Record], fair_copy: [Record]) {
  require fair_copy == records.filter(record => not is_struck_out(record, records))

  claim if Book.of(records) returns book and Book.of(fair_copy) returns clean { book == clean }

  striking_keeps_the_rest(records, records)
  prove every n in 1..=setup_count(records) { standing(fair_copy, n) == standing(records, n) } by {
    striking_keeps_standing(records, records, n)
    filter_all(sighted_from(fair_copy, n), each => not fair_copy.has(:cancel(each.number)))
  }
}

// A cancellation has to name exactly one sighting, or the one that was meant might still be used.
fn check_numbers(records: [Record]) {
  claim fails == misuses_a_number(records)

  var taken = Set<u32>()
  for index, record in records {
    invariant every number: u32 { taken.has(number) == has_sighting(records[..index], number) }

    if record is :sighting(sighting) {
      if taken.has(sighting.number) { fail bad_record(index, :number_reused) }
      taken.add(sighting.number)
    } else if record is :cancel(number) and not taken.has(number) {
      fail bad_record(index, :nothing_to_cancel)
    }
  }
}

fn canceled_numbers(records: [Record]) -> Set<u32> {
  claim every number: u32 { result.has(number) == records.has(:cancel(number)) }

  var canceled = Set<u32>()
  for record in records {
    if record is :cancel(number) { canceled.add(number) }
  }

  canceled
}

fn group_setups(records: [Record], canceled: Set<u32>) -> List<Setup> {
  proved require every number: u32 { canceled.has(number) == records.has(:cancel(number)) }
  claim if succeeds { are_setups_of(result, records) }
  claim fails == lacks_a_heading(records)

  var setups = List<Setup>(), today: time.Date? = none, is_set_up = false
  for index, record in records {
    invariant today == latest_day(records[..index])
    invariant is_set_up == has_setup_today(records[..index])
    invariant setups.size == setup_count(records[..index])
    invariant every i, setup in setups { setup.number == i + 1 }
    invariant every i, setup in setups {
      setup.sightings == sighted_from(records[..index], i + 1)
        .filter(each => not records.has(:cancel(each.number)))
    }

    invariant every i, setup in setups { setup_days(records[..index])[i] == setup.day }

    match record {
      :day(date) => {
        today = date
        is_set_up = false
      }
      :setup => {
        day = today else fail bad_record(index, :setup_without_day)
        setups.push(Setup { number: setups.size + 1, day, sightings: [] })
        is_set_up = true
      }
      :sighting(sighting) => {
        if not is_set_up { fail bad_record(index, :sighting_without_setup) }
        if not canceled.has(sighting.number) { setups[setups.size - 1].sightings.push(sighting) }
      }
      :known(_) | :cancel(_) => {}
    }
  }

  setups
}

fn known_heights(records: [Record]) -> List<KnownHeight> {
  claim if succeeds { result == known_in(records) }
  claim fails == has_two_heights(records)

  var by_name = Map<Text, KnownHeight>()
  for index, record in records {
    invariant by_name.values() == known_in(records[..index])
    invariant every name, known in by_name { known.name == name and records.has(:known(known)) }
    invariant every earlier in records[..index] {
      if earlier is :known(known) { by_name.get(known.name) == known }
    }

    :known(known) = record else continue
    if by_name.get_or_insert(known.name, known) != known { fail bad_record(index, :second_height) }
  }

  by_name.values()
}

// The rest of this file defines the claims' terms, straight from the records.

spec fn is_struck_out(record: Record, records: [Record]) -> Bool {
  record is :cancel(_) or (record is :sighting(sighting) and records.has(:cancel(sighting.number)))
}

pub spec fn are_numbered(setups: [Setup]) -> Bool {
  every i, setup in setups { setup.number == i + 1 }
}

spec fn are_setups_of(setups: [Setup], records: [Record]) -> Bool {
  setups.size == setup_count(records) and every i, setup in setups {
    setup.number == i + 1
      and setup_days(records)[i] == setup.day
      and setup.sightings == standing(records, i + 1)
  }
}

spec fn setup_count(records: [Record]) -> Int { records.count(record => record is :setup) }

spec fn standing(records: [Record], setup_number: Int) -> [Sighting] {
  sighted_from(records, setup_number).filter(each => not records.has(:cancel(each.number)))
}

// The sightings between a setup's record and the next setup's, whether or not they're canceled.
spec fn sighted_from(records: [Record], setup_number: Int) -> [Sighting] {
  claim setup_number <= setup_count(records) or result.is_empty()
  claim every sighting in result { records.has(:sighting(sighting)) }

  last = records.last() else return []
  earlier = records[..records.size - 1]
  if last is :sighting(sighting) and setup_count(earlier) == setup_number {
    sighted_from(earlier, setup_number) + [sighting]
  } else {
    sighted_from(earlier, setup_number)
  }
}

// For each setup, the date of the last day record before it.
pub spec fn setup_days(records: [Record]) -> [time.Date?] {
  claim result.size == setup_count(records)

  last = records.last() else return []
  earlier = records[..records.size - 1]
  if last is :setup { setup_days(earlier) + [latest_day(earlier)] } else { setup_days(earlier) }
}

spec fn latest_day(records: [Record]) -> time.Date? {
  last = records.last() else return none
  if last is :day(date) { date } else { latest_day(records[..records.size - 1]) }
}

// The known heights in the book's order, without repeats.
spec fn known_in(records: [Record]) -> [KnownHeight] {
  claim every known: KnownHeight { result.has(known) == records.has(:known(known)) }

  last = records.last() else return []
  earlier = known_in(records[..records.size - 1])
  if last is :known(known) and not earlier.has(known) { earlier + [known] } else { earlier }
}

spec fn misuses_a_number(records: [Record]) -> Bool {
  any at, record in records {
    match record {
      :sighting(sighting) => has_sighting(records[..at], sighting.number)
      :cancel(number) => not has_sighting(records[..at], number)
      else => false
    }
  }
}

spec fn has_sighting(records: [Record], number: u32) -> Bool {
  any record in records { record is :sighting(sighting) and sighting.number == number }
}

// A setup has no day, or a sighting has no setup.
spec fn lacks_a_heading(records: [Record]) -> Bool {
  any at, record in records {
    match record {
      :setup => latest_day(records[..at]) is none
      :sighting(_) => not has_setup_today(records[..at])
      else => false
    }
  }
}

spec fn has_setup_today(records: [Record]) -> Bool {
  last = records.last() else return false
  last is :setup or (last is not :day(_) and has_setup_today(records[..records.size - 1]))
}

spec fn has_two_heights(records: [Record]) -> Bool {
  any one in records {
    any other in records {
      one is :known(a) and other is :known(b) and a.name == b.name and a.height != b.height
    }
  }
}
