import ./fixtures { read_book }

test "a cancellation drops just its sighting, even on a later day or for a second time" {
  book = read_book(
    "day 2026-10-12; setup; back 1 A 1 9; back 2 A 1 9; day 2026-10-13; setup; cancel 1; fore 3 B 1 9; cancel 1"
  )
  expect "{book.setups.map(setup => (setup.number, setup.day.day, setup.sightings.map(s => s.number)))}"
    == "[(1, 12, [2]), (2, 13, [3])]"
}

test "a known height may be repeated" {
  expect read_book("known A 1; known B 2; known A 1").known.size == 2
}

test "records that contradict each other are refused" {
  start = "day 2026-10-12; setup; back 1 A 1 9"
  expect read_book("setup") fails BadRecord { record_number: 1, contradiction: :setup_without_day }
  expect read_book("back 1 A 1 9") fails BadRecord {
    record_number: 1,
    contradiction: :sighting_without_setup,
  }

  expect read_book("{start}; day 2026-10-13; fore 2 B 1 9") fails BadRecord {
    record_number: 5,
    contradiction: :sighting_without_setup,
  }

  expect read_book("{start}; cancel 1; back 1 A 1 9") fails BadRecord {
    record_number: 5,
    contradiction: :number_reused,
  }

  expect read_book("{start}; cancel 2; fore 2 B 1 9") fails BadRecord {
    record_number: 4,
    contradiction: :nothing_to_cancel,
  }

  expect read_book("known A 1; known A 2") fails BadRecord {
    record_number: 2,
    contradiction: :second_height,
  }
}
