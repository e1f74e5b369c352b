// Lemmas for `canceled_sightings_change_nothing`.
part of book

proof fn striking_keeps_the_rest(start: [Record], whole: [Record]) {
  spec fair_copy = start.filter(record => not is_struck_out(record, whole))
  claim setup_count(fair_copy) == setup_count(start)
  claim latest_day(fair_copy) == latest_day(start)
  claim setup_days(fair_copy) == setup_days(start)
  claim known_in(fair_copy) == known_in(start)

  if start.size > 0 { striking_keeps_the_rest(start[..start.size - 1], whole) }
}

proof fn striking_keeps_standing(start: [Record], whole: [Record], setup_number: Int) {
  claim sighted_from(start.filter(record => not is_struck_out(record, whole)), setup_number)
    == sighted_from(start, setup_number).filter(each => not whole.has(:cancel(each.number)))

  if start.size > 0 {
    striking_keeps_standing(start[..start.size - 1], whole, setup_number)

    // No setup is struck out, so the last record belongs to the same one in both copies.
    striking_keeps_the_rest(start[..start.size - 1], whole)
  }
}
