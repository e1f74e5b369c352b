import ./fixtures { read_book }

// Each word of `plan` is a setup such as A>~T, which rises by 1 m, or a day of the month. A setup's
// sightings are numbered 10 and 11, 20 and 21 and so on, by the word's position.
fn linked(plan: Str, more: Str = "") -> Linked {
  var text = "day 2026-10-12;"
  for index, word in plan.words().list() {
    text += match word.cut('>') {
      (back, some(fore)) => "setup; back {index + 1}0 {back} 2 10; fore {index + 1}1 {fore} 1 15;"
      (day, none) => "day 2026-10-{day};"
    }
  }

  link(read_book(text + more).setups)
}

fn Linked.outline(self) -> Text {
  parts = @stretches.map(run => "{run.start()}>{run.end()} in {run.legs.size}")
    + @loose.map(run => "loose {run.start()}>{run.end()}")
    + @flawed.map(setup => "flawed {setup.number}")
  parts.join(", ")
}

test "a stretch ends at the first permanent marker" {
  found = linked("A>~1 ~1>~2 ~2>B B>C")
  expect found.outline() == "A>B in 3, B>C in 1"
  expect found.stretches[0].rise() == 300_000 and found.stretches[0].length() == 7500
}

test "a temporary name may be reused, and isn't a permanent marker's" {
  expect linked("A>~T ~T>~T ~T>B B>~T ~T>A").outline() == "A>B in 3, B>A in 2"
  expect linked("A>~B B>C").outline() == "B>C in 1, loose A>~B"
}

test "a temporary marker doesn't last the night" {
  expect linked("A>~T 13 ~T>B").outline() == "loose A>~T, loose ~T>B"
  expect linked("A>~T 12 ~T>B").outline() == "A>B in 2"
}

test "a temporary marker only joins the next setup, by its name" {
  expect linked("A>~T C>D ~T>B").outline() == "C>D in 1, loose A>~T, loose ~T>B"
  expect linked("A>~T ~U>B").outline() == "loose A>~T, loose ~U>B"
}

test "half a setup breaks a run, but one that's canceled whole doesn't" {
  plan = "A>~T ~T>~T ~T>B"
  expect linked(plan, "cancel 21").outline() == "loose A>~T, loose ~T>B, flawed 2"
  expect linked(plan, "cancel 21; cancel 20").outline() == "A>B in 2"
}

test "a reused name doesn't bridge the gap that two canceled setups leave" {
  found = linked("A>~T ~T>B B>~T ~T>C", "cancel 20; cancel 21; cancel 30; cancel 31")
  expect found.outline() == "loose A>~T, loose ~T>C"
}

test "no setup is lost or used twice" {
  markers = ["A", "~T", "~U"]
  plan = List.filled_by(3, _ => "{markers[each(0..3)]}>{markers[each(0..3)]}").join(" ")
  found = linked(plan)
  used = found.stretches.flat_map(run => run.legs.map(leg => leg.setup_number))
    + found.loose.flat_map(run => run.legs.map(leg => leg.setup_number))
  expect used.sorted() == [1, 2, 3]
}
