import ./fixtures { read_book }

// Each word of `plan` is a setup such as A>~T, which rises by 1 m, or a day of the month. A setup's
// sightings are numbered 10 and 11, 20 and 21 and so on, by the word's position.
fn linked(plan: Str, more: Str = "") -> Linked {
  var text = "day 2026-10-12;"
  for index, word in plan.words().list() {
    text += match word.cut('>') {
      (back, some(fore)) => "setup; back {index + 1}0 {back} 2 10; fore {index + 1}1 {fore} 1 15;"
      (day, none) => "day 2026-10-{day};"
    }
  }

  link(read_book(text + more).setups)
}

fn Linked.outline(self) -> Text {
  parts = @stretches.map(run => "{run.start()}>{run.end()} in {run.legs.size}")
    + @loose.map(run => "loose {run.start()}>{run.end()}")
    + @flawed.map(setup => "flawed {setup.number}")
  parts.join(", ")
}

test "a stretch ends at the first permanent marker" {
  found = linked("A>~1 ~1>~2 ~2>B B>C")
  expect found.outline() == "A>B in 3, B>C in 1"
  expect found.stretches[0].rise() == 300_000 and found.stretches[0].length() == 7500
}

test "a temporary name may be reused, and isn't a permanent marker's" {
  expect linked("A>~T ~T>~T ~T>B B>~T ~T>A").outline() == "A>B in 3, B>A in 2"
  expect linked("A>~B B>C").outline() == "B>C in 1, loose A>~B"
}

test "a temporary marker doesn't last the night" {
  expect linked("A>~T 13 ~T>B").outline() == "loose A>~T, loose ~T>B"
  expect linked("A>~T 12 ~T>B").outline() == "A>B in 2"
}

test "a temporary marker only joins the next setup, by its name" {
  expect linked("A>~T C>D ~T>B").outline() == "C>D in 1, loose A>~T, loose ~T>B"
  expect linked("A>~T ~U>B").outline() == "loose A>~T, loose ~U>B"
}

test "half a setup breaks a run, but one that's canceled whole doesn't" {
  plan = "A>~T ~T>~T ~T>B"
  expect linked(plan, "cancel 21").outline() == "loose A>~T, loose ~T>B, flawed 2"
  expect linked(plan, "cancel 21; cancel 20").outline() == "A>B in 2"
}

test "a reused name doesn't bridge the gap that two canceled setups leave" {
  found = linked("A>~T ~T>B B>~T ~T>C", "cancel 20; cancel 21; cancel 30; cancel 31")
  expect found.outline() == "loose A>~T, loose ~T>C"
}

test "no setup is lost or used twice" {
  markers = ["A", "~T", "~U"]
  plan = List.filled_by(3, _ => "{markers[each(0..3)]}>{markers[each(0..3)]}").join(" ")
  found = linked(plan)
  used = found.stretches.flat_map(run => run.legs.map(leg => leg.setup_number))
    + found.loose.flat_map(run => run.legs.map(leg => leg.setup_number))
  expect used.sorted() == [1, 2, 3]
}

// Each differs from the first in just one field.
table Day    | text: Str {
  first      | "2026-10-12"
  next_day   | "2026-10-13"
  next_month | "2026-11-12"
  last_year  | "2025-10-12"
}

table Point | text: Str {
  a         | "A"
  turn      | "~T"
  other     | "~A"
}

type Fate = kept | half_canceled | canceled

// A setup, which may follow some day records. It starts where the last ended, unless it has `from`.
data Entry { days: List<Day>, from: Point?, to: Point, fate: Fate }

// The book's runs, as each one's day and setup numbers.
fn runs_of(entries: [Entry]) -> List<(Text, List<Int>)> {
  var text = "day {Day.first.text};", at = Point.a
  for index, entry in entries {
    for day in entry.days { text += "day {day.text};" }
    text += "setup; back {index}0 {(entry.from else at).text} 2 9; fore {index}1 {entry.to.text} 1 9;"
    if entry.fate is not :kept { text += "cancel {index}0;" }
    if entry.fate is :canceled { text += "cancel {index}1;" } else { at = entry.to }
  }

  found = link(read_book(text).setups)
  runs =
    found.stretches.map(run => run.day_and_setups()) + found.loose.map(run => run.day_and_setups())
  runs.sorted_by(run => run.1[0])
}

fn Run.day_and_setups(self) -> (Text, List<Int>) {
  ("{@day()}", @legs.map(leg => leg.setup_number))
}

// What `runs_of` should give, by the rules in README.md and NOTES.md.
fn expected_runs(entries: [Entry]) -> List<(Text, List<Int>)> {
  var runs = List<(Text, List<Int>)>(), today = Day.first, at = Point.a
  for index, entry in entries {
    today = entry.days.last() else today
    if entry.fate is :kept {
      is_joined = runs.last() is some((day, numbers))
        and day == today.text
        and at is not :a
        and (entry.from else at) == at
        and entries[numbers[numbers.size - 1]..index] is [] | [Entry { fate: :canceled, .. }]
      if not is_joined { runs.push((today.text, [])) }
      runs[runs.size - 1].1.push(index + 1)
    }

    if entry.fate is not :canceled { at = entry.to }
  }

  runs
}

test "runs follow the book's day records, in any order" (entries: List<Entry>) {
  expect runs_of(entries) == expected_runs(entries)
}

test "a day record parts two setups only if it changes the day, wherever it comes" {
  day = each(Day.all)
  entries = [
    Entry { days: [], from: none, to: :turn, fate: :kept },
    Entry { days: each([], [day]), from: none, to: :turn, fate: each(Fate.all) },
    Entry { days: each([], [day], [day, :first]), from: none, to: :a, fate: :kept },
  ]

  expect runs_of(entries) == expected_runs(entries)
}
