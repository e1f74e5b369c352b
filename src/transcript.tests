test "any records read back from their text" (book: List<Record>) {
  expect parse(format(book)) == book
}

test "comments, blank lines, spacing and a byte-order mark are ignored" {
  text = "\u{feff}day 2026-10-12 # नाम्चे\r\n\n  setup\nback\t1  ~T1 -1.5 18.2\ncancel 1"
  expect format(parse(text)) == "day 2026-10-12\nsetup\nback 1 ~T1 -1.50000 18.20\ncancel 1\n"
}

test "each number's limits are accepted" {
  text = "back 0 A -21474.83648 0.00\nfore 4294967295 A 21474.83647 655.35\n"
  expect format(parse(text)) == text
}

test "a mistake is reported with its line, and nothing is rounded" {
  expect parse("setup\n\nsetup 2") fails BadLine { line_number: 3, mistake: :bad_record }
  expect parse("side 1 A 1 1") fails BadLine { mistake: :bad_record, .. }
  expect parse("day 2026-02-30") fails BadLine { mistake: :bad_date, .. }
  expect parse("known ~A 1") fails BadLine { mistake: :bad_name, .. }
  expect parse("back 1 ~ 1 1") fails BadLine { mistake: :bad_name, .. }
  expect parse("back 1 ~~A 1 1") fails BadLine { mistake: :bad_name, .. }
  expect parse("cancel -1") fails BadLine { mistake: :bad_number, .. }
  expect parse("cancel 4294967296") fails BadLine { mistake: :bad_number, .. }
  expect parse("known A 1.000001") fails BadLine { mistake: :bad_height, .. }
  expect parse("known A 21474.83648") fails BadLine { mistake: :bad_height, .. }
  expect parse("back 1 A 1 -0.01") fails BadLine { mistake: :bad_distance, .. }
  expect parse("back 1 A 1 655.36") fails BadLine { mistake: :bad_distance, .. }
}

test "a comment doesn't swallow the records after a lone carriage return" {
  expect parse("# Namche\rday 2026-10-12\rknown A 1\r") fails BadLine { line_number: 1, .. }
  expect parse("setup\nfore 2 B 1 9 # misread\rcancel 2\n") fails BadLine { line_number: 2, .. }
}

test "a line that begins with the word damaged is refused, wherever it is" {
  before = each("", "setup\r\n\n# Namche\n", "day today\n")
  line = each(
    "damaged here: check for lost cancellations, then delete this line",
    "damaged",
    " \tdamaged\there",
    "damaged# checked",
    "damaged 1 A 1 1",
  )
  after = each("", "\n", "\r\nsetup\n", "\ndamaged again\n")
  expect parse(each("", "\u{feff}") + before + line + after) fails BadLine {
    line_number: before.count("\n") + 1,
    mistake: :damaged,
  }
}

test "the word damaged means nothing unless it begins a line" {
  text = "known damaged 1.00000\nback 1 damaged 1.00000 9.00\nfore 2 ~damaged 1.00000 9.00\n"
  expect format(parse("# damaged\n#damaged\n{text}setup # damaged")) == "{text}setup\n"
  expect parse("damaged-staff") fails BadLine { mistake: :bad_record, .. }
}

// Whatever Unicode counts as the end of a line.
table Ending   | text: Str {
  lf           | "\n"
  cr_lf        | "\r\n"
  cr           | "\r"
  vertical_tab | "\u{b}"
  form_feed    | "\u{c}"
  next_line    | "\u{85}"
  separator    | "\u{2028}"
  paragraph    | "\u{2029}"
}

data Line { record: Record?, has_comment: Bool, ending: Ending }

fn expect_all_or_none(lines: [Line]) {
  var text = ""
  for line in lines {
    if line.record is some(record) { text += format_record(record) }
    if line.has_comment { text += " # नाम्चे #2" }
    text += line.ending.text
  }

  parsed = parse(text) catch _ {
    expect lines.any(line => line.ending is not :lf | :cr_lf)
    return
  }

  expect parsed == lines.filter_map(line => line.record)
}

test "however lines end, all of their records are read or the text is refused" (lines: List<Line>) {
  expect_all_or_none(lines)
}

test "however two lines end, both of their records are read or the text is refused" {
  expect_all_or_none(List.filled_by(2, _ => Line {
    record: if each(false, true) { Record.setup } else { none },
    has_comment: each(false, true),
    ending: each(Ending.all),
  }))
}
