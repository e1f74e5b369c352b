// `pack` and `dump`, on sound books and on damaged ones.
import server/scenarios {
  CommandResult, check_all_or_nothing, check_concurrent, read_file_bytes, run_command, write_file,
}
import ./field_notes { number_used_twice, one_setup, to_the_pass }
import ./main { pack_book, refusal, save_failure, with_tool }
import ./packed { Packed }
import ./records { Record }
import ./transcript

test "a packed book dumps as its text" with scenarios {
  with_tool(() => {
    expect run_command("pack in --out book") == CommandResult {}
    expect run_command("dump book") == CommandResult { stdout: one_setup }
  })
}

test "a sound book's dump always packs to the same book" (written: List<Record>) with scenarios {
  with_tool(() => {
    write_file("sound", Packed.encode(written))
    dumped = run_command("dump sound")
    expect dumped.exit_code == 0
    pack_book(dumped.stdout)
    expect read_file_bytes("book") == read_file_bytes("sound")
  })
}

test "a book is never overwritten" with scenarios {
  with_tool(() => {
    expect run_command("pack in -o book") == CommandResult {}
    expect run_command("pack other -o book").exit_code == 3
    expect run_command("dump book").stdout == one_setup
  })
}

test "a pack to a taken name says so, and the book still dumps all of its records" with scenarios {
  with_tool(() => {
    pack_book(to_the_pass)
    before = read_file_bytes("book")
    write_file("twice", number_used_twice)
    expect run_command("pack twice --out book") == save_failure("book: it already exists")
    expect read_file_bytes("book") == before

    stdout = """
      day 2026-11-02
      known A 100.00000
      known C 103.00000
      setup
      back 1 A 1.50000 250.00
      fore 2 B 0.50000 250.00
      setup
      back 3 B 0.50000 250.00
      back 4 B 0.52000 250.00
      fore 5 A 1.50000 250.00
      setup
      back 6 B 1.50000 125.00
      fore 7 ~T 0.50000 125.00
      setup
      back 8 ~T 9.00000 125.00
      cancel 8
      setup
      back 9 ~T 1.50000 125.00
      fore 10 C 0.49900 125.00
      setup
      back 11 C 1.20000 20.00
      fore 12 ~T 0.70000 20.00
      day 2026-11-03
      setup
      back 13 ~T 1.10000 20.00
      fore 14 D 0.60000 20.00
      setup
      back 15 D 1.00000 20.00

      """
    expect run_command("dump book") == CommandResult { stdout }
  })
}

test "of two packs to one name, only one succeeds" with scenarios {
  with_tool(() => check_concurrent("pack in -o book", "pack other -o book"))
}

test "whatever fails, there's a whole book or none" with scenarios {
  with_tool(() => check_all_or_nothing("pack in -o book", reads: ["dump book"]))
}

test "pack and dump refuse a file that's missing or of the wrong kind" with scenarios {
  with_tool(() => {
    expect run_command("dump x") == refusal("x: no such file or folder")
    expect run_command("dump in") == refusal("in: this isn't a level book")
    write_file("bad", "setup\nday today")
    expect run_command("pack bad -o book")
      == refusal("bad: line 2: expected a date such as 2026-10-12")
    write_file("bad", [0xff])
    expect run_command("pack bad -o book") == refusal("bad: this isn't UTF-8 text")
    expect read_file_bytes("book") is none
  })
}

const damage_mark = "damaged here: check for lost cancellations, then delete this line\n"

test "a book that's cut short is an error, but its records can be recovered" with scenarios {
  with_tool(() => {
    expect run_command("pack in -o book") == CommandResult {}
    whole = read_file_bytes("book") else panic("it was just packed")
    write_file("cut", whole[..whole.size - 5])
    cut_short = refusal("cut: record 6, at byte 65: the book is cut short")
    expect run_command("dump cut") == CommandResult { ..cut_short, stdout: one_setup + damage_mark }
    expect run_command("report cut") == cut_short
  })
}

test "text from a book that's cut inside a cancellation doesn't pack" with scenarios {
  with_tool(() => {
    intact = """
      day 2026-10-12
      known A 100.00000
      setup
      back 1 A 1.50000 20.00
      fore 2 B 0.90000 20.00
      fore 3 B 0.50000 20.00

      """
    pack_book("{intact}cancel 2")
    whole = read_file_bytes("book") else panic("it was just packed")
    write_file("cut", whole[..whole.size - 7])
    dumped = run_command("dump cut")
    write_file("recovered", dumped.stdout)
    expect run_command("pack recovered -o again") == refusal(
      "recovered: line 7: this text is from a damaged book, so check for lost cancellations, then delete this line"
    )
    expect read_file_bytes("again") is none
    expect dumped == CommandResult {
      ..refusal("cut: record 7, at byte 83: the book is cut short"),
      stdout: intact + damage_mark,
    }
  })
}

test "a damaged book's text is marked, however little of it is intact" with scenarios {
  with_tool(() => {
    write_file("header", "LVB1")
    expect run_command("dump header").stdout == damage_mark
    write_file("one", "LVB1K\u{1a}\u{4}\u{c}\u{11}\u{5}LUKLA\u{1a}%Mu")
    expect run_command("dump one") == CommandResult {
      ..refusal("one: record 2, at byte 19: the book is cut short"),
      stdout: "known LUKLA 2860.00154\n{damage_mark}",
    }
  })
}

// What may befall a book's bytes. Positions are taken modulo the book's size.
type Mishap = cut(u16) | changed(u16, Flips) | lost(u16) | added(u16, u8)
type Flips = u8 where it != 0

fn Mishap.done_to(self, book: [u8]) -> List<u8> {
  var bytes = copy book
  match self {
    :cut(at) => bytes.truncate(at % book.size)
    :changed(at, flips) => bytes[at % book.size] ^= flips
    :lost(at) => _ = bytes.remove(at % book.size)
    :added(at, byte) => bytes.insert(at % (book.size + 1), byte)
  }

  bytes
}

fn expect_no_silent_recovery(written: [Record], mishap: Mishap) {
  book = mishap.done_to(Packed.encode(written))
  with_tool(() => {
    write_file("damaged", book)
    dumped = run_command("dump damaged")
    expect dumped.exit_code == 2
    if not book.starts_with("LVB1") {
      expect dumped == refusal("damaged: this isn't a level book")
      return
    }

    write_file("recovered", dumped.stdout)
    packing = run_command("pack recovered -o again")
    expect packing.exit_code == 2 and read_file_bytes("again") is none
    lines = dumped.stdout.lines()
    expect packing.stderr.contains("line {lines.size}: ")

    // Once that line is deleted, the records before the damage pack as they were written.
    pack_book(dumped.stdout.strip_suffix(damage_mark) else panic("the mark comes last"))
    expect read_file_bytes("book") == Packed.encode(written[..lines.size - 1])
  })
}

test "a damaged book's dump never packs as it stands" (written: List<Record>, mishap: Mishap)
    with scenarios {
  expect_no_silent_recovery(written, mishap)
}

test "a dump doesn't pack wherever the damage is, from before the first record to after the last"
    with scenarios {
  written = transcript.parse("setup\ncancel 2")
  at = u16(each(0..=Packed.encode(written).size))
  expect_no_silent_recovery(
    written,
    each(Mishap.cut(at), :changed(at, 1), :lost(at), :added(at, 'U')),
  )
}
