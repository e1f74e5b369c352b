// levelbook report BOOK [--loop-tolerance MM] [--repeat-tolerance MM]
// levelbook adjust BOOK [--loop-tolerance MM] [--repeat-tolerance MM] [--by-setups] [--csv FILE]
// levelbook dump BOOK
// levelbook pack TEXT --out BOOK
import cli
import io
import system
import ./adjustment { Adjustment, Weighting }
import ./book { Book }
import ./network { Network }
import ./packed { Damage, Packed }
import ./report
import ./saved_heights
import ./survey { Survey, Tolerances }
import ./transcript
import ./units { Millimeters }

// Reads a survey level's packed records.
data Options { command: Command }

type Command =
  | report(book: cli.File, ToleranceOptions)  // print heights, loops and what to remeasure
  // print heights from every good stretch
  | adjust(book: cli.File, ToleranceOptions, AdjustOptions)
  | dump(book: cli.File)               // print a book's records as text
  | pack(text: cli.File, PackOptions)  // make a book from such text

data ToleranceOptions {
  loop_tolerance: Allowance = 4,      // the miss allowed in a loop of 1 km
  repeat_tolerance: Allowance = 0.5,  // how far repeated sightings may differ
}

type Allowance = Millimeters where 0 <= it <= 1000

fn ToleranceOptions.tolerances(self) -> Tolerances {
  Tolerances { loop_miss: @loop_tolerance.units, repeat_spread: @repeat_tolerance.units }
}

data AdjustOptions {
  by_setups: Bool,  // weigh a stretch by its setups and not its length, for steep ground
  csv: cli.File?,   // also save the heights in FILE, replacing only saved heights or an empty file
}

fn AdjustOptions.weighting(self) -> Weighting {
  if @by_setups { :by_setups } else { :by_length }
}

data PackOptions {
  out: cli.File,  // the new book, which mustn't exist yet
}

Options is cli.Cli { command as "COMMAND" }

ToleranceOptions is cli.Cli {
  loop_tolerance as "--loop-tolerance MM", repeat_tolerance as "--repeat-tolerance MM"
}

AdjustOptions is cli.Cli { csv as "--csv FILE" }
PackOptions is cli.Cli { out as "-o --out BOOK" }

table Exit     | code: u8 {
  success      | 0
  remeasure    | 1
  bad_input    | 2
  write_failed | 3
}

type Failure { exit: Exit, message: Text }

fn bad_input(file: cli.File, problem: Str) -> Failure {
  Failure { exit: :bad_input, message: "{file}: {problem}" }
}

fn damaged(file: cli.File, damage: Damage) -> Failure {
  if damage.fault is :not_a_book { return bad_input(file, damage.fault.message) }
  bad_input(
    file,
    "record {damage.intact.size + 1}, at byte {damage.offset}: {damage.fault.message}",
  )
}

fn read_input(file: cli.File) -> List<u8> {
  io.read(file.path()) catch e { fail Failure { exit: :bad_input, message: "{e.unquoted()}" } }
}

fn read_book(file: cli.File) -> Book {
  records = Packed.decode(read_input(file)) catch Damage(damage) { fail damaged(file, damage) }
  Book.of(records) catch e {
    fail bad_input(file, "record {e.record_number}: {e.contradiction.message}")
  }
}

// The runtime stops a program that has lost 64 MB of output. Writing in pieces notices the loss
// long before that.
const piece_bytes = 65_536

fn print(text: Str) {
  io.with_stdout(add => for piece in text.bytes.chunks(piece_bytes) { add(piece) }) catch e {
    fail Failure { exit: :write_failed, message: "the output is incomplete: {e}" }
  }
}

// The warnings come first, so that they aren't lost if the reader stops early, as `head` does.
fn print_tables(network: Network, tables: Str) {
  for node in network.unreached_markers() {
    io.print_error("levelbook: no stretch reaches the known height of {network.names[node]}")
  }

  print(tables)
}

fn print_report(file: cli.File, tolerances: Tolerances) -> Exit {
  // Nothing is printed unless the C module accepted the whole book.
  claim before print(_) { Packed.decode returned _ }

  // If the book has a known height, success means that every marker has a height.
  claim if succeeds and result is :success {
    any Survey.of(read, _) returned found { read.known.is_empty() or found.has_every_height() }
  }

  survey = Survey.of(read_book(file), tolerances)
  print_tables(survey.network, report.render(survey))
  exit_for(survey)
}

fn adjust(file: cli.File, tolerances: Tolerances, options: AdjustOptions) -> Exit {
  // Nothing is printed unless the C module accepted the whole book.
  claim before print(_) { Packed.decode returned _ }

  // Nothing is saved unless it's asked for, and the book was accepted and has a known height.
  claim before saved_heights.save(saved, _) {
    options.csv == saved
      and Packed.decode returned _
      and any Book.of(_) returned read { not read.known.is_empty() }
  }

  // If a file is asked for, nothing is printed until it has been saved.
  claim before print(_) { options.csv is none or saved_heights.save returned _ }

  book = read_book(file)
  if book.known.is_empty() { fail bad_input(file, "there's no known height to adjust to") }

  survey = Survey.of(book, tolerances)
  adjusted = Adjustment.of(survey.network, survey.trusts(), options.weighting())

  // This comes first, so that nothing is printed if it fails.
  if options.csv is some(csv) {
    saved_heights.save(csv, saved_heights.render(survey.network, adjusted)) catch e {
      message = match e {
        saved_heights.Refusal(refusal) => "{csv}: {refusal.message}, so it isn't replaced"
        io.Error(problem) => "{problem.unquoted()}"
      }

      fail Failure { exit: :write_failed, message }
    }
  }

  print_tables(survey.network, report.render_adjusted(survey, adjusted))
  exit_for(survey)
}

fn exit_for(survey: Survey) -> Exit {
  if survey.needs_remeasuring() { :remeasure } else { :success }
}

// It prints the intact part of a damaged book too, so that a day's work can be recovered.
fn dump(file: cli.File) -> Exit {
  records = Packed.decode(read_input(file)) catch Damage(damage) {
    if damage.fault is not :not_a_book { print(transcript.format_damaged(damage.intact)) }
    fail damaged(file, damage)
  }

  print(transcript.format(records))
  :success
}

fn pack(file: cli.File, options: PackOptions) -> Exit {
  text = read_input(file).into_text() else fail bad_input(file, "this isn't UTF-8 text")
  records = transcript.parse(text) catch e {
    fail bad_input(file, "line {e.line_number}: {e.mistake.message}")
  }

  io.save_new(options.out.path(), Packed.encode(records)) catch e {
    fail Failure { exit: :write_failed, message: "{e.unquoted()}" }
  }

  :success
}

fn run(command: Command) -> Exit {
  // No book is overwritten, since one way to change a file refuses a taken name, and the other
  // replaces only saved heights.
  claim never uses files except [files.read, io.save_new, saved_heights.save]
  claim never uses saved_heights.save except [adjust]

  match command {
    :report(file, allowed) => print_report(file, allowed.tolerances())
    :adjust(file, allowed, options) => adjust(file, allowed.tolerances(), options)
    :dump(file) => dump(file)
    :pack(file, options) => pack(file, options)
  }
}

fn main() -> u8 {
  options = cli.read<Options>("levelbook") catch e { return cli.report(e) }
  exit = run(options.command) catch failure {
    return io.report(failure.exit.code, "levelbook: {system.unquoted_line(failure.message)}")
  }

  exit.code
}
