// Helpers that several modules' tests share.
import ./book { Book }
import ./transcript

// Reads a transcript whose lines may be separated by semicolons.
pub fn read_book(lines: Str) -> Book { Book.of(transcript.parse(lines.replace(";", "\n"))) }
