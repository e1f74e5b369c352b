// Calls the C module in c/, which writes and reads packed books. packed.c answers the port.
import ./records { Record }

// Every book begins with this, and a file that doesn't is `not_a_book`.
pub const header = "LVB1"

pub table Fault  | message: Str {
  not_a_book     | "this isn't a level book"
  truncated      | "the book is cut short"
  unknown_kind   | "the record is of no known kind"
  bad_checksum   | "the checksum is wrong"
  bad_field      | "the record has an impossible date, name or flag"
  trailing_bytes | "there are bytes after the end record"
}

// The bad record begins at `offset`, and `intact` has the records before it.
pub data Damage { fault: Fault, offset: Size, intact: List<Record> }

pub port Packed {
  encode(records: [Record]) readonly -> List<u8>
  decode(book: [u8]) readonly -> List<Record> fails Damage
}
