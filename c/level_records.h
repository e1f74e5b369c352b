// Writes and reads a level's packed records. It needs only C11, allocates nothing and has no globals.
//
// A book is the four bytes "LVB1", any number of records, and an end record. A record is a byte for
// its kind, its fields and a u32 checksum. Numbers are little-endian.
//
//   kind  record        fields
//   'D'   day           u16 year (0 to 9999), u8 month, u8 day
//   'K'   known height  i32 height, name
//   'U'   setup         none: the instrument has been set up in a new place
//   'S'   sighting      u32 number, u8 flags, i32 reading, u16 distance, name
//   'X'   cancellation  u32 number of the sighting
//   'E'   end           none
//
// Heights and readings are in units of 0.01 mm, and distances in cm. Flag 1 marks a foresight, flag
// 2 marks a temporary marker, and the other bits are zero. A name is a u8 size, which isn't zero,
// and that many ASCII letters, digits or characters of "-_./".
//
// The checksum is the CRC-32 of the kinds and fields of all the records so far, including this one.
// So it also shows when whole records have been lost, repeated or swapped.
#ifndef LEVEL_RECORDS_H
#define LEVEL_RECORDS_H

#include <stdbool.h>
#include <stddef.h>
#include <stdint.h>

enum { LEVEL_HEADER_SIZE = 4, LEVEL_MAX_NAME_SIZE = 255, LEVEL_MAX_RECORD_SIZE = 17 + LEVEL_MAX_NAME_SIZE };

typedef enum {
  LEVEL_DAY = 'D',
  LEVEL_KNOWN = 'K',
  LEVEL_SETUP = 'U',
  LEVEL_SIGHTING = 'S',
  LEVEL_CANCEL = 'X',
  LEVEL_END = 'E',
} level_kind;

typedef enum {
  LEVEL_OK,
  LEVEL_NOT_A_BOOK,
  LEVEL_TRUNCATED,
  LEVEL_UNKNOWN_KIND,
  LEVEL_BAD_CHECKSUM,
  LEVEL_BAD_FIELD,
  LEVEL_TRAILING_BYTES,
} level_status;

// It doesn't end in a zero byte. One that has been read points into the book.
typedef struct { const char *data; size_t size; } level_name;

typedef struct { uint16_t year; uint8_t month, day; } level_date;
typedef struct { level_name name; int32_t height; } level_known;

typedef struct {
  uint32_t number;
  bool is_foresight, is_temporary;
  level_name name;
  int32_t reading;
  uint16_t distance;
} level_sighting;

typedef struct {
  level_kind kind;
  union {
    level_date day;
    level_known known;
    level_sighting sighting;
    uint32_t canceled;
  };
} level_record;

typedef struct { uint32_t checksum; } level_writer;
typedef struct { const uint8_t *data; size_t size, offset; uint32_t checksum; } level_reader;

// Begins a book, and puts its header in `out`.
void level_begin(level_writer *writer, uint8_t out[LEVEL_HEADER_SIZE]);

// Puts the book's next record in `out`, and returns its size. The last has to be a LEVEL_END.
// If the format can't hold the record, it returns 0 and changes nothing.
size_t level_write(level_writer *writer, const level_record *record, uint8_t out[LEVEL_MAX_RECORD_SIZE]);

// Begins to read a book, whose bytes have to outlive the reader and its records.
level_status level_open(level_reader *reader, const uint8_t *data, size_t size);

// Reads the next record. A book is only whole if this reaches a LEVEL_END with LEVEL_OK. After any
// other status, `record` means nothing, and the reader's offset is where the bad record begins.
level_status level_read(level_reader *reader, level_record *record);

#endif
