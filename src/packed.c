// Converts between Stet's records and the C module's.
// files: c
// cc: -Ic c/level_records.c
#include <stdlib.h>

#include "level_records.h"
#include "stet.h"

static level_name name_to_c(Text name) { return (level_name){name.data, name.size}; }
static Text name_to_stet(level_name name) { return (Text){name.data, name.size}; }

static level_record record_to_c(Record record) {
  switch (record.kind) {
    case Record_day:
      return (level_record){LEVEL_DAY, .day = {record.day.year, record.day.month, record.day.day}};
    case Record_known:
      return (level_record){LEVEL_KNOWN, .known = {name_to_c(record.known.name), record.known.height}};
    case Record_setup: return (level_record){.kind = LEVEL_SETUP};
    case Record_sighting:
      return (level_record){LEVEL_SIGHTING, .sighting = {
        .number = record.sighting.number,
        .is_foresight = record.sighting.side == Side_fore,
        .is_temporary = record.sighting.marker.is_temporary,
        .name = name_to_c(record.sighting.marker.name),
        .reading = record.sighting.reading,
        .distance = record.sighting.distance,
      }};
    case Record_cancel: return (level_record){LEVEL_CANCEL, .canceled = record.cancel};
  }
  abort();
}

static Record record_to_stet(level_record record) {
  switch (record.kind) {
    case LEVEL_DAY:
      return (Record){Record_day, .day = {record.day.year, record.day.month, record.day.day}};
    case LEVEL_KNOWN:
      return (Record){Record_known, .known = {name_to_stet(record.known.name), record.known.height}};
    case LEVEL_SETUP: return (Record){.kind = Record_setup};
    case LEVEL_SIGHTING:
      return (Record){Record_sighting, .sighting = {
        .number = record.sighting.number,
        .side = record.sighting.is_foresight ? Side_fore : Side_back,
        .marker = {name_to_stet(record.sighting.name), record.sighting.is_temporary},
        .reading = record.sighting.reading,
        .distance = record.sighting.distance,
      }};
    case LEVEL_CANCEL: return (Record){Record_cancel, .cancel = record.canceled};
    case LEVEL_END: break;
  }
  abort();
}

static Fault fault_of(level_status status) {
  switch (status) {
    case LEVEL_NOT_A_BOOK: return Fault_not_a_book;
    case LEVEL_TRUNCATED: return Fault_truncated;
    case LEVEL_UNKNOWN_KIND: return Fault_unknown_kind;
    case LEVEL_BAD_CHECKSUM: return Fault_bad_checksum;
    case LEVEL_BAD_FIELD: return Fault_bad_field;
    case LEVEL_TRAILING_BYTES: return Fault_trailing_bytes;
    case LEVEL_OK: break;
  }
  abort();
}

static void append_record(Bytes *book, level_writer *writer, level_record record) {
  uint8_t bytes[LEVEL_MAX_RECORD_SIZE];
  size_t size = level_write(writer, &record, bytes);
  if (size == 0) abort();  // The types in records.stet allow only what the format can hold.
  stet_append(book, bytes, size);
}

static Bytes packed_encode(RecordList records) {
  Bytes book = {0};
  level_writer writer;
  uint8_t header[LEVEL_HEADER_SIZE];
  level_begin(&writer, header);
  stet_append(&book, header, sizeof header);
  for (size_t i = 0; i < records.size; i++) append_record(&book, &writer, record_to_c(records.data[i]));
  append_record(&book, &writer, (level_record){.kind = LEVEL_END});
  return book;
}

static StetOutcome packed_decode(Bytes book, StetOutcome ok(RecordList result)) {
  RecordList records = {0};
  level_reader reader;
  level_record record;
  level_status status = level_open(&reader, book.data, book.size);
  while (status == LEVEL_OK && (status = level_read(&reader, &record)) == LEVEL_OK) {
    if (record.kind == LEVEL_END) return ok(records);
    stet_push(&records, record_to_stet(record));
  }
  return fail_with_Damage((Damage){.fault = fault_of(status), .offset = reader.offset, .intact = records});
}
