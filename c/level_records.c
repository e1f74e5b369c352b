#include "level_records.h"

#include <string.h>

static const uint8_t header[LEVEL_HEADER_SIZE] = {'L', 'V', 'B', '1'};

enum { FLAG_FORESIGHT = 1, FLAG_TEMPORARY = 2 };

static uint32_t extend_crc32(uint32_t crc, const uint8_t *data, size_t size) {
  crc = ~crc;
  for (size_t i = 0; i < size; i++) {
    crc ^= data[i];
    for (int bit = 0; bit < 8; bit++) crc = (crc >> 1) ^ (0xedb88320u & -(crc & 1));
  }
  return ~crc;
}

static bool is_valid_date(level_date date) {
  static const uint8_t month_days[] = {31, 28, 31, 30, 31, 30, 31, 31, 30, 31, 30, 31};
  if (date.year > 9999 || date.month < 1 || date.month > 12) return false;
  bool is_leap = date.year % 4 == 0 && (date.year % 100 != 0 || date.year % 400 == 0);
  return date.day >= 1 && date.day <= month_days[date.month - 1] + (is_leap && date.month == 2);
}

static bool is_name_character(char c) {
  return (c >= 'A' && c <= 'Z') || (c >= 'a' && c <= 'z') || (c >= '0' && c <= '9') ||
         c == '-' || c == '_' || c == '.' || c == '/';
}

static bool is_valid_name(level_name name) {
  if (name.size == 0 || name.size > LEVEL_MAX_NAME_SIZE) return false;
  for (size_t i = 0; i < name.size; i++) {
    if (!is_name_character(name.data[i])) return false;
  }
  return true;
}

static bool is_valid_record(const level_record *record) {
  switch (record->kind) {
    case LEVEL_DAY: return is_valid_date(record->day);
    case LEVEL_KNOWN: return is_valid_name(record->known.name);
    case LEVEL_SIGHTING: return is_valid_name(record->sighting.name);
    case LEVEL_SETUP:
    case LEVEL_CANCEL:
    case LEVEL_END: return true;
  }
  return false;
}

// Writing

static void put_number(uint8_t **end, uint32_t number, size_t size) {
  for (size_t i = 0; i < size; i++) *(*end)++ = (uint8_t)(number >> (8 * i));
}

static void put_name(uint8_t **end, level_name name) {
  put_number(end, (uint32_t)name.size, 1);
  memcpy(*end, name.data, name.size);
  *end += name.size;
}

static void put_sighting(uint8_t **end, const level_sighting *sighting) {
  uint32_t flags = 0;
  if (sighting->is_foresight) flags |= FLAG_FORESIGHT;
  if (sighting->is_temporary) flags |= FLAG_TEMPORARY;
  put_number(end, sighting->number, 4);
  put_number(end, flags, 1);
  put_number(end, (uint32_t)sighting->reading, 4);
  put_number(end, sighting->distance, 2);
  put_name(end, sighting->name);
}

void level_begin(level_writer *writer, uint8_t out[LEVEL_HEADER_SIZE]) {
  writer->checksum = 0;
  memcpy(out, header, sizeof header);
}

size_t level_write(level_writer *writer, const level_record *record, uint8_t out[LEVEL_MAX_RECORD_SIZE]) {
  if (!is_valid_record(record)) return 0;

  uint8_t *end = out;
  put_number(&end, record->kind, 1);
  switch (record->kind) {
    case LEVEL_DAY:
      put_number(&end, record->day.year, 2);
      put_number(&end, record->day.month, 1);
      put_number(&end, record->day.day, 1);
      break;
    case LEVEL_KNOWN:
      put_number(&end, (uint32_t)record->known.height, 4);
      put_name(&end, record->known.name);
      break;
    case LEVEL_SIGHTING: put_sighting(&end, &record->sighting); break;
    case LEVEL_CANCEL: put_number(&end, record->canceled, 4); break;
    case LEVEL_SETUP:
    case LEVEL_END: break;
  }

  writer->checksum = extend_crc32(writer->checksum, out, (size_t)(end - out));
  put_number(&end, writer->checksum, 4);
  return (size_t)(end - out);
}

// Reading

// A place in a book. It remembers what went wrong, so that a record is tested once, at its end.
typedef struct { const uint8_t *next; size_t left; bool ran_out, has_unknown_flags; } cursor;

// Returns NULL if there aren't that many.
static const uint8_t *take_bytes(cursor *in, size_t size) {
  if (size > in->left) {
    in->ran_out = true;
    return NULL;
  }
  const uint8_t *bytes = in->next;
  in->next += size;
  in->left -= size;
  return bytes;
}

static uint32_t take_number(cursor *in, size_t size) {
  const uint8_t *bytes = take_bytes(in, size);
  uint32_t number = 0;
  for (size_t i = 0; bytes && i < size; i++) number |= (uint32_t)bytes[i] << (8 * i);
  return number;
}

static int32_t take_signed(cursor *in) {
  uint32_t bits = take_number(in, 4);
  int32_t number;
  memcpy(&number, &bits, sizeof number);
  return number;
}

static level_name take_name(cursor *in) {
  size_t size = take_number(in, 1);
  return (level_name){(const char *)take_bytes(in, size), size};
}

static level_sighting take_sighting(cursor *in) {
  level_sighting sighting;
  sighting.number = take_number(in, 4);
  uint32_t flags = take_number(in, 1);
  in->has_unknown_flags = flags > (FLAG_FORESIGHT | FLAG_TEMPORARY);
  sighting.is_foresight = flags & FLAG_FORESIGHT;
  sighting.is_temporary = flags & FLAG_TEMPORARY;
  sighting.reading = take_signed(in);
  sighting.distance = (uint16_t)take_number(in, 2);
  sighting.name = take_name(in);
  return sighting;
}

level_status level_open(level_reader *reader, const uint8_t *data, size_t size) {
  *reader = (level_reader){.data = data, .size = size};
  if (size < sizeof header || memcmp(data, header, sizeof header) != 0) return LEVEL_NOT_A_BOOK;
  reader->offset = sizeof header;
  return LEVEL_OK;
}

level_status level_read(level_reader *reader, level_record *record) {
  const uint8_t *start = reader->data + reader->offset;
  cursor in = {.next = start, .left = reader->size - reader->offset};
  if (in.left == 0) return LEVEL_TRUNCATED;

  record->kind = (level_kind)take_number(&in, 1);
  switch (record->kind) {
    case LEVEL_DAY:
      record->day.year = (uint16_t)take_number(&in, 2);
      record->day.month = (uint8_t)take_number(&in, 1);
      record->day.day = (uint8_t)take_number(&in, 1);
      break;
    case LEVEL_KNOWN:
      record->known.height = take_signed(&in);
      record->known.name = take_name(&in);
      break;
    case LEVEL_SIGHTING: record->sighting = take_sighting(&in); break;
    case LEVEL_CANCEL: record->canceled = take_number(&in, 4); break;
    case LEVEL_SETUP:
    case LEVEL_END: break;
    default: return LEVEL_UNKNOWN_KIND;
  }

  uint32_t checksum = extend_crc32(reader->checksum, start, (size_t)(in.next - start));
  uint32_t recorded_checksum = take_number(&in, 4);
  if (in.ran_out) return LEVEL_TRUNCATED;
  if (recorded_checksum != checksum) return LEVEL_BAD_CHECKSUM;
  if (in.has_unknown_flags || !is_valid_record(record)) return LEVEL_BAD_FIELD;
  if (record->kind == LEVEL_END && in.left > 0) return LEVEL_TRAILING_BYTES;

  reader->checksum = checksum;
  reader->offset = reader->size - in.left;
  return LEVEL_OK;
}
