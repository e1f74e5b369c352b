// Tests the C module by itself, including records that Stet's types can't express. c_module.sh runs it.
#include <assert.h>
#include <stdlib.h>

#include "../c/level_records.c"

static const level_record sample[] = {
  {LEVEL_DAY, .day = {2028, 2, 29}},
  {LEVEL_KNOWN, .known = {{"LUKLA", 5}, 286000000}},
  {.kind = LEVEL_SETUP},
  {LEVEL_SIGHTING, .sighting = {UINT32_MAX, true, true, {"TP1", 3}, INT32_MIN, UINT16_MAX}},
  {LEVEL_CANCEL, .canceled = 7},
  {.kind = LEVEL_END},
};

enum { SAMPLE_COUNT = sizeof sample / sizeof *sample, ROOM = 4096 };

static size_t write_book(const level_record *records, size_t count, uint8_t book[ROOM]) {
  level_writer writer;
  level_begin(&writer, book);
  size_t size = LEVEL_HEADER_SIZE;
  for (size_t i = 0; i < count; i++) size += level_write(&writer, &records[i], book + size);
  return size;
}

// It reads a copy of exactly that size, so that the sanitizer sees any read past the end.
static level_status read_book(const uint8_t *book, size_t size) {
  uint8_t *copy = malloc(size);
  if (size > 0) memcpy(copy, book, size);
  level_reader reader;
  level_record record = {.kind = LEVEL_SETUP};
  level_status status = level_open(&reader, copy, size);
  while (status == LEVEL_OK && record.kind != LEVEL_END) status = level_read(&reader, &record);
  free(copy);
  return status;
}

static size_t written_size(level_record record) {
  uint8_t out[LEVEL_MAX_RECORD_SIZE];
  return level_write(&(level_writer){0}, &record, out);
}

static void test_round_trip(void) {
  uint8_t book[ROOM], again[ROOM];
  size_t size = write_book(sample, SAMPLE_COUNT, book);
  level_reader reader;
  level_record records[SAMPLE_COUNT];
  assert(level_open(&reader, book, size) == LEVEL_OK);
  for (size_t i = 0; i < SAMPLE_COUNT; i++) assert(level_read(&reader, &records[i]) == LEVEL_OK);
  assert(write_book(records, SAMPLE_COUNT, again) == size && memcmp(book, again, size) == 0);
}

static void test_every_cut_and_changed_byte_is_noticed(void) {
  uint8_t book[ROOM];
  size_t size = write_book(sample, SAMPLE_COUNT, book);
  for (size_t at = 0; at < size; at++) {
    assert(read_book(book, at) == (at < LEVEL_HEADER_SIZE ? LEVEL_NOT_A_BOOK : LEVEL_TRUNCATED));
    for (unsigned change = 1; change < 256; change++) {
      book[at] ^= (uint8_t)change;
      assert(read_book(book, size) != LEVEL_OK);
      book[at] ^= (uint8_t)change;
    }
  }
}

static void test_the_writer_refuses_bad_records(void) {
  char name[256];
  memset(name, 'A', sizeof name);
  assert(written_size((level_record){LEVEL_SIGHTING, .sighting.name = {name, 255}}) == LEVEL_MAX_RECORD_SIZE);
  assert(written_size((level_record){LEVEL_SIGHTING, .sighting.name = {name, 256}}) == 0);
  assert(written_size((level_record){LEVEL_KNOWN, .known.name = {name, 0}}) == 0);
  assert(written_size((level_record){LEVEL_KNOWN, .known.name = {"A B", 3}}) == 0);
  assert(written_size((level_record){LEVEL_DAY, .day = {2100, 2, 29}}) == 0);
  assert(written_size((level_record){LEVEL_DAY, .day = {2000, 2, 29}}) == 9);
  assert(written_size((level_record){.kind = (level_kind)'?'}) == 0);
}

// Reads a book of one record, with one of its bytes replaced and its checksum made to match.
static level_status read_altered(const level_record *record, size_t at, uint8_t byte) {
  uint8_t book[ROOM];
  size_t size = write_book(record, 1, book);
  uint8_t *start = book + LEVEL_HEADER_SIZE, *end = book + size - 4;
  start[at] = byte;
  put_number(&end, extend_crc32(0, start, (size_t)(end - start)), 4);
  return read_book(book, size);
}

static void test_the_reader_refuses_bad_fields(void) {
  assert(read_altered(&sample[0], 2, 0xff) == LEVEL_BAD_FIELD);  // The year
  assert(read_altered(&sample[0], 3, 0) == LEVEL_BAD_FIELD);     // The month
  assert(read_altered(&sample[0], 3, 13) == LEVEL_BAD_FIELD);
  assert(read_altered(&sample[0], 4, 30) == LEVEL_BAD_FIELD);    // The day
  assert(read_altered(&sample[1], 6, 0xff) == LEVEL_BAD_FIELD);  // The name
  assert(read_altered(&sample[1], 6, 0) == LEVEL_BAD_FIELD);
  assert(read_altered(&sample[3], 5, 4) == LEVEL_BAD_FIELD);     // The flags
}

int main(void) {
  assert(extend_crc32(0, (const uint8_t *)"123456789", 9) == 0xcbf43926);  // CRC-32's check value
  test_round_trip();
  test_every_cut_and_changed_byte_is_noticed();
  test_the_writer_refuses_bad_records();
  test_the_reader_refuses_bad_fields();
}
