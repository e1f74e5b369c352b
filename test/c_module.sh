#!/bin/sh
# Builds and runs the C module's own tests, with checks on memory and undefined behavior.
set -eu

"${CC:-cc}" -std=c11 -Wall -Wextra -Wconversion -Werror -g \
  -fsanitize=address,undefined -fno-sanitize-recover=all \
  "$(dirname "$0")/level_records_test.c" -o level_records_test

# The module allocates nothing, and the leak check needs ptrace, which containers often forbid.
ASAN_OPTIONS=detect_leaks=0 ./level_records_test
