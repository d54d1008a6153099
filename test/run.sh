#!/bin/sh
# Tests the output and exit codes of the built program, $PROGRAM. It runs in an empty folder.
set -eu

# Runs a command, saves what it prints in the files out and err, and checks its exit code.
expect_exit() {
  expected_code=$1
  shift
  code=0
  "$@" > out 2> err || code=$?
  if [ "$code" != "$expected_code" ]; then
    echo "$*: expected exit code $expected_code, but got $code: $(cat err)"
    exit 1
  fi
}

expect_text() {
  grep -qF -- "$2" "$1" || { echo "expected '$2' in $1, but got: $(cat "$1")"; exit 1; }
}

printf 'milk: butter\nexcept: cocoa butter\n' > table
printf 'Cocoa butter, BUTTER\n' > in
printf 'Cocoa butter, <b>BUTTER</b>\n' > expected
expect_exit 0 "$PROGRAM" -a table in
diff expected out

expect_exit 2 "$PROGRAM" -a table missing
expect_text err 'no such file or folder'

mkdir -p goods/acme
printf 'Pork, salt.\n' > goods/acme/ham
ln -s acme/ham goods/alias
printf 'Ham (Pork, salt).\n' > expected
for file in acme/ham ./acme/ham alias "$PWD/goods/acme/ham"; do
  echo "5 Ham: $file" > recipe
  expect_exit 0 "$PROGRAM" -a table --goods goods/ recipe
  diff expected out
done

# The command may read the table, but not as a part's statement.
ln -s ../table goods/escape
ln -s .. goods/up
mkfifo goods/pipe
for file in ../table "$PWD/table" escape up/table acme . pipe; do
  printf '# Sandwich\n5 Ham: %s\n' "$file" > recipe
  expect_exit 2 "$PROGRAM" -a table --goods goods recipe
  expect_text err 'recipe: line 2'
  [ ! -s out ]
done

expect_exit 0 "$PROGRAM" --help
expect_text out usage
expect_text out --capitals
