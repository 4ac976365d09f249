#!/bin/sh
# Tests the output and exit codes of the built program, $PROGRAM. It runs in an empty folder.
set -eu

# Runs a command, saves what it prints in the files out and err, and checks its exit code.
expect_exit() {
  expected_code=$1
  shift
  code=0
  "$@" > out 2> err || code=$?
  if [ "$code" != "$expected_code" ]; then
    echo "$*: expected exit code $expected_code, but got $code: $(cat err)"
    exit 1
  fi
}

expect_text() {
  grep -qF -- "$2" "$1" || { echo "expected '$2' in $1, but got: $(cat "$1")"; exit 1; }
}

cat > in <<'END'
From a@title.example Mon Jan  4 14:00:00 2027
Received: by mail.county.example; Mon, 4 Jan 2027 09:00:00 -0500

Parcel: 12-345
Grantor: Ann Lee
END
expect_exit 0 "$PROGRAM" --server mail.county.example in
expect_text out '1  2027-01-04 14:00:00        1  12-345'

expect_exit 2 "$PROGRAM" --server mail.county.example missing
expect_text err 'no such file or folder'

# The limits have to let it read the corrections, even from another folder than the export's.
mkdir clerk
printf 'Message: 1\nReceived: 2027-01-04 14:00:00\nSet aside: junk\n' > clerk/fixes
expect_exit 0 "$PROGRAM" --server mail.county.example --corrections clerk/fixes in
expect_text out 'SET ASIDE: 1 message'

# Writing to /dev/full fails as a full disk does. Not every system has it.
if [ -c /dev/full ]; then
  expect_exit 3 sh -c '"$0" --server mail.county.example in > /dev/full' "$PROGRAM"
  expect_text err 'the output is incomplete'
fi

expect_exit 0 "$PROGRAM" --help
expect_text out usage
