#!/bin/sh
# Tests the output and exit codes of the built program, $PROGRAM. It runs in an empty folder.
set -eu
. "$(dirname "$0")/helpers.sh"

printf 'bolts 10\nchance 1/2\nforbid 2 in 2\n' > ring
expect_exit 0 "$PROGRAM" ring
expect_text out 'Exactly: 901/1024'

echo 'weak 11' | cat ring - | expect_exit 1 "$PROGRAM" -
expect_text err 'line 4: "11"'

# This comment is in Latin-1. Its last byte would start a character in UTF-8.
printf '# caf\351\nweak 10 1\n' | cat ring - | expect_exit 0 "$PROGRAM" -
expect_text out 'Chance of a forbidden cluster: 100%'

printf 'bolts 10000\nforbid 2 in 2\nsound 1-10000\n' | expect_exit 0 "$PROGRAM" -
printf 'bolts 10001\nforbid 2 in 2\nsound 1-10001\n' > long
expect_exit 4 "$PROGRAM" long
expect_exit 0 "$PROGRAM" long --no-limit
expect_text out 'A ring of 10,001 bolts'

echo 'accept 50%' | cat ring - > risky
expect_exit 5 "$PROGRAM" risky
echo 'unreachable 1-10' | cat risky - > hopeless
expect_exit 6 "$PROGRAM" hopeless

expect_exit 2 "$PROGRAM" missing
expect_text err 'no such file or folder'

# Not every system has this device, which acts as a full disk.
if [ -c /dev/full ]; then
  for file in ring risky hopeless; do
    expect_exit 3 sh -c '"$PROGRAM" "$0" > /dev/full' "$file"
    expect_text err 'the output is incomplete'
  done
fi

expect_exit 0 "$PROGRAM" --help
expect_text out usage
