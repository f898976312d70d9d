#!/bin/sh
# Tests the output and exit codes of the built program, $PROGRAM. It runs in an empty folder.
set -eu

# Runs a command, saves what it prints in the files out and err, and checks its exit code.
expect_exit() {
  expected_code=$1
  shift
  code=0
  "$@" > out 2> err || code=$?
  if [ "$code" != "$expected_code" ]; then
    echo "$*: expected exit code $expected_code, but got $code: $(cat err)"
    exit 1
  fi
}

expect_text() {
  grep -qF -- "$2" "$1" || { echo "expected '$2' in $1, but got: $(cat "$1")"; exit 1; }
}

shop="$(dirname "$0")/../examples/shop.sh"

# The shop's orders leak, and the map that holds them is told apart from the other two.
sh "$shop" > shop.trace
expect_exit 1 "$PROGRAM" shop.trace
sed -n '/^STEADY LEAKS/,/^GREW/p' out > leaks
test "$(sed -n 's/: .* bytes, gaining .*//p' leaks | xargs)" = 'Order String Entry'
test "$(grep -c 'Checkout.pending' leaks)" = 3
test "$(grep -c 'HashMap.table  *CONTAINER' leaks)" = 3
expect_text out 'Product: 1,200,000 bytes, level since'

# In what's printed for each collection, the types and the fields both add up to the live bytes.
expect_exit 1 "$PROGRAM" --summaries < shop.trace
awk '
  function finish() { if (types != live || fields != live) exit 1 }
  /^Collection/ { finish(); live = $3; types = fields = 0; seen++; next }
  /^    <- / { fields += $(NF - 3); next }
  /^  / { types += $2; next }
  { finish(); exit seen != 240 }
' out

# By holder, the same leak is told once, and the holders add up to the live bytes too.
maps='--library HashMap --library Buckets --library Entry'
expect_exit 1 "$PROGRAM" $maps shop.trace
sed -n '/^LEAKING HOLDERS/,/^STEADY LEAKS/p' out > leaks
test "$(sed -n 's/: .* bytes, gaining .*//p' leaks)" = Checkout.pending
test "$(sed -n 's/: .*, growing//p' leaks | xargs)" = 'Order String Entry'

# With no library types, the three maps are one holder, whose chain leads to the one that leaks.
expect_exit 1 "$PROGRAM" --holders shop.trace
sed -n '/^LEAKING HOLDERS/,/^STEADY LEAKS/p' out > leaks
expect_text leaks 'Buckets.slots[]: '
expect_text leaks '<- Checkout.pending'

expect_exit 1 "$PROGRAM" --summaries $maps shop.trace
awk '
  function finish() { if (holders != live) exit 1 }
  /^Collection/ { finish(); live = $3; holders = 0; seen++; next }
  /^  holder / { holders += $NF; next }
  /^  / { next }
  { finish(); exit seen != 240 }
' out

# A shutdown hides the leak, and --until gives back the report of the trace without it.
expect_exit 1 "$PROGRAM" $maps shop.trace
mv out before_shutdown
printf 'root shop null\ngc\n' | cat shop.trace - > shutdown.trace
expect_exit 0 "$PROGRAM" $maps shutdown.trace
expect_exit 1 "$PROGRAM" $maps --until 240 shutdown.trace
cmp out before_shutdown

# Partway through, it gives the answer for a trace that's cut by hand, and reads a pipe to its end.
awk '{ print } $1 == "gc" && ++seen == 40 { exit }' shop.trace > cut.trace
expect_exit 1 "$PROGRAM" --summaries $maps cut.trace
mv out by_hand
{ cat shop.trace && touch all_read; } | expect_exit 1 "$PROGRAM" --summaries $maps --until 40
cmp out by_hand
test -e all_read

sh "$shop" 240 500 mended > mended.trace
expect_exit 0 "$PROGRAM" $maps mended.trace
expect_text out 'No leaking holders.'
expect_exit 0 "$PROGRAM" mended.trace
expect_text out 'No steady leaks.'

printf 'gc\nfree 1\n' > bad.trace
expect_exit 2 "$PROGRAM" bad.trace
expect_text err 'line 2'

expect_exit 2 "$PROGRAM" missing
expect_text err 'no such file or folder'

expect_exit 0 "$PROGRAM" --help
expect_text out usage
