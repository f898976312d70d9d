#!/bin/sh
# Runs the built program with --holders on the shapes of heap that could make that slow.
set -eu

# Reads a trace, checks that it has a leak with the given heading, and leaves the leaking holders in
# the file out.
expect_leak() {
  code=0
  "$PROGRAM" --holders > report || code=$?
  sed '/^STEADY LEAKS/q' report > out
  test "$code" = 1 && grep -qF -- "$1" out || { echo "expected '$1' in:"; head -20 out; exit 1; }
}

# 50,000 holders, each inside the last, of which the innermost leaks.
awk 'BEGIN {
  print "type Event"
  for (i = 1; i <= 50000; i++) {
    print "type T" i, "items[]\nnew", i, "T" i, 8
    if (i > 1) print "set", i - 1, "items[0]", i; else print "root first 1"
  }
  for (i = 50001; i <= 50006; i++) print "new", i, "Event 8\nset 50000 items[" i "]", i "\ngc"
}' | expect_leak 'T50000.items[]: 48 bytes'
test "$(grep -c '<-' out)" = 50000

# A holder at the end of a list that's a million deep.
awk 'BEGIN {
  print "type Node next log[]\ntype Event\nnew 0 Node 8\nroot head 0"
  for (i = 1; i <= 1000000; i++) print "new", i, "Node 8\nset", i - 1, "next", i
  for (; i <= 1000006; i++) print "new", i, "Event 8\nset 1000000 log[" i "]", i "\ngc"
}' | expect_leak 'Node.log[]: 48 bytes'
test "$(grep '<-' out | xargs)" = '<- Node.next <- root head'

# A holder of a new name at each of 200,000 collections, beside one that leaks.
awk 'BEGIN {
  print "type Buffer"
  for (i = 1; i <= 200000; i++) {
    print "new", 2 * i, "Buffer", i "\nroot log", 2 * i "\nnew", 2 * i + 1, "Buffer 8"
    print "root r" i, 2 * i + 1 "\ngc\nroot r" i, "null"
  }
}' | expect_leak 'root log: 200,000 bytes, gaining 1.00'
