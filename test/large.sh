#!/bin/sh
# Runs the built program on the shapes of heap that could make it slow, or overflow its stack.
set -eu

# Reads a trace, and checks that it has a leak and that the report has the given text.
expect_leak() {
  code=0
  "$PROGRAM" > out || code=$?
  test "$code" = 1 && grep -qF -- "$1" out || { echo "expected '$1' in:"; head -20 out; exit 1; }
}

# A list that's two million objects deep.
awk 'BEGIN {
  print "type Node next"
  for (i = 1; i <= 2000000; i++) {
    print "new", i, "Node 16\nset", i, "next", (i > 1 ? i - 1 : "null") "\nroot head", i
    if (i % 100000 == 0) print "gc"
  }
}' | expect_leak 'Node: 32,000,000 bytes, gaining 1,600,000 a collection'

# A million collections.
awk 'BEGIN {
  print "type Buffer"
  for (i = 1; i <= 1000000; i++) print "new", i, "Buffer", i "\nroot log", i "\ngc"
}' | expect_leak 'Buffer: 1,000,000 bytes, gaining 1.00 a collection'

# A root of a new name at each of 200,000 collections.
awk 'BEGIN {
  print "type Buffer"
  for (i = 1; i <= 200000; i++) print "new", i, "Buffer", i "\nroot r" i, i "\ngc\nroot r" i, "null"
}' | expect_leak 'root r200000  CONTAINER'

# A chain through 50,000 types.
awk 'BEGIN {
  for (i = 1; i <= 50000; i++) {
    print "type T" i, "next\nnew", i, "T" i, 8
    if (i > 1) print "set", i - 1, "next", i; else print "root first 1"
  }
  print "type Buffer"
  for (i = 50001; i <= 50012; i++) print "new", i, "Buffer", i "\nset 50000 next", i "\ngc"
}' | expect_leak 'T50000.next  CONTAINER'
test "$(grep -c '<-' out)" = 50001

# 50,000 lists, each inside the last, of which the innermost grows.
awk 'BEGIN {
  print "type List items[]\ntype Event"
  for (i = 1; i <= 50000; i++) {
    print "type T" i, "list\nnew", 2 * i, "T" i, 8 "\nnew", 2 * i + 1, "List 8"
    print "set", 2 * i, "list", 2 * i + 1
    if (i > 1) print "set", 2 * i - 1, "items[0]", 2 * i; else print "root first 2"
  }
  for (i = 200001; i <= 200012; i++) print "new", i, "Event 8\nset 100001 items[" i "]", i "\ngc"
}' | expect_leak 'T50000.list   CONTAINER'
test "$(grep -c '<-' out)" = 100001

# A list that's a million deep, and is made of arrays like those that nest.
awk 'BEGIN {
  print "type List items[]\nnew 0 List 8\nroot head 0"
  for (i = 1; i <= 1000000; i++) {
    print "new", i, "List 8\nset", i - 1, "items[0]", i
    if (i % 100000 == 0) print "gc"
  }
}' | expect_leak 'root head     CONTAINER'
test "$(grep -c '<-' out)" = 2

# A cache of trees of 40 types, with about 200,000 objects, which are at most 13 links from the root.
awk '
function below(n) { seed = seed * 16807 % 2147483647; return seed % n }
function tree(ops,    id) {
  id = ++last_id
  if (ops == 0 || below(10) < 3) { print "new", id, "Name 24"; return id }
  print "new", id, "Op" below(40), 32
  branch = tree(ops - 1); print "set", id, "left", branch
  branch = tree(ops - 1); print "set", id, "right", branch
  return id
}
BEGIN {
  seed = 1; last_id = 2
  print "type App parsed\ntype Cache items[]\ntype Name"
  for (i = 0; i < 40; i++) print "type Op" i, "left right"
  print "new 1 App 16\nroot app 1\nnew 2 Cache 32\nset 1 parsed 2"
  for (i = 1; i <= 2000; i++) {
    top = tree(10); print "set 2 items[" i "]", top
    if (i % 5 == 0) print "gc"
  }
}' | expect_leak 'Name: '
test "$(grep -c 'App.parsed  *CONTAINER' out)" = 41
awk '/<-/ { if (++lines > 13) exit 1; next } { lines = 0 }' out

# A linked list of 100,000 nodes, each of any of 1,000 types.
awk 'BEGIN {
  seed = 1
  print "type App next\nnew 0 App 16\nroot app 0"
  for (i = 0; i < 1000; i++) print "type E" i, "next"
  for (i = 1; i <= 100000; i++) {
    seed = seed * 16807 % 2147483647
    print "new", i, "E" seed % 1000, "40\nset", i - 1, "next", i
    if (i % 5000 == 0) print "gc"
  }
}' | expect_leak 'E999: '
test "$(grep -c 'App.next  *CONTAINER' out)" = 1000
awk '/<-/ { if (++lines > 12 || length > 100) exit 1; next } { lines = 0 }' out
