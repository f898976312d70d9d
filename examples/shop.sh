#!/bin/sh
# Prints the trace of a made-up web shop: shop.sh [COLLECTIONS [REQUESTS_PER_COLLECTION [mended]]]
#
# Its requests come in waves, its product cache fills up, and its sessions come and go. One request
# in 50 leaves an order in Checkout.pending for ever, unless it's `mended`. The three maps are of
# the same types, and all of them hold strings.
set -e
awk -v collections="${1:-240}" -v pace="${2:-500}" -v mended="${3:-}" '
function below(n) { seed = seed * 16807 % 2147483647; return seed % n }
function allocate(type, bytes) { print "new", ++last_id, type, bytes; return last_id }
function set(object, field, target) { print "set", object, field, target }

# Returns the array behind a new map.
function add_map(owner, field,    map, buckets) {
  map = allocate("HashMap", 48)
  set(owner, field, map)
  buckets = allocate("Buckets", 4096)
  set(map, "table", buckets)
  return buckets
}

function put(buckets, key, type, bytes,    entry, value) {
  entry = allocate("Entry", 32)
  set(buckets, "slots[" key "]", entry)
  value = allocate(type, bytes)
  set(entry, "value", value)
  set(value, "name", allocate("String", 24 + below(40)))
}

BEGIN {
  seed = 1
  print "type Shop catalog checkout sessions"
  print "type Catalog cache"
  print "type Checkout pending"
  print "type HashMap table"
  print "type Buckets slots[]"
  print "type Entry value"
  print "type Product name"
  print "type Session name"
  print "type Order name"
  print "type Request body"
  print "type String"
  print "type Buffer"

  shop = allocate("Shop", 40)
  print "root shop", shop
  set(shop, "catalog", catalog = allocate("Catalog", 24))
  set(shop, "checkout", checkout = allocate("Checkout", 24))
  cache = add_map(catalog, "cache")
  pending = add_map(checkout, "pending")
  sessions = add_map(shop, "sessions")

  for (collection = 0; collection < collections; collection++) {
    in_flight = 20 + 15 * (collection % 12) + below(30)
    for (i = 0; i < pace; i++) {
      request = allocate("Request", 96)
      set(request, "body", allocate("Buffer", 512 + below(8192)))
      print "root requests[" i % in_flight "]", request

      if (products < collections * pace / 40 && below(10) == 0) put(cache, products++, "Product", 400)
      if (below(10) == 0) put(sessions, below(400), "Session", 200)
      if (below(10) == 0) set(sessions, "slots[" below(400) "]", "null")
      if (below(50) == 0) {
        put(pending, ++orders, "Order", 120)
        if (mended) set(pending, "slots[" orders "]", "null")
      }
    }

    for (i = in_flight; i < 220; i++) print "root requests[" i "] null"
    print "gc"
  }
}'
