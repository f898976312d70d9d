// One edge's bytes by type over all the collections. Most types stay as they were when one
// changes, so only the gains are stored.
import leb128
import ./breakdown { Share }
import ./schema { TypeId }
import ./series { Run }

// `packed` has each collection at which something changed, with each gain and its type, and then
// a 0. `end` is the collection after that of `latest`.
pub type ShareRuns { packed: List<u8> = [], latest: List<Share> = [], end: Size = 0 }

pub fn ShareRuns.new() -> ShareRuns { ShareRuns {} }

// The shares are in the order of their types. A collection that's skipped has none.
pub fn ShareRuns.add(edit self, collection: Size, shares: [Share]) {
  require collection >= @end

  if collection > @end { @change_to(@end, []) }
  @change_to(collection, shares)
  @end = collection + 1
}

fn ShareRuns.change_to(edit self, collection: Size, shares: [Share]) {
  if shares == @latest { return }
  leb128.put(edit @packed, u64(collection))
  var passed = 0
  for share in shares {
    var before = 0
    while @latest.get(passed) is some(earlier) and Int(earlier.type_id) <= Int(share.type_id) {
      if earlier.type_id == share.type_id {
        before = earlier.bytes
      } else {
        pack(edit @packed, earlier.type_id, -earlier.bytes)
      }

      passed += 1
    }

    pack(edit @packed, share.type_id, share.bytes - before)
  }

  for gone in @latest[passed..] { pack(edit @packed, gone.type_id, -gone.bytes) }
  leb128.put(edit @packed, 0)
  @latest.clear()
  @latest.extend(shares)
}

fn pack(edit packed: List<u8>, type_id: TypeId, gain: Int) {
  if gain == 0 { return }
  leb128.put_zigzag(edit packed, gain)
  leb128.put(edit packed, u64(Int(type_id)))
}

fn unpack(packed: [u8], edit at: Int) -> u64 {
  leb128.read(packed, edit at) else panic("a change is whole")
}

// Each wanted type's bytes in the first `collections`. It has a gap wherever it has none.
pub fn ShareRuns.runs(self, wanted: Set<TypeId>, collections: Size) -> Map<TypeId, List<Run<Int>>> {
  end = min(@end, collections)
  var by_type = Map<TypeId, List<Run<Int>>>(), at = 0
  while at < @packed.size {
    collection = Int(unpack(@packed, edit at))
    if collection >= end { break }
    loop {
      gain = leb128.from_zigzag(unpack(@packed, edit at))
      if gain == 0 { break }
      type_id = TypeId(Int(unpack(@packed, edit at)))
      if not wanted.has(type_id) { continue }

      // A run is taken to last to the end, until a later gain cuts it short.
      edit runs = by_type.get_or_insert(type_id, [])
      var bytes = gain
      if edit runs.last() is some(last) and last.end == end {
        last.end = collection
        bytes += last.value
      }

      if bytes != 0 { runs.push(Run { start: collection, end, value: bytes }) }
    }
  }

  by_type
}
