// One edge's amounts over all the collections. A heap of many types has a great many edges, most of
// which seldom change, so a run of equal samples is stored once, in as few bytes as it needs.
import leb128

// An edge's amounts at one collection.
pub data Sample {
  objects: Int,
  bytes: Int,
  all_trees: Int,
  largest_tree: Int,
  fullest: Int,
  most_pointers: Int,
}

// The sample of each collection from `start` up to `end`.
pub data Run { start: Size, end: Size, sample: Sample }

pub type Track { pub readonly start: Size, earlier: List<u8> = [], latest: Run }

pub fn Track.new(collection: Size, sample: Sample) -> Track {
  Track { start: collection, latest: Run { start: collection, end: collection + 1, sample } }
}

pub fn Track.add(edit self, collection: Size, sample: Sample) {
  require collection >= @latest.end

  if collection > @latest.end or sample != @latest.sample {
    @latest.pack(edit @earlier)
    @latest.start = collection
    @latest.sample = sample
  }

  @latest.end = collection + 1
}

pub fn Track.each_run(self, visit: fn(Run)) {
  var at = 0
  while at < @earlier.size { visit(Run.unpack(@earlier, edit at)) }
  visit(@latest)
}

fn Run.pack(self, edit packed: List<u8>) {
  Sample { objects, bytes, all_trees, largest_tree, fullest, most_pointers } = @sample
  for number in [
    @start,
    @end - @start,
    objects,
    bytes,
    all_trees,
    largest_tree,
    fullest,
    most_pointers,
  ] {
    leb128.put(edit packed, u64(number))
  }
}

fn Run.unpack(packed: [u8], edit at: Int) -> Run {
  var numbers = [0; 8]
  for edit number in numbers {
    number = Int(leb128.read(packed, edit at) else panic("a run is whole"))
  }

  [start, length, objects, bytes, all_trees, largest_tree, fullest, most_pointers] = numbers
  Run {
    start,
    end: start + length,
    sample: Sample { objects, bytes, all_trees, largest_tree, fullest, most_pointers },
  }
}
