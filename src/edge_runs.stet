// One edge's amounts over all the collections. A heap of many types has a great many edges, most of
// which seldom change, so a run of equal samples is stored once, in as few bytes as it needs.
import leb128
import ./series { Run }

// An edge's amounts at one collection.
pub data Sample {
  objects: Int,
  bytes: Int,
  all_trees: Int,
  largest_tree: Int,
  fullest: Int,
  most_pointers: Int,
}

pub type EdgeRuns { pub readonly start: Size, earlier: List<u8> = [], latest: Run<Sample> }

pub fn EdgeRuns.new(collection: Size, sample: Sample) -> EdgeRuns {
  EdgeRuns {
    start: collection,
    latest: Run { start: collection, end: collection + 1, value: sample },
  }
}

pub fn EdgeRuns.add(edit self, collection: Size, sample: Sample) {
  require collection >= @latest.end

  if collection > @latest.end or sample != @latest.value {
    pack(edit @earlier, @latest)
    @latest.start = collection
    @latest.value = sample
  }

  @latest.end = collection + 1
}

pub fn EdgeRuns.each_run(self, visit: fn(Run<Sample>)) {
  var at = 0
  while at < @earlier.size { visit(unpack(@earlier, edit at)) }
  visit(@latest)
}

fn pack(edit packed: List<u8>, run: Run<Sample>) {
  Sample { objects, bytes, all_trees, largest_tree, fullest, most_pointers } = run.value
  for number in [
    run.start,
    run.end - run.start,
    objects,
    bytes,
    all_trees,
    largest_tree,
    fullest,
    most_pointers,
  ] {
    leb128.put(edit packed, u64(number))
  }
}

fn unpack(packed: [u8], edit at: Int) -> Run<Sample> {
  var numbers = [0; 8]
  for edit number in numbers {
    number = Int(leb128.read(packed, edit at) else panic("a run is whole"))
  }

  [start, length, objects, bytes, all_trees, largest_tree, fullest, most_pointers] = numbers
  Run {
    start,
    end: start + length,
    value: Sample { objects, bytes, all_trees, largest_tree, fullest, most_pointers },
  }
}
