type Amount = Int where 0 <= it <= 1 << 56

data Change { wait: u8, length: u8, large: Amount, small: u8 }

test "an edge's runs give back each collection's sample, and none for a gap" (
  changes: List<Change>,
) {
  first = Sample {
    objects: 1,
    bytes: 2,
    all_trees: 3,
    largest_tree: 4,
    fullest: 5,
    most_pointers: 6,
  }

  var packed = EdgeRuns.new(1, first), expected: List<Sample?> = [none, first]
  for change in changes {
    expected.grow_by(change.wait % 3, none)
    sample = Sample { ..first, all_trees: change.large, fullest: change.small % 2 }
    for _ in 0..=change.length % 4 {
      packed.add(expected.size, sample)
      expected.push(sample)
    }
  }

  var found = List<Sample?>()
  packed.each_run(run => {
    expect run.start >= found.size
    found.grow_to(run.start, none)
    found.grow_to(run.end, run.value)
  })

  expect found == expected
}
