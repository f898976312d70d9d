// A queue that's mostly empty and takes a batch near the end, beside a list that leaks.
import random
import ./helpers/printed { chain_in, report_of }

// App.log gains an Event of 100 bytes at each collection. `queued` gives the bytes of each Event
// that's in App.work at a collection.
fn queue_report(collections: Size, queue_type: Str, queued: fn(Int) -> List<Int>) -> Text {
  setup = """
    type App log work, type List items[], type Queue items[], type Event, new 1 App 16, root app 1
    new 2 List 16, set 1 log 2
    """

  rounds = List.filled_by(collections, i => {
    id = 1000 * (i + 1)
    var text = "new {id} Event 100, set 2 items[{i}] {id}, new {id + 1} {queue_type} 16,"
    for at, bytes in queued(i) {
      text.add("new {id + 2 + at} Event {bytes}, set {id + 1} items[{at}] {id + 2 + at},")
    }

    "{text} set 1 work {id + 1}, gc"
  })

  report_of("{setup}, {rounds.join(",")}")
}

const app_log_chain: List<Text> = [
  "List.items[] growing",
  "App.log CONTAINER: the List here",
  "root app",
]

test "a queue that had one Event long ago isn't blamed for a late batch" {
  report = queue_report(120, "List", i => {
    if i == 0 { [100] } else { List.filled(max(i - 113, 0), 50_000) }
  })

  expect chain_in(report, "Event") == app_log_chain
}

test "a queue that's seldom in use is never blamed, whatever batch it takes in the last twelfth" (
  seed: u64,
  is_list: Bool,
) {
  var rng = random.new(seed)
  count = 12 * (2 + rng.below(9))
  one_in = 5 + rng.below(60)
  batch_start = count - 1 - rng.below(count / 12)
  pace = rng.below(10)
  report = queue_report(count, if is_list { "List" } else { "Queue" }, i => {
    if i >= batch_start { return List.filled(1 + pace * (i - batch_start), 50_000) }

    // It's never in use twice in a row, so it can't lift an earlier floor.
    if i % 2 == 0 and rng.below(one_in) == 0 { List.filled(1 + rng.below(30), 1) } else { [] }
  })

  // Two Lists share their count of pointers, which may end level, so the first step needs no mark.
  chain = chain_in(report, "Event")
  expect chain[0] == app_log_chain[0] or (is_list and chain[0] == "List.items[]")
  expect chain[1..] == app_log_chain[1..]
}
