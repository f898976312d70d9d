// Adds a passing pointer to a trace that frees nothing. The pointer first comes within the last
// twelfth of the collections, and may be gone again by the last.
import ./harness { lines_of }

// What it points at: any object, the newest Event, or a copy of all the Events so far.
pub type Prize = any_object | newest_event | copied_list | copied_nodes

pub data Visit { prize: Prize, is_in_request: Bool, choice: u16, lead: u8, length: u8 }

// The trace has to declare List and Node as nest.tests does.
pub fn Visit.added_to(self, trace: Str) -> Text {
  lines = lines_of(trace)
  count = lines.count(line => line == "gc")
  first = count - 1 - Int(@lead) % count.ceil_div(12)
  last = first + Int(@length) % (count - first)

  var text = "type Request held", ids = List<Text>(), events = List<Text>(), collection = 0
  for line in lines {
    if line.words().list() is ["new", id, type_name, _] {
      ids.push(id)
      if type_name == "Event" { events.push(id) }
    }

    if line == "gc" {
      text.add(
        if first <= collection <= last {
          ", {@lines(1_000_000 * (collection + 1), ids, events)}"
        } else {
          ", root visitor null"
        }
      )

      collection += 1
    }

    text.add(", {line}")
  }

  text
}

// Its own objects' ids count up from `base`.
fn Visit.lines(self, base: Int, ids: [Text], events: [Text]) -> Text {
  var lines = List<Text>()
  target: Text = match @prize {
    :any_object => ids[Int(@choice) % ids.size]
    :newest_event => events[events.size - 1]
    :copied_list => {
      lines.push("new {base + 1} List 0")
      for i, event in events { lines.push("set {base + 1} items[{i}] {event}") }
      "{base + 1}"
    }
    :copied_nodes => {
      for i, event in events {
        lines.push("new {base + 1 + i} Node 0, set {base + 1 + i} item {event}")
        if i > 0 { lines.push("set {base + 1 + i} next {base + i}") }
      }

      "{base + events.size}"
    }
  }

  lines.push(
    if @is_in_request {
      "new {base} Request 0, set {base} held {target}, root visitor {base}"
    } else {
      "root visitor {target}"
    }
  )

  lines.join(",")
}
