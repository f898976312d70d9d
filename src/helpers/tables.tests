// Builds a history from a table of numbers, with no heap.
import ../breakdown { Share }
import ../history { History }
import ../schema { FieldId, TypeId }
import ../summary { Edge, EdgeTotal, Link, Summary }

// Each row has the bytes of each type at one collection, all of which hang from one root.
pub fn history_of(rows: [List<Int>]) -> History {
  var history = History.new()
  for row in rows {
    var edges = Map<Edge, EdgeTotal>()
    for number, bytes in row {
      if bytes == 0 { continue }
      link = Link { field: FieldId(0), target: TypeId(number) }
      shares = [Share { type_id: link.target, bytes }]
      edges[Edge { link }] = EdgeTotal { objects: 1, bytes, shares }
    }

    history.record(Summary { live_bytes: row.sum(), bytes_by_type: row, edges })
  }

  history
}
