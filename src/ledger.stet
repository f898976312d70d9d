// Each holder's bytes over all the collections. A trace may have a great many roots and fields that
// seldom change, so only the changes are stored.
import ./breakdown { Share }
import ./holder { Held }
import ./schema { FieldId, TypeId }
import ./share_track { ShareTrack }

// The bytes at each collection from `start` up to `end`.
type Run { start: Size, end: Size, bytes: Int }

type Account { runs: List<Run> = [], shares: ShareTrack = ShareTrack.new() }

pub type Ledger { collections: Size = 0, accounts: Map<FieldId, Account> = Map() }

pub fn Ledger.new() -> Ledger { Ledger {} }

pub fn Ledger.record(edit self, holders: Map<FieldId, Held>) {
  for holder, held in holders {
    @accounts.get_or_insert_by(holder, () => Account {}).add(@collections, held)
  }

  @collections += 1
}

fn Account.add(edit self, collection: Size, held: Held) {
  if edit @runs.last() is some(last) and last.end == collection and last.bytes == held.bytes {
    last.end += 1
  } else {
    @runs.push(Run { start: collection, end: collection + 1, bytes: held.bytes })
  }

  var shares = held.by_type.map((type_id, bytes) => Share { type_id, bytes })
  shares.sort_by_int(share => Int(share.type_id))
  @shares.add(collection, shares)
}

// The holder's bytes at each collection, which are 0 when it has none.
pub fn Ledger.series(self, holder: FieldId) -> List<Int> {
  var amounts = List.filled(@collections, 0)
  for run in @accounts[holder].runs { amounts[run.start..run.end].fill(run.bytes) }
  amounts
}

// The same for each of those types that has ever had bytes in it.
pub fn Ledger.each_type_series(
  self,
  holder: FieldId,
  types: Set<TypeId>,
  visit: fn(TypeId, [Int]),
) {
  for type_id, changes in @accounts[holder].shares.changes(types) {
    var amounts = List.filled(@collections, 0)
    for number in 1..changes.size {
      earlier = changes[number - 1]
      amounts[earlier.collection..changes[number].collection].fill(earlier.bytes)
    }

    visit(type_id, amounts)
  }
}
