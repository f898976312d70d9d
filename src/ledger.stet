// Each holder's bytes over all the collections. A trace may have a great many roots and fields that
// seldom change, so they're kept as runs.
import ./breakdown { Share }
import ./gaps
import ./holder { Held, bytes_in }
import ./route { Route }
import ./schema { FieldId, TypeId }
import ./series { Run, end_by, expand, extend, is_extended, largest, value_at }
import ./share_runs { ShareRuns }

type Account {
  runs: List<Run<Int>> = [],
  shares: ShareRuns = ShareRuns.new(),
  routes: Map<Route, List<Run<Int>>> = Map(),
}

pub type Ledger {
  collections: Size = 0,
  accounts: Map<FieldId, Account> = Map(),
  pub readonly rows: ProofOnly<List<Map<FieldId, Held>>> = proof_only([]),  // By collection.
}
  claim @rows.size == @collections
  // A holder's runs have its bytes at each collection, and nothing else.
  claim every _, account in @accounts { end_by(account.runs, @collections) }
  claim every holder: FieldId {
    every collection, row in @rows {
      value_at(runs_of(@accounts, holder), collection) == bytes_in(row, holder)
    }
  }

spec fn runs_of(accounts: Map<FieldId, Account>, holder: FieldId) -> [Run<Int>] {
  accounts.get(holder)?.runs else []
}

// A holder's bytes at each collection.
pub spec fn series_of(rows: [Map<FieldId, Held>], holder: FieldId) -> [Int] {
  rows.map(row => bytes_in(row, holder))
}

pub fn Ledger.new() -> Ledger {
  claim result.rows.is_empty()

  Ledger {}
}

pub fn Ledger.record(edit self, holders: Map<FieldId, Held>) {
  claim identical(@rows, old @rows + [holders])

  for holder, held in holders {
    invariant every each: FieldId {
      is_done = holders.has(each) and not _rest.has(each)
      end_by(runs_of(@accounts, each), @collections + Int(is_done))
        and value_at(runs_of(@accounts, each), @collections)
          == if is_done { bytes_in(holders, each) } else { 0 }
    }

    invariant every each: FieldId {
      every collection, row in @rows {
        value_at(runs_of(@accounts, each), collection) == bytes_in(row, each)
      }
    }

    @accounts.get_or_insert_by(holder, () => Account {}).add(@collections, held)
  }

  @rows = proof_only(@rows + [holders])
  @collections += 1
}

fn Account.add(edit self, collection: Size, held: Held) {
  claim if end_by(old @runs, collection) { is_extended(@runs, old @runs, collection, held.bytes) }

  extend(edit @runs, collection, held.bytes)
  for (route, bytes) in held.routes {
    extend(edit @routes.get_or_insert(route, []), collection, bytes)
  }

  var shares = held.by_type.map((type_id, bytes) => Share { type_id, bytes })
  shares.sort_by_int(share => Int(share.type_id))
  @shares.add(collection, shares)
}

// The holder's bytes at each collection, which are 0 when it has none.
pub fn Ledger.series(self, holder: FieldId) -> List<Int> {
  claim result == series_of(@rows, holder)

  expand(@accounts[holder].runs, @collections)
}

// A route's bytes in the first `collections`. It has a gap when it's not among the largest.
pub fn Ledger.route_series(self, route: Route, collections: Size) -> List<Int> {
  gaps.series(largest([@accounts[route.holder].routes[route]], collections))
}

// The bytes at each collection of each of those types that the holder has ever had.
pub fn Ledger.each_type_series(
  self,
  holder: FieldId,
  types: Set<TypeId>,
  visit: fn(TypeId, [Int]),
) {
  for type_id, runs in @accounts[holder].shares.runs(types, @collections) {
    visit(type_id, expand(runs, @collections))
  }
}
