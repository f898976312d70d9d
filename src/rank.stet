// The order in which a type's chain prefers the leads to one site.
//
// First come the finding's own bytes below the lead:
//   1. their Grade
//   2. their gain, which for a steady leak leaves out a warm-up or a last batch.
// Then come the bytes of all types:
//   3. their Promise
//   4. their gain
//   5. the largest tree that hangs from one pointer.
//
// That's a Rank. `strongest` and `strongest_start` each say where they depart from it. Before any
// are ranked, type_chain.stet drops the leads whose grade is too low, and prefers a loop.
import ./history { Finding }
import ./lead { Lead, Swelling }

pub type Rank { own: OwnRank, overall: OverallRank }
type OwnRank { grade: Int, gain: Int }
type OverallRank { promise: Int, gain: Int, largest_tree: Int }

pub Rank is Ordered
OwnRank is Ordered
OverallRank is Ordered

// A rough strength, in which differences that may be chance don't count, from the worst to the
// best. A field that points at one thing after another can seem to gain, so the pointers count too.
type Grade =
  | level
  | has_grown
  | gains_in_place
  | in_gaining_field  // It may only have paused, as a rare type does among others.
  | gains_pointers
  | climbs

pub const max_grade = Int(Grade.climbs)

// How well a lead accounts for a leak that's still going on, from the worst to the best.
type Promise =
  | stopped
  | doubtful  // Just one of the edge and its field is gaining, which chance may explain.
  | gaining
  | steady

// Ranks the leads for one step of a finding's chain. The first step has to point at the growing
// objects themselves, so it goes by their bytes alone. A later one goes by all that's below it.
pub type Ranker { pub readonly finding: read Finding, is_first_step: Bool }

// `position` counts the steps before this one.
pub fn Ranker.for_step(finding: Finding, position: Int) -> Ranker {
  Ranker { finding, is_first_step: position == 0 }
}

pub fn Ranker.for_later_step(finding: Finding) -> Ranker {
  Ranker { finding, is_first_step: false }
}

fn Ranker.all_bytes(self, lead: Lead) -> Swelling {
  if @is_first_step { lead.direct } else { lead.deep }
}

// If the bytes aren't split by type, all are taken for the finding's own.
fn Ranker.own_bytes(self, lead: Lead) -> Swelling {
  if @is_first_step { lead.direct } else { lead.share_of(@finding) else lead.deep }
}

fn Ranker.knows_own_bytes(self, lead: Lead) -> Bool { @is_first_step or lead.shares is not none }

pub fn Ranker.rank(self, lead: Lead) -> Rank {
  own = @own_bytes(lead)
  all = @all_bytes(lead)
  Rank {
    own: OwnRank {
      grade: Int(grade_of(lead, own, @finding)),
      gain: if @finding.is_steady() { own.lasting_gain } else { own.gain },
    },
    overall: OverallRank {
      promise: Int(promise_of(lead, all, @finding)),
      gain: all.gain,
      largest_tree: lead.largest_tree,
    },
  }
}

// The lead of the highest rank. But one whose bytes aren't split would win by other types' growth,
// so it's compared with the best of the rest by the bytes of all types alone.
pub fn Ranker.strongest(self, leads: [Lead]) -> Lead? {
  claim never panics
  claim (result is none) == leads.is_empty()
  claim if result is some(lead) { leads.has(lead) }

  best = leads.filter_map(lead => if @knows_own_bytes(lead) { @rank(lead).own } else { none }).max()
  leads
    .filter(lead => not @knows_own_bytes(lead) or @rank(lead).own == best)
    .max_by(lead => @rank(lead).overall)
}

// The best first step among the leads of all levels. After the promise, the innermost level wins,
// since its chain may pass through the others.
pub fn strongest_start(leads: [Lead], finding: Finding) -> Lead? {
  ranker = Ranker.for_step(finding, 0)
  leads.max_by(lead => {
    rank = ranker.rank(lead)
    (rank.own, rank.overall.promise, lead.edge.level)
  })
}

// The first part of its rank.
pub fn Ranker.grade(self, lead: Lead) -> Int { Int(grade_of(lead, @own_bytes(lead), @finding)) }

// The grade that the lead's neighbors are held to. All types count, so that where they mostly grow
// by this lead, the search backs up before it leaves by a holder that just happens to have this
// one.
pub fn Ranker.grade_to_match(self, lead: Lead) -> Int {
  max(@grade(lead), Int(grade_of(lead, @all_bytes(lead), @finding)))
}

// Whether it's a loop that the finding's growth is in, or beyond.
pub fn Ranker.is_loop_to_take(self, lead: Lead) -> Bool {
  own = @own_bytes(lead)
  lead.is_loop
    and (lead.is_growing(@finding) or @all_bytes(lead).is_steady)
    and (own.is_gaining or own.explains(@finding))
}

fn grade_of(lead: Lead, bytes: Swelling, finding: Finding) -> Grade {
  if bytes.is_steady { return :climbs }
  if finding.is_steady() {
    if bytes.is_climbing and (lead.pointers.is_gaining or lead.changes_in_place > 1) {
      return :climbs
    }

    if bytes.is_gaining and lead.pointers.is_gaining { return :gains_pointers }
    if bytes.has_grown and lead.field_pointers.is_gaining { return :in_gaining_field }
    if bytes.is_gaining and lead.changes_in_place > 0 { return :gains_in_place }
  }

  if bytes.gain > 0 or bytes.has_grown { :has_grown } else { :level }
}

fn promise_of(lead: Lead, bytes: Swelling, finding: Finding) -> Promise {
  if bytes.is_steady { return :steady }
  if not finding.is_steady() { return :stopped }
  edge_gains = lead.pointers.is_gaining or (bytes.is_gaining and lead.changes_in_place > 0)
  if edge_gains {
    return if lead.field_pointers.is_gaining { :gaining } else { :doubtful }
  }

  if lead.field_pointers.is_gaining and bytes.gain > 0 { :doubtful } else { :stopped }
}
