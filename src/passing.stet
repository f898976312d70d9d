// Chooses between a type's chain at the last collection, and the one that it had before a passing
// pointer came.
import ./type_chain { Leads, Step, is_unbroken }
import ./era { Era }
import ./history { Finding, History }
import ./lookback { Case, Hindsight }
import ./schema { Schema, TypeId }

// `upheld` has the earlier chains that are to be reported.
pub type Chains { leads: Leads, upheld: Map<TypeId, List<Step>> }

pub spec fn Chains.knows(self, type_id: TypeId) -> Bool { @leads.knows(type_id) }

// Whether the steps run unbroken through the last collection's graph, or a snapshot's.
spec fn is_real(steps: [Step], start: TypeId, schema: Schema, history: History) -> Bool {
  is_unbroken(steps, start, schema, history.latest) or any snapshot in history.lookback.snapshots {
    is_unbroken(steps, start, schema, snapshot.graph)
  }
}

spec fn Chains.come_from(self, schema: Schema, history: History) -> Bool {
  @leads.come_from(schema, history.latest)
    and every type_id, steps in @upheld { is_real(steps, type_id, schema, history) }
}

pub fn Chains.new(schema: Schema, history: History, findings: [Finding]) -> Chains {
  proved require history.is_rooted(schema)
  claim result.come_from(schema, history)
  claim every type_id: TypeId {
    if history.is_live(type_id) { result.knows(type_id) }
  }

  upheld = upheld_chains(schema, history, findings)
  Chains { leads: Leads.new(schema, Era.whole(history), findings), upheld }
}

fn upheld_chains(schema: Schema, history: History, findings: [Finding]) -> Map<TypeId, List<Step>> {
  proved require history.is_rooted(schema)
  claim every type_id, steps in result { is_real(steps, type_id, schema, history) }

  var upheld = Map<TypeId, List<Step>>()
  hindsight = history.hindsight() else return upheld
  earlier = Era.up_to(history, hindsight.snapshot)
  grown = findings.filter(finding => earlier.has_grown(finding.type_id))
  if grown.is_empty() { return upheld }
  leads = Leads.new(schema, earlier, grown)
  for finding in grown {
    steps = leads.chain(finding)
    if hindsight.upholds(case_of(steps, hindsight, history)) { upheld[finding.type_id] = steps }
  }

  upheld
}

fn case_of(steps: [Step], hindsight: Hindsight, history: History) -> Case {
  container = steps.find_where(step => step.holds_container) else steps.size - 1
  edge = steps[container].edge
  Case {
    types: [steps[0].edge.link.target],
    chain: steps.map(step => step.edge.link),
    container,
    has_kept: history.latest.edges.get(edge) is some(total)
      and total.all_trees >= hindsight.snapshot.graph.edges[edge].all_trees,
  }
}

// Returns the edges from the type that grew to a root.
pub fn Chains.of(self, finding: Finding) -> List<Step> {
  proved require @knows(finding.type_id)
  claim never panics
  claim terminates
  claim every schema: Schema, history: History {
    if @come_from(schema, history) { is_real(result, finding.type_id, schema, history) }
  }

  @upheld.get(finding.type_id) else @leads.chain(finding)
}
