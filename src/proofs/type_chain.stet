// Why the search for a chain always finds one, and why shortening it comes to an end.
part of type_chain

// As many as a Map has room for.
const max_sites = 1 << 32

type Graph = [Map<Level, List<Lead>>]

spec fn leads_at(by_target: Graph, site: Site) -> [Lead] {
  by_target.get(Int(site.type_id))?.get(site.level) else []
}

// A root, which is `none`, needs none.
spec fn has_leads(by_target: Graph, site: Site?) -> Bool {
  if site is some(known) { leads_at(by_target, known).size > 0 }
}

// Whether at most `steps` leads go from the site to a root, each with the type `held` below it.
spec fn is_near_root(by_target: Graph, held: TypeId, site: Site, steps: Int) -> Bool {
  decreases max(steps, 0)

  steps > 0 and any lead in leads_at(by_target, site) {
    lead.types_below.may_have(held)
      and if lead.owner is some(owner) { is_near_root(by_target, held, owner, steps - 1) }
  }
}

spec fn are_leads_of(by_target: Graph, schema: Schema, graph: Summary) -> Bool {
  every number, levels in by_target {
    every level, leads in levels {
      leads.size > 0 and every lead in leads {
        Int(lead.edge.link.target) == number
          and lead.edge.level == level
          and lead.owner == owner_of(schema, lead.edge)
          and graph.edges.get(lead.edge)?.types_below == lead.types_below
      }
    }
  }
}

spec fn has_lead_for(by_target: Graph, edge: Edge) -> Bool {
  any lead in leads_at(by_target, Site { type_id: edge.link.target, level: edge.level }) {
    lead.edge == edge
  }
}

proof fn leads_are_as_near(by_target: Graph, schema: Schema, graph: Summary, steps: Int) {
  require are_leads_of(by_target, schema, graph)
    and every edge, _ in graph.edges { has_lead_for(by_target, edge) }
  decreases max(steps, 0)
  claim every held: TypeId, type_id: TypeId, level: Level {
    if graph.is_near_root(schema, held, type_id, level, steps) {
      is_near_root(by_target, held, Site { type_id, level }, steps)
    }
  }

  if steps > 0 { leads_are_as_near(by_target, schema, graph, steps - 1) }
}

proof fn leads_are_rooted(by_target: Graph, schema: Schema, graph: Summary) {
  require are_leads_of(by_target, schema, graph)
    and every edge, _ in graph.edges { has_lead_for(by_target, edge) }
  require graph.is_rooted(schema)
  claim every edge, _ in graph.edges {
    has_leads(by_target, owner_of(schema, edge))
      and graph.depth_by_type.get(Int(edge.link.target)) is some(depth)
      and is_near_root(
        by_target,
        edge.link.target,
        Site { type_id: edge.link.target, level: edge.level },
        depth,
      )
  }

  prove every edge, _ in graph.edges {
    graph.depth_by_type.get(Int(edge.link.target)) is some(depth)
      and is_near_root(
        by_target,
        edge.link.target,
        Site { type_id: edge.link.target, level: edge.level },
        depth,
      )
  } by {
    leads_are_as_near(by_target, schema, graph, graph.depth_by_type[Int(edge.link.target)])
  }
}

// Whether the search has entered every site that this one leads to, and none of them is a root.
spec fn is_spent(by_target: Graph, held: TypeId, site: Site, entries: Map<Site, Int>) -> Bool {
  every lead in leads_at(by_target, site) {
    if lead.types_below.may_have(held) { lead.owner is some(owner) and entries.has(owner) }
  }
}

proof fn spent_sites_have_no_root(
  by_target: Graph,
  held: TypeId,
  entries: Map<Site, Int>,
  steps: Int,
) {
  decreases max(steps, 0)
  claim if every site, _ in entries { is_spent(by_target, held, site, entries) } {
    every site, _ in entries { not is_near_root(by_target, held, site, steps) }
  }

  if steps > 0 {
    spent_sites_have_no_root(by_target, held, entries, steps - 1)
  }
}

// Whether each way is a lead added to a way that's one shorter, back to `start`.
spec fn Leads.lead_back(self, ways: Map<Site?, Way>, start: Site, held: TypeId) -> Bool {
  every site, way in ways {
    way.length >= 0
      and has_leads(@by_target, site)
      and if way.last is some(lead) {
        @has(lead)
          and lead.types_below.may_have(held)
          and lead.owner == site
          and ways.get(lead.target())?.length == way.length - 1
      } else {
        site == start and way.length == 0
      }
  }
}

// Whether the way to each of the site's owners is at most one longer than its own.
spec fn is_passed(by_target: Graph, held: TypeId, site: Site?, ways: Map<Site?, Way>) -> Bool {
  if site is some(known) {
    every lead in leads_at(by_target, known) {
      if lead.types_below.may_have(held) {
        ways.get(site) is some(own)
          and ways.get(lead.owner) is some(above)
          and above.length <= own.length + 1
      }
    }
  }
}

spec fn are_in_order(ways: Map<Site?, Way>) -> Bool {
  every later in 0..ways.size {
    every earlier in 0..later { ways.value_at(earlier).length <= ways.value_at(later).length }
  }
}

spec fn Leads.adds_ways(
  self,
  before: Map<Site?, Way>,
  ways: Map<Site?, Way>,
  site: Site,
  length: Int,
  held: TypeId,
) -> Bool {
  before.size <= ways.size
    and (every at in 0..before.size {
      ways.key_at(at) == before.key_at(at) and ways.value_at(at) == before.value_at(at)
    })
    and every at in before.size..ways.size {
      way = ways.value_at(at)
      way.length == length + 1
        and way.last is some(lead)
        and @has(lead)
        and lead.types_below.may_have(held)
        and lead.owner == ways.key_at(at)
        and lead.target() == site
    }
}

proof fn ways_are_shortest(by_target: Graph, held: TypeId, ways: Map<Site?, Way>, steps: Int) {
  require every site, _ in ways { is_passed(by_target, held, site, ways) }
  decreases max(steps, 0)
  claim every site: Site {
    if ways.get(site) is some(way) and is_near_root(by_target, held, site, steps) {
      ways.get(none) is some(whole) and whole.length <= way.length + steps
    }
  }

  if steps > 0 { ways_are_shortest(by_target, held, ways, steps - 1) }
}
