// Finds the anycast rendezvous-point sets whose members know different sources for a group.
import ./routers { Router }

// A source that sends to a group.
pub data Flow { group: u32, source: u32 }

Flow is Ordered

// A flow that some members of a set know, and others lack.
pub data Disagreement { flow: Flow, known_to: List<Text>, missing_from: List<Text> }

pub data AnycastSet { address: u32, disagreements: List<Disagreement> }

// A router, with its flows ready to be looked up.
data Member { name: Text, is_intact: Bool, flows: Set<Flow> }

pub spec fn knows(router: Router, flow: Flow) -> Bool {
  any entry in router.entries {
    entry.group == flow.group and entry.source == :host(flow.source)
  }
}

// A damaged dump may have lost the entry, so only an intact one shows that it's missing.
pub spec fn lacks(router: Router, flow: Flow) -> Bool {
  router.is_intact and not knows(router, flow)
}

fn flows_of(router: Router) -> Set<Flow> {
  claim every flow: Flow { result.has(flow) == knows(router, flow) }

  var flows = Set<Flow>()
  for entry in router.entries {
    if entry.source is :host(source) { flows.add(Flow { group: entry.group, source }) }
  }

  flows
}

fn members_of(routers: [Router], address: u32) -> List<Member> {
  var members = List<Member>()
  for router in routers {
    if router.anycast_rps.has(address) {
      members.push(Member {
        name: router.name,
        is_intact: router.is_intact,
        flows: flows_of(router),
      })
    }
  }

  members
}

fn disagreement_on(members: [Member], flow: Flow) -> Disagreement? {
  var known_to = List<Text>(), missing_from = List<Text>()
  for member in members {
    if member.flows.has(flow) {
      known_to.push(member.name)
    } else if member.is_intact {
      missing_from.push(member.name)
    }
  }

  if known_to.is_empty() or missing_from.is_empty() { return none }
  Disagreement { flow, known_to, missing_from }
}

fn disagreements_in(routers: [Router], address: u32) -> List<Disagreement> {
  members = members_of(routers, address)
  var flows = Set<Flow>()
  for member in members { flows.add_all(member.flows) }
  flows.keys().sorted().filter_map(flow => disagreement_on(members, flow))
}

// Returns the sets in the order of their addresses, and each one's disagreements by group and
// source.
pub fn disagreeing_sets(routers: [Router]) -> List<AnycastSet> {
  var addresses = Set<u32>()
  for router in routers { addresses.extend(router.anycast_rps) }

  var sets = List<AnycastSet>()
  for address in addresses.keys().sorted() {
    disagreements = disagreements_in(routers, address)
    if not disagreements.is_empty() { sets.push(AnycastSet { address, disagreements }) }
  }

  sets
}
