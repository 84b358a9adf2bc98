// Finds the anycast rendezvous-point sets whose members know different sources for a group.
import ./blocks { Block }
import ./ignoring { is_ignored }
import ./routers { Router }

// A source that sends to a group.
pub data Flow { group: u32, source: u32 }

Flow is Ordered

// A flow that some members of a set know, and others lack.
pub data Disagreement { flow: Flow, known_to: List<Text>, missing_from: List<Text> }

pub data AnycastSet { address: u32, disagreements: List<Disagreement> }

// A router, with its flows ready to be looked up.
data Member { name: Text, is_intact: Bool, flows: Set<Flow> }

pub spec fn knows(router: Router, flow: Flow) -> Bool {
  any entry in router.entries {
    entry.group == flow.group and entry.source == :host(flow.source)
  }
}

// A damaged dump may have lost the entry, so only an intact one shows that it's missing.
pub spec fn lacks(router: Router, flow: Flow) -> Bool {
  router.is_intact and not knows(router, flow)
}

// Whether one member of the set knows the flow, and another lacks it.
pub spec fn is_disputed(routers: [Router], address: u32, flow: Flow) -> Bool {
  (any router in routers { router.anycast_rps.has(address) and knows(router, flow) })
    and (any router in routers { router.anycast_rps.has(address) and lacks(router, flow) })
}

// Whether it's disputed, and each router that it names is a member, and is on the right side.
pub spec fn is_true_of(routers: [Router], address: u32, found: Disagreement) -> Bool {
  is_disputed(routers, address, found.flow)
    and (every name in found.known_to {
      any router in routers {
        router.name == name and router.anycast_rps.has(address) and knows(router, found.flow)
      }
    })
    and (every name in found.missing_from {
      any router in routers {
        router.name == name and router.anycast_rps.has(address) and lacks(router, found.flow)
      }
    })
}

// Whether it names each member that knows the flow, and each that lacks it.
pub spec fn names_everyone(routers: [Router], address: u32, found: Disagreement) -> Bool {
  every router in routers {
    if router.anycast_rps.has(address) {
      (if knows(router, found.flow) { found.known_to.has(router.name) })
        and (if lacks(router, found.flow) { found.missing_from.has(router.name) })
    }
  }
}

pub spec fn reports(sets: [AnycastSet], address: u32, flow: Flow) -> Bool {
  any set in sets {
    set.address == address and any found in set.disagreements { found.flow == flow }
  }
}

fn flows_of(router: Router) -> Set<Flow> {
  claim every flow: Flow { result.has(flow) == knows(router, flow) }

  var flows = Set<Flow>()
  for entry in router.entries {
    if entry.source is :host(source) { flows.add(Flow { group: entry.group, source }) }
  }

  flows
}

spec fn stands_for(member: Member, router: Router) -> Bool {
  member.name == router.name
    and member.is_intact == router.is_intact
    and every flow: Flow { member.flows.has(flow) == knows(router, flow) }
}

fn members_of(routers: [Router], address: u32) -> List<Member> {
  claim every member in result {
    any router in routers {
      router.anycast_rps.has(address) and stands_for(member, router)
    }
  }

  claim every router in routers {
    if router.anycast_rps.has(address) {
      any member in result { stands_for(member, router) }
    }
  }

  var members = List<Member>()
  for router in routers {
    if router.anycast_rps.has(address) {
      members.push(Member {
        name: router.name,
        is_intact: router.is_intact,
        flows: flows_of(router),
      })
    }
  }

  members
}

fn disagreement_on(members: [Member], flow: Flow) -> Disagreement? {
  claim (result is not none)
    == ((any member in members { member.flows.has(flow) })
      and (any member in members { member.is_intact and not member.flows.has(flow) }))
  claim if result is some(found) {
    found.flow == flow
      and (every name in found.known_to {
        any member in members { member.name == name and member.flows.has(flow) }
      })
      and (every name in found.missing_from {
        any member in members {
          member.name == name and member.is_intact and not member.flows.has(flow)
        }
      })
  }

  claim if result is some(found) {
    every member in members {
      (if member.flows.has(flow) { found.known_to.has(member.name) })
        and (if member.is_intact and not member.flows.has(flow) {
          found.missing_from.has(member.name)
        })
    }
  }

  var known_to = List<Text>(), missing_from = List<Text>()
  for member in members {
    if member.flows.has(flow) {
      known_to.push(member.name)
    } else if member.is_intact {
      missing_from.push(member.name)
    }
  }

  if known_to.is_empty() or missing_from.is_empty() { return none }
  Disagreement { flow, known_to, missing_from }
}

fn sorted_flows(members: [Member]) -> List<Flow> {
  claim every member in members {
    every flow: Flow {
      if member.flows.has(flow) { result.has(flow) }
    }
  }

  var flows = Set<Flow>()
  for at, member in members {
    invariant every done in members[..at] {
      every flow: Flow {
        if done.flows.has(flow) { flows.has(flow) }
      }
    }

    flows.add_all(member.flows)
  }

  flows.keys().sorted()
}

fn sorted_addresses(routers: [Router]) -> List<u32> {
  claim every router in routers {
    every address in router.anycast_rps { result.has(address) }
  }

  var addresses = Set<u32>()
  for router in routers { addresses.extend(router.anycast_rps) }
  addresses.keys().sorted()
}

fn disagreements_in(routers: [Router], address: u32, ignored: Block?) -> List<Disagreement> {
  claim every found in result { is_true_of(routers, address, found) }
  claim every found in result { names_everyone(routers, address, found) }
  claim every found in result { not is_ignored(ignored, found.flow.group) }
  claim every flow: Flow {
    if is_disputed(routers, address, flow) and not is_ignored(ignored, flow.group) {
      any found in result { found.flow == flow }
    }
  }

  members = members_of(routers, address)
  sorted_flows(members).filter_map(flow => {
    if ignoring.leaves_out_group(ignored, flow.group) { return none }
    disagreement_on(members, flow)
  })
}

spec fn found_in(routers: [Router], addresses: [u32], ignored: Block?) -> [(u32, Disagreement)] {
  addresses.flat_map(
    address => disagreements_in(routers, address, ignored).map(found => (address, found))
  )
}

// Returns the sets in the order of their addresses, and each one's disagreements by group and
// source. Members aren't compared on the groups in the `ignored` block.
pub fn disagreeing_sets(routers: [Router], ignored: Block?) -> List<AnycastSet> {
  claim every set in result {
    not set.disagreements.is_empty()
      and every found in set.disagreements { is_true_of(routers, set.address, found) }
  }

  claim every set in result {
    every found in set.disagreements { names_everyone(routers, set.address, found) }
  }

  claim every set in result {
    every found in set.disagreements { not is_ignored(ignored, found.flow.group) }
  }

  claim every address: u32 {
    every flow: Flow {
      if is_disputed(routers, address, flow) and not is_ignored(ignored, flow.group) {
        reports(result, address, flow)
      }
    }
  }

  claim flattened(result) == found_in(routers, sorted_addresses(routers), ignored)

  addresses = sorted_addresses(routers)
  var sets = List<AnycastSet>()
  for at, address in addresses {
    invariant every done in addresses[..at] {
      every flow: Flow {
        if is_disputed(routers, done, flow) and not is_ignored(ignored, flow.group) {
          reports(sets, done, flow)
        }
      }
    }

    disagreements = disagreements_in(routers, address, ignored)
    if not disagreements.is_empty() { sets.push(AnycastSet { address, disagreements }) }
  }

  sets
}

// Each disagreement with its set's address, in the report's order.
pub spec fn flattened(sets: [AnycastSet]) -> [(u32, Disagreement)] {
  sets.flat_map(set => set.disagreements.map(found => (set.address, found)))
}

proof fn skipping_is_filtering(members: [Member], flows: [Flow], ignored: Block) {
  claim flows.filter_map(flow => if is_ignored(ignored, flow.group) {
    none
  } else {
    disagreement_on(members, flow)
  })
    == flows
      .filter_map(flow => disagreement_on(members, flow))
      .filter(found => not is_ignored(ignored, found.flow.group))

  if not flows.is_empty() {
    skipping_is_filtering(members, flows[..flows.size - 1], ignored)
  }
}

proof fn sets_keep_the_rest(routers: [Router], addresses: [u32], ignored: Block) {
  claim found_in(routers, addresses, ignored) == found_in(routers, addresses, none)
    .filter(((_, found)) => not is_ignored(ignored, found.flow.group))

  address = addresses.last() else return
  sets_keep_the_rest(routers, addresses[..addresses.size - 1], ignored)
  members = members_of(routers, address)
  skipping_is_filtering(members, sorted_flows(members), ignored)
  prove disagreements_in(routers, address, ignored)
    == disagreements_in(routers, address, none)
      .filter(found => not is_ignored(ignored, found.flow.group))
  spec all = disagreements_in(routers, address, none).map(found => (address, found))
  spec rest = disagreements_in(routers, address, ignored).map(found => (address, found))
  prove rest == all.filter(((_, found)) => not is_ignored(ignored, found.flow.group))
}

// Outside the ignored block, the same disagreements are found, with the same members, in the same
// order.
pub proof fn ignoring_keeps_the_rest(routers: [Router], ignored: Block) {
  claim flattened(disagreeing_sets(routers, ignored))
    == flattened(disagreeing_sets(routers, none))
      .filter(((_, found)) => not is_ignored(ignored, found.flow.group))

  sets_keep_the_rest(routers, sorted_addresses(routers), ignored)
}
