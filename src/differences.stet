// Finds the routers that differ from the inventory.
import ./inventories { Inventory }
import ./naming
import ./routers { Router }

// One way in which a router differs. An address is an anycast set's.
pub type Finding =
  | no_dump
  | unlisted
  | should_be_in(u32)
  | should_not_be_in(u32)
  | not_compared_in(u32)

pub data Difference { name: Text, findings: List<Finding> }

// An unlisted router is given no sets.
pub spec fn is_given(inventory: Inventory, name: Text, address: u32) -> Bool {
  inventory.sets.get(name) is some(given) and given.has(address)
}

pub spec fn is_true_of_dump(router: Router, inventory: Inventory, finding: Finding) -> Bool {
  match finding {
    :unlisted => not inventory.sets.has(router.name)
    :should_be_in(address) => router.is_intact
      and is_given(inventory, router.name, address)
      and not router.anycast_rps.has(address)
    :should_not_be_in(address) =>
      router.anycast_rps.has(address) and not is_given(inventory, router.name, address)
    :no_dump | :not_compared_in(_) => false
  }
}

pub spec fn is_true_without_dump(given: [u32], finding: Finding) -> Bool {
  finding is :no_dump or (finding is :not_compared_in(address) and given.has(address))
}

pub spec fn has_dump(routers: [Router], name: Text) -> Bool {
  any router in routers { router.name == name }
}

pub spec fn is_true_of(
  routers: [Router],
  inventory: Inventory,
  name: Text,
  finding: Finding,
) -> Bool {
  (any router in routers {
    router.name == name and is_true_of_dump(router, inventory, finding)
  })
    or (not has_dump(routers, name)
      and inventory.sets.get(name) is some(given)
      and is_true_without_dump(given, finding))
}

pub spec fn reports(differences: [Difference], name: Text, finding: Finding) -> Bool {
  any difference in differences { difference.name == name and difference.findings.has(finding) }
}

// Whether it has findings, and all of them are true.
spec fn is_justified(routers: [Router], inventory: Inventory, difference: Difference) -> Bool {
  not difference.findings.is_empty() and every finding in difference.findings {
    is_true_of(routers, inventory, difference.name, finding)
  }
}

// Whether the routers are exactly those listed, and each is in exactly the sets that it's given.
pub spec fn is_as_listed(routers: [Router], inventory: Inventory) -> Bool {
  (every name, _ in inventory.sets {
    any router in routers { router.name == name }
  })
    and every router in routers {
      inventory.sets.get(router.name) is some(given)
        and every address: u32 { router.anycast_rps.has(address) == given.has(address) }
    }
}

fn findings_in_dump(router: Router, inventory: Inventory) -> List<Finding> {
  claim every finding: Finding {
    result.has(finding) == is_true_of_dump(router, inventory, finding)
  }

  named = Set.of(router.anycast_rps)
  given = Set.of(inventory.sets.get(router.name) else [])
  addresses = named.union(given).keys().sorted()
  prove every address: u32 {
    given.has(address) == is_given(inventory, router.name, address)
  }

  prove every address: u32 {
    addresses.has(address) == (named.has(address) or given.has(address))
  }

  var findings = List<Finding>()
  if not inventory.sets.has(router.name) { findings.push(:unlisted) }
  for at, address in addresses {
    invariant every finding in findings { is_true_of_dump(router, inventory, finding) }
    invariant inventory.sets.has(router.name) or findings.has(:unlisted)
    invariant every done in addresses[..at] {
      if not given.has(done) {
        findings.has(:should_not_be_in(done))
      } else if router.is_intact and not named.has(done) {
        findings.has(:should_be_in(done))
      }
    }

    if not given.has(address) {
      findings.push(:should_not_be_in(address))
    } else if router.is_intact and not named.has(address) {
      // A damaged dump may have lost the line, so only an intact one shows that it's missing.
      findings.push(:should_be_in(address))
    }
  }

  findings
}

fn findings_without_dump(given: [u32]) -> List<Finding> {
  claim every finding: Finding { result.has(finding) == is_true_without_dump(given, finding) }

  var findings: List<Finding> = [:no_dump]
  for address in given.sorted() { findings.push(:not_compared_in(address)) }
  findings
}

fn with_dumps(routers: [Router], inventory: Inventory) -> List<Difference> {
  claim every difference in result { is_justified(routers, inventory, difference) }
  claim every router in routers {
    every finding: Finding {
      if is_true_of_dump(router, inventory, finding) { reports(result, router.name, finding) }
    }
  }

  var found = List<Difference>()
  for router in routers {
    findings = findings_in_dump(router, inventory)
    if not findings.is_empty() { found.push(Difference { name: router.name, findings }) }
  }

  found
}

fn without_dumps(routers: [Router], inventory: Inventory) -> List<Difference> {
  claim every difference in result { is_justified(routers, inventory, difference) }
  claim every name, given in inventory.sets {
    has_dump(routers, name) or any difference in result {
      difference.name == name and difference.findings == findings_without_dump(given)
    }
  }

  dumped = Set.of(routers.map(router => router.name))
  inventory.sets.filter_map((name, given) => {
    if dumped.has(name) {
      none
    } else {
      some(Difference { name, findings: findings_without_dump(given) })
    }
  })
}

// Returns the routers in the order of their dumps' names, and each one's sets by address.
pub fn find(routers: [Router], inventory: Inventory) -> List<Difference> {
  claim every difference in result { is_justified(routers, inventory, difference) }
  claim every name: Text {
    every finding: Finding {
      if is_true_of(routers, inventory, name, finding) { reports(result, name, finding) }
    }
  }

  claim every at in 1..result.size { result[at - 1].name + ".dump" <= result[at].name + ".dump" }

  found = with_dumps(routers, inventory) + without_dumps(routers, inventory)
  found.sorted_by(difference => naming.sort_key(difference.name))
}

// Whatever the findings are, a network that was read in full has none just if it's as listed.
pub proof fn none_means_as_listed(routers: [Router], inventory: Inventory) {
  require routers.all(router => router.is_intact)
  claim find(routers, inventory).is_empty() == is_as_listed(routers, inventory)

  if find(routers, inventory).is_empty() {
    prove every name, _ in inventory.sets { not is_true_of(routers, inventory, name, :no_dump) }
    prove every router in routers { not is_true_of(routers, inventory, router.name, :unlisted) }
    prove every router in routers {
      every address: u32 {
        not is_true_of(routers, inventory, router.name, :should_be_in(address))
          and not is_true_of(routers, inventory, router.name, :should_not_be_in(address))
      }
    }
  }
}

// A folder's routers have different names, since their files do.
pub proof fn own_inventory_matches(routers: [Router]) {
  require routers.all_distinct(router => router.name)
  claim is_as_listed(routers, inventories.of(routers))
  claim find(routers, inventories.of(routers)).is_empty()
}

pub spec fn has_missing(differences: [Difference]) -> Bool {
  any difference in differences { difference.findings.has(:no_dump) }
}

// Returns the names of the routers that have no dump, in their order.
pub fn missing_routers(differences: [Difference]) -> List<Text> {
  claim result.is_empty() == not has_missing(differences)
  claim every name: Text { result.has(name) == reports(differences, name, :no_dump) }

  differences
    .filter(difference => difference.findings.has(:no_dump))
    .map(difference => difference.name)
}
