import ./routers { sample_router }

fn listing(sets: [(Text, List<u32>)]) -> Inventory { Inventory { sets: Map.of_pairs(copy sets) } }

fn only_a(findings: [Finding]) -> List<Difference> { [Difference { name: "a", findings }] }

test "the order of routers and sets, and a set that a dump repeats, aren't differences" {
  inventory = listing([("b", []), ("a", [2, 1])])
  expect find([sample_router("a", [1, 2, 1]), sample_router("b", [])], inventory).is_empty()
}

test "the sets that differ come once each, by address" {
  expect find([sample_router("a", [4, 3, 1, 4])], listing([("a", [3, 2])]))
    == only_a([:should_not_be_in(1), :should_be_in(2), :should_not_be_in(4)])
}

test "a damaged dump shows the sets that its router is in, but not those that it's left" {
  damaged = sample_router("a", [1], is_damaged: true)
  expect find([damaged], listing([("a", [2])])) == only_a([:should_not_be_in(1)])
  expect find([damaged], listing([("a", [1, 2])])).is_empty()
}

test "an unlisted router is given no sets" {
  routers: List<Router> = [
    sample_router("a", [1], is_damaged: each(false, true)),
    sample_router("b", []),
  ]
  expect find(routers, listing([("b", [])])) == only_a([:unlisted, :should_not_be_in(1)])
}

test "a router with no dump wasn't compared in any of its sets" {
  expect find([sample_router("b", [])], listing([("a", [2, 1]), ("b", [])]))
    == only_a([:no_dump, :not_compared_in(1), :not_compared_in(2)])
}

test "names are matched exactly, and a missing router comes where its dump would" {
  inventory = listing([("core.e", []), ("core-4", []), ("core.c", []), ("Core", [])])
  found = find([sample_router("core", [])], inventory)
  expect found.map(difference => difference.name) == ["Core", "core-4", "core.c", "core", "core.e"]
  expect missing_routers(found) == ["Core", "core-4", "core.c", "core.e"]
}
