import ./routers { sample_router }
import ./routes { Entry, Source }

const rp: u32 = 0x0aff_0001
const other_rp: u32 = 0x0aff_0002
const group: u32 = 0xef01_0101
const host_a: u32 = 0xc000_0201
const host_b: u32 = 0xc000_0202

fn route(source: Source, to: u32 = group, prefix_length: Int = 32) -> Entry {
  Entry { source, group: to, prefix_length, line: 1 }
}

fn only_a_knows(source: u32) -> List<AnycastSet> {
  found = Disagreement { flow: Flow { group, source }, known_to: ["a"], missing_from: ["b"] }
  [AnycastSet { address: rp, disagreements: [found] }]
}

test "a source that one member lacks is reported" {
  a = sample_router("a", [rp], [route(:host(host_a)), route(:host(host_b))])
  expect disagreeing_sets([a, sample_router("b", [rp], [route(:host(host_a))])], none)
    == only_a_knows(host_b)
}

test "a member with no entry for a group lacks its sources" {
  a = sample_router("a", [rp], [route(:host(host_a))])
  expect disagreeing_sets([a, sample_router("b", [rp], [])], none) == only_a_knows(host_a)
}

test "order, repeats, wildcards and prefix lengths aren't disagreements" {
  a = sample_router("a", [rp, rp], [route(:host(host_a)), route(:host(host_b)), route(:wildcard)])
  b = sample_router(
    "b",
    [rp],
    [route(:host(host_b)), route(:host(host_a), group, 24), route(:host(host_b))],
  )
  expect disagreeing_sets([a, b], none).is_empty()
}

test "routers that don't share a set aren't compared" {
  a = sample_router("a", [rp], [route(:host(host_a))])
  expect disagreeing_sets([a, sample_router("b", [other_rp], []), sample_router("c", [], [])], none)
    .is_empty()
}

test "a damaged dump shows what its router knows, but not what it lacks" {
  a = sample_router("a", [rp], [route(:host(host_a))], is_damaged: true)
  expect disagreeing_sets([a, sample_router("b", [rp], [route(:host(host_b))])], none)
    == only_a_knows(host_a)
}

fn block(text: Str) -> Block { Block.read(text) else panic("it's a multicast network") }

test "a set isn't listed if it disagrees only on ignored groups" {
  routers = [sample_router("a", [rp], [route(:host(host_a))]), sample_router("b", [rp], [])]
  expect disagreeing_sets(routers, block(each("239.1.1.1/32", "224.0.0.0/4"))).is_empty()
  expect disagreeing_sets(routers, block(each("239.1.1.0/32", "239.1.1.2/31")))
    == only_a_knows(host_a)
}

// With so few values, generated routers often share a set, a group and a source.
type Choice = Int where 0 <= it <= 2
data Sketch { sets: List<Choice>, routes: List<(Choice, Choice?)>, is_damaged: Bool }

fn sketched_router(index: Int, sketch: Sketch) -> Router {
  entries = sketch.routes.map(((to, from)) => {
    route(if from is some(host) { :host(host_a + u32(host)) } else { :wildcard }, group + u32(to))
  })

  sample_router("r{index}", sketch.sets.map(set => rp + u32(set)), entries, sketch.is_damaged)
}

// Tries every set, group and source against every router.
fn model(sketches: [Sketch], ignored_groups: [Int]) -> List<AnycastSet> {
  var sets = List<AnycastSet>()
  for set in 0..3 {
    var disagreements = List<Disagreement>()
    for to in 0..3 {
      if ignored_groups.has(to) { continue }
      for host in 0..3 {
        var known_to = List<Text>(), missing_from = List<Text>()
        for index, sketch in sketches {
          if not sketch.sets.any(joined => joined == set) { continue }
          is_listed =
            sketch.routes.any(pair => pair.0 == to and pair.1 is some(from) and from == host)
          if is_listed { known_to.push("r{index}") }
          if not is_listed and not sketch.is_damaged { missing_from.push("r{index}") }
        }

        if known_to.size > 0 and missing_from.size > 0 {
          flow = Flow { group: group + u32(to), source: host_a + u32(host) }
          disagreements.push(Disagreement { flow, known_to, missing_from })
        }
      }
    }

    if disagreements.size > 0 {
      sets.push(AnycastSet { address: rp + u32(set), disagreements })
    }
  }

  sets
}

test "matches a slow model" (sketches: List<Sketch>) {
  var all = List<Router>()
  for index, sketch in sketches { all.push(sketched_router(index, sketch)) }
  expect disagreeing_sets(all, none) == model(sketches, [])
  expect disagreeing_sets(all, block("239.1.1.2/32")) == model(sketches, [1])
  expect disagreeing_sets(all, block("239.1.1.2/31")) == model(sketches, [1, 2])
}
