// Says why an audit is incomplete. The report's last lines, its verdict and the refusal to print an
// inventory all come from here.
import ./folder { Contents, is_whole }

// One reason, worded to follow "since", and the routers or files that it's true of.
pub data Gap { reason: Text, names: List<Text> }

// Returns the gaps in the report's order. `missing` has the inventory's routers that have no dump.
pub fn find(folder: Contents, missing: [Text]) -> List<Gap> {
  claim result.is_empty() == (is_whole(folder) and missing.is_empty())

  damaged = folder.routers.filter_map(router => {
    if router.is_intact { none } else { some(router.name) }
  })

  gaps: List<Gap> = [
    Gap { reason: "these dumps are damaged or unreadable", names: damaged },
    Gap { reason: "these files look like dumps but were skipped", names: folder.misnamed },
    Gap { reason: "these routers have no dump", names: missing },
  ]

  gaps.filter(gap => not gap.names.is_empty())
}
