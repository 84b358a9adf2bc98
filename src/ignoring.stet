// Counts the entries that `--ignore` leaves out of the audit.
import ./routers { Router }
import ./routes { Entry }
import ./shared_trees { Range }

// A flagged or wider entry is always listed, so it isn't left out even if it's in the block.
pub spec fn is_left_out(range: Range, block: Range, entry: Entry) -> Bool {
  shared_trees.is_inside(block, entry.group)
    and not shared_trees.should_flag(range, entry)
    and not shared_trees.is_wider(range, entry)
}

fn count_in(router: Router, range: Range, block: Range) -> Size {
  claim result == router.entries.count(entry => is_left_out(range, block, entry))

  router.entries.count(entry => block.contains(entry.group) and not range.has_shared_tree(entry))
}

pub fn left_out_count(routers: [Router], range: Range, block: Range) -> Int {
  claim result
    == routers.sum(router => router.entries.count(entry => is_left_out(range, block, entry)))

  routers.sum(router => count_in(router, range, block))
}
