// Decides what `--ignore` leaves out: the groups that a set's members aren't compared on, and the
// entries that the report counts as ignored.
import ./blocks { Block }
import ./routers { Router }
import ./routes { Entry }
import ./shared_trees

pub spec fn is_ignored(ignored: Block?, group: u32) -> Bool {
  ignored is some(block) and blocks.is_inside(block, group)
}

pub fn leaves_out_group(ignored: Block?, group: u32) -> Bool {
  claim result == is_ignored(ignored, group)

  ignored is some(block) and block.contains(group)
}

// A flagged or wider entry is always listed, so it isn't left out even if its group is ignored.
pub spec fn is_left_out(range: Block, ignored: Block, entry: Entry) -> Bool {
  blocks.is_inside(ignored, entry.group)
    and not shared_trees.should_flag(range, entry)
    and not shared_trees.is_wider(range, entry)
}

fn count_in(router: Router, range: Block, ignored: Block) -> Size {
  claim result == router.entries.count(entry => is_left_out(range, ignored, entry))

  router.entries.count(entry => {
    ignored.contains(entry.group) and not shared_trees.is_flagged_or_wider(range, entry)
  })
}

pub fn left_out_count(routers: [Router], range: Block, ignored: Block) -> Int {
  claim result
    == routers.sum(router => router.entries.count(entry => is_left_out(range, ignored, entry)))

  routers.sum(router => count_in(router, range, ignored))
}
