// All that one audit goes by.
import ./blocks { Block }
import ./differences { Difference }
import ./folder { Contents }
import ./inventories { Inventory }

pub data Audit { folder: Contents, range: Block, ignored: Block?, inventory: Inventory? }

// Returns the routers that differ from the inventory. None do if there isn't one.
pub fn Audit.differing(self) -> List<Difference> {
  claim result
    == if @inventory is some(listed) { differences.find(@folder.routers, listed) } else { [] }

  inventory = @inventory else return []
  differences.find(@folder.routers, inventory)
}
