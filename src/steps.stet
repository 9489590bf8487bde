// What happens to a backup after it's certified.
import ./committee { NodeId }

// The nodes whose disks die together.
pub data Disaster { nodes: Set<NodeId> }

pub type Step = wipe(Disaster)
