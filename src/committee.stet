// The storage nodes as a group, and the thresholds that follow from their number.

// Each node's piece is made at its own point of the erasure code, which has 256 of them.
pub const max_nodes = 256

pub type NodeCount = Int where 1 <= it <= max_nodes
pub type NodeId = Int where 0 <= it < max_nodes

pub data Committee { size: NodeCount }

pub fn Committee.ids(self) -> List<NodeId> {
  claim result == range_list(0, @size)

  List.filled_by(@size, id => id)
}

// The most liars that the nodes can survive.
pub fn Committee.max_liars(self) -> Int {
  // It's the largest number that's under a third of the nodes.
  claim 3 * result < @size <= 3 * (result + 1)

  (@size - 1) / 3
}

// How many distinct holders a certificate needs.
pub fn Committee.quorum(self) -> NodeCount {
  // The honest nodes can make a quorum by themselves.
  claim result <= @size - @max_liars()

  // Two quorums have more nodes in common than there are liars.
  claim 2 * result - @size > @max_liars()

  @size - @max_liars()
}

// How many pieces rebuild a file.
pub fn Committee.pieces_needed(self) -> NodeCount {
  // A quorum still has that many once its liars are gone, and the liars alone have too few.
  claim @max_liars() < result <= @quorum() - @max_liars()

  @size - 2 * @max_liars()
}
