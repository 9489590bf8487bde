// What happens to a backup after it's certified.
import ./committee { NodeId }
import ./reader { FirstSources, ReaderCount }

// The nodes that an option names. It's written as their numbers, with commas between.
pub data NodeList { nodes: Set<NodeId> }

pub NodeList is Shown {
  fn text(self) -> Text { @nodes.keys().map(id => "{id}").join(",") }
}

pub NodeList is FromText {
  misfit = "must be node numbers separated by commas"

  fn read(text: Str) -> NodeList? {
    var nodes = Set<NodeId>()
    for number in text.split(',') { nodes.add(try NodeId.of(try number.parse_digits(10))) }
    NodeList { nodes }
  }
}

// Where a restore fetches from, given the lists of nodes nearby. The lists add up.
pub fn sources_of(near: [NodeList]) -> FirstSources {
  if near.is_empty() { :anywhere } else { :near(Set.of(near.flat_map(list => list.nodes.keys()))) }
}

pub type Step =
  | wipe(NodeList)  // of these nodes' disks, together
  | repair
  | restore(ReaderCount, FirstSources)  // by this many new readers

// The steps that the options ask for, in order.
pub fn plan(
  disasters: [NodeList],
  should_repair: Bool,
  reader_count: ReaderCount,
  sources: FirstSources,
) -> List<Step> {
  if disasters.is_empty() and not should_repair and sources is :anywhere { return [] }

  repair: List<Step> = if should_repair { [:repair] } else { [] }
  repair
    + disasters.flat_map(disaster => [Step.wipe(disaster)] + repair)
    + [:restore(reader_count, sources)]
}
