// Pastes under a limit on their work, which has to be in proportion to their trees.
import branches { Copied, Node, Place, Policy, Tree }
import tasks
import ./ids { Counter }

// With this many repeats of a definition, comparing each with each would be far over the limit.
pub const repeats = 1000

// A test counts calls and loop passes, so this doesn't depend on the machine. It's about three
// times what the costliest case needs.
const work_for_each_node = 10us

pub type BigTree = Tree<Int, Policy, Int>
pub type BigNode = Node<Int, Policy, Int>
pub type BigCopy = Copied<Int, Policy, Int>

// No node of these tests has an identifier this high.
pub fn new_supply() -> Counter { Counter { first: 100_001 } }

// The test fails if a copy is stopped at these limits.
pub fn limits_for(source: BigTree, destination: BigTree) -> tasks.Limits {
  tasks.Limits { cpu: :total(work_for_each_node * (source.by_id.size + destination.by_id.size)) }
}

pub fn paste(
  source: BigTree,
  selection: [Int],
  destination: BigTree,
  place: Place<Int> = :last_in(none),
  definitions_in: Int? = none,
) -> BigCopy {
  tasks.isolated(limits: limits_for(source, destination), () => {
    var supply = new_supply()
    branches.duplicate(
      source,
      selection,
      destination,
      place,
      definitions_in,
      kind => kind,
      () => supply.next(),
    )
  })
}
