// Copies from large trees of awkward shapes. Each takes about a second at most, but would pass its
// limits if some step were quadratic, or overflow the stack if one recursed. An argument sets the
// size.
import branches { Node, Place, Policy, Reference, Tree }
import ./cost { node }
import /tests/ids { Counter, renumbered }

type BigTree = Tree<Int, Policy, Int>
type BigNode = Node<Int, Policy, Int>

// Node 0 brings each of the nodes from 1 to `size`.
fn hub(size: Int, definition: fn(Int) -> BigNode) -> List<BigNode> {
  [node(0, -1, List.filled_by(size, at => at + 1))] + List.filled_by(size, at => definition(at + 1))
}

// Returns the same nodes as another document would have them, under identifiers from `first` down.
fn foreign(nodes: [BigNode], first: Int = -1) -> List<BigNode> {
  renumbered(nodes, id => first - id)
}

// Returns them inside a library, under other identifiers again.
fn shelved(nodes: [BigNode]) -> List<BigNode> {
  library = node(-1 - nodes.size, -2)
  [library] + foreign(nodes, library.id - 1).map(each => Node { ..each, parent: library.id })
}

// `expected` is the number of nodes that are added, which is 0 only if a definition would be split.
fn check_added(
  shape: Str,
  source: [BigNode],
  selection: [Int],
  destination: [BigNode],
  expected: Int,
  place: Place<Int> = :last_in(none),
  keep_ids: Bool = false,
) {
  (from, to) = (BigTree.of(source), BigTree.of(destination))
  cost.check(shape, cost.limits_for(source.size + destination.size), expected, () => {
    var supply = Counter { first: 1 }
    copied = branches.duplicate(
      from,
      selection,
      to,
      place,
      none,
      kind => kind,
      () => supply.next(),
      keep_ids,
    ) catch :splits_definition(_, _) {
      return 0
    }

    copied.tree.by_id.size - destination.size
  })
}

fn main() {
  size = cost.size_or(200_000)

  deep = List.filled_by(size, id => node(id, 0, [0], if id > 0 { id - 1 } else { none }, :keep))
  check_added("one deep branch", deep, [0], deep, size, :last_in(size - 1))

  used = deep + [node(size, 1, [0])]
  check_added("the last part of a deep definition", used, [size, size - 1], [], 0)
  check_added("the last part of one that's reused", used, [size, size - 1], foreign(used), 2)

  wide = List.filled_by(size, id => node(id, 0, [size - 1 - id], kind: :clear))
  check_added(
    "each sibling beside itself",
    wide,
    wide.map(each => each.id),
    wide,
    size,
    :after_originals,
  )
  check_added("one node of many", wide, [0], wide, 1)

  chain = hub(size, id => node(id, 0, if id < size { [id + 1].list() } else { [] }))
  check_added("a chain, to an empty tree", chain, [0], [], size + 1)
  check_added("a chain that keeps its identifiers", chain, [0], [], size + 1, keep_ids: true)

  // The supply offers every identifier that's kept or at the destination before a free one.
  evens = List.filled_by(size / 2, at => node(2 * at, 1))
  check_added("a chain that keeps half of them", chain, [0], evens, size + 1, keep_ids: true)
  check_added("a chain, to the same tree", chain, [0], chain, 1)
  check_added("a chain, to its twin", chain, [0], foreign(chain), 1)

  turned = hub(size, id => node(id, 0, if id > 1 { [id - 1].list() } else { [] }))
  check_added("a chain, to the same nodes in the other order", chain, [0], turned, 1)

  ring = hub(size, id => node(id, if id == size { 1 } else { 0 }, [id % size + 1]))
  check_added("a loop, to its twin", ring, [0], foreign(ring), 1)
  check_added("a loop, to a near miss", ring, [0], foreign(chain), size + 1)

  beads = hub(size, id => node(id, 0, [id % size + 1]))
  check_added("a loop of identical definitions, to its twin", beads, [0], foreign(beads), 1)

  twins = hub(size, id => node(id, 0))
  check_added("equal definitions", twins, [0], foreign(twins), 1)

  // The top level is tried first, although the equals in the library come before it.
  check_added(
    "equals in a library, and then outside it",
    twins,
    [0],
    shelved(twins) + foreign(twins),
    1,
  )
  knots = hub(size, id => node(id, 0, [id]))
  check_added(
    "a loop, with near misses outside a library",
    beads,
    [0],
    shelved(beads) + foreign(knots),
    1,
  )
  check_added("the other way round", knots, [0], shelved(knots) + foreign(beads), 1)

  backward = hub(size, id => node(id, 0, [0], kind: :keep))
  check_added("definitions that lead back", backward, [0], backward, size + 1)

  keeping = hub(size, id => node(id, 0, [size + id], kind: :keep))
  check_added("definitions that keep other targets", keeping, [0], foreign(keeping), size + 1)

  owned = hub(size, id => node(id, 0, [size + id], kind: :clear))
  check_added("definitions that clear other targets", owned, [0], foreign(owned), size + 1)

  emptied = [BigNode { id: -1, value: 0, references: [Reference { kind: :clear, target: none }] }]
  check_added("the same definitions, to one that's been emptied", owned, [0], emptied, 1)

  tabbed = hub(size, id => node(id, 0, if id < size { [id + 1].list() } else { [] }, kind: :clear))
  check_added("a chain of a kind that's cleared, to its twin", tabbed, [0], foreign(tabbed), 1)

  // Node 1 is a table, and each of the other definitions names one of its identical cells.
  formulas = hub(size, id => node(id, 0, [size + id], kind: :keep))
    + List.filled_by(size, at => node(size + 1 + at, 1, parent: 1))
  check_added("definitions that name other cells", formulas, [0], foreign(formulas), 1)

  // These name cells that stay at the destination, and node 1 is just such a cell.
  cells = List.filled_by(size, at => node(size + 1 + at, 1))
  readers = hub(size, id => if id == 1 { node(1, 1) } else { keeping[id] })
  other_readers = readers.map(each => Node { ..each, id: -1 - each.id })
  check_added("definitions that keep identical targets", readers, [0], other_readers + cells, 1)
}
