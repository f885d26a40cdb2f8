// Copies from large trees of awkward shapes. Each takes about a second at most, but would pass its
// limits if some step were quadratic, or overflow the stack if one recursed. An argument sets the
// size.
import branches { Node, Place, Policy, Reference, Tree }
import tasks
import /tests/ids { Counter }

type BigTree = Tree<Int, Policy, Int>
type BigNode = Node<Int, Policy, Int>

data WrongCount { shape: Text, added: Int, expected: Int }
data TooCostly { shape: Text }

fn node(id: Int, value: Int, kind: Policy, targets: [Int]) -> BigNode {
  Node { id, value, references: targets.map(target => Reference { kind, target }) }
}

// Node 0 brings each of the nodes from 1 to `size`.
fn hub(size: Int, definition: fn(Int) -> BigNode) -> List<BigNode> {
  [node(0, -1, :bring, List.filled_by(size, at => at + 1))]
    + List.filled_by(size, at => definition(at + 1))
}

// Returns the same nodes as another document would have them, under identifiers from `first` down.
fn renamed(nodes: [BigNode], first: Int = -1) -> List<BigNode> {
  nodes.map(each => Node {
    ..each,
    id: first - each.id,
    parent: each.parent.map(id => first - id),
    references: each.references.map(reference => Reference {
      ..reference,
      target: reference.target.map(id => first - id),
    }),
  })
}

// Returns them inside a library, under other identifiers again.
fn shelved(nodes: [BigNode]) -> List<BigNode> {
  library = node(-1 - nodes.size, -2, :keep, [])
  [library] + renamed(nodes, library.id - 1).map(each => Node { ..each, parent: library.id })
}

// `expected` is the number of nodes that are added, which is 0 only if a definition would be split.
fn check(
  shape: Str,
  source: [BigNode],
  selection: [Int],
  destination: [BigNode],
  expected: Int,
  place: Place<Int> = :last_in(none),
  keep_ids: Bool = false,
) {
  (from, to) = (BigTree.of(source), BigTree.of(destination))
  size = source.size + destination.size
  limits = tasks.Limits { cpu: :total(1s + 50us * size), memory: (1 << 20) + 4096 * size }
  start = Clock.monotonic()
  added = tasks.isolated(limits: limits, () => {
    var supply = Counter { first: 1 }
    copied = branches.duplicate(
      from,
      selection,
      to,
      place,
      none,
      kind => kind,
      () => supply.next(),
      keep_ids,
    ) catch :splits_definition(_, _) {
      return 0
    }

    copied.tree.by_id.size - destination.size
  }) catch tasks.StopReport(_) {
    fail TooCostly { shape }
  }

  Console.print("{shape}: {(Clock.monotonic() - start).ms()} ms")
  if added != expected { fail WrongCount { shape, added, expected } }
}

fn main() {
  size = if Env.args().first() is some(word) {
    word.to_int() else panic("the size is a number")
  } else {
    200_000
  }

  deep = List.filled_by(size, id => Node {
    ..node(id, 0, :keep, [0]),
    parent: if id > 0 { some(id - 1) } else { none },
  })

  check("one deep branch", deep, [0], deep, size, :last_in(size - 1))

  used = deep + [node(size, 1, :bring, [0])]
  check("the last part of a deep definition", used, [size, size - 1], [], 0)
  check("the last part of one that's reused", used, [size, size - 1], renamed(used), 2)

  wide = List.filled_by(size, id => node(id, 0, :clear, [size - 1 - id]))
  check("each sibling beside itself", wide, wide.map(each => each.id), wide, size, :after_originals)
  check("one node of many", wide, [0], wide, 1)

  chain = hub(size, id => node(id, 0, :bring, if id < size { [id + 1].list() } else { [] }))
  check("a chain, to an empty tree", chain, [0], [], size + 1)
  check("a chain that keeps its identifiers", chain, [0], [], size + 1, keep_ids: true)

  // The supply offers every identifier that's kept or at the destination before a free one.
  evens = List.filled_by(size / 2, at => node(2 * at, 1, :keep, []))
  check("a chain that keeps half of them", chain, [0], evens, size + 1, keep_ids: true)
  check("a chain, to the same tree", chain, [0], chain, 1)
  check("a chain, to its twin", chain, [0], renamed(chain), 1)

  turned = hub(size, id => node(id, 0, :bring, if id > 1 { [id - 1].list() } else { [] }))
  check("a chain, to the same nodes in the other order", chain, [0], turned, 1)

  ring = hub(size, id => node(id, if id == size { 1 } else { 0 }, :bring, [id % size + 1]))
  check("a loop, to its twin", ring, [0], renamed(ring), 1)
  check("a loop, to a near miss", ring, [0], renamed(chain), size + 1)

  beads = hub(size, id => node(id, 0, :bring, [id % size + 1]))
  check("a loop of identical definitions, to its twin", beads, [0], renamed(beads), 1)

  twins = hub(size, id => node(id, 0, :keep, []))
  check("equal definitions", twins, [0], renamed(twins), 1)

  // The top level is tried first, although the equals in the library come before it.
  check("equals in a library, and then outside it", twins, [0], shelved(twins) + renamed(twins), 1)
  knots = hub(size, id => node(id, 0, :bring, [id]))
  check(
    "a loop, with near misses outside a library",
    beads,
    [0],
    shelved(beads) + renamed(knots),
    1,
  )
  check("the other way round", knots, [0], shelved(knots) + renamed(beads), 1)

  backward = hub(size, id => node(id, 0, :keep, [0]))
  check("definitions that lead back", backward, [0], backward, size + 1)

  keeping = hub(size, id => node(id, 0, :keep, [size + id]))
  check("definitions that keep other targets", keeping, [0], renamed(keeping), size + 1)

  owned = hub(size, id => node(id, 0, :clear, [size + id]))
  check("definitions that clear other targets", owned, [0], renamed(owned), size + 1)

  emptied = [
    Node { ..node(-1, 0, :clear, []), references: [Reference { kind: :clear, target: none }] },
  ]
  check("the same definitions, to one that's been emptied", owned, [0], emptied, 1)

  tabbed = hub(size, id => node(id, 0, :clear, if id < size { [id + 1].list() } else { [] }))
  check("a chain of a kind that's cleared, to its twin", tabbed, [0], renamed(tabbed), 1)

  // Node 1 is a table, and each of the other definitions names one of its identical cells.
  formulas = hub(size, id => node(id, 0, :keep, [size + id]))
    + List.filled_by(size, at => BigNode { id: size + 1 + at, parent: 1, value: 1 })
  check("definitions that name other cells", formulas, [0], renamed(formulas), 1)

  // These name cells that stay at the destination, and node 1 is just such a cell.
  cells = List.filled_by(size, at => node(size + 1 + at, 1, :keep, []))
  readers = hub(size, id => if id == 1 { node(1, 1, :keep, []) } else { keeping[id] })
  other_readers = readers.map(each => Node { ..each, id: -1 - each.id })
  check("definitions that keep identical targets", readers, [0], other_readers + cells, 1)
}
