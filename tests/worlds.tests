// Small random inputs. They have few values and overlapping identifiers, so that ties, loops and
// near misses are common.
import branches { Copied, Node, Place, Policy, Reference, Tree }
import random { Rng }

// A reference's kind is its policy.
pub type SmallTree = Tree<Int, Policy, Int>
pub type SmallNode = Node<Int, Policy, Int>

pub data World {
  source: SmallTree,
  selection: List<Int>,
  destination: SmallTree,
  place: Place<Int>,
  definitions_in: Int?,
  supply: List<Int>,
}

pub fn World.paste(self) -> Copied<Int, Policy, Int> {
  var drawn = 0
  @paste_counting(edit drawn)
}

// `drawn` counts the calls of the supply.
pub fn World.paste_counting(self, edit drawn: Int) -> Copied<Int, Policy, Int> {
  branches.duplicate(
    @source,
    @selection,
    @destination,
    @place,
    @definitions_in,
    kind => kind,
    () => @draw(edit drawn),
  )
}

fn World.draw(self, edit drawn: Int) -> Int? {
  drawn += 1
  @supply.get(drawn - 1)
}

pub fn world(seed: Int) -> World {
  var rng = random.new(seed)
  nodes = random_nodes(edit rng)
  selection = List.filled_by(rng.between(1, 2), _ => rng.below(nodes.size))
  is_same_tree = rng.chance(0.25)

  var others = List<SmallNode>()
  if is_same_tree {
    others = nodes
  } else {
    others = if rng.chance(0.5) { random_nodes(edit rng) } else { altered(nodes, 0, edit rng) }
    for offset in [20, 40] {
      if rng.chance(0.6) { others += altered(nodes, offset, edit rng) }
    }
  }

  anchor = others[rng.below(others.size)].id
  place: Place<Int> = match rng.below(5) {
    0 => :first_in(anchor)
    1 => :last_in(anchor)
    2 => :after(anchor)
    else => if is_same_tree { :after_originals } else { :last_in(none) }
  }

  definitions_in = if rng.chance(0.5) { some(others[rng.below(others.size)].id) } else { none }

  // It starts with the identifiers that the source has or names, which may be in use.
  var supply = List.filled_by(80, id => id)
  rng.shuffle(edit supply[..=nodes.size])
  World {
    source: SmallTree.of(nodes),
    selection,
    destination: SmallTree.of(others),
    place,
    definitions_in,
    supply,
  }
}

fn random_nodes(edit rng: Rng) -> List<SmallNode> {
  size = rng.between(1, 9)
  kinds: List<Policy> = [:keep, :clear, :bring, :bring, :bring]
  List.filled_by(size, id => Node {
    id,
    parent: if id > 0 and rng.chance(0.35) { some(rng.below(id)) } else { none },
    value: rng.below(2),
    references: List.filled_by(rng.below(3), _ => Reference {
      kind: kinds[rng.below(kinds.size)],
      target: if rng.chance(0.05) { none } else { some(rng.below(size + 1)) },
    }),
  })
}

// Returns the same nodes under other identifiers, with a few small changes.
fn altered(nodes: [SmallNode], offset: Int, edit rng: Rng) -> List<SmallNode> {
  nodes.map(node => Node {
    id: node.id + offset,
    parent: if rng.chance(0.05) { none } else { node.parent.map(parent => parent + offset) },
    value: if rng.chance(0.05) { 1 - node.value } else { node.value },
    references: node.references.map(reference => Reference {
      ..reference,
      target: match rng.below(12) {
        0 => none
        1 => some(rng.below(nodes.size) + offset)
        2 | 3 => reference.target
        else => reference.target.map(target => target + offset)
      },
    }),
  })
}
