// A copy's work has to be in proportion to its trees. Each case draws a few definitions, and
// repeats them many times.
import branches { Node, Policy, Reference }
import random
import tasks
import ./ids { traded }
import ./work { BigCopy, BigNode, BigTree, paste, repeats }

// Where a reference leads. Owners aren't copied, and a partner is another part of the same repeat.
type Aim =
  | nothing
  | selection
  | own_owner
  | shared_owner
  | partner
  | next
  | previous
  | around
  | own_cell
  | lone_cell

data Link { kind: Policy, aim: Aim }

// A definition with no value has a different one in each repeat.
data Part { value: Int?, links: List<Link> }

// A document numbers its nodes from `first`, which is the selection, and its owners from `owners`.
data Numbering { first: Int, owners: Int }

const source_numbering = Numbering { first: 0, owners: 10_000 }

// The source itself, and then other documents like it, with the same owners and with others.
const destination_numberings = [
  source_numbering,
  Numbering { ..source_numbering, first: 20_000 },
  Numbering { first: 20_000, owners: 30_000 },
]

fn random_parts(seed: Int) -> List<Part> {
  var rng = random.new(seed)
  List.filled_by(rng.between(1, 2), _ => Part {
    value: if rng.chance(0.2) { none } else { some(rng.below(2)) },
    links: List.filled_by(rng.between(1, 2), _ => Link {
      kind: if rng.chance(0.5) { :clear } else { Policy.all[rng.below(Policy.all.size)] },
      aim: Aim.all[rng.below(Aim.all.size)],
    }),
  })
}

// Beside the repeats, it has a grid of identical cells, and one more such cell by itself. Most
// owners look like those too, and the rest are missing.
fn document(parts: [Part], numbering: Numbering) -> List<BigNode> {
  Numbering { first, owners } = numbering
  grid = first + 1 + parts.size * repeats
  cells = List.filled_by(repeats, at => BigNode { id: grid + 1 + at, parent: grid, value: -3 })
  lone_cell = BigNode { id: grid + 1 + repeats, value: -3 }
  outsiders = List
    .filled_by(repeats, at => BigNode { id: owners + at, value: -3 })
    .filter(each => each.id % 4 > 0)
  repeated = List.filled_by(parts.size * repeats, at => {
    (id, part, repeat) = (first + 1 + at, parts[at / repeats], at % repeats)
    Node {
      id,
      value: part.value else (2 + repeat),
      references: part.links.map(link => Reference<Int, Policy> {
        kind: link.kind,
        target: match link.aim {
          :nothing => none
          :selection => first
          :own_owner => owners + repeat
          :shared_owner => owners
          :partner => first + 1 + (at + repeats) % (parts.size * repeats)
          :next => if repeat < repeats - 1 { id + 1 } else { none }
          :previous => if repeat > 0 { id - 1 } else { none }
          :around => id - repeat + (repeat + 1) % repeats
          :own_cell => cells[repeat].id
          :lone_cell => lone_cell.id
        },
      }),
    }
  })

  definitions = repeated + [BigNode { id: grid, value: -2 }, lone_cell]
  uses = definitions.map(each => Reference<Int, Policy> { kind: :bring, target: each.id })
  [BigNode { id: first, value: -1, references: uses }] + definitions + cells + outsiders
}

test "a first or second paste of many similar definitions takes work in proportion to them" {
  set_time_limit(240s)
  parts = random_parts(each(0..100))
  source = BigTree.of(document(parts, source_numbering))
  earlier_copy = paste(source, [0], BigTree.of([])).tree.nodes()
  for numbering in destination_numberings {
    nodes = document(parts, numbering)
    for destination in [nodes, nodes + earlier_copy] {
      expect paste(source, [0], BigTree.of(destination)).tree.by_id.size > destination.size
    }
  }
}

test "so does a paste into a document whose definitions have traded identifiers" {
  set_time_limit(240s)
  nodes = document(random_parts(each(0..100)), source_numbering)

  // These are the repeats of the first part.
  var rng = random.new(0)
  destination = BigTree.of(traded(nodes, nodes[1..=repeats], edit rng))
  expect paste(BigTree.of(nodes), [0], destination).tree.by_id.size > nodes.size
}

// Only the grid has a name, so each reference to one of its cells has to name a counterpart.
fn paste_adopting(source: BigTree, nodes: [BigNode]) -> BigCopy {
  destination = BigTree.of(nodes)
  tasks.isolated(limits: work.limits_for(source, destination), () => {
    var supply = work.new_supply()
    branches.duplicate_named(
      source,
      [0],
      destination,
      :last_in(none),
      none,
      kind => kind,
      () => supply.next(),
      value => value,
      value => if value == -2 { some(value) } else { none },
      _ => :use_theirs,
      (value, _) => value,
    )
  })
}

test "so does one that adopts the grid, whether or not its cells have counterparts" {
  set_time_limit(240s)
  parts = random_parts(each(0..100))
  source = BigTree.of(document(parts, source_numbering))
  for numbering in destination_numberings {
    nodes = document(parts, numbering)
    for destination in [nodes, nodes.filter(node => node.parent is none)] {
      first = paste_adopting(source, destination)
      expect first.adopted.size == 1 + destination.count(node => node.parent is not none)
      expect paste_adopting(source, first.tree.nodes()).adopted == first.adopted
    }
  }
}
