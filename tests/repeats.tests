// As in growth.tests, a copy's work has to be in proportion to its trees. Here the repeated
// definitions have parts, and it's the call that varies.
import branches { Node, Policy, Reference }
import random { Rng }
import ./work { BigNode, BigTree, paste, repeats }

// The nodes that a document has just one of. The group is selected, and brings all the definitions.
const group = 0
const theme = 1
const swatch = 2
const grid = 3
const gold = 4

// A repeat has a definition from each of one or two families, and that has one part. It also has a
// cell in the grid, and an owner that isn't copied.
fn root(family: Int, repeat: Int) -> Int { 10_000 * (1 + family) + 2 * repeat }

fn part(family: Int, repeat: Int) -> Int { root(family, repeat) + 1 }

fn cell(repeat: Int) -> Int { 30_000 + repeat }

fn owner(repeat: Int) -> Int { 40_000 + repeat }

type Relative = own | previous | around | partner
type Aim = shared(Int) | root_of(Relative) | part_of(Relative) | own_cell | own_owner

data Link { kind: Policy, aim: Aim, is_on_part: Bool }

fn random_link(edit rng: Rng) -> Link {
  relative = Relative.all[rng.below(Relative.all.size)]
  aim: Aim = match rng.below(7) {
    0 | 1 => :shared(rng.between(theme, grid))
    2 => :root_of(relative)
    3 | 4 => :part_of(relative)
    5 => :own_cell
    else => :own_owner
  }

  kind: Policy = if aim is not :own_owner {
    :bring
  } else if rng.chance(0.5) {
    :keep
  } else {
    :clear
  }

  Link { kind, aim, is_on_part: rng.chance(0.3) }
}

fn Relative.root_for(self, family: Int, families: Int, repeat: Int) -> Int? {
  match self {
    :own => root(family, repeat)
    :previous => if repeat > 0 { root(family, repeat - 1) } else { none }
    :around => root(family, (repeat + 1) % repeats)
    :partner => root((family + 1) % families, repeat)
  }
}

fn Link.reference(self, family: Int, families: Int, repeat: Int) -> Reference<Int, Policy> {
  target: Int? = match @aim {
    :shared(id) => id
    :root_of(relative) => relative.root_for(family, families, repeat)
    :part_of(relative) => relative.root_for(family, families, repeat).map(id => id + 1)
    :own_cell => cell(repeat)
    :own_owner => owner(repeat)
  }

  Reference { kind: @kind, target }
}

// Returns each family's links.
fn random_families(seed: Int) -> List<List<Link>> {
  var rng = random.new(seed)
  List.filled_by(
    rng.between(1, 2),
    _ => List.filled_by(rng.between(1, 2), _ => random_link(edit rng)),
  )
}

fn document(families: [List<Link>]) -> List<BigNode> {
  var nodes = [theme, swatch, grid, gold].map(id => BigNode {
    id,
    parent: if id == swatch { theme } else { none },
    value: -id,
  })

  for repeat in 0..repeats {
    nodes.push(Node { id: cell(repeat), parent: grid, value: 10 })
    for family, links in families {
      (on_root, on_part) =
        (links.filter(link => not link.is_on_part), links.filter(link => link.is_on_part))
      nodes.push(Node {
        id: root(family, repeat),
        value: family,
        references: on_root.map(link => link.reference(family, families.size, repeat)),
      })

      nodes.push(Node {
        id: part(family, repeat),
        parent: root(family, repeat),
        value: 2 + family,
        references: on_part.map(link => link.reference(family, families.size, repeat)),
      })
    }
  }

  uses = nodes
    .filter(node => node.parent is none)
    .map(node => Reference<Int, Policy> { kind: :bring, target: node.id })
  [BigNode { id: group, value: 12, references: uses }] + nodes + owners()
}

fn owners() -> List<BigNode> {
  List.filled_by(repeats, repeat => Node { id: owner(repeat), value: 11 })
}

fn all_parts() -> List<Int> { List.filled_by(repeats, repeat => part(0, repeat)) }

test "a paste takes work in proportion to its trees, wherever it goes" {
  set_time_limit(240s)
  nodes = document(random_families(each(0..30)))
  source = BigTree.of(nodes)

  // The gold has to be copied, so the parent for definitions gains a child.
  destination = BigTree.of(nodes.filter(node => node.id != gold))
  for parent in [swatch, grid, root(0, 0), part(0, repeats / 2)] {
    with_selection = paste(source, [group], destination, :last_in(parent))
    with_gold = paste(source, [group], destination, definitions_in: parent)
    for copied in [with_selection, with_gold] {
      expect not copied.new_ids.any((_, new_id) => new_id == parent)
    }
  }

  // Each of these roots gains a part, so it can't be reused.
  expect paste(
    source,
    all_parts() + [group],
    destination,
    :after_originals,
  ) fails :splits_definition(_, _)
}

test "so does a second paste of definitions that refer to parts, if one refers to something whole" {
  set_time_limit(240s)
  aim: Aim =
    each(:part_of(:previous), :part_of(:around), :part_of(:partner), :shared(swatch), :own_cell)
  var nodes =
    document([[Link { kind: :bring, aim, is_on_part: false }], random_families(each(0..10))[0]])
  odd_one = root(0, each(0, repeats / 2))
  for edit node in nodes {
    if node.id == odd_one { node.references[0].target = gold }

    // Through this, every reference to a part leads back to the odd one.
    if node.id == grid or node.id == theme {
      node.references.push(Reference { kind: :bring, target: odd_one })
    }
  }

  source = BigTree.of(nodes)
  first = paste(source, [group], BigTree.of(owners()))
  expect paste(source, [group], first.tree).reused.size == first.new_ids.size - 1
  expect not paste(source, [group, gold], source).reused.has(odd_one)
}

test "so does a copy that selects parts of definitions too" {
  set_time_limit(240s)
  source = BigTree.of(document(random_families(each(0..30))))
  earlier = paste(source, [group], BigTree.of(owners()))
  choices: List<List<Int>> = [[swatch], [cell(0)], [part(0, repeats / 2)], all_parts()]
  for parts in choices {
    for destination in [source, earlier.tree] {
      copied = paste(source, parts + [group], destination) catch :splits_definition(_, _) {
        continue
      }

      // A definition that refers to one of them has to point at its copy.
      for id in copied.reused {
        for reference in source.by_id[id].references {
          if reference.target is some(target)
              and copied.new_ids.has(target)
              and not copied.reused.has(target) {
            expect source.by_id[target].parent == id
          }
        }
      }
    }
  }
}
