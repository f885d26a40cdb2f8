// Small random inputs. They have few values and overlapping identifiers, so that ties, loops and
// near misses are common.
import branches { Choice, Copied, Node, Place, Policy, Reference, Tree }
import random { Rng }
import ./ids { traded }

// There are more kinds than policies, so some always share one.
pub type Kind = fill | stroke | link | layer
pub data Value { shape: Int, label: Int, name: Int? = none }

pub type SmallTree = Tree<Int, Kind, Value>
pub type SmallNode = Node<Int, Kind, Value>
pub type Outcome = Copied<Int, Kind, Value>

pub data World {
  source: SmallTree,
  selection: List<Int>,
  destination: SmallTree,
  place: Place<Int>,
  definitions_in: Int?,
  supply: List<Int>,
  policies: Map<Kind, Policy>,
  ignores_labels: Bool,
  // The names take these in turn. With none, a paste uses the calls that don't take names.
  choices: List<Choice> = [],
  renaming: Renaming = :counts_up,
  keep_ids: Bool = false,
}

pub type Renaming = counts_up | depends_on_shape | goes_round | gives_up

pub fn World.choice(self, name: Int) -> Choice { @choices[name % @choices.size] }

pub fn World.rename(self, value: Value, number: Int) -> Value {
  name = value.name else panic("only a value with a name is renamed")
  new_name: Int? = match @renaming {
    :counts_up => name + number - 1
    :depends_on_shape => name + number * (1 + value.shape)
    :goes_round => (name + number) % 3
    :gives_up => if number == 2 { name + 1 } else { none }
  }

  Value { ..value, name: new_name }
}

// Returns a value without the part that doesn't count.
pub fn World.content(self, value: Value) -> Value {
  if @ignores_labels { Value { ..value, label: 0, name: none } } else { value }
}

pub fn World.paste(self) -> Outcome {
  var drawn = 0
  @paste_counting(edit drawn)
}

// `drawn` counts the calls of the supply.
pub fn World.paste_counting(self, edit drawn: Int) -> Outcome {
  if not @choices.is_empty() {
    return branches.duplicate_named(
      @source,
      @selection,
      @destination,
      @place,
      @definitions_in,
      kind => @policies[kind],
      () => @draw(edit drawn),
      value => @content(value),
      value => value.name,
      name => @choice(name),
      (value, number) => @rename(value, number),
      @keep_ids,
    )
  }

  if @ignores_labels {
    return branches.duplicate_by(
      @source,
      @selection,
      @destination,
      @place,
      @definitions_in,
      kind => @policies[kind],
      () => @draw(edit drawn),
      value => value.shape,
      @keep_ids,
    )
  }

  branches.duplicate(
    @source,
    @selection,
    @destination,
    @place,
    @definitions_in,
    kind => @policies[kind],
    () => @draw(edit drawn),
    @keep_ids,
  )
}

fn World.draw(self, edit drawn: Int) -> Int? {
  drawn += 1
  @supply.get(drawn - 1)
}

pub fn world(seed: Int) -> World {
  var rng = random.new(seed)
  nodes = random_nodes(edit rng)
  selection = List.filled_by(rng.between(1, 2), _ => rng.below(nodes.size))
  is_same_tree = rng.chance(0.25)

  var others = List<SmallNode>()
  if is_same_tree {
    others = nodes
  } else {
    others = if rng.chance(0.5) { random_nodes(edit rng) } else { altered(nodes, 0, edit rng) }
    for offset in [20, 40] {
      if rng.chance(0.6) { others += altered(nodes, offset, edit rng) }
    }
  }

  ignores_labels = rng.chance(0.5)
  if not is_same_tree {
    for edit node in others {
      if rng.chance(if ignores_labels { 0.5 } else { 0.05 }) { node.value.label = 2 }
    }
  }

  anchor = others[rng.below(others.size)].id
  place: Place<Int> = match rng.below(5) {
    0 => :first_in(anchor)
    1 => :last_in(anchor)
    2 => :after(anchor)
    else => if is_same_tree { :after_originals } else { :last_in(none) }
  }

  definitions_in = if rng.chance(0.5) { some(others[rng.below(others.size)].id) } else { none }

  // It starts with the identifiers that the source has or names, which may be in use.
  var supply = List.filled_by(80, id => id)
  rng.shuffle(edit supply[..=nodes.size])
  policies: List<Policy> = [:keep, :clear, :bring, :bring, :bring]
  World {
    source: SmallTree.of(nodes),
    selection,
    destination: SmallTree.of(others),
    place,
    definitions_in,
    supply,
    policies: Map.of(Kind.all, kind => (kind, policies[rng.below(policies.size)])),
    ignores_labels,
  }
}

// This one may select nothing, name nodes that aren't there, or have a poor supply.
pub fn careless_world(seed: Int) -> World {
  var given = world(seed), rng = random.new(~seed)
  if rng.chance(0.3) {
    given.selection = List.filled_by(rng.below(4), _ => rng.below(given.source.by_id.size + 1))
  }

  if rng.chance(0.05) { given.destination = SmallTree.of([]) }
  if rng.chance(0.2) { given.definitions_in = rng.below(12) }
  match rng.below(12) {
    0 => given.place = :first_in(rng.below(12))
    1 => given.place = :last_in(rng.below(12))
    2 => given.place = :after(rng.below(12))
    3 => given.place = :first_in(none)
    4 | 5 => given.place = :after_originals
    else => {}
  }

  if rng.chance(0.4) { given.supply[rng.below(12)] = given.supply[rng.below(12)] }
  if rng.chance(0.4) { given.supply.truncate(rng.below(16)) }
  given
}

// All of this one's nodes have the same value, and most are brought. The destination has several
// versions of them, so only their shapes and references tell which are equal.
pub fn crowded_world(seed: Int) -> World {
  var rng = random.new(~seed)
  var nodes = random_nodes(edit rng)
  for edit node in nodes {
    node.value.shape = 0
    for edit reference in node.references {
      reference.kind = if rng.chance(0.9) { :link } else { :layer }
    }
  }

  var others = List<SmallNode>()
  for offset in [20, 40, 0] {
    if rng.chance(0.7) { others += altered(nodes, offset, edit rng) }
  }

  for edit node in others {
    for edit reference in node.references {
      if rng.chance(0.1) { reference.target = none }
    }
  }

  uses = nodes
    .filter(_ => rng.chance(0.7))
    .map(node => Reference<Int, Kind> { kind: :fill, target: node.id })
  nodes.push(Node { id: 19, value: Value { shape: 1, label: 1 }, references: uses })
  World {
    source: SmallTree.of(nodes),
    selection: if rng.chance(0.8) { [19] } else { [19, rng.below(nodes.size - 1)] },
    destination: SmallTree.of(others),
    place: :last_in(none),
    definitions_in: none,
    supply: List.filled_by(80, id => id),
    policies: Map.of_pairs([(:fill, :bring), (:stroke, :bring), (:link, :clear), (:layer, :keep)]),
    ignores_labels: false,
  }
}

// This one selects about half of the nodes that have a parent, which are often in definitions.
pub fn picked_world(seed: Int) -> World {
  var given = crowded_world(seed), rng = random.new(seed)
  for node in given.source.nodes() {
    if node.parent is not none and rng.chance(0.5) { given.selection.push(node.id) }
  }

  rng.shuffle(edit given.selection)
  given
}

// Each of the kinds above in turn.
pub fn any_world(seed: Int) -> World {
  match seed.floor_mod(4) {
    0 => world(seed)
    1 => careless_world(seed)
    2 => crowded_world(seed)
    else => picked_world(seed)
  }
}

// A crowded one, whose destination has half of its branches in a library. The definitions usually
// go there, and otherwise they go into a branch that could be reused, as the selection may.
pub fn nested_world(seed: Int) -> World {
  given = crowded_world(seed)
  var rng = random.new(seed), nodes = given.destination.nodes()
  parents = nodes.map(node => node.parent) + [none]
  library = SmallNode { id: 60, value: Value { shape: 2, label: 1 } }
  for edit node in nodes {
    if node.parent is none and rng.chance(0.5) { node.parent = library.id }
  }

  World {
    ..given,
    destination: SmallTree.of(nodes + [library]),
    place: :last_in(parents[rng.below(parents.size)]),
    definitions_in: if rng.chance(0.6) { library.id } else { parents[rng.below(parents.size)] },
  }
}

// This one has a few names, which the versions of a node usually share. Its destination may have
// traded identifiers, so that a counterpart has the identifier of some other node of the source.
pub fn named_world(seed: Int) -> World {
  given = any_world(seed)
  var rng = random.new(seed ^ 0x5eed)
  usual = List.filled_by(20, _ => random_name(edit rng))
  var ours = given.source.nodes(), theirs = given.destination.nodes()
  for edit node in ours { node.value.name = usual[node.id] }
  for edit node in theirs {
    node.value.name = if rng.chance(0.9) { usual[node.id % 20] } else { random_name(edit rng) }
  }

  choices: List<Choice> = [:use_theirs, :use_theirs, :use_theirs, :keep_both, :keep_both, :ask]
  World {
    ..given,
    source: SmallTree.of(ours),
    destination: SmallTree.of(
      if rng.chance(0.5) { traded(theirs, theirs, edit rng) } else { theirs }
    ),
    choices: List.filled_by(3, _ => choices[rng.below(choices.size)]),
    renaming: Renaming.all[rng.below(Renaming.all.size)],
  }
}

// Each of the kinds above, with names or without, asking for copies to keep their identifiers.
pub fn keeping_world(seed: Int) -> World {
  given = if seed.floor_mod(8) < 4 { any_world(seed) } else { named_world(seed) }
  World { ..given, keep_ids: true }
}

fn random_name(edit rng: Rng) -> Int? {
  if rng.chance(0.5) { some(rng.below(4)) } else { none }
}

fn random_nodes(edit rng: Rng) -> List<SmallNode> {
  size = rng.between(1, 9)
  List.filled_by(size, id => Node {
    id,
    parent: if id > 0 and rng.chance(0.35) { some(rng.below(id)) } else { none },
    value: Value { shape: rng.below(2), label: 1 },
    references: List.filled_by(rng.below(3), _ => Reference {
      kind: random_kind(edit rng),
      target: if rng.chance(0.05) { none } else { some(rng.below(size + 1)) },
    }),
  })
}

fn random_kind(edit rng: Rng) -> Kind { Kind.all[rng.below(Kind.all.size)] }

// Returns the same nodes under other identifiers, with a few small changes.
fn altered(nodes: [SmallNode], offset: Int, edit rng: Rng) -> List<SmallNode> {
  nodes.map(node => Node {
    id: node.id + offset,
    parent: if rng.chance(0.05) { none } else { node.parent.map(parent => parent + offset) },
    value: if rng.chance(0.05) {
      Value { ..node.value, shape: 1 - node.value.shape }
    } else {
      node.value
    },
    references: node.references.map(reference => Reference {
      kind: if rng.chance(0.05) { random_kind(edit rng) } else { reference.kind },
      target: match rng.below(12) {
        0 => none
        1 => some(rng.below(nodes.size) + offset)
        2 | 3 => reference.target
        else => reference.target.map(target => target + offset)
      },
    }),
  })
}
