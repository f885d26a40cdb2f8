// Compares the package with a slow, plain statement of its rules, which uses paths and repeated
// passes where the package uses positions and worklists.
import branches { CopyError, LooseReference, Node, Reference }
import ./worlds { Kind, Outcome, SmallNode, SmallTree, Value, World, world }

// Returns a node and its ancestors, innermost first.
fn lineage(tree: SmallTree, id: Int?) -> List<Int> {
  node = id else return []
  [node] + lineage(tree, tree.by_id[node].parent)
}

// Returns the children's positions that lead down from `root` to `id`, if it's in that branch.
fn path(tree: SmallTree, root: Int, id: Int) -> List<Int>? {
  if id == root { return [] }
  parent = try (try tree.by_id.get(id)).parent
  above = try path(tree, root, parent)
  above + [try tree.children(parent).find(id)]
}

fn branch(tree: SmallTree, root: Int) -> List<Int> {
  [root] + tree.children(root).flat_map(child => branch(tree, child))
}

fn is_selected(given: World, id: Int) -> Bool {
  lineage(given.source, id).any(each => given.selection.has(each))
}

fn name_at(tree: SmallTree, id: Int) -> Int? { tree.by_id[id].value.name }

// Returns the named definition that a node is in.
fn named_holder(tree: SmallTree, id: Int?) -> Int? {
  lineage(tree, id).last_where(each => name_at(tree, each) is not none)
}

fn named_definitions(tree: SmallTree) -> List<Int> {
  tree.nodes().map(node => node.id).filter(id => named_holder(tree, id) == id)
}

fn namesake(given: World, definition: Int) -> Int? {
  same = named_definitions(given.destination)
    .filter(id => name_at(given.destination, id) == name_at(given.source, definition))
  if same.has(definition) { definition } else { same.first() }
}

// Returns the definition that bringing a node would adopt, unless a larger one is brought.
fn to_adopt(given: World, id: Int) -> Int? {
  definition = try named_holder(given.source, id)
  is_chosen = given.choice(try name_at(given.source, definition)) is :use_theirs
  if is_chosen and namesake(given, definition) is not none and not is_selected(given, id) {
    definition
  } else {
    none
  }
}

// Whether a node is an unselected one of an adopted definition.
fn is_adopted(given: World, needed: Set<Int>, id: Int) -> Bool {
  given.source.has(id)
    and to_adopt(given, id) is some(definition)
    and not needed.has(definition)
    and needed.any(user => given.source.by_id[user].references.any(each => {
      given.policies[each.kind] is :bring
        and each.target is some(target)
        and given.source.has(target)
        and to_adopt(given, target) == definition
    }))
}

fn counterpart_of(given: World, id: Int) -> Int? {
  World { source, destination, .. } = given
  if named_holder(source, id) == id { return namesake(given, id) }
  parent = try source.by_id[id].parent
  above = try counterpart_of(given, parent)
  ours = source.children(parent).filter(each => name_at(source, each) == name_at(source, id))
  theirs =
    destination.children(above).filter(each => name_at(destination, each) == name_at(source, id))
  theirs.get(try ours.find(id))
}

fn needed_by(given: World) -> Set<Int> {
  var needed = Set.of(given.selection)
  for _ in 0..given.source.by_id.size {
    for id in needed.keys() {
      needed.extend(branch(given.source, id))
      for reference in given.source.by_id[id].references {
        if given.policies[reference.kind] is :bring
            and reference.target is some(target)
            and given.source.has(target)
            and to_adopt(given, target) is none {
          needed.add(target)
        }
      }
    }
  }

  needed
}

fn outermost(given: World, needed: Set<Int>, id: Int) -> Int {
  lineage(given.source, id).last_where(each => needed.has(each)) else panic("it's needed")
}

fn parent_of_copy(given: World, root: Int) -> Int? {
  match given.place {
    :first_in(parent) | :last_in(parent) => parent
    :after(sibling) => given.destination.by_id[sibling].parent
    :after_originals => given.destination.by_id[root].parent
  }
}

fn selected_roots(given: World) -> List<Int> {
  given.source.nodes().map(node => node.id).filter(id => {
    lineage(given.source, id).last_where(each => given.selection.has(each)) == id
  })
}

// Whether a definition equals a branch of the destination, supposing that the given pairs do.
fn is_equal(
  given: World,
  needed: Set<Int>,
  pairs: Set<(Int, Int)>,
  ours: Int,
  theirs: Int,
) -> Bool {
  World { source, destination, .. } = given
  (left, right) = (branch(source, ours), branch(destination, theirs))
  if left.map(id => path(source, ours, id)) != right.map(id => path(destination, theirs, id)) {
    return false
  }

  for at, id in left {
    (a, b) = (source.by_id[id], destination.by_id[right[at]])
    if given.content(a.value) != given.content(b.value)
        or a.references.map(each => each.kind) != b.references.map(each => each.kind) {
      return false
    }

    for index, reference in a.references {
      other = b.references[index].target
      is_same = if reference.target is some(part) and is_adopted(given, needed, part) {
        other == counterpart_of(given, part)
      } else if reference.target is not some(target) or not needed.has(target) {
        other == reference.target or (other is none and given.policies[reference.kind] is :clear)
      } else if other is not some(their_target) or not destination.has(their_target) {
        false
      } else if left.has(target) {
        path(source, ours, target) == path(destination, theirs, their_target)
      } else {
        root = outermost(given, needed, target)
        not is_selected(given, target)
          and not right.has(their_target)
          and lineage(destination, their_target).any(above => {
            pairs.has((root, above))
              and path(source, root, target) == path(destination, above, their_target)
          })
      }

      if not is_same { return false }
    }
  }

  true
}

// Returns what should be reused, if the copy adds children to the given nodes.
fn reusable(given: World, needed: Set<Int>, growing: [Int?]) -> Map<Int, Int> {
  definitions =
    needed.keys().filter(id => outermost(given, needed, id) == id and not is_selected(given, id))
  candidates = given.destination.nodes().map(node => node.id).filter(id => {
    not growing.any(parent => lineage(given.destination, parent).has(id))
  })

  var pairs = Set.of(definitions.flat_map(ours => candidates.map(theirs => (ours, theirs))))
  loop {
    remaining = pairs.filter(((ours, theirs)) => is_equal(given, needed, pairs, ours, theirs))
    if remaining.size == pairs.size { break }
    pairs = remaining
  }

  var reused = Map<Int, Int>()
  for ours in definitions {
    choices = [ours] + given.destination.children(given.definitions_in) + candidates
    theirs = choices.first_where(id => pairs.has((ours, id))) else continue
    for at, id in branch(given.source, ours) {
      if not is_selected(given, id) { reused[id] = branch(given.destination, theirs)[at] }
    }
  }

  reused
}

fn reused_by(given: World, needed: Set<Int>) -> Map<Int, Int> {
  parents = selected_roots(given).map(root => parent_of_copy(given, root))
  reused = reusable(given, needed, parents)
  if needed.all(id => is_selected(given, id) or reused.has(id)) { return reused }
  reusable(given, needed, parents + [given.definitions_in])
}

// Returns the nodes to copy, in the order that they arrive.
fn originals_of(given: World, needed: Set<Int>, reused: Map<Int, Int>) -> List<SmallNode> {
  given.source.nodes()
    .filter(node => needed.has(node.id) and not reused.has(node.id))
    .sorted_by(node => not is_selected(given, node.id))
}

// A reference at the destination mustn't start to point at a copy.
fn keeps_id(given: World, original: SmallNode) -> Bool {
  given.keep_ids and not given.destination.has(original.id) and not is_awaited(given, original.id)
}

// Whether a dangling reference at the destination names an identifier.
fn is_awaited(given: World, id: Int) -> Bool {
  not given.destination.has(id)
    and given.destination.nodes().any(node => node.references.any(each => each.target == id))
}

// Whether a node of the destination has an identifier, a copy keeps it, or a reference in the new
// tree names it.
fn is_in_use(given: World, needed: Set<Int>, originals: [SmallNode], id: Int) -> Bool {
  given.destination.nodes()
      .any(node => node.id == id or node.references.any(each => each.target == id))
    or originals.any(node => node.id == id and keeps_id(given, node))
    or (not needed.has(id)
      and not is_adopted(given, needed, id)
      and originals.any(
        node => node.references.any(
          each => each.target == id and given.policies[each.kind] is not :clear
        )
      ))
}

// Whether a node's copy will have a named ancestor.
fn lands_under_name(given: World, needed: Set<Int>, id: Int) -> Bool {
  if selected_roots(given).has(id) {
    named_holder(given.destination, parent_of_copy(given, id)) is not none
  } else if given.source.by_id[id].parent is some(parent) and needed.has(parent) {
    name_at(given.source, parent) is not none or lands_under_name(given, needed, parent)
  } else {
    named_holder(given.destination, given.definitions_in) is not none
  }
}

// Returns the values of the copies that are renamed.
fn renamed_by(given: World, needed: Set<Int>, originals: [SmallNode]) -> Map<Int, Value>
    fails CopyError<Int> {
  arriving = originals.filter(
    node => node.value.name is not none and not lands_under_name(given, needed, node.id)
  )
  if arriving.is_empty() { return Map() }

  var names = named_definitions(given.destination).map(id => name_at(given.destination, id))
  var clashing = List<SmallNode>()
  for node in arriving {
    if names.has(node.value.name) { clashing.push(node) } else { names.push(node.value.name) }
  }

  asked = clashing.filter(node => node.value.name is some(name) and given.choice(name) is :ask)
  if not asked.is_empty() { fail :names_taken(asked.map(node => node.id)) }

  var values = Map<Int, Value>()
  for node in clashing {
    tries = List.filled_by(names.size + 1, at => given.rename(node.value, at + 2))
    last = tries.find_where(each => not names.has(each.name)) else fail :cannot_rename(node.id)
    if tries[last].name is none or Set.of(tries[..last].map(each => each.name)).size < last {
      fail :cannot_rename(node.id)
    }

    values[node.id] = tries[last]
    names.push(tries[last].name)
  }

  values
}

// `drawn` is the number of identifiers that were taken from the supply.
data Table {
  new_ids: Map<Int, Int>,
  reused: Set<Int>,
  adopted: Set<Int> = Set(),
  new_values: Map<Int, Value>,
  drawn: Int = 0,
}

fn expected_table(given: World) -> Table {
  needed = needed_by(given)
  reused = reused_by(given, needed)
  originals = originals_of(given, needed, reused)
  free = given.supply.filter(id => not is_in_use(given, needed, originals, id))

  var expected = Table {
    new_ids: reused,
    reused: Set.of(reused.keys()),
    new_values: renamed_by(given, needed, originals),
  }

  for id, _ in given.source.by_id {
    if is_adopted(given, needed, id) and counterpart_of(given, id) is some(counterpart) {
      expected.new_ids[id] = counterpart
      expected.adopted.add(id)
    }
  }

  for original in originals {
    if keeps_id(given, original) { expected.new_ids[original.id] = original.id }
  }

  for at, original in originals.filter(node => not keeps_id(given, node)) {
    expected.new_ids[original.id] = free[at]
    expected.drawn = 1 + (given.supply.find(free[at]) else panic("it's from the supply"))
  }

  expected
}

// Returns none if the call is refused, as it should be.
fn checked_paste(given: World) -> Outcome? {
  var drawn = 0
  mistake = refusal(given)
  copied = given.paste_counting(edit drawn) catch error {
    expect mistake == error
    expect drawn == 0 or error is :out_of_ids | :repeated_id(_)
    return none
  }

  expect mistake is none
  Outcome { tree, new_ids, reused, adopted, renamed, .. } = copied
  new_values = Map.of(renamed.keys(), id => (id, tree.by_id[new_ids[id]].value))
  expect Table { new_ids, reused, adopted, new_values, drawn } == expected_table(given)
  check_tree_and_report(given, copied)
  copied
}

// Builds the new tree from a list, in which siblings come in their order.
fn check_tree_and_report(given: World, copied: Outcome) {
  (new_ids, needed) = (copied.new_ids, needed_by(given))
  var nodes = given.destination.nodes(), loose = List<LooseReference<Int>>()
  for original in given.source.nodes().sorted_by(node => not is_selected(given, node.id)) {
    if not needed.has(original.id) or copied.reused.has(original.id) { continue }
    id = new_ids[original.id]
    var references = List<Reference<Int, Kind>>()
    for index, Reference { kind, target } in original.references {
      if target is some(inner) and new_ids.has(inner) {
        references.push(Reference { kind, target: new_ids[inner] })
      } else if target is some(part) and is_adopted(given, needed, part) {
        references.push(Reference { kind, target: none })
        loose.push(LooseReference { node: id, index, target: part, reason: :no_counterpart })
      } else if target is some(outer) and given.policies[kind] is :clear {
        references.push(Reference { kind, target: none })
        loose.push(LooseReference { node: id, index, target: outer, reason: :cleared })
      } else {
        references.push(Reference { kind, target })
        if target is some(outer) and not given.destination.has(outer) {
          loose.push(LooseReference { node: id, index, target: outer, reason: :missing })
        }
      }
    }

    var parent = given.definitions_in
    if original.parent is some(above) and new_ids.has(above) { parent = new_ids[above] }
    var at = nodes.size
    if selected_roots(given).has(original.id) {
      parent = parent_of_copy(given, original.id)
      at = match given.place {
        :first_in(_) => next_old(given, nodes, 0)
        :last_in(_) => nodes.size
        :after(sibling) => next_old(given, nodes, position(nodes, sibling) + 1)
        :after_originals => next_old(given, nodes, position(nodes, original.id) + 1)
      }
    }

    // A renamed value has been checked along with the table.
    value = if copied.renamed.has(original.id) {
      copied.tree.by_id[id].value
    } else {
      original.value
    }

    nodes.insert(at, Node { id, parent, value, references })
  }

  for node in given.destination.nodes() {
    for index, reference in node.references {
      if reference.target is some(target) and not given.destination.has(target) {
        loose.push(LooseReference { node: node.id, index, target, reason: :already_missing })
      }
    }
  }

  for id in copied.reused {
    node = new_ids[id]
    for index, reference in given.source.by_id[id].references {
      if reference.target is some(target)
          and given.destination.by_id[node].references[index].target is none {
        _ = loose.push_unique(LooseReference { node, index, target, reason: :already_empty })
      }
    }
  }

  expect copied.tree == SmallTree.of(nodes)
  expect Set.of(copied.loose) == Set.of(loose) and copied.loose.size == loose.size
}

fn position(nodes: [SmallNode], id: Int) -> Int {
  nodes.find_where(node => node.id == id) else panic("it's in the list")
}

// Skips the copies that have been put at a position already.
fn next_old(given: World, nodes: [SmallNode], from: Int) -> Int {
  from + (nodes[from..].find_where(node => given.destination.has(node.id)) else (nodes.size - from))
}

test "the package agrees with the plain rules" {
  var with_reuse = 0, with_both = 0, with_other_label = 0
  for seed in 0..4000 {
    given = world(seed)
    copied = checked_paste(given) else continue

    is_brought =
      copied.new_ids.any((id, _) => not is_selected(given, id) and not copied.reused.has(id))
    if not copied.reused.is_empty() { with_reuse += 1 }
    if not copied.reused.is_empty() and is_brought { with_both += 1 }
    if copied.reused.any(
      id => given.source.by_id[id].value != copied.tree.by_id[copied.new_ids[id]].value
    ) {
      with_other_label += 1
    }
  }

  // The inputs have to reach the cases that matter.
  expect with_reuse > 300 and with_both > 100 and with_other_label > 100
}

test "it agrees on other seeds too" (seed: Int) { _ = checked_paste(world(seed)) }

test "it agrees when all the definitions look alike" {
  with_reuse = List
    .filled_by(3000, seed => checked_paste(worlds.crowded_world(seed)))
    .count(outcome => outcome is some(copied) and copied.reused.size > 1)
  expect with_reuse > 500
}

test "it agrees on other crowded seeds too" (seed: Int) {
  _ = checked_paste(worlds.crowded_world(seed))
}

test "it agrees when they look alike, and the copy goes among them" {
  var with_direct_child = 0
  for seed in 0..3000 {
    given = worlds.nested_world(seed)
    copied = checked_paste(given) else continue
    if given.definitions_in is some(parent)
        and copied.reused.any(id => copied.tree.by_id[copied.new_ids[id]].parent == parent) {
      with_direct_child += 1
    }
  }

  expect with_direct_child > 300
}

test "it agrees when several parts of definitions are selected" {
  var refused = 0, with_reused_holder = 0
  for seed in 0..3000 {
    given = worlds.picked_world(seed)
    copied = checked_paste(given) else {
      refused += 1
      continue
    }

    if given.selection.any(
      id => given.source.by_id[id].parent is some(parent) and copied.reused.has(parent)
    ) {
      with_reused_holder += 1
    }
  }

  expect refused > 300 and with_reused_holder > 300
}

// Returns the first of the call's mistakes.
fn refusal(given: World) -> CopyError<Int>? {
  if given.selection.first_where(id => not given.source.has(id)) is some(id) {
    return :not_in_source(id)
  }

  anchors = selected_roots(given).map(root => match given.place {
    :first_in(parent) | :last_in(parent) => parent
    :after(sibling) => some(sibling)
    :after_originals => some(root)
  })

  for anchor in [given.definitions_in] + anchors {
    if anchor is some(id) and not given.destination.has(id) { return :not_in_destination(id) }
  }

  needed = needed_by(given)
  reused = reused_by(given, needed)
  for root in selected_roots(given) {
    definition = outermost(given, needed, root)
    if definition != root and not reused.has(definition) {
      return :splits_definition(definition, root)
    }
  }

  originals = originals_of(given, needed, reused)
  _ = renamed_by(given, needed, originals) catch error { return error }
  var wanted = originals.count(node => not keeps_id(given, node))
  for at, id in given.supply {
    if wanted == 0 { break }
    if given.supply[..at].has(id) { return :repeated_id(id) }
    if not is_in_use(given, needed, originals, id) { wanted -= 1 }
  }

  if wanted > 0 { :out_of_ids } else { none }
}

test "a call is refused for its first mistake, and only if it has one" {
  var endings = Map<Text, Int>()
  for seed in 0..3000 {
    given = worlds.careless_world(seed)
    _ = checked_paste(given)
    mistake = refusal(given) else {
      endings.increment("copied")
      continue
    }

    endings.increment(match mistake {
      :not_in_source(_) => "source"
      :not_in_destination(_) => "destination"
      :out_of_ids => "ran out"
      :repeated_id(_) => "repeated"
      :splits_definition(_, _) => "split"
      :names_taken(_) | :cannot_rename(_) => panic("nothing has a name")
    })
  }

  expect endings.size == 6 and endings.all((_, count) => count > 50)
}

test "it agrees when the destination is the source, with one reference changed" {
  for seed in 0..100 {
    given = World { ..world(seed), place: :last_in(none), definitions_in: none }
    nodes = given.source.nodes()
    targets = List.filled_by(nodes.size + 1, id => some(id)) + [none]
    for at, node in nodes {
      for index, reference in node.references {
        for changed in Kind.all.map(kind => Reference { ..reference, kind })
            + targets.map(target => Reference { ..reference, target }) {
          var others = copy nodes
          others[at].references[index] = changed
          _ = checked_paste(World { ..given, destination: SmallTree.of(others) })
        }
      }
    }
  }
}

// Whether a reused node has a reference to an adopted one.
fn reuses_through_adopted(given: World, copied: Outcome) -> Bool {
  copied.reused.any(id => given.source.by_id[id].references.any(each => {
    each.target is some(target) and copied.adopted.has(target)
  }))
}

test "it agrees when values have names, on a first paste and a second" {
  set_time_limit(120s)
  var seen = Map<Text, Int>()
  for seed in 0..8000 {
    first = worlds.named_world(seed)
    copied = checked_paste(first) else {
      if refusal(first) is some(:names_taken(_)) { seen.increment("asked") }
      if refusal(first) is some(:cannot_rename(_)) { seen.increment("not renamed") }
      continue
    }

    if not copied.adopted.is_empty() { seen.increment("adopted") }
    if copied.renamed.size > 1 { seen.increment("renamed several") }
    if copied.loose.any(each => each.reason is :no_counterpart) { seen.increment("no counterpart") }
    if first.selection.any(
      id => first.source.by_id[id].parent is some(parent) and copied.adopted.has(parent)
    ) {
      seen.increment("selected part")
    }

    second = World { ..first, destination: copied.tree }
    if checked_paste(second) is some(again) and reuses_through_adopted(second, again) {
      seen.increment("reused")
    }
  }

  expect seen.size == 7 and seen.all((_, count) => count > 100)
}

test "it agrees on other named seeds too" (seed: Int) {
  _ = checked_paste(worlds.named_world(seed))
}

test "it agrees when copies keep their identifiers" {
  set_time_limit(120s)
  var seen = Map<Text, Int>()
  for seed in 0..8000 {
    given = worlds.keeping_world(seed)
    copied = checked_paste(given) else {
      if refusal(given) is some(:out_of_ids | :repeated_id(_)) { seen.increment("poor supply") }
      continue
    }

    copies = copied.new_ids.keys().filter(id => not given.destination.has(copied.new_ids[id]))
    same_ids = copies.filter(id => copied.new_ids[id] == id)
    if copies.any(id => is_awaited(given, id)) { seen.increment("awaited") }
    if same_ids.is_empty() { continue }
    seen.increment(if same_ids.size == copies.size { "all kept" } else { "some kept" })
    if same_ids.any(id => copied.renamed.has(id)) { seen.increment("renamed") }
    if not copied.reused.is_empty() { seen.increment("reused") }
    if not copied.adopted.is_empty() { seen.increment("adopted") }
  }

  expect seen.size == 7 and seen.all((_, count) => count > 50)
}

test "it agrees on other keeping seeds too" (seed: Int) {
  _ = checked_paste(worlds.keeping_world(seed))
}
