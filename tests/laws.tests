// What a user would notice if it broke, stated without the rules for matching definitions.
import branches { LooseReference, Node }
import ./ids { renumbered }
import ./worlds { Outcome, SmallTree, Value, World, world }

// Describes what a node shows, following its children and the references that are brought.
fn appearance(given: World, tree: SmallTree, id: Int, depth: Int) -> Text {
  node = tree.by_id[id]
  Value { shape, label, name: _ } = given.content(node.value)
  if depth == 0 { return "{shape}/{label}" }
  children = tree.children(id).map(child => appearance(given, tree, child, depth - 1))
  uses = node.references.filter(each => given.policies[each.kind] is :bring).map(each => {
    if each.target is some(target) { appearance(given, tree, target, depth - 1) } else { "-" }
  })

  "{shape}/{label}{children}{uses}"
}

fn has_dangling_definition(given: World, copied: Outcome) -> Bool {
  copied.new_ids.any((id, _) => given.source.by_id[id].references.any(each => {
    given.policies[each.kind] is :bring
      and each.target is some(target)
      and not given.source.has(target)
  }))
}

test "a copy looks like its original, whatever was reused" {
  var tried = 0
  for seed in 0..3000 {
    given = world(seed)
    copied = given.paste() catch :splits_definition(_, _) { continue }

    // Such a reference is kept, and may land on an unrelated node, as README.md's limits say.
    if has_dangling_definition(given, copied) { continue }

    tried += 1
    for id, new_id in copied.new_ids {
      expect appearance(given, copied.tree, new_id, 4) == appearance(given, given.source, id, 4)
    }
  }

  expect tried > 1000
}

test "a node that's copied has its children's copies, in their order, and no others" {
  for seed in 0..3000 {
    given = world(seed)
    copied = given.paste() catch :splits_definition(_, _) { continue }
    for id, new_id in copied.new_ids {
      if copied.reused.has(id) { continue }
      parts = given.source.children(id)
      expect not parts.any(part => copied.reused.has(part))
      expect copied.tree.children(new_id) == parts.map(part => copied.new_ids[part])
    }
  }
}

test "each reference that a paste loses is reported once, whether its node is copied or reused" {
  var with_reused_loss = 0
  for seed in 0..3000 {
    for given in [world(seed), worlds.crowded_world(seed)] {
      copied = given.paste() catch :splits_definition(_, _) { continue }
      var lost = Set<(Int, Int, Int)>()
      for id, new_id in copied.new_ids {
        for index, reference in given.source.by_id[id].references {
          if reference.target is some(target)
              and copied.tree.by_id[new_id].references[index].target is none {
            lost.add((new_id, index, target))
          }
        }
      }

      reported = copied.loose
        .filter(each => each.reason is not :missing | :already_missing)
        .map(each => (each.node, each.index, each.target))
      expect reported.sorted() == lost.keys().sorted()
      if lost.any(((node, _, _)) => given.destination.has(node)) { with_reused_loss += 1 }
    }
  }

  expect with_reused_loss > 100
}

test "pasting again brings no definition, unless one is tied to the selection" {
  var tried = 0
  for seed in 0..3000 {
    given = World { ..world(seed), place: :last_in(none), definitions_in: none }
    first = given.paste() catch :splits_definition(_, _) { continue }
    var selected = Set.of(given.selection)
    for node in given.source.nodes() {
      if node.parent is some(parent) and selected.has(parent) { selected.add(node.id) }
    }

    definitions = Set.of(first.new_ids.keys()).difference(selected)
    leads_back = definitions.any(id => given.source.by_id[id].references.any(each => {
      each.target is some(target) and selected.has(target)
    }))

    if leads_back { continue }

    if not definitions.is_empty() { tried += 1 }
    expect World { ..given, destination: first.tree }.paste().reused == definitions
  }

  expect tried > 300
}

test "a second paste doesn't depend on the first one's shapes, so they can be deleted" {
  (page, library) = (1000, 1001)
  blank = SmallTree.of([page, library].map(id => Node { id, value: Value { shape: -1, label: 0 } }))
  definitions_in = each(some(library), none)
  var tried = 0
  for seed in 0..3000 {
    given = World {
      ..worlds.any_world(seed),
      destination: blank,
      place: :last_in(page),
      definitions_in,
      supply: List.filled_by(80, at => 2000 + at),
    }

    // The model checks the refusals.
    first = given.paste() catch _ { continue }
    var shapes = Set<Int>()
    for node in first.tree.nodes() {
      if node.parent is some(parent) and (parent == page or shapes.has(parent)) {
        shapes.add(node.id)
      }
    }

    second = World { ..given, destination: first.tree }.paste()
    if not second.reused.is_empty() { tried += 1 }
    expect not second.new_ids.any((_, new_id) => shapes.has(new_id))
  }

  expect tried > 300
}

// Lists the names that an editor would show in its panel of styles and symbols.
fn panel(tree: SmallTree, parent: Int? = none) -> List<Int> {
  tree.children(parent).flat_map(id => {
    if tree.by_id[id].value.name is some(name) { [name].list() } else { panel(tree, id) }
  })
}

test "a paste never adds a second definition with some name" {
  for seed in 0..3000 {
    given = worlds.named_world(seed)

    // The model checks the refusals.
    copied = given.paste() catch _ { continue }
    (before, after) = (panel(given.destination), panel(copied.tree))
    for name in after {
      expect after.count(each => each == name) == max(1, before.count(each => each == name))
    }
  }
}

// Describes all that a caller can see of a paste, in the order that it's given.
fn ending(given: World) -> Text {
  var drawn = 0
  copied = given.paste_counting(edit drawn) catch error { return "{error} after {drawn}" }
  Outcome { tree, new_ids, reused, loose, adopted, renamed } = copied
  "{tree.nodes()} {new_ids} {reused} {loose} {adopted} {renamed} after {drawn}"
}

test "if nothing has a name, the choices make no difference" {
  for seed in 0..2000 {
    given = worlds.any_world(seed)
    expect ending(World { ..given, choices: [:use_theirs, :ask] }) == ending(given)
  }
}

// Describes a paste in its order, calling each copy by 1000 more than its original's identifier.
fn without_new_ids(given: World) -> Text {
  copied = given.paste() catch error { return "{error}" }
  Outcome { tree, new_ids, reused, loose, adopted, renamed } = copied
  copies = new_ids.filter((id, _) => not reused.has(id) and not adopted.has(id))
  aliases = Map.of_pairs(copies.map((id, new_id) => (new_id, 1000 + id)))
  nodes = renumbered(tree.nodes(), id => alias(aliases, id))
  entries = new_ids.map((id, new_id) => (id, alias(aliases, new_id)))
  report = loose.map(each => LooseReference { ..each, node: alias(aliases, each.node) })
  "{nodes} {entries} {reused} {report} {adopted} {renamed}"
}

fn alias(aliases: Map<Int, Int>, id: Int) -> Int { aliases.get(id) else id }

test "keeping identifiers changes nothing else" {
  for seed in 0..3000 {
    given = World { ..worlds.keeping_world(seed), supply: List.filled_by(80, id => id) }
    expect without_new_ids(given) == without_new_ids(World { ..given, keep_ids: false })
  }
}
