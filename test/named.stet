// Copies from large trees that have names. As in large.stet, each case would pass its limits if
// some step were quadratic, and an argument sets the size.
import branches { Choice, Node, Policy, Tree }
import ./cost { node }
import /tests/ids { Counter }

// A name is a word and a number, and only the word counts when values are compared.
data Name { word: Int, number: Int = 1 }
data Value { name: Name? }

type BigTree = Tree<Int, Policy, Value>
type BigNode = Node<Int, Policy, Value>

data Counts { added: Int = 0, adopted: Int = 0, renamed: Int = 0, loose: Int = 0, asked: Int = 0 }

const unnamed = Value { name: none }

fn named(word: Int) -> Value { Value { name: Name { word } } }

// Copies a node 0 that brings each of the given ones.
fn check_counts(
  shape: Str,
  brought: [BigNode],
  destination: [BigNode],
  choice: Choice,
  expected: Counts,
  keep_ids: Bool = false,
) {
  from = BigTree.of([node(0, unnamed, brought.map(each => each.id))] + brought)
  to = BigTree.of(destination)
  limits = cost.limits_for(brought.size + destination.size)
  cost.check(shape, limits, expected, () => paste(from, to, choice, keep_ids))
}

fn paste(source: BigTree, destination: BigTree, choice: Choice, keep_ids: Bool) -> Counts {
  var supply = Counter { first: 1 }
  copied = branches.duplicate_named(
    source,
    [0],
    destination,
    :last_in(none),
    none,
    kind => kind,
    () => supply.next(),
    value => value.name?.word,
    value => value.name,
    _ => choice,
    (value, number) => Value { name: value.name.map(name => Name { ..name, number }) },
    keep_ids,
  ) catch :names_taken(ids) {
    return Counts { asked: ids.size }
  }

  Counts {
    added: copied.tree.by_id.size - destination.by_id.size,
    adopted: copied.adopted.size,
    renamed: copied.renamed.size,
    loose: copied.loose.size,
  }
}

fn main() {
  size = cost.size_or(200_000)

  ids = List.filled_by(size, at => at + 1)
  all_adopted = Counts { added: 1, adopted: size }

  styles = ids.map(id => node(id, named(id)))
  check_counts("many names, adopted", styles, styles, :use_theirs, all_adopted)
  check_counts("many names, reused", styles, styles, :ask, Counts { added: 1 })

  edited = ids.map(id => node(id, named(id), [id]))
  check_counts("many names, asked about", styles, edited, :ask, Counts { asked: size })
  all_renamed = Counts { added: size + 1, renamed: size }
  check_counts("many names, renamed", styles, edited, :keep_both, all_renamed)

  elsewhere = ids.map(id => node(-id, named(id), [-id]))
  check_counts(
    "the same, keeping identifiers",
    styles,
    elsewhere,
    :keep_both,
    all_renamed,
    keep_ids: true,
  )

  deep = ids.map(id => node(id, named(0), parent: if id > 1 { id - 1 } else { none }))
  check_counts("a deep definition", deep, deep, :use_theirs, all_adopted)
  check_counts("one with no counterparts", deep, [node(1, named(0))], :use_theirs, Counts {
    added: 1,
    adopted: 1,
    loose: size - 1,
  })

  wide = ids.map(id => if id == 1 { node(1, named(0)) } else { node(id, unnamed, parent: 1) })
  check_counts("a wide definition", wide, wide, :use_theirs, all_adopted)

  small =
    ids.map(id => if id % 2 == 1 { node(id, named(0)) } else { node(id, unnamed, parent: id - 1) })
  check_counts("small definitions with one wide namesake", small, wide, :use_theirs, all_adopted)

  users = wide + ids.map(id => node(size + id, unnamed, [id, size + id % size + 1]))
  check_counts(
    "a loop of definitions that each use an adopted part",
    users,
    users,
    :use_theirs,
    all_adopted,
  )

  // README.md gives this one as quadratic, so it's kept to as many renamings as the others' nodes.
  count = (2 * size).isqrt()
  repeats = ids[..count].map(id => node(id, named(0)))
  check_counts("copies with one name", repeats, [], :keep_both, Counts {
    added: count + 1,
    renamed: count - 1,
  })
}
