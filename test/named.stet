// Copies from large trees that have names. As in large.stet, each case would pass its limits if
// some step were quadratic, and an argument sets the size.
import branches { Choice, Node, Policy, Reference, Tree }
import tasks
import /tests/ids { Counter }

// A name is a word and a number, and only the word counts when values are compared.
data Name { word: Int, number: Int = 1 }
data Value { name: Name? }

type BigTree = Tree<Int, Policy, Value>
type BigNode = Node<Int, Policy, Value>

data Counts { added: Int = 0, adopted: Int = 0, renamed: Int = 0, loose: Int = 0, asked: Int = 0 }
data WrongCounts { shape: Text, found: Counts }
data TooCostly { shape: Text }

fn node(id: Int, word: Int?, parent: Int? = none, targets: [Int] = []) -> BigNode {
  Node {
    id,
    parent,
    value: Value { name: word.map(each => Name { word: each }) },
    references: targets.map(target => Reference<Int, Policy> { kind: :bring, target }),
  }
}

// Copies a node 0 that brings each of the given ones.
fn check(
  shape: Str,
  brought: [BigNode],
  destination: [BigNode],
  choice: Choice,
  expected: Counts,
  keep_ids: Bool = false,
) {
  from = BigTree.of([node(0, none, targets: brought.map(each => each.id))] + brought)
  to = BigTree.of(destination)
  size = brought.size + destination.size
  limits = tasks.Limits { cpu: :total(1s + 50us * size), memory: (1 << 20) + 4096 * size }
  start = Clock.monotonic()
  found = tasks.isolated(
    limits: limits,
    () => paste(from, to, choice, keep_ids),
  ) catch tasks.StopReport(_) {
    fail TooCostly { shape }
  }

  Console.print("{shape}: {(Clock.monotonic() - start).ms()} ms")
  if found != expected { fail WrongCounts { shape, found } }
}

fn paste(source: BigTree, destination: BigTree, choice: Choice, keep_ids: Bool) -> Counts {
  var supply = Counter { first: 1 }
  copied = branches.duplicate_named(
    source,
    [0],
    destination,
    :last_in(none),
    none,
    kind => kind,
    () => supply.next(),
    value => value.name?.word,
    value => value.name,
    _ => choice,
    (value, number) => Value { name: value.name.map(name => Name { ..name, number }) },
    keep_ids,
  ) catch :names_taken(ids) {
    return Counts { asked: ids.size }
  }

  Counts {
    added: copied.tree.by_id.size - destination.by_id.size,
    adopted: copied.adopted.size,
    renamed: copied.renamed.size,
    loose: copied.loose.size,
  }
}

fn main() {
  size = if Env.args().first() is some(word) {
    word.to_int() else panic("the size is a number")
  } else {
    200_000
  }

  ids = List.filled_by(size, at => at + 1)
  all_adopted = Counts { added: 1, adopted: size }

  styles = ids.map(id => node(id, id))
  check("many names, adopted", styles, styles, :use_theirs, all_adopted)
  check("many names, reused", styles, styles, :ask, Counts { added: 1 })

  edited = ids.map(id => node(id, id, targets: [id]))
  check("many names, asked about", styles, edited, :ask, Counts { asked: size })
  all_renamed = Counts { added: size + 1, renamed: size }
  check("many names, renamed", styles, edited, :keep_both, all_renamed)

  elsewhere = ids.map(id => node(-id, id, targets: [-id]))
  check("the same, keeping identifiers", styles, elsewhere, :keep_both, all_renamed, keep_ids: true)

  deep = ids.map(id => node(id, 0, if id > 1 { id - 1 } else { none }))
  check("a deep definition", deep, deep, :use_theirs, all_adopted)
  check("one with no counterparts", deep, [node(1, 0)], :use_theirs, Counts {
    added: 1,
    adopted: 1,
    loose: size - 1,
  })

  wide = ids.map(id => if id == 1 { node(1, 0) } else { node(id, none, 1) })
  check("a wide definition", wide, wide, :use_theirs, all_adopted)

  small = ids.map(id => if id % 2 == 1 { node(id, 0) } else { node(id, none, id - 1) })
  check("small definitions with one wide namesake", small, wide, :use_theirs, all_adopted)

  users = wide + ids.map(id => node(size + id, none, targets: [id, size + id % size + 1]))
  check(
    "a loop of definitions that each use an adopted part",
    users,
    users,
    :use_theirs,
    all_adopted,
  )

  // README.md gives this one as quadratic, so it's kept to as many renamings as the others' nodes.
  count = (2 * size).isqrt()
  repeats = ids[..count].map(id => node(id, 0))
  check("copies with one name", repeats, [], :keep_both, Counts {
    added: count + 1,
    renamed: count - 1,
  })
}
