// Calls the package on documents whose values may have names, as "Heading: bold" does.
import branches { Choice, Copied, Node, Place, Policy, Reference, Tree }
import ./ids { Counter }

pub type Document = Tree<Int, Policy, Text>
pub type Pasted = Copied<Int, Policy, Text>

pub fn node(
  id: Int,
  value: Str,
  links: [(Policy, Int?)] = [],
  parent: Int? = none,
) -> Node<Int, Policy, Text> {
  Node { id, parent, value, references: links.map(((kind, target)) => Reference { kind, target }) }
}

pub fn article() -> Document {
  Document.of([
    node(1, "Ink: black"),
    node(2, "Heading: bold", [(:bring, 1)]),
    node(3, "text", [(:bring, 2)]),
  ])
}

pub fn with_heading() -> Document { Document.of([node(10, "Heading: light")]) }

pub fn name_of(value: Text) -> Text? {
  if value.cut(':') is (name, some(_)) { name } else { none }
}

pub fn numbered(value: Text, number: Int) -> Text { value.replace(":", " {number}:") }

// Drops any number at the end of a value's name.
pub fn unnumbered(value: Text) -> Text {
  (name, some(rest)) = value.cut(':') else return value
  (stem, some(last)) = name.cut_last(' ') else return value
  if last.to_u64() is none { value } else { "{stem}:{rest}" }
}

pub fn paste(
  source: Document,
  selection: [Int],
  destination: Document,
  choice: pure fn(Text) -> Choice,
  place: Place<Int> = :last_in(none),
  first_id: Int = 100,
  keep_ids: Bool = false,
) -> Pasted {
  var supply = Counter { first: first_id }
  branches.duplicate_named(
    source,
    selection,
    destination,
    place,
    none,
    kind => kind,
    () => supply.next(),
    unnumbered,
    name_of,
    choice,
    numbered,
    keep_ids,
  )
}

// Lists the table by its old identifiers, as in "2>10 adopted, 3>100".
pub fn entries(copied: Pasted) -> Text {
  copied.new_ids.keys()
    .sorted()
    .map(id => {
      var entry = "{id}>{copied.new_ids[id]}"
      if copied.reused.has(id) { entry.add(" reused") }
      if copied.adopted.has(id) { entry.add(" adopted") }
      if copied.renamed.has(id) { entry.add(" renamed") }
      entry
    })
    .join(", ")
}

pub fn targets(copied: Pasted, id: Int) -> List<Int?> {
  copied.tree.by_id[id].references.map(each => each.target)
}
