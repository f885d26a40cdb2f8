import branches { Choice, Copied, Node, Policy, Reference, Tree }

type Document = Tree<Int, Policy, Text>

pub fn name_of(value: Text) -> Text? {
  if value.cut(':') is (name, some(_)) { name } else { none }
}

// Drops the ending that renaming adds, so "Heading 1 (2)" gives "Heading 1".
fn stem_of(name: Str) -> Str {
  (stem, some(last)) = name.cut_last(' ') else return name
  number = last.strip_prefix("(")?.strip_suffix(")")?.to_u64()
  if number is none { name } else { stem }
}

// Turns "Heading: bold" into "Heading (2): bold", and that into "Heading (3): bold".
pub fn numbered(value: Text, number: Int) -> Text {
  (name, some(rest)) = value.cut(':') else return value
  "{stem_of(name)} ({number}):{rest}"
}

// The comparison ignores just that ending. Otherwise each paste would add another style.
pub fn unnumbered(value: Text) -> Text {
  (name, some(rest)) = value.cut(':') else return value
  "{stem_of(name)}:{rest}"
}

fn paste(
  source: Document,
  into: Document,
  answers: Map<Text, Choice>,
) -> Copied<Int, Policy, Text> {
  var last_id = 99
  branches.duplicate_named(
    source,
    [2],
    into,
    :last_in(none),
    none,
    kind => kind,
    () => {
      last_id += 1
      last_id
    },
    unnumbered,
    name_of,
    name => answers.get(name) else :ask,
    numbered,
  )
}

fn main() {
  article = Document.of([
    Node { id: 1, value: "Heading: bold" },
    Node { id: 2, value: "text", references: [Reference { kind: :bring, target: 1 }] },
  ])
  letter = Document.of([Node { id: 10, value: "Heading: light" }])

  first = paste(article, letter, Map()) catch :names_taken(ids) {
    // An editor would ask its user about these names, all in one dialog.
    names = ids.filter_map(id => name_of(article.by_id[id].value))
    paste(article, letter, Map.of(names, name => (copy name, Choice.keep_both)))
  }

  Console.print(first.tree.by_id[first.new_ids[1]].value)  // Heading (2): bold

  // This one reuses "Heading (2)", so there's nothing to ask.
  second = paste(article, first.tree, Map())
  Console.print("{second.new_ids[1] == first.new_ids[1]}")  // true
}
