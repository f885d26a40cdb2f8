// A notation for small trees, so that a test's input and its answer each take one line.
//
// `a=box( b=dot link:a c=dot )` is a node a, whose value is "box", with the children b and c. The
// node b has a reference of the kind "link" to a. `link:` alone would be an empty reference.
import branches { Node, Reference, Tree }

pub type Sketch = Tree<Text, Text, Text>

pub fn read(text: Str) -> Sketch {
  var nodes = List<Node<Text, Text, Text>>(), open = List<Text>()
  for word in text.replace("(", " ( ").words() {
    if word == "(" {
      open.push(nodes[nodes.size - 1].id)
    } else if word == ")" {
      _ = open.pop()
    } else if word.cut(':') is (kind, some(target)) {
      nodes[nodes.size - 1].references.push(Reference {
        kind,
        target: if target == "" { none } else { target },
      })
    } else {
      (id, value) = word.cut('=')
      nodes.push(Node { id, parent: open.last(), value: value else "" })
    }
  }

  Sketch.of(nodes) catch e { panic("a sketch isn't a tree: {e}") }
}

pub fn show(tree: Sketch, parent: Text? = none) -> Text {
  var words = List<Text>()
  for id in tree.children(parent) {
    node = tree.by_id[id]
    var word = if node.value == "" { "{id}" } else { "{id}={node.value}" }
    for reference in node.references { word.add(" {reference.kind}:{reference.target else ""}") }
    if not tree.children(id).is_empty() { word.add("( {show(tree, id)} )") }
    words.push(word)
  }

  words.join(" ")
}

// A colon marks a reference here, so a value's name is what comes before a dot, as in "Ink.black".
pub fn name_of(value: Text) -> Text? {
  if value.cut('.') is (name, some(_)) { name } else { none }
}
