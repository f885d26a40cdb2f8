// A notation for small trees, so that a test's input and its answer each take one line.
//
// `a=box( b=dot link:a c=dot )` is a node a, whose value is "box", with the children b and c. The
// node b has a reference of the kind "link" to a. `link:` alone would be an empty reference. A
// value with a space or a bracket goes in single quotes, as in `d='Ink (2): black'`.
import branches { Node, Reference, Tree }

pub type Sketch = Tree<Text, Text, Text>

pub fn read(text: Str) -> Sketch {
  var nodes = List<Node<Text, Text, Text>>(), open = List<Text>()
  for word in words(text) {
    if word == "(" {
      open.push(nodes[nodes.size - 1].id)
    } else if word == ")" {
      _ = open.pop()
    } else if not word.has('=') and word.cut(':') is (kind, some(target)) {
      nodes[nodes.size - 1].references.push(Reference {
        kind,
        target: if target == "" { none } else { target },
      })
    } else {
      (id, value) = word.cut('=')
      nodes.push(Node { id, parent: open.last(), value: value else "" })
    }
  }

  Sketch.of(nodes) catch e { panic("a sketch isn't a tree: {e}") }
}

// Splits a sketch at its spaces and before each opening bracket, except between quotes.
pub fn words(text: Str) -> List<Text> {
  var found: List<Text> = [""], is_quoted = false
  for char in text.chars {
    if char == '\'' {
      is_quoted = not is_quoted
      continue
    }

    if not is_quoted and char is ' ' | '(' { found.push("") }
    if is_quoted or char != ' ' { found[found.size - 1].push_char(char) }
  }

  found.filter(word => word != "")
}

pub fn show(tree: Sketch, parent: Text? = none) -> Text {
  var shown = List<Text>()
  for id in tree.children(parent) {
    node = tree.by_id[id]
    quote = if node.value.has(' ') or node.value.has('(') { "'" } else { "" }
    var word = if node.value == "" { "{id}" } else { "{id}={quote}{node.value}{quote}" }
    for reference in node.references { word.add(" {reference.kind}:{reference.target else ""}") }
    if not tree.children(id).is_empty() { word.add("( {show(tree, id)} )") }
    shown.push(word)
  }

  shown.join(" ")
}

test "a sketch is shown as it's written" {
  text = "a=box( b='Ink (2): black' link:a link: c )"
  expect read(text).by_id["b"].value == "Ink (2): black"
  expect show(read(text)) == text
}
