// Pastes a badge from one drawing into another, twice. Its gradient travels the first time, and is
// reused the second.
import branches { Node, Policy, Reference, Tree }

type Link = fill | connects_to | layer

table policy(link: Link) -> Policy {
  :fill        => :bring
  :connects_to => :clear
  :layer       => :keep
}

type Drawing = Tree<Text, Link, Text>

fn node(id: Str, parent: Text?, value: Str, links: [(Link, Str)] = []) -> Node<Text, Link, Text> {
  Node {
    id,
    parent,
    value,
    references: links.map(((kind, target)) => Reference<Text, Link> { kind, target }),
  }
}

fn print_outline(drawing: Drawing, parent: Text? = none, depth: Int = 0) {
  for id in drawing.children(parent) {
    shape = drawing.by_id[id]
    links = shape.references.map(link => ", {link.kind.name} {link.target else "nothing"}")
    Console.print("{"  ".repeat(depth)}{id}: {shape.value}{links.join("")}")

    // allow(may-not-terminate): a Tree has no loop of children, and these are three levels deep.
    print_outline(drawing, id, depth + 1)
  }
}

fn main() {
  flyer = Drawing.of([
    node("sunset", none, "gradient"),
    node("gold", "sunset", "gold stop"),
    node("title", none, "text"),
    node("badge", none, "group", [(:layer, "front")]),
    node("star", "badge", "star", [(:fill, "sunset")]),
    node("arrow", "badge", "arrow", [(:connects_to, "star"), (:connects_to, "title")]),
  ])

  var poster = Drawing.of([
    node("palette", none, "definitions"),
    node("front", none, "layer"),
    node("page", none, "page"),
  ])

  var count = 0
  for _ in 0..2 {
    copied = branches.duplicate(
      flyer,
      ["badge"],
      poster,
      :last_in("page"),
      "palette",
      policy,
      () => {
        count += 1
        "n{count}"
      },
    )

    Console.print("Pasted {copied.new_ids["badge"]}, and reused {copied.reused.size} nodes.")
    for loose in copied.loose {
      Console.print("  {loose.node} lost its link to {loose.target} ({loose.reason.name}).")
    }

    poster = copied.tree
  }

  print_outline(poster)
}
